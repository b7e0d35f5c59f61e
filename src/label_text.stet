// What a new label may be, in a plan or in a receipt. An existing store's labels may be any Pallet.
//
// There's a search for each flaw, since a leading # is refused at once, and an invisible character
// only if nothing else in the text is wrong.
import system

pub type Flaw =
  | leading_hash     // It could be taken for a comment.
  | invisible(Char)  // It could pass for another label.

Flaw is Shown {
  fn text(self) -> LogLine {
    match self {
      :leading_hash => "begins with #"
      :invisible(c) => {
        code = "U+{Int(c).hex(4).upper_ascii()}"
        "holds the invisible character {system.unquoted_line(code)}"
      }
    }
  }
}

pub data Flawed { label: Text, flaw: Flaw }

pub fn first_with_hash(labels: [Str]) -> Flawed? {
  Flawed { label: try labels.first_where(label => label.starts_with("#")), flaw: :leading_hash }
}

pub fn first_with_invisible(labels: [Str]) -> Flawed? {
  for label in labels {
    found = label.chars.first_where(c => is_invisible(Int(c))) else continue
    return Flawed { label, flaw: :invisible(found) }
  }

  none
}

table is_invisible(code: Int) -> Bool {
  0xad or 0x34f or 0x61c or 0x3164 or 0xfeff or 0xffa0 => true
  0x115f..=0x1160 or 0x17b4..=0x17b5 or 0x180b..=0x180f => true
  0x200b..=0x200f or 0x202a..=0x202e or 0x2060..=0x206f => true
  0xfe00..=0xfe0f or 0xfff0..=0xfff8 => true
  0x1bca0..=0x1bca3 or 0x1d173..=0x1d17a or 0xe0000..=0xe0fff => true
  else                               => false
}
