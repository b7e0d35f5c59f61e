// What stations, pallets, routes and counts are called.
import system

// A file's name may hold two stations' names, and Linux allows it 255 bytes.
const max_station_name_bytes = 100

pub type StationName = distinct Text
  where is_station_name(it), "must be 1 to 100 letters, digits, - or _, and not start with -"

fn is_station_name(text: Str) -> Bool {
  1 <= text.size <= max_station_name_bytes
    and text[0] != '-'
    and text.bytes.all(byte => byte is 'a'..='z' | 'A'..='Z' | '0'..='9' | '-' | '_')
}

// The label on a pallet.
pub type Pallet = distinct Text where is_label(it), "must be one word of printable characters"

fn is_label(text: Str) -> Bool {
  not text.is_empty() and text.chars.all(c => not c.is_space() and not c.is_unsafe_to_print())
}

// A character that a new label may not hold, since it could then pass for another. An existing
// store's labels may hold them.
pub data Invisible { char: Char }

Invisible is Shown {
  fn text(self) -> LogLine {
    "the invisible character {system.unquoted_line("U+{Int(@char).hex(4).upper_ascii()}")}"
  }
}

pub fn first_invisible(label: Str) -> Invisible? {
  Invisible { char: try label.chars.first_where(c => is_invisible(Int(c))) }
}

table is_invisible(code: Int) -> Bool {
  0xad or 0x34f or 0x61c or 0x3164 or 0xfeff or 0xffa0 => true
  0x115f..=0x1160 or 0x17b4..=0x17b5 or 0x180b..=0x180f => true
  0x200b..=0x200f or 0x202a..=0x202e or 0x2060..=0x206f => true
  0xfe00..=0xfe0f or 0xfff0..=0xfff8 => true
  0x1bca0..=0x1bca3 or 0x1d173..=0x1d17a or 0xe0000..=0xe0fff => true
  else                               => false
}

// A route is one-way.
pub data Route { from: StationName, to: StationName }

// Each station numbers the counts that it starts, so dock-2 is the dock's second.
pub data CountId { starter: StationName, number: Size }

pub CountId is Shown, FromText {
  misfit = "must be a count's name, such as dock-2"

  fn text(self) -> Text { "{@starter}-{@number}" }

  fn read(text: Str) -> CountId? {
    (starter, digits) = text.cut_last('-')
    number = try (try digits).parse_digits(10)
    CountId { starter: try StationName.of(starter), number: try Size.of(number) }
  }
}
