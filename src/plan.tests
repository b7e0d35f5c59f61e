fn refusal(text: Str) -> Text {
  _ = Plan.parse(text) catch e { return "{e}" }
  "accepted"
}

test "a plan may have comments, blank lines and several lines for a station" {
  plan = Plan.parse("# night\r\nstation a P1\n\n station\tb\nstation a P2\nroute a b\nroute b a\n")
  expect plan.stations.keys() == ["a", "b"]
  expect plan.first_stock("a") == ["P1", "P2"] and plan.first_stock("b").is_empty()
  expect plan.destinations("a") == ["b"] and plan.sources("a") == ["b"]
}

test "a mistake is reported with its line" {
  expect refusal("") == "the plan has no stations"
  expect refusal("station")
    == "line 1 of the plan: expected `station NAME PALLET...` or `route FROM TO`"
  expect refusal("station a P1\nstation b P1") == "line 2 of the plan: pallet P1 is listed twice"
  expect refusal("station a\nroute a b") == "line 2 of the plan: no station b is listed above"
  expect Plan.parse("station a\nroute a a") fails :bad_line(2, :route_to_itself)
  expect Plan.parse("station a P\u{1b}") fails :bad_line(1, :bad_label(_))
}

test "a station's name is safe to use in a file's" {
  name = each("..", "a/b", "a.b", "-a", "a".repeat(101))
  expect Plan.parse("station {name}") fails :bad_line(1, :bad_station_name(_))
}

test "a plan is accepted just if every station can reach every other" (has_route: [[Bool; 4]; 4]) {
  var text = "station 0\nstation 1\nstation 2\nstation 3\n", reaches = has_route
  for from in 0..4 {
    reaches[from][from] = true
    for to in 0..4 {
      if from != to and has_route[from][to] { text.add("route {from} {to}\n") }
    }
  }

  for via in 0..4 {
    for from in 0..4 {
      for to in 0..4 {
        if reaches[from][via] and reaches[via][to] { reaches[from][to] = true }
      }
    }
  }

  expect (refusal(text) == "accepted") == reaches.all(row => not row.has(false))
}

// Words that mean something outside a comment, or would be refused there.
const tricky_words: List<Text> = [
  "#",
  "##",
  "#1042",
  "A#1",
  "P1",
  "station",
  "route",
  "a",
  "b",
  "\u{1b}",
  "K\u{fc}hl",
]

type Word = Int where 0 <= it < tricky_words.size

table Gap | text: Str {
  space   | " "
  tab     | "\t"
  wide    | " \t  "
}

type Comment { gap: Gap, words: List<Word>, rest: Text }

fn Comment.after(self, line: Str) -> Text {
  words = @words.map(word => tricky_words[word]) + [@rest.replace("\n", " ").replace("\r", " ")]
  "{line}{@gap.text}#{@gap.text}{words.join(@gap.text)}"
}

// Each of `comments` is for one line, and any that are left over get lines of their own.
fn with_comments(lines: [Text], comments: [Comment?], line_end: Str) -> Text {
  List
    .filled_by(max(lines.size, comments.size), at => {
      line = copy (lines.get(at) else "")
      if comments.get(at) is some(some(comment)) { comment.after(line) } else { line }
    })
    .join(line_end)
}

table LabelForm | before: Str | after: Str {
  plain         | "P"         | ""
  hash_inside   | "A#"        | ""
  hash_last     | "P"         | "#"
}

type Place = a | b

test "a plan has just the stations, routes and pallets that it lists, whatever its comments say" (
  stock: List<(Place, List<LabelForm>)>,
  comments: List<Comment?>,
  has_crlf: Bool,
) {
  var lines: List<Text> = ["station a", "station b", "route a b", "", "route b a"]
  var listed = List<Text>()
  for (place, forms) in stock {
    var line = "station {place.name}"
    for form in forms {
      label = "{form.before}{listed.size}{form.after}"
      line.add(" {label}")
      listed.push("{label} at {place.name}")
    }

    lines.insert(2, line)
  }

  plan = Plan.parse(with_comments(lines, comments, if has_crlf { "\r\n" } else { "\n" }))
  expect plan.starts_at.map((pallet, station) => "{pallet} at {station}").sorted()
    == listed.sorted()
  expect plan.stations.keys() == ["a", "b"]
  expect plan.routes.keys() == [Route { from: "a", to: "b" }, Route { from: "b", to: "a" }]
}

type Opening = station | route | nothing

fn line_of(opening: Opening, words: [Word]) -> Text {
  start = if opening == :nothing { "" } else { "{opening.name} a " }
  start + words.map(word => tricky_words[word]).join(" ")
}

test "a comment neither mends a bad line nor spoils a good one" (
  opening: Opening,
  words: List<Word>,
  comment: Comment,
) {
  line = line_of(opening, words)
  above = "station a\nstation b\nroute b a\nroute a b\n"
  expect refusal(above + comment.after(line)) == refusal(above + line)
}

test "a word that might be a comment or a label is refused wherever it stands" (after: List<Word>) {
  word = each("#1042", "#loading", "##", "#a#")
  before = each("station", "station a", "station a P1 A#1", "route", "route a", "route a b", "what")
  text = "# night\nstation a\nstation b\n{before} {word} {line_of(:nothing, after)}"
  expect refusal(text).starts_with("line 4 of the plan: \"{word}\" might be a comment or a label")
}

test "a CR in the middle of a line doesn't turn the next line's words into pallets" {
  expect Plan.parse("station a P1\rstation a P2\n") fails :bad_line(1, :lone_cr)
}

test "a CR at any place in a plan is refused with its line's number, unless an LF follows it" {
  plan = "# night\nstation a P1 # bay\n\n#x y\nstation b #\nroute a b\nroute b a # end"
  text = plan.replace("\n", each("\n", "\r\n")) + each("", "\n")
  at = each(0..=text.size)
  (before, after) = (text[..at], text[at..])
  expect refusal("{before}\r{after}")
    == if after.starts_with("\n") and not before.ends_with("\r") {
      "accepted"
    } else {
      "line {before.count("\n") + 1} of the plan: it has a CR that isn't followed by LF"
    }
}

test "only a space or a tab separates two labels" {
  between = Char(u8(each(0..=0xa0)))
  if between == '\n' { return }
  plan = Plan.parse("station a P1{between}P2") catch e {
    expect if between == '\r' {
      e is :bad_line(1, :lone_cr)
    } else {
      e is :bad_line(1, :bad_label(_))
    }

    expect between is not ' ' | '\t' | '!'..='~'
    return
  }

  labels = plan.first_stock("a").map(pallet => "{pallet}")
  expect labels == if between is ' ' | '\t' { ["P1", "P2"] } else { ["P1{between}P2"] }
}

test "an existing store's plan is read as it was when the store was set up" {
  plan = Plan.parse_existing("station a P1\rP2\u{c}P3\r\r\n")
  expect plan.first_stock("a") == ["P1", "P2", "P3"]
}

const invisible_codes =
  "00AD 034F 061C 115F-1160 17B4-17B5 180B-180F 200B-200F 202A-202E 2060-206F "
    + "3164 FE00-FE0F FEFF FFA0 FFF0-FFF8 1BCA0-1BCA3 1D173-1D17A E0000-E0FFF"

test "of all the characters that a label may hold, a new plan refuses just the invisible ones" {
  set_time_limit(120s)
  var invisible = Set<Int>()
  for range in invisible_codes.words() {
    (first, last) = range.cut('-')
    [low, high] = [first, last else first].map(code => code.parse_digits(16) else panic("it's hex"))
      else panic("there are two")
    for code in low..=high { invisible.add(code) }
  }

  for code in 0x21..=0x10ffff {
    c = Char.of(u32(code)) else continue
    if c.is_space() or c.is_unsafe_to_print() { continue }  // No label has ever held these.
    outcome = refusal("# {c}\nstation a P{c}1 # {c}")
    if invisible.has(code) {
      expect outcome.starts_with("line 2 ") and outcome.contains("U+{code.hex(4).upper_ascii()}")
      expect Plan.parse_existing("station a P{c}1").first_stock("a") == [Pallet("P{c}1")]
    } else {
      expect outcome == "accepted"
    }
  }
}

test "a plan that has another mistake is refused for that, and not for an invisible character" {
  rest = each("\nwhat", " P2 P2", " P\u{202e}", " #1", "\nstation b")
  expect refusal("station a P\u{200b}1{rest}") == refusal("station a P1{rest}")
}
