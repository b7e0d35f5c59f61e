// What stations, pallets, routes and counts are called.

// A file's name may hold two stations' names, and Linux allows it 255 bytes.
const max_station_name_bytes = 100

pub type StationName = distinct Text
  where is_station_name(it), "must be 1 to 100 letters, digits, - or _, and not start with -"

fn is_station_name(text: Str) -> Bool {
  1 <= text.size <= max_station_name_bytes
    and text[0] != '-'
    and text.bytes.all(byte => byte is 'a'..='z' | 'A'..='Z' | '0'..='9' | '-' | '_')
}

// The label on a pallet. label_text.stet has the further rules for a new one.
pub type Pallet = distinct Text where is_label(it), "must be one word of printable characters"

fn is_label(text: Str) -> Bool {
  not text.is_empty() and text.chars.all(c => not c.is_space() and not c.is_unsafe_to_print())
}

// A route is one-way.
pub data Route { from: StationName, to: StationName }

// Each station numbers the counts that it starts, so dock-2 is the dock's second.
pub data CountId { starter: StationName, number: Size }

pub CountId is Shown, FromText {
  misfit = "must be a count's name, such as dock-2"

  fn text(self) -> Text { "{@starter}-{@number}" }

  fn read(text: Str) -> CountId? {
    (starter, digits) = text.cut_last('-')
    number = try (try digits).parse_digits(10)
    CountId { starter: try StationName.of(starter), number: try Size.of(number) }
  }
}
