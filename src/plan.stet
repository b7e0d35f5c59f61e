// The floor plan: the stations, the routes between them, and where each pallet starts.
//
//     station dock P1 P2  # a comment
//     station freezer
//     route dock freezer
//     route freezer dock
import graph
import ./label_text { Flawed }
import ./names { Pallet, Route, StationName }

const new_gaps = ascii_set(" \t")
const older_gaps = ascii_set(" \t\r\u{c}")

pub type Plan {
  pub readonly stations: Set<StationName> = Set(),
  pub readonly routes: Set<Route> = Set(),
  pub readonly starts_at: Map<Pallet, StationName> = Map(),
}

pub type BadPlan =
  | bad_line(Int, Mistake)
  | no_stations
  | unreachable(Route)  // No chain of routes leads this way, so a marker could never get there.

pub type Mistake =
  | lone_cr
  | unknown_form
  | bad_station_name(Text)
  | bad_label(Text)
  | flawed_label(Flawed)
  | repeated_pallet(Pallet)
  | unknown_station(StationName)
  | route_to_itself

BadPlan is Shown {
  fn text(self) -> LogLine {
    match self {
      :bad_line(number, mistake) => "line {number} of the plan: {mistake}"
      :no_stations => "the plan has no stations"
      :unreachable(way) => "no routes lead from {way.from} to {way.to}, so a count couldn't finish"
    }
  }
}

Mistake is Shown {
  fn text(self) -> LogLine {
    match self {
      :lone_cr => "it has a CR that isn't followed by LF"
      :unknown_form => "expected `station NAME PALLET...` or `route FROM TO`"
      :bad_station_name(word) => "{word} can't be a station's name"
      :bad_label(word) => "{word} can't be a pallet's label"
      :flawed_label(Flawed { label: word, flaw: :leading_hash }) =>
        "{word} might be a comment or a label: put a space after a comment's #, or drop a label's"
      :flawed_label(Flawed { label, flaw }) => "label {label} {flaw}"
      :repeated_pallet(pallet) => "pallet {pallet} is listed twice"
      :unknown_station(name) => "no station {name} is listed above"
      :route_to_itself => "a route has to join two different stations"
    }
  }
}

// A new store's plan.
pub fn Plan.parse(text: Str) -> Plan {
  var plan = Plan {}
  each_line(text, line => plan.add_line(new_words(line)))
  plan.check_connected()

  // The plan has no other mistake, so a word that has such a character is a label.
  each_line(text, line => {
    if not line.is_ascii() {
      refuse_flawed(label_text.first_with_invisible(new_words(line)))
    }
  })

  plan
}

// An existing store's plan may also have what earlier versions accepted: a label such as #1042 or
// with an invisible character, a CR in a comment, or a CR or a form feed between words.
pub fn Plan.parse_existing(text: Str) -> Plan {
  var plan = Plan {}
  each_line(text, line => plan.add_line(words_before_comment(line, older_gaps)))
  plan.check_connected()
  plan
}

fn each_line(text: Str, visit: fn(Str) fails Mistake) {
  for index, line in text.lines() {
    visit(line) catch mistake { fail BadPlan.bad_line(index + 1, mistake) }
  }
}

fn new_words(line: Str) -> List<Str> {
  // An editor may show it as a line's end, and in a comment it would hide what follows.
  if line.has('\r') { fail Mistake.lone_cr }

  words = words_before_comment(line, new_gaps)
  refuse_flawed(label_text.first_with_hash(words))
  words
}

fn refuse_flawed(take found: Flawed?) {
  if found is some(flawed) { fail Mistake.flawed_label(flawed) }
}

fn Plan.add_line(edit self, words: [Str]) {
  match words {
    [] => {}
    ["station", name, ..] => @add_station(station_name(name), words[2..])
    ["route", from, to] => @add_route(Route { from: station_name(from), to: station_name(to) })
    else => fail Mistake.unknown_form
  }
}

// A comment begins at a # that's a word by itself, or at a first word that begins with #.
fn words_before_comment(line: Str, gaps: AsciiSet) -> List<Str> {
  var words = List<Str>()
  for word in line.split_in(gaps) {
    if word == "#" or (words.is_empty() and word.starts_with("#")) { break }
    if not word.is_empty() { words.push(word) }
  }

  words
}

fn station_name(word: Str) -> StationName {
  StationName.of(word) else fail Mistake.bad_station_name(word)
}

// A station may have several lines, to keep them short.
fn Plan.add_station(edit self, name: StationName, labels: [Str]) {
  @stations.add(name)
  for label in labels {
    pallet = Pallet.of(label) else fail Mistake.bad_label(label)
    if @starts_at.has(pallet) { fail Mistake.repeated_pallet(pallet) }
    @starts_at[pallet] = name
  }
}

fn Plan.add_route(edit self, route: Route) {
  for name in [route.from, route.to] {
    if not @stations.has(name) { fail Mistake.unknown_station(name) }
  }

  if route.from == route.to { fail Mistake.route_to_itself }
  @routes.add(route)
}

// Any station can start a count, so each has to reach all the others. That's so if they can all be
// reached from the first one, and can all reach it.
fn Plan.check_connected(self) {
  if @stations.is_empty() { fail BadPlan.no_stations }
  first = copy @stations.key_at(0)
  downstream = graph.reachable([first], name => @destinations(name))
  upstream = graph.reachable([first], name => @sources(name))
  for name in @stations {
    if not downstream.has(name) { fail BadPlan.unreachable(Route { from: first, to: name }) }
    if not upstream.has(name) { fail BadPlan.unreachable(Route { from: name, to: first }) }
  }
}

// The stations that `name` sends to.
pub fn Plan.destinations(self, name: StationName) -> List<StationName> {
  @routes.filter_map(route => if route.from == name { route.to } else { none })
}

// The stations that send to `name`.
pub fn Plan.sources(self, name: StationName) -> List<StationName> {
  @routes.filter_map(route => if route.to == name { route.from } else { none })
}

pub fn Plan.first_stock(self, name: StationName) -> List<Pallet> {
  @starts_at.filter_map((pallet, station) => if station == name { pallet } else { none })
}

// Whether the plan has this station, with just the routes that its state or its record has.
pub fn Plan.fits(
  self,
  name: StationName,
  sent: Map<StationName, Size>,
  taken: Map<StationName, Size>,
) -> Bool {
  claim result
    == (@stations.has(name) and every other: StationName {
      sent.has(other) == @routes.has(Route { from: name, to: other })
        and taken.has(other) == @routes.has(Route { from: other, to: name })
    })

  @stations.has(name) and are_keys(@destinations(name), sent) and are_keys(@sources(name), taken)
}

fn are_keys(names: [StationName], numbers: Map<StationName, Size>) -> Bool {
  listed = Set.of(names)
  names.all(name => numbers.has(name)) and numbers.all((name, _) => listed.has(name))
}
