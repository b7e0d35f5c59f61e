// The floor plan: the stations, the routes between them, and where each pallet starts.
//
//     station dock P1 P2  # a comment
//     station freezer
//     route dock freezer
//     route freezer dock
import graph
import ./names { Invisible, Pallet, Route, StationName, first_invisible }

const new_gaps = ascii_set(" \t")
const older_gaps = ascii_set(" \t\r\u{c}")

pub type Plan {
  pub readonly stations: Set<StationName> = Set(),
  pub readonly routes: Set<Route> = Set(),
  pub readonly starts_at: Map<Pallet, StationName> = Map(),
}

pub type BadPlan =
  | bad_line(Int, Mistake)
  | no_stations
  | unreachable(Route)  // No chain of routes leads this way, so a marker could never get there.

pub type Mistake =
  | lone_cr
  | unknown_form
  | comment_or_label(Text)
  | bad_station_name(Text)
  | bad_label(Text)
  | invisible_in_label(Text, Invisible)
  | repeated_pallet(Pallet)
  | unknown_station(StationName)
  | route_to_itself

BadPlan is Shown {
  fn text(self) -> LogLine {
    match self {
      :bad_line(number, mistake) => "line {number} of the plan: {mistake}"
      :no_stations => "the plan has no stations"
      :unreachable(way) => "no routes lead from {way.from} to {way.to}, so a count couldn't finish"
    }
  }
}

Mistake is Shown {
  fn text(self) -> LogLine {
    match self {
      :lone_cr => "it has a CR that isn't followed by LF"
      :unknown_form => "expected `station NAME PALLET...` or `route FROM TO`"
      :comment_or_label(word) =>
        "{word} might be a comment or a label: put a space after a comment's #, or drop a label's"
      :bad_station_name(word) => "{word} can't be a station's name"
      :bad_label(word) => "{word} can't be a pallet's label"
      :invisible_in_label(word, found) => "label {word} holds {found}"
      :repeated_pallet(pallet) => "pallet {pallet} is listed twice"
      :unknown_station(name) => "no station {name} is listed above"
      :route_to_itself => "a route has to join two different stations"
    }
  }
}

// An existing store's plan may have what earlier versions accepted: a label such as #1042 or with
// an invisible character, a CR in a comment, or a CR or a form feed between words.
pub fn Plan.parse(text: Str, is_existing: Bool = false) -> Plan {
  var plan = Plan {}
  for index, line in text.lines() {
    plan.add_line(line, is_existing) catch mistake { fail BadPlan.bad_line(index + 1, mistake) }
  }

  plan.check_connected()
  if not is_existing { check_visible(text) }
  plan
}

// The plan has no other mistake, so a word that has such a character is a label.
fn check_visible(text: Str) {
  for index, line in text.lines() {
    if line.is_ascii() { continue }
    for word in words_before_comment(line, new_gaps) {
      if first_invisible(word) is some(found) {
        fail BadPlan.bad_line(index + 1, :invisible_in_label(word, found))
      }
    }
  }
}

fn Plan.add_line(edit self, line: Str, is_existing: Bool) {
  // An editor may show it as a line's end, and in a comment it would hide what follows.
  if not is_existing and line.has('\r') { fail Mistake.lone_cr }

  words = words_before_comment(line, if is_existing { older_gaps } else { new_gaps })
  if not is_existing and words.first_where(word => word.starts_with("#")) is some(unclear) {
    fail Mistake.comment_or_label(unclear)
  }

  match words {
    [] => {}
    ["station", name, ..] => @add_station(station_name(name), words[2..])
    ["route", from, to] => @add_route(Route { from: station_name(from), to: station_name(to) })
    else => fail Mistake.unknown_form
  }
}

// A comment begins at a # that's a word by itself, or at a first word that begins with #.
fn words_before_comment(line: Str, gaps: AsciiSet) -> List<Str> {
  var words = List<Str>()
  for word in line.split_in(gaps) {
    if word == "#" or (words.is_empty() and word.starts_with("#")) { break }
    if not word.is_empty() { words.push(word) }
  }

  words
}

fn station_name(word: Str) -> StationName {
  StationName.of(word) else fail Mistake.bad_station_name(word)
}

// A station may have several lines, to keep them short.
fn Plan.add_station(edit self, name: StationName, labels: [Str]) {
  @stations.add(name)
  for label in labels {
    pallet = Pallet.of(label) else fail Mistake.bad_label(label)
    if @starts_at.has(pallet) { fail Mistake.repeated_pallet(pallet) }
    @starts_at[pallet] = name
  }
}

fn Plan.add_route(edit self, route: Route) {
  for name in [route.from, route.to] {
    if not @stations.has(name) { fail Mistake.unknown_station(name) }
  }

  if route.from == route.to { fail Mistake.route_to_itself }
  @routes.add(route)
}

// Any station can start a count, so each has to reach all the others. That's so if they can all be
// reached from the first one, and can all reach it.
fn Plan.check_connected(self) {
  if @stations.is_empty() { fail BadPlan.no_stations }
  first = copy @stations.key_at(0)
  downstream = graph.reachable([first], name => @destinations(name))
  upstream = graph.reachable([first], name => @sources(name))
  for name in @stations {
    if not downstream.has(name) { fail BadPlan.unreachable(Route { from: first, to: name }) }
    if not upstream.has(name) { fail BadPlan.unreachable(Route { from: name, to: first }) }
  }
}

// The stations that `name` sends to.
pub fn Plan.destinations(self, name: StationName) -> List<StationName> {
  @routes.filter_map(route => if route.from == name { route.to } else { none })
}

// The stations that send to `name`.
pub fn Plan.sources(self, name: StationName) -> List<StationName> {
  @routes.filter_map(route => if route.to == name { route.from } else { none })
}

pub fn Plan.first_stock(self, name: StationName) -> List<Pallet> {
  @starts_at.filter_map((pallet, station) => if station == name { pallet } else { none })
}

// Whether the plan has this station, with just the routes that its state or its record has.
pub fn Plan.fits(
  self,
  name: StationName,
  sent: Map<StationName, Size>,
  taken: Map<StationName, Size>,
) -> Bool {
  claim result
    == (@stations.has(name) and every other: StationName {
      sent.has(other) == @routes.has(Route { from: name, to: other })
        and taken.has(other) == @routes.has(Route { from: other, to: name })
    })

  @stations.has(name) and are_keys(@destinations(name), sent) and are_keys(@sources(name), taken)
}

fn are_keys(names: [StationName], numbers: Map<StationName, Size>) -> Bool {
  listed = Set.of(names)
  names.all(name => numbers.has(name)) and numbers.all((name, _) => listed.has(name))
}
