// A whole floor of stations in memory, watched by an observer who has what no station does: one
// clock. The observer works out what each report has to say from SPEC.md's words, and knows nothing
// of markers.
import json
import random
import ./names { CountId, Pallet, Route, StationName }
import ./papers { Letter }
import ./plan { Plan }
import ./report { Report }
import ./report_text
import ./sheets { Record, Sheets, SoFar }
import ./station { Station }
import ./store { encode }

// One pallet's ride along one route.
data Trip { pallet: Pallet, route: Route, number: Int, sent_at: Int, received_at: Int? = none }

// One pallet's way into the store, or out of it.
data Booked { pallet: Pallet, station: StationName, is_receipt: Bool, at: Int }

type Floor {
  plan: Plan,
  stations: Map<StationName, Station>,
  queues: Map<Route, List<Letter>>,
  sheets: Map<CountId, Sheets> = Map(),
  // What the observer has seen.
  now: Int = 0,
  trips: List<Trip> = [],
  booked: List<Booked> = [],
  recorded_at: Map<(CountId, StationName), Int> = Map(),
}

// A one-way ring of two to five stations, with some shortcuts.
fn Floor.new(edit rng: random.Rng) -> Floor {
  size = 2 + rng.below(4)
  var text = ""
  for at in 0..size { text.add("station s{at} A{at} B{at}\n") }
  for from in 0..size {
    for to in 0..size {
      if to == (from + 1) % size or (to != from and rng.below(3) == 0) {
        text.add("route s{from} s{to}\n")
      }
    }
  }

  floor_plan = Plan.parse(text)
  Floor {
    stations: Map.of(floor_plan.stations.keys(), name => (name, Station.new(floor_plan, name))),
    queues: Map.of(floor_plan.routes.keys(), route => (route, List<Letter>())),
    plan: floor_plan,
  }
}

fn Floor.send(edit self, route: Route, edit rng: random.Rng) {
  pallets = @stations[route.from].stock.filter(_ => rng.below(2) == 0)
  number = @stations[route.from].send(route.to, pallets)
  for pallet in pallets { @trips.push(Trip { pallet, route, number, sent_at: @now }) }
  @end_step(route.from)
}

fn Floor.book(edit self, name: StationName, is_receipt: Bool, edit rng: random.Rng) {
  var pallets = Set<Pallet>()
  if is_receipt {
    for at in 0..=rng.below(2) {
      pallets.add(Pallet.of("N{@now}.{at}") else panic("it's a label"))
    }

    @stations[name].receive(pallets)
  } else {
    pallets = @stations[name].stock.filter(_ => rng.below(3) == 0)
    @stations[name].dispatch(pallets)
  }

  for pallet in pallets {
    @booked.push(Booked { pallet, station: name, is_receipt, at: @now })
  }

  @end_step(name)
}

// A lorry brings back some of the pallets that were last seen leaving the store.
fn Floor.take_back(edit self, name: StationName, edit rng: random.Rng) {
  var is_in = Map<Pallet, Bool>()
  for booked in @booked { is_in[booked.pallet] = booked.is_receipt }
  pallets = Set.of(is_in.filter((_, is_back) => not is_back and rng.below(2) == 0).keys())

  var counts = List<CountId>()
  for _, other in @stations {
    at = other.bookings.last_dispatch(pallets) else continue
    counts.append(other.counts_before_dispatch(at))
  }

  @stations[name].take_back(pallets, counts)

  // Any record that this made came before the return.
  @end_step(name)
  for pallet in pallets {
    @booked.push(Booked { pallet, station: name, is_receipt: true, at: @now })
  }

  @now += 1
}

fn Floor.deliver(edit self, route: Route) {
  if @queues[route].is_empty() { return }
  letter = @queues[route].remove(0)
  @stations[route.to].take_letter(letter)
  for edit trip in @trips {
    if trip.route == route and trip.number == letter.number { trip.received_at = @now }
  }

  @end_step(route.to)
}

fn Floor.start_count(edit self, name: StationName) {
  count = @stations[name].start_count()
  expect not @sheets.has(count)
  @sheets[count] = Sheets {}
  @end_step(name)
}

// What a restart does to a station.
fn Floor.reload(edit self, name: StationName) {
  @stations[name] = json.decode_saved<Station>(encode(@stations[name]))
}

fn Floor.end_step(edit self, name: StationName) {
  for paper in @stations[name].empty_outbox() {
    match paper {
      :letter(letter) => @queues[letter.route].push(letter)
      :stock_sheet(sheet) => {
        expect @sheets[sheet.count].stock.put(name, Record.of(sheet, sheet.bookings)) is none
        @recorded_at[(sheet.count, name)] = @now
      }
      :route_sheet(sheet) => {
        expect @sheets[sheet.count].routes.put(sheet.route, sheet) is none
      }
      :full_page(_) | :open_page(_) => panic("this floor files no bookings")
    }
  }

  @now += 1
}

fn Floor.was_in_transit(self, count: CountId, trip: Trip) -> Bool {
  senders_record = @recorded_at.get((count, trip.route.from)) else return false
  receivers_record = @recorded_at.get((count, trip.route.to)) else return false
  trip.sent_at < senders_record and (trip.received_at else @now) > receivers_record
}

// The pallets whose receipts, or whose dispatches, the count's books go by.
fn Floor.on_books(self, count: CountId, is_receipt: Bool) -> List<Pallet> {
  @booked
    .filter(booked => booked.at < (@recorded_at.get((count, booked.station)) else @now))
    .filter_map(booked => if booked.is_receipt == is_receipt { booked.pallet } else { none })
}

fn Floor.books(self, count: CountId) -> List<Pallet> {
  var left = @plan.starts_at.keys() + @on_books(count, is_receipt: true)
  for pallet in @on_books(count, is_receipt: false) {
    _ = left.remove(left.find(pallet) else panic("the count has a dispatch without its receipt"))
  }

  left
}

fn Floor.so_far(self, count: CountId, name: StationName) -> SoFar {
  SoFar { bookings: @stations[name].bookings, has_recorded: @stations[name].has_recorded(count) }
}

// Returns whether the count is complete.
fn Floor.check(self, count: CountId) -> Bool {
  silent = @plan.stations.keys().filter(name => not @recorded_at.has((count, name)))
  var sheets = @sheets[count]
  for name in silent { sheets.so_far[name] = @so_far(count, name) }
  found = Report.of(@plan, count, sheets)
  expect found.never_answered == silent
  for name in @plan.stations { @check_without(name, count, sheets) }

  var places = List<Pallet>()
  for _, sheet in found.at_rest { places.extend(sheet.pallets.keys()) }
  at_rest = places.size

  between = @trips.filter(trip => @was_in_transit(count, trip))
  for listed in found.in_transit {
    for pallet in listed.transfer.pallets {
      expect between.any(trip => {
        trip.pallet == pallet
          and trip.route == listed.route
          and trip.number == listed.transfer.number
      })

      places.push(pallet)
    }
  }

  expect found.not_found.sorted() == @books(count).filter(pallet => not places.has(pallet)).sorted()
  @check_printed(found)
  if found.verdict == :incomplete { return false }
  expect found.verdict == :complete and silent.is_empty()
  expect places.size - at_rest == between.size
  expect places.sorted() == @books(count).sorted()
  true
}

// A report may be made before a station's sheet has been posted, or while it can't be read at all.
fn Floor.check_without(self, name: StationName, count: CountId, take sheets: Sheets) {
  sheets.stock.swap_remove(name)
  sheets.so_far[name] = @so_far(count, name)
  expect Report.of(@plan, count, sheets).verdict == :incomplete
  sheets.so_far.swap_remove(name)
  expect Report.of(@plan, count, sheets).verdict == :incomplete
}

// The claims stop at the Report, so this reads the text back as the supervisor would.
fn Floor.check_printed(self, found: Report) {
  var expected = List<Text>(), at_rest = 0, in_transit = 0
  for name, sheet in found.at_rest {
    for pallet in sheet.pallets { expected.push("{pallet} At rest: {name}") }
    at_rest += sheet.pallets.size
  }

  for listed in found.in_transit {
    place = "{listed.route.from} -> {listed.route.to}, transfer {listed.transfer.number}"
    for pallet in listed.transfer.pallets { expected.push("{pallet} In transit: {place}") }
    in_transit += listed.transfer.pallets.size
  }

  for pallet in found.not_found { expected.push("{pallet} Not found: ") }
  for name in found.never_answered { expected.push("{name} Never answered: ") }

  count = found.count
  previous = CountId { ..count, number: count.number - 1 }
  since = if count.number == 1 { "set-up" } else { previous.text() }
  for booked in @booked {
    record = @recorded_at.get((count, booked.station)) else continue
    if (@recorded_at.get((previous, booked.station)) else -1) < booked.at < record {
      kind = if booked.is_receipt { "Received" } else { "Dispatched" }
      expected.push("{booked.pallet} {kind} since {since}: {booked.station}")
    }
  }

  text = report_text.render(found)
  lines = text.lines()
  var printed = List<Text>(), heading = ""
  for line in lines {
    if not line.starts_with("  ") {
      heading = line
    } else if heading == "Never answered:" {
      printed.push("{line.trim().cut(' ').0} {heading} ")
    } else {
      place = if line.has('(') { line.cut('(').0.trim() } else { "" }
      for word in line.words() {
        if word[0] is 'A' | 'B' | 'N' { printed.push("{word} {heading} {place}") }
      }
    }
  }

  expect printed.sorted() == expected.sorted()
  expect lines[0].ends_with(if found.verdict == :complete { ": COMPLETE" } else { ": INCOMPLETE" })
  on_books = @books(count).size
  missing = on_books - at_rest - in_transit
  expect lines[1] == "Pallets: {at_rest} at rest, {in_transit} in transit, {missing} not found"

  came = @on_books(count, is_receipt: true).size
  went = @on_books(count, is_receipt: false).size
  expect lines[2]
    == if found.never_answered.is_empty() and came + went > 0 {
      "Books: {@plan.starts_at.size} at set-up + {came} received - {went} dispatched = {on_books}"
    } else {
      ""
    }
}

test "overlapping counts agree with the observer, in any order of events" (seed: u64) {
  var rng = random.new(seed)
  var floor = Floor.new(edit rng)
  routes = floor.plan.routes.keys()
  has_lorries = rng.below(4) > 0
  for step in 0..100 {
    route = routes[rng.below(routes.size)]
    if has_lorries and rng.below(4) == 0 { floor.book(route.to, rng.below(2) == 0, edit rng) }
    if has_lorries and rng.below(8) == 0 { floor.take_back(route.from, edit rng) }
    match rng.below(16) {
      0 => floor.start_count(route.from)
      1..=6 => floor.send(route, edit rng)
      else => floor.deliver(route)
    }

    if rng.below(8) == 0 { floor.reload(route.to) }
    if step % 10 == 0 {
      for count, _ in floor.sheets { _ = floor.check(count) }
    }
  }

  while floor.queues.any((_, letters) => not letters.is_empty()) {
    for route in routes { floor.deliver(route) }
  }

  for count, _ in floor.sheets { expect floor.check(count) }
  expect floor.stations.all((_, each_station) => each_station.open_sheets.is_empty())
}
