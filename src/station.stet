// One station's rules. Nothing here touches a file: what the station has to tell others goes in
// its outbox, which is saved together with the change that caused it.
import json { Json }
import system
import ./bookings { Bookings, Totals }
import ./names { CountId, Pallet, Route, StationName }
import ./papers { Letter, Page, Paper, RouteSheet, StockSheet, Transfer }
import ./plan { Plan }

// How many labels fill a page of bookings. Only the open page is part of the state, so that saving
// doesn't get slower as goods come and go.
const page_labels = 1000

pub type Station {
  pub readonly name: StationName,
  pub readonly stock: Set<Pallet>,
  // The number of the last letter that was sent to each destination, and taken from each source.
  pub readonly sent: Map<StationName, Size>,
  pub readonly taken: Map<StationName, Size>,
  // A sheet for each marker that's still to come, of the counts that have been recorded here.
  pub readonly open_sheets: List<RouteSheet> = [],
  pub readonly outbox: List<Paper> = [],
  // How many of each station's counts have been recorded here. Markers can't overtake each other,
  // so one station's counts get everywhere in the order that it started them.
  recorded: Map<StationName, Size> = Map(),
  // How many pages it has filled, how much is on them, and what's on the open page.
  pub readonly full_pages: Size = 0,
  brought_forward: Totals = Totals {},
  pub readonly bookings: Bookings = Bookings {},
  // How much had been booked at the latest record for each starter.
  booked_at_record: Map<StationName, Totals> = Map(),
}
  // No record is forgotten. Only a starter's next count can be recorded, so none is recorded twice.
  claim every method {
    every starter: StationName {
      counts_recorded(self, starter) >= counts_recorded(old self, starter)
    }
  }

pub Station is Json {
  is_saved = true
  taken as "received"
}

// Why a station won't carry out an order, or won't take a letter.
pub type Refusal =
  | no_route(Route)
  | not_held(Pallet)
  | already_held(Pallet)
  | out_of_turn
  | stray_marker(CountId)
  | count_exists(CountId)
  | label_used(Pallet)
  | unsure(Pallet, why: Text)
  | not_out(Pallet)
  | unsure_if_out(Pallet, why: Text)

pub Refusal is Json

Refusal is Shown {
  fn text(self) -> LogLine {
    match self {
      :no_route(route) => "there's no route from {route.from} to {route.to}"
      :not_held(pallet) => "pallet {pallet} isn't at this station"
      :already_held(pallet) => "pallet {pallet} is already at this station"
      :out_of_turn => "it isn't the next on any route to this station"
      :stray_marker(count) => "no marker for count {count} is due on this route"
      :count_exists(count) => "count {count} exists already, so this station's state is out of date"
      :label_used(pallet) => "label {pallet} has been used already"
      :unsure(pallet, why) =>
        "can't be sure that label {pallet} is new: {system.unquoted_line(why)}"
      :not_out(pallet) => "pallet {pallet} hasn't been dispatched, or has come back already"
      :unsure_if_out(pallet, why) =>
        "can't be sure that pallet {pallet} is out: {system.unquoted_line(why)}"
    }
  }
}

pub fn Station.new(plan: Plan, name: StationName) -> Station {
  // It starts with just the pallets and the routes that the plan gives it.
  claim result.name == name and result.open_sheets.is_empty() and result.outbox.is_empty()
  claim result.full_pages == 0 and result.bookings.size() == 0
  claim every pallet: Pallet {
    result.stock.has(pallet) == (plan.starts_at.get(pallet) == name)
  }

  claim every other: StationName {
    result.sent.get(other)
        == (if plan.routes.has(Route { from: name, to: other }) { 0 } else { none })
      and result.taken.get(other)
        == (if plan.routes.has(Route { from: other, to: name }) { 0 } else { none })
      and counts_recorded(result, other) == 0
  }

  Station {
    name,
    stock: Set.of(plan.first_stock(name)),
    sent: Map.of(plan.destinations(name), to => (to, 0)),
    taken: Map.of(plan.sources(name), from => (from, 0)),
  }
}

// Sends the pallets in one transfer, and returns its number.
pub fn Station.send(edit self, to: StationName, pallets: Set<Pallet>) -> Size {
  claim succeeds == ((old @sent).has(to) and every pallet in pallets { (old @stock).has(pallet) })
  claim if fails { identical(self, old self) }

  // What leaves the stock is exactly what's in the transfer.
  claim if succeeds {
    every pallet: Pallet {
      @stock.has(pallet) == ((old @stock).has(pallet) and not pallets.has(pallet))
    }
  }

  claim if succeeds {
    letter = Letter { route: Route { from: @name, to }, number: result, body: :transfer(pallets) }
    identical(@outbox, old @outbox + [:letter(letter)])
  }

  claim if succeeds { result == (old @sent)[to] + 1 and @sent.get(to) == result }

  // No other route is affected, and no count.
  claim every other: StationName { other == to or @sent.get(other) == (old @sent).get(other) }
  claim identical(self, Station { ..old self, stock: @stock, sent: @sent, outbox: @outbox })

  route = Route { from: @name, to }
  last = @sent.get(to) else fail Refusal.no_route(route)
  for pallet in pallets {
    if not @stock.has(pallet) { fail Refusal.not_held(pallet) }
  }

  number = last + 1
  @sent[to] = number
  @stock.remove_all(pallets)
  @outbox.push(:letter(Letter { route, number, body: :transfer(pallets) }))
  number
}

// Whether the labels are new to the rest of the store is for the caller to find out.
pub fn Station.receive(edit self, pallets: Set<Pallet>) {
  // No count holds it up, and it takes the whole load or none.
  claim succeeds == every pallet in pallets { not (old @stock).has(pallet) }
  claim if fails { identical(self, old self) }

  // What joins the stock is exactly what's booked.
  claim if succeeds {
    every pallet: Pallet {
      @stock.has(pallet) == ((old @stock).has(pallet) or pallets.has(pallet))
    }
  }

  claim if succeeds {
    @bookings.received == old @bookings.received + pallets.keys()
      and @bookings.dispatched == old @bookings.dispatched
      and @bookings.returned == old @bookings.returned
  }

  claim identical(self, Station { ..old self, stock: @stock, bookings: @bookings })

  for pallet in pallets {
    if @stock.has(pallet) { fail Refusal.already_held(pallet) }
  }

  @stock.add_all(pallets)
  @bookings.received.append(pallets.keys())
}

pub fn Station.dispatch(edit self, pallets: Set<Pallet>) {
  // No count holds it up, and it takes the whole load or none.
  claim succeeds == every pallet in pallets { (old @stock).has(pallet) }
  claim if fails { identical(self, old self) }

  // What leaves the stock is exactly what's booked.
  claim if succeeds {
    every pallet: Pallet {
      @stock.has(pallet) == ((old @stock).has(pallet) and not pallets.has(pallet))
    }
  }

  claim if succeeds {
    @bookings.dispatched == old @bookings.dispatched + pallets.keys()
      and @bookings.received == old @bookings.received
      and @bookings.returned == old @bookings.returned
  }

  claim identical(self, Station { ..old self, stock: @stock, bookings: @bookings })

  for pallet in pallets {
    if not @stock.has(pallet) { fail Refusal.not_held(pallet) }
  }

  @stock.remove_all(pallets)
  @bookings.dispatched.append(pallets.keys())
}

// A lorry is a way from one station to another that carries no marker. A count that has a pallet
// from before its dispatch would have it twice if it also had its return. So the station first
// records for `counts`, which the caller gets from the dispatchers' `counts_before_dispatch`, and
// for their starters' earlier ones. Whether the pallets are out is also for the caller to find out.
pub fn Station.take_back(edit self, pallets: Set<Pallet>, counts: [CountId]) {
  // No count holds it up, and it takes the whole load or none.
  claim succeeds == every pallet in pallets { not (old @stock).has(pallet) }
  claim if fails { identical(self, old self) }

  // What joins the stock is exactly what's booked.
  claim if succeeds {
    every pallet: Pallet {
      @stock.has(pallet) == ((old @stock).has(pallet) or pallets.has(pallet))
    }
  }

  claim if succeeds {
    @bookings.returned == old @bookings.returned + pallets.keys()
      and @bookings.received == old @bookings.received
      and @bookings.dispatched == old @bookings.dispatched
  }

  // It has recorded for each of those counts and no later one, and the load is on none of the
  // records that it made.
  claim if succeeds {
    every count in counts { counts_recorded(self, count.starter) >= count.number }
  }

  claim has_recorded_no_more(old self, self, counts)
  claim are_new_records_as_it_was(old self, self)
  claim @name == old @name and @full_pages == old @full_pages
  claim identical(@taken, old @taken)

  for pallet in pallets {
    if @stock.has(pallet) { fail Refusal.already_held(pallet) }
  }

  for count in counts {
    while not @has_recorded(count) { @record(@next_count(count.starter)) }
  }

  @stock.add_all(pallets)
  @bookings.returned.append(pallets.keys())
}

// For each starter, the latest count that the station may have recorded for before the dispatch at
// that place in its bookings. It only remembers where its last record for each of them fell.
pub fn Station.counts_before_dispatch(self, at: Size) -> List<CountId> {
  @recorded.filter_map((starter, last) => {
    is_last_later = @booked_at_record.get(starter) is some(booked) and at < booked.dispatched
    CountId { starter, number: try Size.of(if is_last_later { last - 1 } else { last }) }
  })
}

pub fn Station.booked(self) -> Totals { @brought_forward.plus(@bookings) }

pub fn Station.open_page(self) -> Page {
  Page { station: @name, number: @full_pages + 1, bookings: @bookings }
}

// Call this after each booking.
pub fn Station.file_bookings(edit self) {
  // Bookings leave the state only as the next full page, with none lost or changed.
  claim has_same_bookings(old self, self)
    or (@full_pages == old @full_pages + 1
      and @bookings.size() == 0
      and @outbox.get((old @outbox).size) is some(:full_page(page))
      and page.station == @name
      and page.number == @full_pages
      and identical(page.bookings, old @bookings))

  claim @name == old @name and identical(@stock, old @stock)

  if @bookings.size() >= page_labels {
    @outbox.push(:full_page(@open_page()))
    @full_pages += 1
    @brought_forward = @brought_forward.plus(@bookings)
    @bookings = Bookings {}
  }

  @outbox.push(:open_page(@open_page()))
}

pub fn Station.take_letter(edit self, letter: Letter) {
  // Letters are taken in order, so none is skipped or taken twice.
  claim if succeeds {
    letter.route.to == @name
      and (old @taken).get(letter.route.from) == letter.number - 1
      and @taken.get(letter.route.from) == letter.number
  }

  claim every other: StationName {
    other == letter.route.from or @taken.get(other) == (old @taken).get(other)
  }

  claim if fails { identical(self, old self) }
  claim has_same_bookings(old self, self)

  // What joins the stock is exactly what's in the transfer.
  claim if succeeds {
    every pallet: Pallet {
      @stock.has(pallet)
        == ((old @stock).has(pallet) or (letter.body is :transfer(pallets) and pallets.has(pallet)))
    }
  }

  // No count holds up a transfer, and each that's waiting on its route notes it.
  claim if letter.body is :transfer(pallets) {
    succeeds
      == (is_due(old self, letter) and every pallet in pallets { not (old @stock).has(pallet) })
  }

  claim if succeeds and letter.body is :transfer(pallets) {
    transfer = Transfer { number: letter.number, pallets }
    @open_sheets.size == (old @open_sheets).size and every at, sheet in old @open_sheets {
      noted = if sheet.route == letter.route {
        sheet.transfers + [transfer]
      } else {
        sheet.transfers
      }

      is_sheet_for(@open_sheets[at], sheet.count, sheet.route)
        and identical(@open_sheets[at].transfers, noted)
    }
  }

  // A marker is taken if it's a count's first, or if its route's sheet for that count is open.
  claim if letter.body is :marker(count) {
    succeeds
      == (is_due(old self, letter)
        and (is_next_count(old self, count)
          or any sheet in old @open_sheets { is_sheet_for(sheet, count, letter.route) }))
  }

  // A count's first marker makes the station record, and no other letter does.
  claim if succeeds {
    match letter.body {
      :marker(count) if is_next_count(old self, count) => has_made_record(old self, self, count)
        and @outbox.size == (old @outbox).size + (old @sent).size + 2
      :marker(_) => identical((@recorded, @sent), old (@recorded, @sent))
        and @outbox.size == (old @outbox).size + 1
        and identical(@outbox[..(old @outbox).size], (old @outbox)[..])
      :transfer(_) => identical((@recorded, @sent, @outbox), old (@recorded, @sent, @outbox))
    }
  }

  // A marker hands in its own route's sheet for its own count, with all that was noted on it. The
  // other sheets stay open, as they were.
  claim if succeeds and letter.body is :marker(count) {
    opened = if is_next_count(old self, count) { blank_sheets(old self, count) } else { [] }
    sheets = old @open_sheets + opened
    any at, sheet in sheets {
      is_sheet_for(sheet, count, letter.route)
        and @outbox.last() is some(:route_sheet(closed))
        and identical(closed, sheet)
        and identical(@open_sheets, sheets[..at] + sheets[at + 1..])
    }
  }

  if not @is_next(letter) { fail Refusal.out_of_turn }

  match letter.body {
    :transfer(pallets) => @unload(letter.route, Transfer { number: letter.number, pallets })
    :marker(count) => @take_marker(letter.route, count)
  }

  @taken[letter.route.from] = letter.number
}

fn Station.is_next(self, letter: Letter) -> Bool {
  letter.route.to == @name and @taken.get(letter.route.from) == letter.number - 1
}

fn Station.unload(edit self, route: Route, transfer: Transfer) {
  for pallet in transfer.pallets {
    if @stock.has(pallet) { fail Refusal.already_held(pallet) }
  }

  @stock.add_all(transfer.pallets)
  for edit sheet in @open_sheets {
    if sheet.route == route { sheet.transfers.push(transfer) }
  }
}

pub fn Station.start_count(edit self) -> CountId {
  // It's a new count, and the station records for it at once. No pallet moves.
  claim result.starter == @name and is_next_count(old self, result)
  claim has_made_record(old self, self, result)
  claim @outbox.size == (old @outbox).size + 1 + (old @sent).size
  claim identical(@open_sheets, old @open_sheets + blank_sheets(old self, result))
  claim identical(@stock, old @stock) and identical(@taken, old @taken)
  claim has_same_bookings(old self, self)

  count = @next_count(@name)
  @record(count)
  count
}

pub fn Station.next_count(self, starter: StationName) -> CountId {
  CountId { starter, number: (@recorded.get(starter) else 0) + 1 }
}

pub fn Station.has_recorded(self, count: CountId) -> Bool {
  count.number <= (@recorded.get(count.starter) else 0)
}

// A count's first marker makes the station record, and each marker closes its own route's sheet.
fn Station.take_marker(edit self, route: Route, count: CountId) {
  if count == @next_count(count.starter) { @record(count) }

  at = @open_sheets.find_where(sheet => sheet.count == count and sheet.route == route)
    else fail Refusal.stray_marker(count)
  @outbox.push(:route_sheet(@open_sheets.remove(at)))
}

fn Station.record(edit self, count: CountId) {
  proved require is_next_count(self, count)

  claim has_made_record(old self, self, count)
  claim @outbox.size == (old @outbox).size + 1 + (old @sent).size
  claim identical(@open_sheets, old @open_sheets + blank_sheets(old self, count))
  claim identical(@stock, old @stock) and identical(@taken, old @taken)
  claim has_same_bookings(old self, self)

  @recorded[count.starter] = count.number
  @outbox.push(:stock_sheet(@stock_sheet(count)))
  @booked_at_record[count.starter] = @booked()
  for to, edit last in @sent {
    last += 1
    marker = Letter { route: Route { from: @name, to }, number: last, body: :marker(count) }
    @outbox.push(:letter(marker))
  }

  for from, _ in @taken {
    @open_sheets.push(RouteSheet { count, route: Route { from, to: @name } })
  }
}

fn Station.stock_sheet(self, count: CountId) -> StockSheet {
  StockSheet {
    count,
    station: @name,
    pallets: @stock,
    sent: @sent,
    taken: @taken,
    full_pages: @full_pages,
    bookings: @bookings,
    booked_before: @booked_at_record.get(count.starter) else Totals {},
  }
}

pub fn Station.empty_outbox(edit self) -> List<Paper> {
  claim identical(result, old @outbox) and is_emptied(old self, self)

  replace(edit @outbox, [])
}

// Whether `later` is `earlier` with an empty outbox.
pub spec fn is_emptied(earlier: Station, later: Station) -> Bool {
  identical(later, Station { ..earlier, outbox: [] })
}

spec fn has_same_bookings(earlier: Station, later: Station) -> Bool {
  later.full_pages == earlier.full_pages and identical(later.bookings, earlier.bookings)
}

// Whether each record that it has made since is for one of these counts, or one before it.
spec fn has_recorded_no_more(earlier: Station, later: Station, counts: [CountId]) -> Bool {
  every starter: StationName {
    latest = counts_recorded(later, starter)
    latest == counts_recorded(earlier, starter)
      or any count in counts { count.starter == starter and latest <= count.number }
  }
}

// Whether the outbox has only grown, and each record that was added shows the station as it was.
spec fn are_new_records_as_it_was(earlier: Station, later: Station) -> Bool {
  start = earlier.outbox.size
  later.outbox.size >= start
    and identical(later.outbox[..start], earlier.outbox[..])
    and every at in start..later.outbox.size {
      if later.outbox[at] is :stock_sheet(sheet) {
        identical(sheet.pallets, earlier.stock) and identical(sheet.bookings, earlier.bookings)
      }
    }
}

spec fn is_due(station: Station, letter: Letter) -> Bool {
  letter.route.to == station.name and station.taken.get(letter.route.from) == letter.number - 1
}

spec fn is_sheet_for(sheet: RouteSheet, count: CountId, route: Route) -> Bool {
  sheet.count == count and sheet.route == route
}

spec fn counts_recorded(station: Station, starter: StationName) -> Int {
  station.recorded.get(starter) else 0
}

spec fn is_next_count(station: Station, count: CountId) -> Bool {
  count.number == counts_recorded(station, count.starter) + 1
}

// Whether a step made the station's record for this count, and for no other. Its outbox then goes
// on with a sheet that shows the station as it was, and a marker as the very next letter on each
// route out.
spec fn has_made_record(earlier: Station, later: Station, count: CountId) -> Bool {
  start = earlier.outbox.size
  later.outbox.size >= start + 1 + earlier.sent.size
    and identical(later.outbox[..start], earlier.outbox[..])
    and later.outbox[start] is :stock_sheet(sheet)
    and sheet.count == count
    and sheet.station == earlier.name
    and identical(sheet.pallets, earlier.stock)
    and identical(sheet.sent, earlier.sent)
    and identical(sheet.taken, earlier.taken)
    and sheet.full_pages == earlier.full_pages
    and identical(sheet.bookings, earlier.bookings)
    and later.sent.size == earlier.sent.size
    and (every at in 0..earlier.sent.size {
      to = earlier.sent.key_at(at)
      later.outbox[start + 1 + at] is :letter(letter)
        and letter.route == Route { from: earlier.name, to }
        and letter.number == earlier.sent[to] + 1
        and letter.body == :marker(count)
        and later.sent.get(to) == letter.number
    })
    and every starter: StationName {
      counts_recorded(later, starter)
        == if starter == count.starter { count.number } else { counts_recorded(earlier, starter) }
    }
}

// One for each route in.
spec fn blank_sheets(station: Station, count: CountId) -> [RouteSheet] {
  station.taken.keys().map(from => RouteSheet { count, route: Route { from, to: station.name } })
}
