// Puts one count's sheets together, and decides whether the count is complete. It trusts no
// station: the sheets are checked against each other and against the count's books.
import ./books {
  Books, are_all_known, is_gone_on_record, times_back_on_record, times_dispatched, times_in_doubt,
  times_received, times_returned,
}
import ./names { CountId, Pallet, Route, StationName }
import ./papers { RouteSheet, Transfer }
import ./plan { Plan }
import ./sheets { Record, Sheets, has_answered, is_closed }
import ./tallies { is_positive }

pub type Report {
  pub readonly count: CountId,
  pub readonly verdict: Verdict,
  pub readonly at_set_up: Size,
  pub readonly at_rest: Map<StationName, Record>,
  pub readonly in_transit: List<InTransit>,
  pub readonly never_answered: List<StationName>,
  pub readonly open_routes: List<Route>,
  pub readonly not_found: List<Pallet>,
  pub readonly discrepancies: List<Discrepancy>,
}

// An incomplete count may still be completed by a late answer. An inconsistent one can't be.
pub type Verdict = complete | incomplete | inconsistent

pub data InTransit { route: Route, transfer: Transfer }

// None of these can happen unless someone has edited or restored the store's files.
pub type Discrepancy =
  | listed_again(Pallet)
  | not_in_plan(Pallet)  // Nor was it received.
  | not_between_records(InTransit)
  | received_again(Pallet)
  | dispatched_again(Pallet)  // It hadn't come back.
  | dispatched_and_listed(Pallet)
  | dispatched_from_nowhere(Pallet)
  | returned_while_in(Pallet)

pub fn Report.of(plan: Plan, count: CountId, sheets: Sheets) -> Report {
  // A complete count lists each pallet on its books exactly once, and no other.
  claim if result.verdict == :complete {
    every pallet: Pallet {
      times_listed(result.at_rest, result.in_transit, pallet)
        == if is_on_books(plan, sheets.for_count(count), pallet) { 1 } else { 0 }
    }
  }

  // Its books balance for every label, no label has come into the store twice as new, and none has
  // come back more often than it went.
  claim if result.verdict == :complete {
    every pallet: Pallet {
      came = times_entered(plan, sheets.for_count(count), pallet)
      went = times_dispatched(plan.stations.keys(), sheets.for_count(count), pallet)
      back = times_returned(plan.stations.keys(), sheets.for_count(count), pallet)
      came <= 1
        and back <= went
        and came + back == went + times_listed(result.at_rest, result.in_transit, pallet)
    }
  }

  // What's in transit was sent before its sender's record, and received after its receiver's.
  claim every listed in result.in_transit {
    sheets.stock.get(listed.route.from) is some(sender)
      and sheets.stock.get(listed.route.to) is some(receiver)
      and sender.count == count
      and receiver.count == count
      and sender.sent.get(listed.route.to) is some(last_sent)
      and receiver.taken.get(listed.route.from) is some(last_taken)
      and listed.transfer.number <= last_sent
      and listed.transfer.number > last_taken
  }

  // A count isn't complete without its own sheet from every station and for every route.
  claim if result.verdict == :complete {
    every name in plan.stations { has_answered(sheets, count, name) }
  }

  claim if result.verdict == :complete {
    every route in plan.routes { is_closed(sheets, count, route) }
  }

  claim every name: StationName {
    result.never_answered.has(name)
      == (plan.stations.has(name) and not has_answered(sheets, count, name))
  }

  claim every route: Route {
    result.open_routes.has(route)
      == (plan.routes.has(route) and not is_closed(sheets, count, route))
  }

  // The pallets not found are those on the books that aren't listed anywhere.
  claim every pallet: Pallet {
    result.not_found.has(pallet)
      == (is_on_books(plan, sheets.for_count(count), pallet)
        and times_listed(result.at_rest, result.in_transit, pallet) == 0)
  }

  // It's only called incomplete while an answer is owed.
  claim if result.verdict == :incomplete {
    (any name in plan.stations { not has_answered(sheets, count, name) })
      or (any route in plan.routes { not is_closed(sheets, count, route) })
  }

  // It lists all that's on the records, and each noted transfer that falls between two of them.
  claim every listed in result.in_transit {
    is_on_its_sheet(sheets.routes, listed) and is_closed(sheets, count, listed.route)
  }

  claim every pallet: Pallet {
    times_listed(result.at_rest, result.in_transit, pallet)
      == times_on_sheets(sheets.for_count(count), pallet)
  }

  // Honest sheets are never called inconsistent, and are complete as soon as they're all in.
  claim if are_honest(plan, sheets.for_count(count)) {
    result.verdict
      == if are_all_in(plan, sheets.for_count(count)) { :complete } else { :incomplete }
  }

  // Any other sheets are called inconsistent, even before they're all in.
  claim if not are_honest(plan, sheets.for_count(count)) { result.verdict == :inconsistent }

  // What's at rest is what the stations recorded.
  claim result.count == count
  claim every name: StationName {
    result.at_rest.has(name) == has_answered(sheets, count, name)
  }

  claim every name, sheet in result.at_rest {
    has_answered(sheets, count, name) and identical(sheet, sheets.stock[name])
  }

  answers = sheets.for_count(count)
  books = Books.of(plan.stations.keys(), answers)
  Sheets { stock: at_rest, routes: closed, .. } = take answers
  never_answered = plan.stations.keys().filter(name => not at_rest.has(name))
  open_routes = plan.routes.keys().filter(route => not closed.has(route))

  (in_transit, misplaced) = sort_transfers(at_rest, closed)
  tally = tally_pallets(at_rest, in_transit)
  not_found = unlisted(plan, books, tally)
  wrongly_listed = miscounted(plan, books, tally)
  wrongly_booked = misbooked(plan, books)

  spec counted = sheets.for_count(count)
  prove every pallet: Pallet {
    (tally.get(pallet) else 0) == times_on_sheets(counted, pallet)
  }

  prove are_all_in(plan, counted) == (never_answered.is_empty() and open_routes.is_empty())
  prove if are_honest(plan, counted) { misplaced.is_empty() }
  prove if are_honest(plan, counted) { wrongly_listed.is_empty() }
  prove if are_honest(plan, counted) { wrongly_booked.is_empty() }
  prove every pallet: Pallet {
    not_found.has(pallet) == (is_on_books(plan, counted, pallet) and not tally.has(pallet))
  }

  prove if not_found.first() is some(pallet) and are_all_in(plan, counted) {
    not is_accounted_for(plan, counted, pallet)
  }

  discrepancies = misplaced + wrongly_listed + wrongly_booked
  prove if discrepancies.is_empty() and (not_found.is_empty() or not are_all_in(plan, counted)) {
    every pallet: Pallet { is_accounted_for(plan, counted, pallet) }
  }

  // Once every station has answered, each booking is on a record.
  prove if never_answered.is_empty() {
    are_all_known(plan.stations.keys(), counted) and every pallet: Pallet {
      went = times_dispatched(plan.stations.keys(), counted, pallet)
      times_in_doubt(plan.stations.keys(), counted, pallet) == 0
        and is_gone_on_record(plan.stations.keys(), counted, pallet) == (went > 0)
        and times_back_on_record(plan.stations.keys(), counted, pallet)
          == times_returned(plan.stations.keys(), counted, pallet)
    }
  }

  verdict = judge(
    are_all_sheets_in: never_answered.is_empty() and open_routes.is_empty(),
    are_all_pallets_found: not_found.is_empty(),
    has_discrepancy: not discrepancies.is_empty(),
  )

  Report {
    count,
    verdict,
    at_set_up: plan.starts_at.size,
    at_rest,
    in_transit,
    never_answered,
    open_routes,
    not_found,
    discrepancies,
  }
}

spec fn are_all_in(plan: Plan, sheets: Sheets) -> Bool {
  (every name in plan.stations { sheets.stock.has(name) })
    and every route in plan.routes { sheets.routes.has(route) }
}

// What's true of one count's sheets if the stations work as they should, which is only tested.
spec fn are_honest(plan: Plan, sheets: Sheets) -> Bool {
  do_transfers_fit(sheets.stock, sheets.routes)
    and every pallet: Pallet { is_accounted_for(plan, sheets, pallet) }
}

spec fn is_accounted_for(plan: Plan, sheets: Sheets, pallet: Pallet) -> Bool {
  stations = plan.stations.keys()
  listed = times_on_sheets(sheets, pallet)
  came = times_entered(plan, sheets, pallet)
  is_on_record = listed > 0 or is_gone_on_record(stations, sheets, pallet)
  gone = times_dispatched(stations, sheets, pallet) - times_in_doubt(stations, sheets, pallet)
  adds_up = (if is_on_record { came > 0 })
    and gone + listed <= 1 + times_returned(stations, sheets, pallet)
    and times_back_on_record(stations, sheets, pallet) <= times_dispatched(stations, sheets, pallet)
  listed <= 1
    and came <= 1
    and (if are_all_known(stations, sheets) { adds_up })
    and (if are_all_in(plan, sheets) and is_on_books(plan, sheets, pallet) { listed > 0 })
}

spec fn times_entered(plan: Plan, sheets: Sheets, pallet: Pallet) -> Int {
  at_set_up = if plan.starts_at.has(pallet) { 1 } else { 0 }
  at_set_up + times_received(plan.stations.keys(), sheets, pallet)
}

spec fn is_on_books(plan: Plan, sheets: Sheets, pallet: Pallet) -> Bool {
  times_entered(plan, sheets, pallet) > 0
    and times_dispatched(plan.stations.keys(), sheets, pallet)
      <= times_returned(plan.stations.keys(), sheets, pallet)
}

spec fn do_transfers_fit(
  records: Map<StationName, Record>,
  routes: Map<Route, RouteSheet>,
) -> Bool {
  every route, sheet in routes { do_all_fall_between(records, route, sheet.transfers) }
}

// A route is given the benefit of the doubt until both of its stations have answered.
spec fn do_all_fall_between(
  records: Map<StationName, Record>,
  route: Route,
  transfers: [Transfer],
) -> Bool {
  if records.has(route.from) and records.has(route.to) {
    every transfer in transfers { falls_between(records, route, transfer) }
  }
}

spec fn is_on_its_sheet(routes: Map<Route, RouteSheet>, listed: InTransit) -> Bool {
  routes.get(listed.route) is some(sheet)
    and any transfer in sheet.transfers { identical(transfer, listed.transfer) }
}

spec fn falls_between(records: Map<StationName, Record>, route: Route, transfer: Transfer) -> Bool {
  records.get(route.from) is some(sender)
    and records.get(route.to) is some(receiver)
    and sender.sent.get(route.to) is some(last_sent)
    and receiver.taken.get(route.from) is some(last_taken)
    and last_taken < transfer.number <= last_sent
}

spec fn times_on_sheets(sheets: Sheets, pallet: Pallet) -> Int {
  sheets.stock.values().count(sheet => sheet.pallets.has(pallet))
    + times_on_routes(sheets.stock, sheets.routes.entry_list(), pallet)
}

spec fn times_on_routes(
  records: Map<StationName, Record>,
  routes: [MapEntry<Route, RouteSheet>],
  pallet: Pallet,
) -> Int {
  routes.sum(entry => times_between(records, entry.key, entry.value.transfers, pallet))
}

spec fn times_between(
  records: Map<StationName, Record>,
  route: Route,
  transfers: [Transfer],
  pallet: Pallet,
) -> Int {
  transfers.count(
    transfer => transfer.pallets.has(pallet) and falls_between(records, route, transfer)
  )
}

spec fn times_listed(
  at_rest: Map<StationName, Record>,
  in_transit: [InTransit],
  pallet: Pallet,
) -> Int {
  at_rest.values().count(sheet => sheet.pallets.has(pallet)) + times_in_transit(in_transit, pallet)
}

spec fn times_in_transit(in_transit: [InTransit], pallet: Pallet) -> Int {
  in_transit.count(listed => listed.transfer.pallets.has(pallet))
}

table judge(
  are_all_sheets_in: Bool,
  are_all_pallets_found: Bool,
  has_discrepancy: Bool,
) -> Verdict {
  _     | _     | true  => :inconsistent
  false | _     | _     => :incomplete
  true  | false | _     => :inconsistent
  true  | true  | false => :complete
}

// Returns the transfers that fall between their stations' records, and a discrepancy for each that
// doesn't.
fn sort_transfers(
  at_rest: Map<StationName, Record>,
  closed: Map<Route, RouteSheet>,
) -> (List<InTransit>, List<Discrepancy>) {
  proved require every name, sheet in at_rest { sheet.station == name }

  claim every listed in result.0 { falls_between(at_rest, listed.route, listed.transfer) }
  claim every listed in result.0 { is_on_its_sheet(closed, listed) }
  claim result.1.is_empty() == do_transfers_fit(at_rest, closed)
  claim every pallet: Pallet {
    times_in_transit(result.0, pallet) == times_on_routes(at_rest, closed.entry_list(), pallet)
  }

  var in_transit = List<InTransit>(), discrepancies = List<Discrepancy>()
  for route, sheet in closed {
    invariant if do_transfers_fit(at_rest, closed) { discrepancies.is_empty() }
    invariant if discrepancies.is_empty() {
      every done, its_sheet in closed {
        _rest.has(done) or do_all_fall_between(at_rest, done, its_sheet.transfers)
      }
    }

    invariant every pallet: Pallet {
      times_in_transit(in_transit, pallet) + times_on_routes(at_rest, _rest.entry_list(), pallet)
        == times_on_routes(at_rest, closed.entry_list(), pallet)
    }

    // Without both records, there's no telling whether a transfer falls between them.
    sender = at_rest.get(route.from) else continue
    receiver = at_rest.get(route.to) else continue
    spec earlier = in_transit
    spec had_none = discrepancies.is_empty()
    for at, transfer in sheet.transfers {
      invariant discrepancies.is_empty()
        == (had_none and do_all_fall_between(at_rest, route, sheet.transfers[..at]))
      invariant every pallet: Pallet {
        times_in_transit(in_transit, pallet)
          == times_in_transit(earlier, pallet)
            + times_between(at_rest, route, sheet.transfers[..at], pallet)
      }

      if is_between(sender, receiver, transfer) {
        in_transit.push(InTransit { route, transfer })
      } else {
        discrepancies.push(:not_between_records(InTransit { route, transfer }))
      }
    }
  }

  (in_transit, discrepancies)
}

fn is_between(sender: Record, receiver: Record, transfer: Transfer) -> Bool {
  last_sent = sender.sent.get(receiver.station) else return false
  last_taken = receiver.taken.get(sender.station) else return false
  last_taken < transfer.number <= last_sent
}

// How many times each pallet is listed.
fn tally_pallets(at_rest: Map<StationName, Record>, in_transit: [InTransit]) -> Map<Pallet, Int> {
  claim every pallet: Pallet {
    (result.get(pallet) else 0) == times_listed(at_rest, in_transit, pallet)
  }

  claim is_positive(result)

  var times = Map<Pallet, Int>()
  for _, sheet in at_rest {
    proof tallies.lists_each_once(sheet.pallets)
    tallies.tally(edit times, sheet.pallets.keys())
  }

  for listed in in_transit {
    proof tallies.lists_each_once(listed.transfer.pallets)
    tallies.tally(edit times, listed.transfer.pallets.keys())
  }

  times
}

// The pallets on the books that aren't in the tally.
fn unlisted(plan: Plan, books: Books, tally: Map<Pallet, Int>) -> List<Pallet> {
  claim every pallet: Pallet {
    result.has(pallet)
      == ((plan.starts_at.has(pallet) or books.received.has(pallet))
        and (books.dispatched.get(pallet) else 0) <= (books.returned.get(pallet) else 0)
        and not tally.has(pallet))
  }

  planned = plan.starts_at.filter((pallet, _) => not tally.has(pallet))
  added = books.received.filter((pallet, _) => not tally.has(pallet) and not planned.has(pallet))
  (planned.keys() + added.keys()).filter(pallet => {
    (books.dispatched.get(pallet) else 0) <= (books.returned.get(pallet) else 0)
  })
}

// A station whose bookings couldn't be read may have received anything.
fn is_from_nowhere(plan: Plan, books: Books, pallet: Pallet) -> Bool {
  books.is_whole and not plan.starts_at.has(pallet) and not books.received.has(pallet)
}

// How many of its dispatches no return can make up for. A station whose bookings couldn't be read
// may have taken anything back.
fn times_out(books: Books, pallet: Pallet) -> Int {
  if not books.is_whole { return 0 }
  gone = (books.dispatched.get(pallet) else 0) - (books.in_doubt.get(pallet) else 0)
  gone - (books.returned.get(pallet) else 0)
}

fn miscounted(plan: Plan, books: Books, tally: Map<Pallet, Int>) -> List<Discrepancy> {
  claim result.is_empty() == every pallet, times in tally {
    times == 1 and not is_from_nowhere(plan, books, pallet) and times_out(books, pallet) <= 0
  }

  var found = List<Discrepancy>()
  for pallet, times in tally {
    if is_from_nowhere(plan, books, pallet) { found.push(:not_in_plan(pallet)) }
    if times != 1 { found.push(:listed_again(pallet)) }
    if times_out(books, pallet) > 0 { found.push(:dispatched_and_listed(pallet)) }
  }

  found
}

fn misbooked(plan: Plan, books: Books) -> List<Discrepancy> {
  claim result.is_empty()
    == ((every pallet, times in books.received { times == 1 and not plan.starts_at.has(pallet) })
      and (every pallet, times in books.dispatched { times <= 1 or times_out(books, pallet) <= 1 })
      and (every pallet, times in books.back_on_record {
        not books.is_whole or times <= (books.dispatched.get(pallet) else 0)
      })
      and every pallet in books.gone_on_record { not is_from_nowhere(plan, books, pallet) })

  reused = books.received.filter((pallet, times) => times != 1 or plan.starts_at.has(pallet))
  repeated = books.dispatched.filter((pallet, times) => times > 1 and times_out(books, pallet) > 1)

  // The stations that haven't answered are read one after another as they work, so what one of
  // them dispatched may have come in at another just after that was read.
  unknown = books.gone_on_record.filter(pallet => is_from_nowhere(plan, books, pallet))
  never_out = books.back_on_record.filter((pallet, times) => {
    books.is_whole and times > (books.dispatched.get(pallet) else 0)
  })

  reused.map((pallet, _) => Discrepancy.received_again(pallet))
    + repeated.map((pallet, _) => Discrepancy.dispatched_again(pallet))
    + unknown.map(pallet => Discrepancy.dispatched_from_nowhere(pallet))
    + never_out.map((pallet, _) => Discrepancy.returned_while_in(pallet))
}
