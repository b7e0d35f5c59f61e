// Puts one count's sheets together, and decides whether the count is complete. It trusts no
// station: the sheets are checked against each other and against the plan.
import ./names { CountId, Pallet, Route, StationName }
import ./papers { RouteSheet, StockSheet, Transfer }
import ./plan { Plan }

// The sheets that have been handed in, under the names that they were filed by.
pub data Sheets {
  stock: Map<StationName, StockSheet> = Map(),
  routes: Map<Route, RouteSheet> = Map(),
}

pub type Report {
  pub readonly count: CountId,
  pub readonly verdict: Verdict,
  pub readonly at_rest: Map<StationName, StockSheet>,
  pub readonly in_transit: List<InTransit>,
  pub readonly never_answered: List<StationName>,
  pub readonly open_routes: List<Route>,
  pub readonly not_found: List<Pallet>,
  pub readonly discrepancies: List<Discrepancy>,
}

// An incomplete count may still be completed by a late answer. An inconsistent one can't be.
pub type Verdict = complete | incomplete | inconsistent

pub data InTransit { route: Route, transfer: Transfer }

// None of these can happen unless someone has edited or restored the store's files.
pub type Discrepancy = listed_again(Pallet) | not_in_plan(Pallet) | not_between_records(InTransit)

pub fn Report.of(plan: Plan, count: CountId, sheets: Sheets) -> Report {
  // A complete count lists each of the plan's pallets exactly once, and no other.
  claim if result.verdict == :complete {
    every pallet: Pallet {
      times_listed(result.at_rest, result.in_transit, pallet)
        == if plan.starts_at.has(pallet) { 1 } else { 0 }
    }
  }

  // What's in transit was sent before its sender's record, and received after its receiver's.
  claim every listed in result.in_transit {
    sheets.stock.get(listed.route.from) is some(sender)
      and sheets.stock.get(listed.route.to) is some(receiver)
      and sender.count == count
      and receiver.count == count
      and sender.sent.get(listed.route.to) is some(last_sent)
      and receiver.received.get(listed.route.from) is some(last_received)
      and listed.transfer.number <= last_sent
      and listed.transfer.number > last_received
  }

  // A count isn't complete without its own sheet from every station and for every route.
  claim if result.verdict == :complete {
    every name in plan.stations { has_answered(sheets, count, name) }
  }

  claim if result.verdict == :complete {
    every route in plan.routes { is_closed(sheets, count, route) }
  }

  claim every name: StationName {
    result.never_answered.has(name)
      == (plan.stations.has(name) and not has_answered(sheets, count, name))
  }

  claim every route: Route {
    result.open_routes.has(route)
      == (plan.routes.has(route) and not is_closed(sheets, count, route))
  }

  // The pallets not found are the plan's that aren't listed anywhere.
  claim every pallet: Pallet {
    result.not_found.has(pallet)
      == (plan.starts_at.has(pallet)
        and times_listed(result.at_rest, result.in_transit, pallet) == 0)
  }

  // It's only called incomplete while an answer is owed.
  claim if result.verdict == :incomplete {
    (any name in plan.stations { not has_answered(sheets, count, name) })
      or (any route in plan.routes { not is_closed(sheets, count, route) })
  }

  // What's at rest is what the stations recorded.
  claim result.count == count
  claim every name: StationName {
    result.at_rest.has(name) == has_answered(sheets, count, name)
  }

  claim every name, sheet in result.at_rest {
    has_answered(sheets, count, name) and identical(sheet, sheets.stock[name])
  }

  at_rest = sheets.stock.filter((name, sheet) => sheet.count == count and sheet.station == name)
  never_answered = plan.stations.keys().filter(name => not at_rest.has(name))

  closed = sheets.routes.filter((route, sheet) => sheet.count == count and sheet.route == route)
  open_routes = plan.routes.keys().filter(route => not closed.has(route))

  var in_transit = List<InTransit>(), discrepancies = List<Discrepancy>()
  for route, sheet in closed {
    // Without both records, there's no telling whether a transfer falls between them.
    sender = at_rest.get(route.from) else continue
    receiver = at_rest.get(route.to) else continue
    for transfer in sheet.transfers {
      if is_between(sender, receiver, transfer) {
        in_transit.push(InTransit { route, transfer })
      } else {
        discrepancies.push(:not_between_records(InTransit { route, transfer }))
      }
    }
  }

  tally = tally_pallets(at_rest, in_transit)
  not_found = plan.starts_at.keys().filter(pallet => not tally.has(pallet))
  discrepancies.append(miscounted(plan, tally))

  verdict = judge(
    are_all_sheets_in: never_answered.is_empty() and open_routes.is_empty(),
    are_all_pallets_found: not_found.is_empty(),
    has_discrepancy: not discrepancies.is_empty(),
  )

  Report {
    count,
    verdict,
    at_rest,
    in_transit,
    never_answered,
    open_routes,
    not_found,
    discrepancies,
  }
}

spec fn has_answered(sheets: Sheets, count: CountId, name: StationName) -> Bool {
  sheets.stock.get(name) is some(sheet) and sheet.count == count and sheet.station == name
}

spec fn is_closed(sheets: Sheets, count: CountId, route: Route) -> Bool {
  sheets.routes.get(route) is some(sheet) and sheet.count == count and sheet.route == route
}

spec fn times_listed(
  at_rest: Map<StationName, StockSheet>,
  in_transit: [InTransit],
  pallet: Pallet,
) -> Int {
  at_rest.values().count(sheet => sheet.pallets.has(pallet))
    + in_transit.count(listed => listed.transfer.pallets.has(pallet))
}

table judge(
  are_all_sheets_in: Bool,
  are_all_pallets_found: Bool,
  has_discrepancy: Bool,
) -> Verdict {
  _     | _     | true  => :inconsistent
  false | _     | _     => :incomplete
  true  | false | _     => :inconsistent
  true  | true  | false => :complete
}

fn is_between(sender: StockSheet, receiver: StockSheet, transfer: Transfer) -> Bool {
  last_sent = sender.sent.get(receiver.station) else return false
  last_received = receiver.received.get(sender.station) else return false
  last_received < transfer.number <= last_sent
}

// How many times each pallet is listed.
fn tally_pallets(
  at_rest: Map<StationName, StockSheet>,
  in_transit: [InTransit],
) -> Map<Pallet, Int> {
  claim every pallet: Pallet {
    (result.get(pallet) else 0) == times_listed(at_rest, in_transit, pallet)
  }

  claim every _, times in result { times > 0 }

  var tally = Map<Pallet, Int>()
  for sheet in at_rest.values() { add_to_tally(edit tally, sheet.pallets) }
  for listed in in_transit { add_to_tally(edit tally, listed.transfer.pallets) }
  tally
}

fn add_to_tally(edit tally: Map<Pallet, Int>, pallets: Set<Pallet>) {
  claim every pallet: Pallet {
    (tally.get(pallet) else 0)
      == ((old tally).get(pallet) else 0) + if pallets.has(pallet) { 1 } else { 0 }
  }

  claim if every _, times in old tally { times > 0 } {
    every _, times in tally { times > 0 }
  }

  for pallet in pallets { tally.get_or_insert(pallet, 0) += 1 }
}

fn miscounted(plan: Plan, tally: Map<Pallet, Int>) -> List<Discrepancy> {
  claim result.is_empty()
    == every pallet, times in tally { times == 1 and plan.starts_at.has(pallet) }

  var found = List<Discrepancy>()
  for pallet, times in tally {
    if not plan.starts_at.has(pallet) { found.push(:not_in_plan(pallet)) }
    if times != 1 { found.push(:listed_again(pallet)) }
  }

  found
}
