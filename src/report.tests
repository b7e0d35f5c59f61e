const count = CountId { starter: "a", number: 1 }
const outward = Route { from: "a", to: "b" }
const back = Route { from: "b", to: "a" }

// P1 is at a and P2 at b. P3 left b in its fifth letter, when a had taken four.
fn good_sheets() -> Sheets {
  var sheets = Sheets {}
  sheets.stock["a"] = StockSheet {
    count,
    station: "a",
    pallets: Set.of(["P1"]),
    sent: Map.of_pairs([("b", 0)]),
    received: Map.of_pairs([("b", 4)]),
  }

  sheets.stock["b"] = StockSheet {
    count,
    station: "b",
    pallets: Set.of(["P2"]),
    sent: Map.of_pairs([("a", 5)]),
    received: Map.of_pairs([("a", 0)]),
  }

  sheets.routes[outward] = RouteSheet { count, route: outward }
  sheets.routes[back] = RouteSheet {
    count,
    route: back,
    transfers: [Transfer { number: 5, pallets: Set.of(["P3"]) }],
  }

  sheets
}

fn report_on(sheets: Sheets) -> Report {
  Report.of(Plan.parse("station a P1\nstation b P2 P3\nroute a b\nroute b a"), count, sheets)
}

test "a count is complete when every sheet is in and they add up" {
  report = report_on(good_sheets())
  expect report.verdict == :complete and report.in_transit.map(listed => listed.route) == [back]
}

test "a count is incomplete while a route is open, even if every pallet has been found" {
  var sheets = good_sheets()
  sheets.routes.swap_remove(outward)
  report = report_on(sheets)
  expect report.not_found.is_empty()
  expect report.verdict == :incomplete and report.open_routes == [outward]
}

test "a sheet from another count isn't an answer" {
  var sheets = good_sheets()
  sheets.stock["b"].count.number = 2
  report = report_on(sheets)
  expect report.verdict == :incomplete and report.never_answered == ["b"]
  expect report.in_transit.is_empty() and report.not_found == ["P2", "P3"]
}

test "a transfer that was received too early, or sent too late, isn't in transit" {
  var sheets = good_sheets()
  sheets.routes[back].transfers[0].number = each(4, 6)
  report = report_on(sheets)
  expect report.verdict == :inconsistent and report.in_transit.is_empty()
}

test "the right total of the wrong pallets is inconsistent" {
  var sheets = good_sheets()
  sheets.stock["a"].pallets = Set.of(["P3"])
  sheets.stock["b"].pallets = Set.of(["P9"])
  report = report_on(sheets)
  expect report.verdict == :inconsistent and report.not_found == ["P1", "P2"]
  expect report.discrepancies == [:listed_again("P3"), :not_in_plan("P9")]
}

test "a pallet that's on none of the sheets makes a finished count inconsistent" {
  var sheets = good_sheets()
  sheets.stock["a"].pallets.clear()
  expect report_on(sheets).verdict == :inconsistent
}

test "a transfer isn't in transit if a record has no number for its route" {
  var sheets = good_sheets()
  if each(true, false) {
    sheets.stock["b"].sent.clear()
  } else {
    sheets.stock["a"].received.clear()
  }

  report = report_on(sheets)
  expect report.verdict == :inconsistent and report.in_transit.is_empty()
  expect report.discrepancies is [:not_between_records(listed)] and listed.route == back
}
