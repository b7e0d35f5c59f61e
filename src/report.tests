import ./bookings { Bookings }
import ./report_text
import ./sheets { SoFar }

const count = CountId { starter: "a", number: 1 }
const outward = Route { from: "a", to: "b" }
const back = Route { from: "b", to: "a" }

// P1 is at a and P2 at b. P3 left b in its fifth letter, when a had taken four.
fn good_sheets() -> Sheets {
  var sheets = Sheets {}
  sheets.stock["a"] = Record {
    count,
    station: "a",
    pallets: Set.of(["P1"]),
    sent: Map.of_pairs([("b", 0)]),
    taken: Map.of_pairs([("b", 4)]),
  }

  sheets.stock["b"] = Record {
    count,
    station: "b",
    pallets: Set.of(["P2"]),
    sent: Map.of_pairs([("a", 5)]),
    taken: Map.of_pairs([("a", 0)]),
  }

  sheets.routes[outward] = RouteSheet { count, route: outward }
  sheets.routes[back] = RouteSheet {
    count,
    route: back,
    transfers: [Transfer { number: 5, pallets: Set.of(["P3"]) }],
  }

  sheets
}

fn report_on(sheets: Sheets) -> Report {
  Report.of(Plan.parse("station a P1\nstation b P2 P3\nroute a b\nroute b a"), count, sheets)
}

test "a count is complete when every sheet is in and they add up" {
  report = report_on(good_sheets())
  expect report.verdict == :complete and report.in_transit.map(listed => listed.route) == [back]
}

test "a count is incomplete while a route is open, even if every pallet has been found" {
  var sheets = good_sheets()
  sheets.routes.swap_remove(outward)
  report = report_on(sheets)
  expect report.not_found.is_empty()
  expect report.verdict == :incomplete and report.open_routes == [outward]
}

test "a sheet from another count isn't an answer" {
  var sheets = good_sheets()
  sheets.stock["b"].count.number = 2
  report = report_on(sheets)
  expect report.verdict == :incomplete and report.never_answered == ["b"]
  expect report.in_transit.is_empty() and report.not_found == ["P2", "P3"]
}

test "a transfer that was received too early, or sent too late, isn't in transit" {
  var sheets = good_sheets()
  sheets.routes[back].transfers[0].number = each(4, 6)
  report = report_on(sheets)
  expect report.verdict == :inconsistent and report.in_transit.is_empty()
}

test "the right total of the wrong pallets is inconsistent" {
  var sheets = good_sheets()
  sheets.stock["a"].pallets = Set.of(["P3"])
  sheets.stock["b"].pallets = Set.of(["P9"])
  report = report_on(sheets)
  expect report.verdict == :inconsistent and report.not_found == ["P1", "P2"]
  expect report.discrepancies == [:listed_again("P3"), :not_in_plan("P9")]
}

test "a pallet that's on none of the sheets makes a finished count inconsistent" {
  var sheets = good_sheets()
  sheets.stock["a"].pallets.clear()
  expect report_on(sheets).verdict == :inconsistent
}

test "a transfer isn't in transit if a record has no number for its route" {
  var sheets = good_sheets()
  if each(true, false) { sheets.stock["b"].sent.clear() } else { sheets.stock["a"].taken.clear() }

  report = report_on(sheets)
  expect report.verdict == :inconsistent and report.in_transit.is_empty()
  expect report.discrepancies is [:not_between_records(listed)] and listed.route == back
}

// On top of those, a has received N1 and N2, and b has dispatched N2.
fn booked_sheets() -> Sheets {
  var sheets = good_sheets()
  sheets.stock["a"].pallets.add("N1")
  sheets.stock["a"].bookings.received = ["N1", "N2"]
  sheets.stock["b"].bookings.dispatched = ["N2"]
  sheets
}

test "a count is checked against its books, and not just the plan" {
  var sheets = booked_sheets()
  expect report_on(sheets).verdict == :complete

  sheets.stock["b"].bookings.dispatched.clear()
  report = report_on(sheets)
  expect report.verdict == :inconsistent and report.not_found == ["N2"]
}

test "bookings that don't add up are inconsistent, and the pallet is named" {
  var sheets = booked_sheets()
  edit bookings = sheets.stock[each("a", "b")].bookings
  discrepancy: Discrepancy = each(
    :received_again("N1"),
    :received_again("N2"),
    :received_again("P1"),
    :dispatched_again("N2"),
    :dispatched_and_listed("N1"),
    :dispatched_and_listed("P3"),
    :dispatched_from_nowhere("X9"),
    :returned_while_in("P1"),
    :returned_while_in("X9"),
  )
  match discrepancy {
    :received_again(pallet) => bookings.received.push(pallet)
    :returned_while_in(pallet) => bookings.returned.push(pallet)
    :dispatched_again(pallet) | :dispatched_and_listed(pallet) | :dispatched_from_nowhere(pallet) =>
      bookings.dispatched.push(pallet)
    else => panic("it isn't one of those above")
  }

  report = report_on(sheets)
  expect report.verdict == :inconsistent and report.discrepancies == [discrepancy]
}

test "a report prints even if an edit has removed bookings that an earlier count had" {
  var sheets = booked_sheets()
  sheets.stock["a"].booked_before.received = 2
  sheets.stock["a"].bookings.received = ["N2"]
  expect report_text.render(report_on(sheets)).ends_with("Discrepancies:\n  not in the plan: N1")
}

// Only a has answered, and it holds N1, which came from b.
fn report_without_b(so_far: SoFar?) -> Report {
  var sheets = good_sheets()
  sheets.stock.swap_remove("b")
  sheets.stock["a"].pallets.add("N1")
  if so_far is some(found) { sheets.so_far["b"] = found }
  report_on(sheets)
}

test "until a station has answered, the books go by all that it has booked so far" {
  bookings = Bookings { received: ["N1", "N2"], dispatched: ["P2"] }
  report = report_without_b(SoFar { bookings, has_recorded: each(true, false) })
  expect report.verdict == :incomplete and report.not_found == ["P3", "N2"]
}

test "a pallet may have come from a silent station just if its bookings can't be read" {
  expect report_without_b(none).verdict == :incomplete
  nothing = SoFar { bookings: Bookings {}, has_recorded: false }
  expect report_without_b(nothing).discrepancies == [:not_in_plan("N1")]
}

test "a silent station may have dispatched a listed pallet just if it has recorded" {
  bookings = Bookings { received: ["N1"], dispatched: ["P1"] }
  expect report_without_b(SoFar { bookings, has_recorded: true }).verdict == :incomplete
  expect report_without_b(SoFar { bookings, has_recorded: false }).discrepancies
    == [:dispatched_and_listed("P1")]
}

test "a silent station may have dispatched what came in after another's bookings were read" {
  bookings = Bookings { received: ["N1"], dispatched: ["N7"] }
  expect report_without_b(SoFar { bookings, has_recorded: false }).verdict == :incomplete
}

// On top of those, N2 has come back to a, left it, and come back to it again.
fn returned_sheets() -> Sheets {
  var sheets = booked_sheets()
  sheets.stock["a"].pallets.add("N2")
  sheets.stock["a"].bookings.dispatched = ["N2"]
  sheets.stock["a"].bookings.returned = ["N2", "N2"]
  sheets
}

test "a pallet that has come back is on the books, and each return counts as received" {
  var sheets = returned_sheets()
  report = report_on(sheets)
  expect report.verdict == :complete
  text = report_text.render(report)
  expect text.contains("\nBooks: 3 at set-up + 4 received - 2 dispatched = 5\n")
  expect text.contains("\nReceived since set-up:\n  a (4): N1 N2 N2 N2\n")

  sheets.stock["a"].pallets.swap_remove("N2")
  lost = report_on(sheets)
  expect lost.verdict == :inconsistent and lost.not_found == ["N2"]
}

test "a pallet has to come back just once for each dispatch" {
  var sheets = returned_sheets()
  (returns, discrepancies): (Int, List<Discrepancy>) = each(
    (0, [:dispatched_and_listed("N2"), :dispatched_again("N2")]),
    (1, [:dispatched_and_listed("N2")]),
    (3, [:returned_while_in("N2")]),
  )
  sheets.stock["a"].bookings.returned = List.filled(returns, "N2")
  report = report_on(sheets)
  expect report.verdict == :inconsistent and report.discrepancies == discrepancies
}

test "a silent station may have taken a pallet back just if its bookings say so, or can't be read" {
  var sheets = good_sheets()
  sheets.stock.swap_remove("b")
  sheets.stock["a"].bookings.dispatched = ["P1", "P1"]
  expect report_on(sheets).verdict == :incomplete

  has_recorded = each(true, false)
  sheets.so_far["b"] = SoFar { bookings: Bookings { returned: ["P1", "P1"] }, has_recorded }
  expect report_on(sheets).verdict == :incomplete
  sheets.so_far["b"].bookings.returned = ["P1"]
  expect report_on(sheets).discrepancies == [:dispatched_and_listed("P1")]
}

test "a silent station may have dispatched a pallet again just if it has recorded" {
  var sheets = good_sheets()
  sheets.stock.swap_remove("b")
  sheets.stock["a"].bookings.dispatched = ["P2"]
  sheets.so_far["b"] = SoFar { bookings: Bookings { dispatched: ["P2"] }, has_recorded: true }
  expect report_on(sheets).verdict == :incomplete
  sheets.so_far["b"].has_recorded = false
  expect report_on(sheets).discrepancies == [:dispatched_again("P2")]
}
