// The report as the supervisor reads it.
import ./names { CountId, Pallet, Route, StationName }
import ./report { Discrepancy, InTransit, Report }

pub fn render(report: Report) -> Text {
  at_rest = report.at_rest.map((_, sheet) => sheet.pallets.size).sum()
  in_transit = report.in_transit.sum(listed => listed.transfer.pallets.size)
  var sections: List<Text> = [
    "Count {report.count}: {report.verdict.name.upper_ascii()}\n"
      + "Pallets: {at_rest} at rest, {in_transit} in transit, {report.not_found.size} not found"
      + books_line(report),
    section(
      "At rest",
      report.at_rest.map((name, sheet) => pallet_line("{name}", sheet.pallets.keys())),
    ),
    section("In transit", report.in_transit.map(transfer_line)),
  ]

  sections.append(booking_sections(report))
  sections.push(
    section("Never answered", report.never_answered.map(name => silent_line(report, name)))
  )

  if not report.open_routes.is_empty() {
    sections.push(section("Routes not yet counted", report.open_routes.map(arrow)))
  }

  if not report.not_found.is_empty() {
    sections.push(section("Not found", [labels(report.not_found)]))
  }

  if not report.discrepancies.is_empty() {
    sections.push(section("Discrepancies", report.discrepancies.map(discrepancy_line)))
  }

  sections.join("\n\n")
}

// This begins with its line break, and is empty if the report has no such line.
fn books_line(report: Report) -> Text {
  received = report.at_rest
    .map((_, sheet) => sheet.bookings.received.size + sheet.bookings.returned.size)
    .sum()
  dispatched = report.at_rest.map((_, sheet) => sheet.bookings.dispatched.size).sum()
  if not report.never_answered.is_empty() or received + dispatched == 0 { return "" }

  total = report.at_set_up + received - dispatched
  "\nBooks: {report.at_set_up} at set-up + {received} received - {dispatched} dispatched = {total}"
}

fn booking_sections(report: Report) -> List<Text> {
  var received = List<Text>(), dispatched = List<Text>()
  for name, sheet in report.at_rest {
    latest = sheet.bookings.since(sheet.booked_before)
    came_in = latest.received + latest.returned
    if not came_in.is_empty() { received.push(pallet_line("{name}", came_in)) }
    if not latest.dispatched.is_empty() {
      dispatched.push(pallet_line("{name}", latest.dispatched))
    }
  }

  since = previous(report.count)
  var sections = List<Text>()
  if not received.is_empty() { sections.push(section("Received since {since}", received)) }
  if not dispatched.is_empty() {
    sections.push(section("Dispatched since {since}", dispatched))
  }

  sections
}

fn previous(count: CountId) -> Text {
  if count.number > 1 { CountId { ..count, number: count.number - 1 }.text() } else { "set-up" }
}

pub fn pallet_line(place: Str, pallets: [Pallet]) -> Text {
  if pallets.is_empty() { "{place} (0)" } else { "{place} ({pallets.size}): {labels(pallets)}" }
}

fn labels(pallets: [Pallet]) -> Text { pallets.sorted().map(pallet => "{pallet}").join(" ") }

fn section(heading: Str, lines: [Text]) -> Text {
  if lines.is_empty() { "{heading}: none" } else { "{heading}:\n  {lines.join("\n  ")}" }
}

fn arrow(route: Route) -> Text { "{route.from} -> {route.to}" }

fn transfer_line(listed: InTransit) -> Text {
  place = "{arrow(listed.route)}, transfer {listed.transfer.number}"
  pallet_line(place, listed.transfer.pallets.keys())
}

// A station that's down also silences those that only it sends to. This tells the two apart.
fn silent_line(report: Report, name: StationName) -> Text {
  was_asked = report.at_rest.any((_, sheet) => sheet.sent.has(name))
  if was_asked { "{name}" } else { "{name} (no marker has been sent to it)" }
}

fn discrepancy_line(discrepancy: Discrepancy) -> Text {
  match discrepancy {
    :listed_again(pallet) => "listed more than once: {pallet}"
    :not_in_plan(pallet) => "not in the plan: {pallet}"
    :not_between_records(listed) => "not between its stations' records: {transfer_line(listed)}"
    :received_again(pallet) => "received under a label that was already used: {pallet}"
    :dispatched_again(pallet) => "dispatched more than once: {pallet}"
    :dispatched_and_listed(pallet) => "both dispatched and listed: {pallet}"
    :dispatched_from_nowhere(pallet) => "dispatched, but never in the store: {pallet}"
    :returned_while_in(pallet) => "returned more often than it was dispatched: {pallet}"
  }
}
