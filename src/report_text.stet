// The report as the supervisor reads it.
import ./names { Pallet, Route, StationName }
import ./report { Discrepancy, InTransit, Report }

pub fn render(report: Report) -> Text {
  at_rest = report.at_rest.map((_, sheet) => sheet.pallets.size).sum()
  in_transit = report.in_transit.sum(listed => listed.transfer.pallets.size)
  var sections: List<Text> = [
    "Count {report.count}: {report.verdict.name.upper_ascii()}\n"
      + "Pallets: {at_rest} at rest, {in_transit} in transit, {report.not_found.size} not found",
    section(
      "At rest",
      report.at_rest.map((name, sheet) => pallet_line("{name}", sheet.pallets.keys())),
    ),
    section("In transit", report.in_transit.map(transfer_line)),
    section("Never answered", report.never_answered.map(name => silent_line(report, name))),
  ]

  if not report.open_routes.is_empty() {
    sections.push(section("Routes not yet counted", report.open_routes.map(arrow)))
  }

  if not report.not_found.is_empty() {
    sections.push(section("Not found", [labels(report.not_found)]))
  }

  if not report.discrepancies.is_empty() {
    sections.push(section("Discrepancies", report.discrepancies.map(discrepancy_line)))
  }

  sections.join("\n\n")
}

pub fn pallet_line(place: Str, pallets: [Pallet]) -> Text {
  if pallets.is_empty() { "{place} (0)" } else { "{place} ({pallets.size}): {labels(pallets)}" }
}

fn labels(pallets: [Pallet]) -> Text { pallets.sorted().map(pallet => "{pallet}").join(" ") }

fn section(heading: Str, lines: [Text]) -> Text {
  if lines.is_empty() { "{heading}: none" } else { "{heading}:\n  {lines.join("\n  ")}" }
}

fn arrow(route: Route) -> Text { "{route.from} -> {route.to}" }

fn transfer_line(listed: InTransit) -> Text {
  place = "{arrow(listed.route)}, transfer {listed.transfer.number}"
  pallet_line(place, listed.transfer.pallets.keys())
}

// A station that's down also silences those that only it sends to. This tells the two apart.
fn silent_line(report: Report, name: StationName) -> Text {
  was_asked = report.at_rest.any((_, sheet) => sheet.sent.has(name))
  if was_asked { "{name}" } else { "{name} (no marker has been sent to it)" }
}

fn discrepancy_line(discrepancy: Discrepancy) -> Text {
  match discrepancy {
    :listed_again(pallet) => "listed more than once: {pallet}"
    :not_in_plan(pallet) => "not in the plan: {pallet}"
    :not_between_records(listed) => "not between its stations' records: {transfer_line(listed)}"
    :received_again(pallet) => "received under a label that was already used: {pallet}"
    :dispatched_again(pallet) => "dispatched more than once: {pallet}"
    :dispatched_and_listed(pallet) => "both dispatched and listed: {pallet}"
    :dispatched_from_nowhere(pallet) => "dispatched, but never in the store: {pallet}"
  }
}
