const pair = "station a P1 P2\nstation b P3\nroute a b\nroute b a"

fn new_station(name: StationName) -> Station { Station.new(Plan.parse(pair), name) }

fn Station.post(edit self) -> List<Letter> {
  @empty_outbox().filter_map(paper => if paper is :letter(letter) { letter } else { none })
}

test "a transfer moves pallets from one stock to the other" {
  var a = new_station("a"), b = new_station("b")
  expect a.send("b", Set.of(["P1"])) == 1
  b.take_letter(a.post()[0])
  expect a.stock == Set.of(["P2"]) and b.stock == Set.of(["P1", "P3"])
}

test "a station sends only what it holds, and only along a route" {
  var a = new_station("a")
  expect a.send("b", Set.of(["P1", "P3"])) fails :not_held("P3")
  expect a.send("c", Set.of(["P1"])) fails :no_route(_)
  expect a == new_station("a")
}

test "transfers are taken once each, and in order" {
  var a = new_station("a"), b = new_station("b")
  _ = a.send("b", Set.of(["P1"]))
  _ = a.send("b", Set.of(["P2"]))
  letters = a.post()
  expect b.take_letter(letters[1]) fails :out_of_turn
  b.take_letter(letters[0])
  expect b.take_letter(letters[0]) fails :out_of_turn
  expect a.take_letter(letters[1]) fails :out_of_turn
  b.take_letter(letters[1])
  expect b.stock.size == 3
}

test "a second pallet with the same label isn't merged with the first" {
  var b = new_station("b")
  letter = Letter {
    route: Route { from: "a", to: "b" },
    number: 1,
    body: :transfer(Set.of(["P3"])),
  }

  expect b.take_letter(letter) fails :already_held("P3")
}

fn Station.closed_sheets(self) -> List<RouteSheet> {
  @outbox.filter_map(paper => if paper is :route_sheet(sheet) { sheet } else { none })
}

test "a transfer that crosses a marker goes on the route's sheet, and a later one doesn't" {
  var a = new_station("a"), b = new_station("b")
  count = a.start_count()
  _ = a.send("b", Set.of(["P1"]))
  _ = b.send("a", Set.of(["P3"]))

  for letter in a.post() { b.take_letter(letter) }
  expect b.outbox[1] is :stock_sheet(record) and record.pallets.is_empty()
  expect b.closed_sheets() == [RouteSheet { count, route: Route { from: "a", to: "b" } }]
  _ = b.send("a", Set.of(["P1"]))

  for letter in b.post() { a.take_letter(letter) }
  expect a.closed_sheets() is [sheet]
    and sheet.transfers == [Transfer { number: 1, pallets: Set.of(["P3"]) }]
  expect a.open_sheets.is_empty() and b.open_sheets.is_empty() and a.stock.size == 3
}

test "with two routes in and two counts, each marker closes only its own sheet" {
  star = Plan.parse(pair + "\nstation c P4\nroute a c\nroute c a")
  var a = Station.new(star, "a")
  first = a.start_count()
  second = a.start_count()
  _ = a.empty_outbox()

  from_c = Route { from: "c", to: "a" }
  a.take_letter(Letter { route: from_c, number: 1, body: :marker(first) })
  a.take_letter(Letter { route: from_c, number: 2, body: :transfer(Set.of(["P4"])) })
  a.take_letter(Letter { route: from_c, number: 3, body: :marker(second) })

  transfer = Transfer { number: 2, pallets: Set.of(["P4"]) }
  expect a.outbox == [
    :route_sheet(RouteSheet { count: first, route: from_c }),
    :route_sheet(RouteSheet { count: second, route: from_c, transfers: [transfer] }),
  ]

  from_b = Route { from: "b", to: "a" }
  expect a.open_sheets
    == [RouteSheet { count: first, route: from_b }, RouteSheet { count: second, route: from_b }]
}

test "a marker for a count that's over, or that skips one, is refused" {
  var a = new_station("a"), b = new_station("b")
  _ = a.start_count()
  marker = a.post()[0]
  b.take_letter(marker)
  stray = CountId { starter: "a", number: each(0, 1, 3) }
  expect b.take_letter(Letter { ..marker, number: 2, body: :marker(stray) }) fails :stray_marker(_)
}

test "a count's name reads back, even if its station's has a dash" {
  count = CountId { starter: "bay-7", number: 12 }
  expect "{count}" == "bay-7-12" and CountId.read("bay-7-12") == count
  expect CountId.read(each("dock", "dock-", "-1", "../x-1")) is none
}

test "a booking takes its whole load or none of it" {
  var a = new_station("a")
  expect a.receive(Set.of(["N1", "P2"])) fails :already_held("P2")
  expect a.dispatch(Set.of(["P1", "P3"])) fails :not_held("P3")
  expect a == new_station("a")

  a.receive(Set.of(["N2", "N1"]))
  a.dispatch(Set.of(["P1", "N1"]))
  expect a.stock == Set.of(["P2", "N2"])
  expect a.bookings == Bookings { received: ["N2", "N1"], dispatched: ["P1", "N1"] }
}

fn Station.last_record(self) -> StockSheet {
  records = @outbox.filter_map(paper => if paper is :stock_sheet(sheet) { sheet } else { none })
  records.last() else panic("it has recorded")
}

test "a record has all the bookings, and says which came before the same starter's last count" {
  var a = new_station("a"), b = new_station("b")
  a.receive(Set.of(["N1"]))
  _ = a.start_count()
  expect a.last_record().booked_before == Totals {}

  a.dispatch(Set.of(["P1"]))
  _ = b.start_count()
  a.take_letter(b.post()[0])
  expect a.last_record().booked_before == Totals {}

  _ = a.start_count()
  expect a.last_record().bookings == Bookings { received: ["N1"], dispatched: ["P1"] }
  expect a.last_record().booked_before == Totals { received: 1 }
}

test "a return comes after the records of counts that had the pallet before its dispatch" {
  var a = new_station("a"), b = new_station("b")
  load = Set<Pallet>.of(["P1"])
  for _ in 0..2 { _ = a.start_count() }
  a.dispatch(load)
  _ = a.start_count()

  counts = a.counts_before_dispatch(0)
  expect b.take_back(Set.of(["P1", "P3"]), counts) fails :already_held("P3")
  expect b == new_station("b")

  b.take_back(load, counts)
  expect b.last_record().count.number == 2 and b.last_record().pallets == Set.of(["P3"])
  expect b.closed_sheets().is_empty()

  for letter in a.post() { b.take_letter(letter) }
  expect b.last_record().count.number == 3 and b.last_record().bookings.returned == ["P1"]
  expect b.closed_sheets().size == 3 and b.open_sheets.is_empty()
}
