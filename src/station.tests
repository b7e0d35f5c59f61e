const pair = "station a P1 P2\nstation b P3\nroute a b\nroute b a"

fn new_station(name: StationName) -> Station { Station.new(Plan.parse(pair), name) }

fn Station.post(edit self) -> List<Letter> {
  @empty_outbox().filter_map(paper => if paper is :letter(letter) { letter } else { none })
}

test "a transfer moves pallets from one stock to the other" {
  var a = new_station("a"), b = new_station("b")
  expect a.send("b", Set.of(["P1"])) == 1
  b.receive(a.post()[0])
  expect a.stock == Set.of(["P2"]) and b.stock == Set.of(["P1", "P3"])
}

test "a station sends only what it holds, and only along a route" {
  var a = new_station("a")
  expect a.send("b", Set.of(["P1", "P3"])) fails :not_held("P3")
  expect a.send("c", Set.of(["P1"])) fails :no_route(_)
  expect a == new_station("a")
}

test "transfers are taken once each, and in order" {
  var a = new_station("a"), b = new_station("b")
  _ = a.send("b", Set.of(["P1"]))
  _ = a.send("b", Set.of(["P2"]))
  letters = a.post()
  expect b.receive(letters[1]) fails :out_of_turn
  b.receive(letters[0])
  expect b.receive(letters[0]) fails :out_of_turn
  expect a.receive(letters[1]) fails :out_of_turn
  b.receive(letters[1])
  expect b.stock.size == 3
}

test "a second pallet with the same label isn't merged with the first" {
  var b = new_station("b")
  letter = Letter {
    route: Route { from: "a", to: "b" },
    number: 1,
    body: :transfer(Set.of(["P3"])),
  }

  expect b.receive(letter) fails :already_held("P3")
}
