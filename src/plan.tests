fn refusal(text: Str) -> Text {
  _ = Plan.parse(text) catch e { return "{e}" }
  "accepted"
}

test "a plan may have comments, blank lines and several lines for a station" {
  plan = Plan.parse("# night\r\nstation a P1\n\n station\tb\nstation a P2\nroute a b\nroute b a\n")
  expect plan.stations.keys() == ["a", "b"]
  expect plan.first_stock("a") == ["P1", "P2"] and plan.first_stock("b").is_empty()
  expect plan.destinations("a") == ["b"] and plan.sources("a") == ["b"]
}

test "a mistake is reported with its line" {
  expect refusal("") == "the plan has no stations"
  expect refusal("station")
    == "line 1 of the plan: expected `station NAME PALLET...` or `route FROM TO`"
  expect refusal("station a P1\nstation b P1") == "line 2 of the plan: pallet P1 is listed twice"
  expect refusal("station a\nroute a b") == "line 2 of the plan: no station b is listed above"
  expect Plan.parse("station a\nroute a a") fails :bad_line(2, :route_to_itself)
  expect Plan.parse("station a P\u{1b}") fails :bad_line(1, :bad_label(_))
}

test "a station's name is safe to use in a file's" {
  name = each("..", "a/b", "a.b", "-a", "a".repeat(101))
  expect Plan.parse("station {name}") fails :bad_line(1, :bad_station_name(_))
}

test "a plan is accepted just if every station can reach every other" (has_route: [[Bool; 4]; 4]) {
  var text = "station 0\nstation 1\nstation 2\nstation 3\n", reaches = has_route
  for from in 0..4 {
    reaches[from][from] = true
    for to in 0..4 {
      if from != to and has_route[from][to] { text.add("route {from} {to}\n") }
    }
  }

  for via in 0..4 {
    for from in 0..4 {
      for to in 0..4 {
        if reaches[from][via] and reaches[via][to] { reaches[from][to] = true }
      }
    }
  }

  expect (refusal(text) == "accepted") == reaches.all(row => not row.has(false))
}
