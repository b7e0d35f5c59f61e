// Stores that earlier versions set up or worked in.
import server/scenarios { CommandResult, kill, run_command, wait, write_file }
import ./helpers {
  dropped, failure, files_in, inbox_names, pair, replace_in, ring, run_all, start_all,
  start_station, state_file, stock_at, used, with_plan, with_store,
}

// Makes the store that an earlier version did, which took every word after a station's name for a
// pallet. The dock's line is `station dock P1 P2 WORD`.
fn with_older_store(word: Str, scene: fn()) {
  with_store(ring.replace("P2", "P2 WORD"), () => {
    for file in ["s/plan.txt", "s/stations/dock/state.json"] { replace_in(file, "WORD", word) }

    _ = start_all()
    scene()
  })
}

// The dock has started a count that chill has yet to answer.
const older_files: List<(Text, Text)> = [
  ("s/plan.txt", pair),
  (
    "s/stations/dock/state.json",
    `{"name":"dock","stock":["P1","P2"],"sent":{"chill":1},"received":{"chill":0},`
      + `"open_sheets":[{"count":"dock-1","route":{"from":"chill","to":"dock"},"transfers":[]}],`
      + `"outbox":[],"recorded":{"dock":1}}`,
  ),
  (
    "s/stations/chill/state.json",
    `{"name":"chill","stock":["P3"],"sent":{"dock":0},"received":{"dock":0},"open_sheets":[],`
      + `"outbox":[],"recorded":{}}`,
  ),
  ("s/stations/dock/inbox/keep", ""),
  ("s/stations/dock/replies/keep", ""),
  ("s/stations/chill/replies/keep", ""),
  (
    "s/stations/chill/inbox/dock.000001.marker",
    `{"route":{"from":"dock","to":"chill"},"number":1,"body":{"marker":"dock-1"}}`,
  ),
  (
    "s/counts/dock-1/dock.stock",
    `{"count":"dock-1","station":"dock","pallets":["P1","P2"],"sent":{"chill":0},`
      + `"received":{"chill":0}}`,
  ),
]

const older_report = """
  Count dock-1: INCOMPLETE
  Pallets: 2 at rest, 0 in transit, 1 not found

  At rest:
    dock (2): P1 P2

  In transit: none

  Never answered:
    chill

  Routes not yet counted:
    dock -> chill
    chill -> dock

  Not found:
    P3

  """

fn with_older_count(scene: fn()) {
  with_plan(pair, () => {
    for (path, contents) in older_files { write_file(path, contents) }
    scene()
  })
}

const older_bookings = `{"received":["N1"],"dispatched":["P1"]}`
const no_bookings = `{"received":[],"dispatched":[]}`

// As the version before returns left it. The dock has received N1, dispatched P1 and been counted.
fn with_older_bookings(scene: fn()) {
  with_plan(pair, () => {
    write_file("s/plan.txt", pair)
    write_file(
      "s/books/dock.open.page",
      `{"station":"dock","number":1,"bookings":` + older_bookings + "}",
    )

    state = `{"name":"NAME","stock":STOCK,"sent":{"OTHER":1},"received":{"OTHER":1},`
      + `"open_sheets":[],"outbox":[],"recorded":{"dock":1},"full_pages":0,`
      + `"brought_forward":{"received":0,"dispatched":0},"bookings":BOOKINGS,`
      + `"booked_at_record":{"dock":{"received":TOTAL,"dispatched":TOTAL}}}`
    record = `{"count":"dock-1","station":"NAME","pallets":STOCK,"sent":{"OTHER":0},`
      + `"received":{"OTHER":0},"full_pages":0,"bookings":BOOKINGS,`
      + `"booked_before":{"received":0,"dispatched":0}}`
    route = `{"count":"dock-1","route":{"from":"NAME","to":"OTHER"},"transfers":[]}`
    for (name, other, stock, bookings, total) in [
      ("dock", "chill", `["P2","N1"]`, older_bookings, "1"),
      ("chill", "dock", `["P3"]`, no_bookings, "0"),
    ] {
      for (file, form) in [
        (state_file(name), copy state),
        ("s/counts/dock-1/{name}.stock", copy record),
        ("s/counts/dock-1/{name}.{other}.route", copy route),
      ] {
        named = form.replace("NAME", name).replace("OTHER", other).replace("STOCK", stock)
        write_file(file, named.replace("BOOKINGS", bookings).replace("TOTAL", total))
      }

      for folder in ["inbox", "replies"] { write_file("s/stations/{name}/{folder}/keep", "") }
    }

    scene()
  })
}

const older_booked_report = """
  Count dock-1: COMPLETE
  Pallets: 3 at rest, 0 in transit, 0 not found
  Books: 3 at set-up + 1 received - 1 dispatched = 3

  At rest:
    dock (2): N1 P2
    chill (1): P3

  In transit: none

  Received since set-up:
    dock (1): N1

  Dispatched since set-up:
    dock (1): P1

  Never answered: none

  """

test "an older store keeps a pallet whose label begins with #" with scenarios {
  with_older_store("#1042", () => {
    expect run_command("move s dock chill #1042").exit_code == 0
    wait(1s)
    counted = run_command("count s dock")
    expect counted.exit_code == 0 and counted.stdout.contains("\n  chill (2): #1042 P3\n")
  })
}

test "an older store's pallet whose label begins with # can be dispatched" with scenarios {
  with_older_store("#1042", () => run_all(["dispatch s dock #1042", "count s dock"]))
}

test "an older store that took a comment for pallets doesn't pass a count" with scenarios {
  with_older_store("#", () => {
    counted = run_command("count s dock")
    expect counted.exit_code == 4
    expect counted.stdout.ends_with("Discrepancies:\n  not in the plan: #\n")
  })
}

test "a comment's word that an older store holds as a pallet can't be received" with scenarios {
  with_older_store("bay", () => {
    kill()
    write_file("s/plan.txt", ring.replace("P2", "P2 # bay"))
    _ = start_station("chill")
    expect run_command("receive s chill bay") == used("chill", "bay")
  })
}

test "an older store's label with an invisible character can be moved, dispatched and returned"
    with scenarios {
  label = "P1\u{200b}"
  with_older_store(label, () => {
    expect stock_at("dock") == "P1 {label} P2"
    run_all(["move s dock chill {label}", "dispatch s chill {label}"])
    run_all(["receive s freezer {label} --returned", "count s dock"])
    expect stock_at("freezer") == "{label} P4"
  })
}

test "an older store with a lone CR in a comment opens as it was set up" with scenarios {
  with_store(ring, () => {
    before = run_command("status s")
    write_file("s/plan.txt", ring.replace("P2", "P2 # x\rstation roof P9"))
    expect run_command("status s") == before
  })
}

test "an order that an earlier version left in an inbox is dropped" with scenarios {
  with_store(ring, () => {
    order = each(`"start_count"`, `{"move":["chill",["P1"]]}`)
    write_file("s/stations/dock/inbox/1803891600000-0123456789abcdef.order", order)
    files = files_in("s/stations/chill")
    dock = start_station("dock")
    wait(3s)
    expect files_in("s/stations/chill") == files and inbox_names("dock").is_empty()
    expect dock.stderr().count(dropped) == 1
  })
}

test "a store from before bookings reports as it did, and can book goods" with scenarios {
  with_older_count(() => {
    for words in ["receive s dock N1", "dispatch s dock P1"] {
      expect run_command("{words} --wait 100ms")
        == failure("station dock didn't take the order, so nothing was done")
    }

    expect run_command("status s").stdout == "dock, stopped (2): P1 P2\nchill, stopped (1): P3\n"
    expect run_command("report s dock-1") == CommandResult { exit_code: 3, stdout: older_report }

    _ = start_station("dock")
    run_all(["receive s dock N1", "dispatch s dock P1"])
    expect run_command("report s dock-1").stdout == older_report
    _ = start_station("chill")
    finished = run_command("report s dock-1")
    expect finished.exit_code == 0 and not finished.stdout.contains("Books")
    expect run_command("count s dock").stdout.contains(
      "\nReceived since dock-1:\n  dock (1): N1\n\nDispatched since dock-1:\n  dock (1): P1\n"
    )
  })
}

test "an unknown pallet on a record from before bookings is still a discrepancy" with scenarios {
  with_older_count(() => {
    replace_in("s/counts/dock-1/dock.stock", `"P2"`, `"P2","X9"`)
    edited = older_report
      .replace("INCOMPLETE", "INCONSISTENT")
      .replace("2 at rest", "3 at rest")
      .replace("(2): P1 P2", "(3): P1 P2 X9")
    expect run_command("report s dock-1")
      == CommandResult { exit_code: 4, stdout: "{edited}\nDiscrepancies:\n  not in the plan: X9\n" }
  })
}

test "a store from before returns reports as it did, and its dispatched pallets can come back"
    with scenarios {
  with_older_bookings(() => {
    expect run_command("status s").stdout == "dock, stopped (2): N1 P2\nchill, stopped (1): P3\n"
    _ = start_station("chill")
    run_all(["receive s chill P1 --returned"])
    expect run_command("report s dock-1") == CommandResult { stdout: older_booked_report }

    _ = start_station("dock")
    counted = run_command("count s dock")
    expect counted.exit_code == 0
    expect counted.stdout.contains("\nReceived since dock-1:\n  chill (1): P1\n\nNever answered")
  })
}

test "a label that's received twice on a record from before returns is still a discrepancy"
    with scenarios {
  with_older_bookings(() => {
    replace_in("s/counts/dock-1/dock.stock", `["N1"]`, `["N1","N1"]`)
    edited = older_booked_report
      .replace("COMPLETE", "INCONSISTENT")
      .replace("1 received - 1 dispatched = 3", "2 received - 1 dispatched = 4")
      .replace("(1): N1", "(2): N1 N1")
    expect run_command("report s dock-1") == CommandResult {
      exit_code: 4,
      stdout: "{edited}\nDiscrepancies:\n  received under a label that was already used: N1\n",
    }
  })
}
