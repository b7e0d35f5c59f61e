// Taking dispatched pallets back.
import tasks
import server/scenarios {
  CommandResult, kill, power_loss, run_command, start_command, wait, write_file,
}
import ./helpers {
  expect_complete, failure, labels_in, new_labels_in, not_out, pair, race, restart_all, ring,
  run_all, saved_state, start_all, start_station, start_stations, state_file, stock_at, stop, used,
  with_store,
}

test "dispatched pallets come back at any station, as often as they leave" with scenarios {
  with_store(pair, () => {
    _ = start_station("dock")
    chill = start_station("chill")
    run_all(["dispatch s dock P1 P2", "count s dock"])
    expect run_command("receive s chill P1 --returned")
      == CommandResult { stdout: "Received 1 returned pallet at chill.\n" }
    second = run_command("count s dock")
    expect second == CommandResult {
      stderr: "Started count dock-2.\n",
      stdout: """
        Count dock-2: COMPLETE
        Pallets: 2 at rest, 0 in transit, 0 not found
        Books: 3 at set-up + 1 received - 2 dispatched = 2

        At rest:
          dock (0)
          chill (2): P1 P3

        In transit: none

        Received since dock-1:
          chill (1): P1

        Never answered: none

        """,
    }

    expect run_command("receive s dock P2") == used("dock", "P2")
    expect run_command("receive s dock P2 P1 --returned") == not_out("dock", "P1")
    expect run_command("receive s dock P2 N9 --returned") == not_out("dock", "N9")

    run_all(["dispatch s chill P1", "receive s chill P1 --returned", "dispatch s chill P1"])
    stop(chill)
    expect run_command("receive s dock P1 P2 --returned")
      == CommandResult { stdout: "Received 2 returned pallets at dock.\n" }
    _ = start_station("chill")
    expect run_command("count s dock") == CommandResult {
      stderr: "Started count dock-3.\n",
      stdout: """
        Count dock-3: COMPLETE
        Pallets: 3 at rest, 0 in transit, 0 not found
        Books: 3 at set-up + 4 received - 4 dispatched = 3

        At rest:
          dock (2): P1 P2
          chill (1): P3

        In transit: none

        Received since dock-2:
          dock (2): P1 P2
          chill (1): P1

        Dispatched since dock-2:
          chill (2): P1 P1

        Never answered: none

        """,
    }

    expect run_command("report s dock-2").stdout == second.stdout
  })
}

test "a pallet that a station takes back twice is named twice, and counted twice" with scenarios {
  with_store(pair, () => {
    _ = start_stations(["dock", "chill"])
    for name in ["dock", "chill"] {
      run_all(["dispatch s {name} P1", "receive s chill P1 --returned"])
    }

    run_all(["count s dock"])
    expect run_command("report s dock-1") == CommandResult {
      stdout: """
        Count dock-1: COMPLETE
        Pallets: 3 at rest, 0 in transit, 0 not found
        Books: 3 at set-up + 2 received - 2 dispatched = 3

        At rest:
          dock (1): P2
          chill (2): P1 P3

        In transit: none

        Received since set-up:
          chill (2): P1 P1

        Dispatched since set-up:
          dock (1): P1
          chill (1): P1

        Never answered: none

        """,
    }
  })
}

test "a return has a receipt's refusals, and no other command takes the option" with scenarios {
  with_store(pair, () => {
    for (words, message) in [
      ("dock P1 P1", "pallet P1 is given twice"),
      ("dock P1 #1042", "label \"#1042\" can't be received, since it begins with #"),
      ("roof P1", "the plan has no station roof"),
      ("chill P1 --wait 100ms", "station chill didn't take the order, so nothing was done"),
    ] {
      refused = start_command("receive s {words} --returned")
      expect refused.wait_for_exit(500ms) == 1 and refused.stderr() == failure(message).stderr
    }

    for words in ["dispatch s dock P2", "move s dock chill P1", "count s dock", "receive s dock"] {
      expect run_command("{words} --returned").exit_code == 2
    }
  })
}

test "a pallet that's in transit isn't out, even if it has been" with scenarios {
  with_store(ring, () => {
    _ = start_stations(["dock", "freezer"])
    run_all(["receive s dock N1 N2", "dispatch s dock P2 N2", "receive s dock P2 N2 --returned"])
    run_all(["move s dock chill P1 P2 N1 N2"])
    for label in ["P1", "P2", "N1", "N2"] {
      expect run_command("receive s freezer {label} --returned") == not_out("freezer", label)
      expect run_command("receive s freezer {label}") == used("freezer", label)
    }
  })
}

test "a station that can't read another's state refuses a return, and carries on" with scenarios {
  with_store(ring, () => {
    _ = start_station("dock")
    run_all(["dispatch s dock P1"])
    saved = saved_state("freezer")
    write_file(state_file("freezer"), "")
    refused = run_command("receive s dock P1 --returned")
    expect refused.exit_code == 1
    expect refused.stderr.contains(`sure that pallet P1 is out: "s/stations/freezer/state.json"`)

    write_file(state_file("freezer"), saved)
    run_all(["receive s dock P1 --returned"])
  })
}

test "a count doesn't list a pallet twice when its lorry is faster than the markers"
    with scenarios {
  with_store(ring, () => {
    dock = start_station("dock")
    _ = start_station("freezer")
    for _ in 0..2 { expect run_command("count s dock --wait 1s").exit_code == 3 }
    run_all(["dispatch s dock P1"])
    if each(true, false) { stop(dock) }
    run_all(["receive s freezer P1 --returned", "move s freezer dock P1"])
    expect run_command("report s dock-1").exit_code == 3

    restart_all()
    for count in ["dock-1", "dock-2"] {
      counted = run_command("report s {count}")
      expect_complete(counted)
      expect counted.stdout.contains("\n  dock (2): P1 P2\n")
    }

    run_all(["count s dock"])
  })
}

test "a return belongs to a count that has its dispatch, until the marker comes" with scenarios {
  with_store(ring, () => {
    _ = start_stations(["dock", "freezer"])
    run_all(["dispatch s dock P1 P2"])
    expect run_command("count s dock --wait 1s").exit_code == 3
    run_all(["receive s freezer P1 --returned"])
    waiting = run_command("report s dock-1")
    expect waiting.exit_code == 3 and waiting.stdout.ends_with("Not found:\n  P1 P3 P4\n")

    restart_all()
    counted = run_command("report s dock-1")
    expect counted.exit_code == 0 and counted.stdout.contains("\n  freezer (2): P1 P4\n")
  })
}

test "a pallet that comes back and leaves while a report reads the silent stations is no discrepancy"
    with scenarios {
  plan = "station dock P1\nstation chill\nstation hall\nstation freezer\n"
    + "route dock hall\nroute hall chill\nroute chill freezer\nroute freezer dock"
  with_store(plan, () => {
    _ = start_all()
    run_all(["dispatch s dock P1"])
    expect run_command("count s dock --wait 1s").exit_code == 3

    // The report is held up after it has read chill's bookings, and before the freezer's.
    page = "s/books/hall.open.page"
    write_file(page, `{"station":"hall","number":1,"bookings":{}}`)
    scenarios.set_disk_fault(:stalled(page))
    reporting = start_command("report s dock-1")
    wait(1s)
    reporting.signal(:stop)
    scenarios.set_disk_fault(:ok)
    run_all(["receive s chill P1 --returned", "move s chill freezer P1", "dispatch s freezer P1"])

    reporting.signal(:cont)
    expect reporting.wait_for_exit(1s) == 3
    expect reporting.stdout() == run_command("report s dock-1").stdout
  })
}

test "of stations that are given the same returned pallet together, at most one takes it back"
    with scenarios {
  set_time_limit(300s)
  with_store(ring, () => {
    _ = start_all()
    run_all(["receive s dock N0 N1 N2 N9", "dispatch s dock N0 N1 N2 N9"])
    codes = race([
      "receive s dock N0 N9 --returned",
      "receive s chill N9 N1 --returned",
      "receive s freezer N2 N9 --returned",
    ])
    expect codes.sorted() is [0 | 1, 1, 1]

    // What was refused can still come back.
    for at, code in codes {
      expect run_command("receive s dock N{at} --returned").exit_code == 1 - code
    }

    last = run_command("receive s dock N9 --returned")
    expect last.exit_code == if codes.has(0) { 1 } else { 0 }
    expect new_labels_in(run_command("status s").stdout) == "N0 N1 N2 N9"
  })
}

test "whatever fails during a return, it's booked whole or its pallets are still out"
    with scenarios {
  set_time_limit(300s)
  with_store(pair, () => {
    _ = start_station("dock")
    run_all(["dispatch s dock P1 P2"])
    code = simulate(() => run_command("receive s dock P1 P2 --returned").exit_code)

    // The dock may not have recovered when chill is given the same pallet.
    if each(true, false) { power_loss() } else { kill() }
    _ = start_station("chill")
    was_booked = run_command("receive s chill P2 --returned") == not_out("chill", "P2")
    expect (code, was_booked) is (0, true) | (1, false) | (5 | 137 | 143, _)

    _ = start_station("dock")
    expect stock_at("dock") == if was_booked { "P1 P2" } else { "" }
    expect stock_at("chill") == if was_booked { "P3" } else { "P2 P3" }
    run_all(["count s dock"])
  })
}

test "whatever fails as a return follows a dispatch that's cut short, a power cut doubles nothing"
    with scenarios {
  set_time_limit(300s)
  with_store(pair, () => {
    _ = start_station("dock")
    _ = simulate(() => run_command("dispatch s dock P1"))

    // The dispatch may show in the dock's state, without being on the disk yet.
    kill()
    _ = start_station("chill")
    is_out = stock_at("dock") == "P2"
    expect run_command("receive s chill P1 --returned").exit_code == if is_out { 0 } else { 1 }

    power_loss()
    _ = start_stations(["dock", "chill"])
    expect labels_in(run_command("status s").stdout) == "P1 P2 P3"
    run_all(["count s dock"])
  })
}

test "whatever fails while a dispatch and two returns race a count, the books balance"
    with scenarios {
  set_time_limit(300s)
  with_store(ring, () => {
    // Until chill starts, the freezer can only learn of the count from the return.
    _ = start_stations(["dock", "freezer"])
    expect run_command("count s dock --wait 100ms").exit_code == 3
    run_all(["dispatch s dock P1"])
    commands = [
      "receive s freezer P1 --returned",
      "receive s dock P1 --returned",
      "dispatch s freezer P1",
      "report s dock-1",
    ]
    codes =
      simulate(() => tasks.map_index(commands.size, at => run_command(commands[at]).exit_code))
    expect codes[3] != 4

    power_loss()
    expect run_command("report s dock-1").exit_code == 3
    restart_all()
    expect labels_in(run_command("status s").stdout) is "P1 P2 P3 P4" | "P2 P3 P4"
    if codes[0] == 0 and codes[1] == 0 { expect codes[2] != 1 }
    expect_complete(run_command("report s dock-1"))
    run_all(["count s dock"])
  })
}
