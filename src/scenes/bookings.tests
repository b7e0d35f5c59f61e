// Receiving and dispatching goods, and how a count's books show that.
import tasks
import server/scenarios {
  CommandResult, kill, power_loss, remove_file, run_command, start_command, wait, write_file,
}
import ./helpers {
  failure, labels_in, new_labels_in, pair, race, replace_in, ring, run_all, saved_state, start_all,
  start_station, start_stations, state_file, stock_at, stop, used, with_store,
}

const first_report = """
  Count dock-1: COMPLETE
  Pallets: 4 at rest, 0 in transit, 0 not found
  Books: 3 at set-up + 2 received - 1 dispatched = 4

  At rest:
    dock (3): N2 P1 P2
    chill (1): N1

  In transit: none

  Received since set-up:
    dock (2): N1 N2

  Dispatched since set-up:
    chill (1): P3

  Never answered: none

  """

test "goods come and go, and each count has the bookings from before its records" with scenarios {
  with_store(pair, () => {
    _ = start_station("dock")
    chill = start_station("chill")
    expect run_command("receive s dock N2 N1")
      == CommandResult { stdout: "Received 2 pallets at dock.\n" }
    run_all(["move s dock chill N1"])
    expect run_command("dispatch s chill P3")
      == CommandResult { stdout: "Dispatched 1 pallet from chill.\n" }
    expect run_command("count s dock")
      == CommandResult { stdout: first_report, stderr: "Started count dock-1.\n" }

    expect run_command("receive s chill N3 N2") == used("chill", "N2")
    expect run_command("receive s dock P3") == used("dock", "P3")
    expect run_command("dispatch s dock P1 N1")
      == failure("station dock refused: pallet N1 isn't at this station")
    expect run_command("receive s chill N3")
      == CommandResult { stdout: "Received 1 pallet at chill.\n" }
    run_all(["move s chill dock N3"])
    stop(chill)
    run_all(["dispatch s dock P1"])
    expect run_command("count s dock --wait 1s") == CommandResult {
      exit_code: 3,
      stderr: "Started count dock-2.\n",
      stdout: """
        Count dock-2: INCOMPLETE
        Pallets: 3 at rest, 0 in transit, 1 not found

        At rest:
          dock (3): N2 N3 P2

        In transit: none

        Dispatched since dock-1:
          dock (1): P1

        Never answered:
          chill

        Routes not yet counted:
          dock -> chill
          chill -> dock

        Not found:
          N1

        """,
    }

    run_all(["receive s dock N4", "dispatch s dock P2"])
    _ = start_station("chill")
    wait(1s)
    expect run_command("report s dock-1") == CommandResult { stdout: first_report }
    expect run_command("report s dock-2") == CommandResult {
      stdout: """
        Count dock-2: COMPLETE
        Pallets: 4 at rest, 0 in transit, 0 not found
        Books: 3 at set-up + 3 received - 2 dispatched = 4

        At rest:
          dock (3): N2 N3 P2
          chill (1): N1

        In transit: none

        Received since dock-1:
          chill (1): N3

        Dispatched since dock-1:
          dock (1): P1

        Never answered: none

        """,
    }
  })
}

test "a dispatch takes its whole load out of the store, or none of it" with scenarios {
  with_store(ring, () => {
    _ = start_all()
    expect run_command("dispatch s dock P1 P3")
      == failure("station dock refused: pallet P3 isn't at this station")
    expect run_command("dispatch s roof P1") == failure("the plan has no station roof")
    expect run_command("dispatch s dock").exit_code == 2
    expect run_command("dispatch s dock P2 P1")
      == CommandResult { stdout: "Dispatched 2 pallets from dock.\n" }
    expect run_command("dispatch s dock P1").exit_code == 1
    expect labels_in(run_command("status s").stdout) == "P3 P4"
  })
}

test "of a move and two dispatches of one pallet at once, one succeeds" with scenarios {
  with_store(ring, () => {
    _ = start_all()
    codes = race(["move s dock chill P1", "dispatch s dock P1", "dispatch s dock P1"])
    expect codes.sorted() == [0, 1, 1]
    run_all(["count s dock"])
    expect stock_at("chill") == if codes[0] == 0 { "P1 P3" } else { "P3" }
  })
}

test "a label that's given twice, or is received with a #, is refused at once" with scenarios {
  with_store(pair, () => {
    (words, message) = each(
      ("receive s dock N1 N2 N1", "pallet N1 is given twice"),
      ("dispatch s dock P2 P1 P2", "pallet P2 is given twice"),
      ("receive s dock N1 #1042", "label \"#1042\" can't be received, since it begins with #"),
    )
    refused = start_command(words)
    expect refused.wait_for_exit(50ms) == 1 and refused.stderr() == failure(message).stderr
  })
}

test "a new label with an invisible character is refused at once, with its whole load"
    with scenarios {
  with_store(pair, () => {
    (load, code) = each(
      ("P1\u{200b}", "U+200B"),
      ("N1 \u{feff}P2", "U+FEFF"),
      ("N1 N\u{ad}2\u{200b} N3\u{2060}", "U+00AD"),
      ("\u{e0041}", "U+E0041"),
    )
    refused = start_command("receive s dock {load}")
    expect refused.wait_for_exit(50ms) == 1 and refused.stdout() == ""
    expect refused.stderr().contains(code) and refused.stderr().count("U+") == 1
  })
}

test "a mark that changes the direction of text is refused as unprintable" with scenarios {
  with_store(pair, () => {
    expect run_command("receive s dock N\u{202e}1 --wait 100ms") == CommandResult {
      exit_code: 2,
      stderr: "stocktake: PALLETS: must be one word of printable characters (see --help)\n",
    }
  })
}

test "a load that was refused for another reason still is, with an invisible character in it"
    with scenarios {
  with_store(pair, () => {
    words = each("s dock N1 N1", "s dock #1", "s roof N1", "t dock N1", "s dock N\u{202e}1")
    refused = run_command("receive {words}")
    expect refused.exit_code != 0 and run_command("receive {words} N\u{200b}") == refused
  })
}

test "a label stays used while it's in transit, and after it has been dispatched" with scenarios {
  with_store(ring, () => {
    _ = start_stations(["dock", "freezer"])
    run_all(["receive s dock N1 N2", "move s dock chill N1", "dispatch s dock N2"])
    (name, label) = (each("dock", "freezer"), each("N1", "N2"))
    expect run_command("receive s {name} N3 {label}") == used(name, label)
  })
}

test "a station that can't read another's state refuses a receipt, and carries on" with scenarios {
  with_store(ring, () => {
    _ = start_station("dock")
    saved = saved_state("freezer")
    write_file(state_file("freezer"), each("", saved_state("chill")))
    refused = run_command("receive s dock N1")
    expect refused.exit_code == 1
    expect refused.stderr.contains(`be sure that label N1 is new: "s/stations/freezer/state.json"`)
    run_all(["dispatch s dock P1"])

    write_file(state_file("freezer"), saved)
    run_all(["receive s dock N1"])
  })
}

test "of stations that are given the same label together, at most one accepts it" with scenarios {
  set_time_limit(300s)
  with_store(ring, () => {
    _ = start_all()
    codes = race(["receive s dock N0 N9", "receive s chill N9 N1", "receive s freezer N2 N9"])
    expect codes.sorted() is [0 | 1, 1, 1]

    // Those that were refused have used up none of their labels.
    for at, code in codes {
      expect run_command("receive s dock N{at}").exit_code == 1 - code
    }

    expect run_command("receive s dock N9").exit_code == if codes.has(0) { 1 } else { 0 }
    expect new_labels_in(run_command("status s").stdout) == "N0 N1 N2 N9"
  })
}

test "receipts of different labels don't get in each other's way, or wait for a count"
    with scenarios {
  set_time_limit(300s)
  with_store(ring, () => {
    _ = start_stations(["dock", "chill"])
    expect run_command("count s dock --wait 1s").exit_code == 3
    expect race(["receive s dock N1", "receive s chill N2", "receive s dock N3"]) == [0, 0, 0]
  })
}

test "whatever fails during a receipt, it's booked whole or uses up no label, as the command said"
    with scenarios {
  set_time_limit(300s)
  with_store(pair, () => {
    _ = start_station("dock")
    code = simulate(() => run_command("receive s dock N1 N2").exit_code)

    // The dock may not have recovered when chill is given the same label.
    if each(true, false) { power_loss() } else { kill() }
    _ = start_station("chill")
    was_booked = run_command("receive s chill N2") == used("chill", "N2")
    expect (code, was_booked) is (0, true) | (1, false) | (5 | 137 | 143, _)

    _ = start_station("dock")
    expect stock_at("dock") == if was_booked { "N1 N2 P1 P2" } else { "P1 P2" }
    expect stock_at("chill") == if was_booked { "P3" } else { "N2 P3" }
    run_all(["count s dock"])
  })
}

test "whatever fails while bookings race a count, no label is doubled and the books balance"
    with scenarios {
  set_time_limit(300s)
  with_store(pair, () => {
    _ = start_stations(["dock", "chill"])
    commands = ["receive s dock N1", "receive s chill N1", "dispatch s chill P3", "count s dock"]
    codes =
      simulate(() => tasks.map_index(commands.size, at => run_command(commands[at]).exit_code))
    expect codes[3] != 4

    power_loss()
    expect run_command("report s dock-1").exit_code != 4
    _ = start_stations(["dock", "chill"])
    status = run_command("status s").stdout
    expect new_labels_in(status) is "" | "N1"
    for at, (name, label, is_held) in [
      ("dock", "N1", true),
      ("chill", "N1", true),
      ("chill", "P3", false),
    ] {
      if codes[at] is 0 | 1 {
        expect stock_at(name).contains(label) == (is_held == (codes[at] == 0))
      }
    }

    run_all(["count s dock", "report s dock-1"])
  })
}

test "what a silent station has dispatched is missed only if its bookings can't be read"
    with scenarios {
  with_store(pair, () => {
    _ = start_station("dock")
    chill = start_station("chill")
    run_all(["move s dock chill P1", "dispatch s chill P1"])
    stop(chill)
    counted = run_command("count s dock --wait 1s")
    expect counted.exit_code == 3 and counted.stdout.ends_with("Not found:\n  P3\n")
    expect counted.stderr == "Started count dock-1.\n"

    write_file(state_file("chill"), "")
    later = run_command("report s dock-1")
    expect later.exit_code == 3
    expect later.stdout == """
      Count dock-1: INCOMPLETE
      Pallets: 1 at rest, 0 in transit, 2 not found

      At rest:
        dock (1): P2

      In transit: none

      Never answered:
        chill

      Routes not yet counted:
        dock -> chill
        chill -> dock

      Not found:
        P1 P3

      """
    expect later.stderr.starts_with(
      "The report leaves out station chill's bookings, which can't be read: \"s/stations/chill/"
    )
  })
}

test "a dispatch after a record whose sheet isn't in yet is no discrepancy" with scenarios {
  with_store(ring, () => {
    _ = start_all()
    run_all(["count s dock", "move s dock chill P1", "dispatch s chill P1"])
    remove_file("s/counts/dock-1/chill.stock")
    counted = run_command("report s dock-1")
    expect counted.exit_code == 3 and counted.stdout.ends_with("Not found:\n  P3\n")
  })
}

test "a record whose bookings are edited is inconsistent, and the pallet is named" with scenarios {
  with_store(pair, () => {
    _ = start_stations(["dock", "chill"])
    run_all(["receive s dock N1", "receive s chill N2", "dispatch s chill P3", "count s dock"])
    (entry, added, discrepancy) = each(
      (`"received":[`, "N1", "received under a label that was already used"),
      (`"dispatched":[`, "P3", "dispatched more than once"),
      (`"dispatched":[`, "N1", "both dispatched and listed"),
      (`"dispatched":[`, "X9", "dispatched, but never in the store"),
    )
    replace_in("s/counts/dock-1/chill.stock", entry, "{entry}\"{added}\",")

    edited = run_command("report s dock-1")
    expect edited.exit_code == 4
    expect edited.stdout.ends_with("Discrepancies:\n  {discrepancy}: {added}\n")
  })
}
