// Counts and their reports, and clearing finished ones away.
import tasks
import server/scenarios {
  CommandResult, kill, power_loss, remove_file, run_command, start_command, wait, write_file,
}
import ./helpers {
  Layout, Place, expect_complete, no_count, pair, remove_folder, replace_in, restart_all, ring,
  run_all, shortcut, start_all, start_station, start_stations, stock_at, stop, text_of, with_plan,
  with_store,
}

type Clearing { starter: Place, is_removed: Bool, restarts: Bool }
type Clearings = List<Clearing> where it.size <= 3

test "a count waits for a stopped station, and catches what it sends before it answers"
    with scenarios {
  with_store(ring, () => {
    _ = start_stations(["dock", "freezer"])
    expect run_command("count s dock") == CommandResult {
      exit_code: 3,
      stderr: "Started count dock-1.\n",
      stdout: """
        Count dock-1: INCOMPLETE
        Pallets: 2 at rest, 0 in transit, 2 not found

        At rest:
          dock (2): P1 P2

        In transit: none

        Never answered:
          chill
          freezer (no marker has been sent to it)

        Routes not yet counted:
          dock -> chill
          chill -> freezer
          freezer -> dock

        Not found:
          P3 P4

        """,
    }

    // P1 leaves after the dock's record, and P4 before the freezer's.
    expect run_command("move s dock chill P1").exit_code == 0
    expect run_command("move s freezer dock P4").exit_code == 0
    _ = start_station("chill")
    wait(1s)
    expect run_command("report s dock-1") == CommandResult {
      stdout: """
        Count dock-1: COMPLETE
        Pallets: 3 at rest, 1 in transit, 0 not found

        At rest:
          dock (2): P1 P2
          chill (1): P3
          freezer (0)

        In transit:
          freezer -> dock, transfer 1 (1): P4

        Never answered: none

        """,
    }
  })
}

test "a store of one empty station can be counted" with scenarios {
  with_store("station dock", () => {
    _ = start_station("dock")
    expect run_command("count s dock").stdout.starts_with("Count dock-1: COMPLETE")
    expect run_command("report s dock-2") == no_count("dock-2")
  })
}

test "Ctrl-C prints how far a count has got" with scenarios {
  with_store(ring, () => {
    _ = start_station("dock")
    counting = start_command("count s dock --wait 1h")
    wait(1s)
    counting.signal(:int)
    expect counting.wait_for_exit(1s) == 130
    expect counting.stdout().starts_with("Count dock-1: INCOMPLETE")
  })
}

test "a count with a sheet that's edited, cut short or removed isn't complete" with scenarios {
  with_store(ring, () => {
    _ = start_all()
    expect run_command("count s dock").exit_code == 0
    file = "s/counts/dock-1/chill.stock"
    sheet = text_of(file)

    write_file(file, sheet.replace("P3", "P4"))
    edited = run_command("report s dock-1")
    expect edited.exit_code == 4 and edited.stdout.starts_with("Count dock-1: INCONSISTENT")
    expect edited.stdout.ends_with(
      "Not found:\n  P3\n\nDiscrepancies:\n  listed more than once: P4\n"
    )

    write_file(file, sheet[..20])
    cut = run_command("report s dock-1")
    expect cut.exit_code == 1 and cut.stdout == "" and cut.stderr.contains("is damaged")

    remove_file(file)
    expect run_command("report s dock-1").exit_code == 3
  })
}

test "a transfer whose number is edited on its route's sheet isn't listed as in transit"
    with scenarios {
  with_store(ring, () => {
    _ = start_stations(["dock", "freezer"])
    expect run_command("count s dock --wait 1s").exit_code == 3
    run_all(["move s freezer dock P4"])
    restart_all()
    replace_in("s/counts/dock-1/freezer.dock.route", `"number":1`, `"number":2`)
    expect run_command("report s dock-1") == CommandResult {
      exit_code: 4,
      stdout: """
        Count dock-1: INCONSISTENT
        Pallets: 3 at rest, 0 in transit, 1 not found

        At rest:
          dock (2): P1 P2
          chill (1): P3
          freezer (0)

        In transit: none

        Never answered: none

        Not found:
          P4

        Discrepancies:
          not between its stations' records: freezer -> dock, transfer 2 (1): P4

        """,
    }
  })
}

test "whatever fails during overlapping counts and moves, each count finishes afterward"
    with scenarios {
  set_time_limit(300s)
  with_store(ring, () => {
    _ = start_all()
    commands = [
      "count s dock",
      "count s freezer",
      "move s chill freezer P3",
      "move s dock chill P1",
    ]
    outcomes = simulate(() => tasks.map_index(commands.size, at => run_command(commands[at])))

    restart_all()
    for at, count in ["dock-1", "freezer-1"] {
      if outcomes[at].exit_code == 0 { expect_complete(outcomes[at]) }
      later = run_command("report s {count}")
      if outcomes[at].stderr.contains("Started") or later != no_count(count) {
        expect_complete(later)
      }
    }

    expect_complete(run_command("count s chill"))
  })
}

test "whatever fails while two routes into a station are being counted, what's in transit is caught"
    with scenarios {
  set_time_limit(300s)
  with_store(shortcut, () => {
    // Chill records, and the dock can't until the freezer has passed the marker on.
    _ = start_stations(["dock", "chill"])
    expect run_command("count s chill --wait 1s").exit_code == 3
    moved = simulate(() => {
      outcome = run_command("move s dock chill P1")
      _ = start_command("station s freezer")
      wait(500ms)
      outcome
    })

    power_loss()
    restart_all()
    was_moved = stock_at("chill") == "P1 P3"

    // After SIGKILL (137) or SIGTERM (143) the command itself may not have said what happened.
    expect (moved.exit_code, was_moved) is (0, true) | (1, false) | (5 | 137 | 143, _)

    counted = run_command("report s chill-1")
    expect_complete(counted)
    expect counted.stdout.contains("\n  chill (1): P3\n  freezer (1): P4\n")
    if moved.exit_code == 0 {
      expect counted.stdout.contains("In transit:\n  dock -> chill, transfer 1 (1): P1\n\n")
    }

    if not was_moved { expect counted.stdout.contains("\n  dock (2): P1 P2\n") }
  })
}

test "whatever fails while a station takes two counts' markers from two routes, both counts finish"
    with scenarios {
  set_time_limit(300s)
  with_store(shortcut, () => {
    // Both routes into chill fill up with markers and transfers while it's stopped.
    _ = start_stations(["dock", "freezer"])
    expect run_command("count s dock --wait 1s").exit_code == 3
    for move in ["freezer chill P4", "dock chill P1", "dock chill P2"] {
      expect run_command("move s {move}").exit_code == 0
    }

    expect run_command("count s freezer --wait 1s").exit_code == 3
    simulate(() => {
      _ = start_command("station s chill")
      wait(500ms)
    })

    power_loss()
    restart_all()
    expect run_command("status s").stdout
      == "dock, running (0)\nchill, running (4): P1 P2 P3 P4\nfreezer, running (0)\n"

    // Which route chill read first decides what it held, but the others' records are certain.
    for (count, at_dock) in [("dock-1", "(2): P1 P2"), ("freezer-1", "(0)")] {
      counted = run_command("report s {count}")
      expect_complete(counted)
      expect counted.stdout.contains("\n  dock {at_dock}\n")
      expect counted.stdout.contains("\n  freezer (0)\n")
    }

    expect_complete(run_command("count s chill"))
  })
}

test "whatever fails as a store of one station is counted, the count isn't lost" with scenarios {
  set_time_limit(300s)
  with_store("station dock P1 P2 P3 P4", () => {
    _ = start_station("dock")
    _ = simulate(() => run_command("count s dock"))
    if each(true, false) {
      kill()
      _ = start_station("dock")
    }

    power_loss()
    _ = start_station("dock")
    expect_complete(run_command("count s dock"))
    expect_complete(run_command("report s dock-1"))
  })
}

test "a finished count that's removed doesn't come back when the stations start" with scenarios {
  with_store(pair, () => {
    stations = start_stations(["dock", "chill"])
    run_all(["receive s dock N1", "count s dock"])
    for station in stations { stop(station) }
    remove_folder("s/counts/dock-1")
    _ = start_stations(["dock", "chill"])
    expect run_command("report s dock-1") == no_count("dock-1")

    run_all(["receive s chill N2"])
    expect run_command("count s dock") == CommandResult {
      stderr: "Started count dock-2.\n",
      stdout: """
        Count dock-2: COMPLETE
        Pallets: 5 at rest, 0 in transit, 0 not found
        Books: 3 at set-up + 2 received - 0 dispatched = 5

        At rest:
          dock (3): N1 P1 P2
          chill (2): N2 P3

        In transit: none

        Received since dock-1:
          chill (1): N2

        Never answered: none

        """,
    }
  })
}

test "on any floor, the counts that are removed stay so, and the rest stay as they were" (
  layout: Layout,
  clearings: Clearings,
) with scenarios {
  set_time_limit(120s)
  with_plan(layout.lines().join("\n"), () => {
    if run_command("init s plan").exit_code != 0 { return }  // Its routes don't lead everywhere.
    names = layout.names()
    _ = start_stations(names)

    var started = Map<Text, Int>(), reports = Map<Text, CommandResult>()
    for clearing in clearings {
      starter = names[clearing.starter % names.size]
      started.increment(starter)
      count = "{starter}-{started[starter]}"
      counted = run_command("count s {starter}")
      expect counted.exit_code == 0 and counted.stderr == "Started count {count}.\n"
      reports[count] = CommandResult { stdout: counted.stdout }
      if clearing.is_removed {
        remove_folder("s/counts/{count}")
        reports[count] = no_count(count)
      }

      if clearing.restarts {
        kill()
        _ = start_stations(names)
      }

      for earlier, report in reports { expect run_command("report s {earlier}") == report }
    }
  })
}

test "whatever fails during a count, it finishes, and once it's removed it stays so"
    with scenarios {
  set_time_limit(300s)
  with_store(ring, () => {
    _ = start_all()
    var counted = simulate(() => run_command("count s dock"))
    if counted.exit_code != 0 {
      restart_all()
      if run_command("report s dock-1") == no_count("dock-1") {
        expect run_command("count s dock").stderr == "Started count dock-1.\n"
      }

      counted = run_command("report s dock-1")
    }

    expect_complete(counted)
    remove_folder(each("s/counts/dock-1", "s/counts"))
    power_loss()
    restart_all()
    expect run_command("report s dock-1") == no_count("dock-1")
    expect_complete(run_command("count s dock"))
  })
}
