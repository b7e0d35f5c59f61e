// What `init` makes of a plan's text, and what happens when a store's plan is edited later.
import server/scenarios { CommandResult, kill, remove_file, run_command, write_file }
import ./helpers {
  Layout, failure, files_in, move_path, pair, replace_in, run_all, saved_state, start_station,
  start_stations, state_file, text_of, transfer_from_freezer, try_station, with_plan, with_store,
}

fn expect_no_store() {
  expect run_command("status s") == failure("\"s\": no such file or folder")
}

fn expect_plan_refused(refused: CommandResult) {
  expect refused.exit_code == 1 and refused.stdout == "" and refused.stderr.contains("s/plan.txt")
}

const bay_lines = "station bay # closed for repairs\nroute dock bay\nroute bay dock\n"

// The pair and a bay, which has received N1 and N2 and been counted. They're all stopped.
fn with_bay(scene: fn()) {
  with_store(pair + bay_lines, () => {
    _ = start_stations(["dock", "chill", "bay"])
    run_all(["receive s bay N1 N2", "count s dock"])
    kill()
    scene()
  })
}

// Takes the bay out of the plan, and removes all else that's named after it but its sheets.
fn retire_bay() {
  write_file("s/plan.txt", pair)
  move_path("s/stations/bay", "bay")
  move_path("s/books", "books")
}

test "a comment at the end of a line isn't counted as pallets" with scenarios {
  plan = "station dock P1 P2 # loading bay\nstation chill P3\nroute dock chill\nroute chill dock\n"
  with_plan(plan, () => {
    expect run_command("init s plan")
      == CommandResult { stdout: "Set up 2 stations, 2 routes and 3 pallets.\n" }
    expect run_command("status s")
      == CommandResult { stdout: "dock, stopped (2): P1 P2\nchill, stopped (1): P3\n" }

    _ = start_stations(["dock", "chill"])
    counted = run_command("count s dock")
    expect counted.exit_code == 0 and counted.stdout.contains("\n  dock (2): P1 P2\n")
  })
}

test "any line may end with a comment, and a # further into a label is part of it" with scenarios {
  plan = """
    #station roof P9
    station dock A#1 P2#\t# P3 went to #2
    station chill # P3 went to #2
    station chill P3 #
    route dock chill # by the ramp
    route chill dock #

    """
  with_plan(plan, () => {
    expect run_command("init s plan")
      == CommandResult { stdout: "Set up 2 stations, 2 routes and 3 pallets.\n" }
    expect run_command("status s")
      == CommandResult { stdout: "dock, stopped (2): A#1 P2#\nchill, stopped (1): P3\n" }
  })
}

test "init refuses a word that might be a comment or a label, or a line that a comment cuts short"
    with scenarios {
  unclear = "might be a comment or a label: put a space after a comment's #, or drop a label's"
  (middle, message) = each(
    ("station chill P3 #1042\nroute dock chill", "line 2 of the plan: \"#1042\" {unclear}"),
    ("station chill P3\nroute dock chill #ramp", "line 3 of the plan: \"#ramp\" {unclear}"),
    (
      "station chill P3\nroute dock # chill",
      "line 3 of the plan: expected `station NAME PALLET...` or `route FROM TO`",
    ),
  )
  with_plan("station dock P1\n{middle}\nroute chill dock\n", () => {
    expect run_command("init s plan") == failure(message)
    expect_no_store()
  })
}

test "init refuses a plan whose comment would hide a line behind a lone CR" with scenarios {
  (plan, line) = each(
    ("station dock P1 # x\rstation chill P2\rroute dock chill\rroute chill dock\r", 1),
    (
      "station chill P7\nstation dock P8 # x\rstation dock P9\nroute dock chill\nroute chill dock\n",
      2,
    ),
  )
  with_plan(plan, () => {
    expect run_command("init s plan")
      == failure("line {line} of the plan: it has a CR that isn't followed by LF")
    expect_no_store()
  })
}

test "init accepts comments in a plan with CR LF line ends" with scenarios {
  plan = "# floor\r\nstation dock P1 P2 # bay\r\nstation chill P3 #\r\nroute dock chill\r\nroute chill dock # ramp\r\n"
  with_plan(plan, () => {
    expect run_command("init s plan")
      == CommandResult { stdout: "Set up 2 stations, 2 routes and 3 pallets.\n" }
  })
}

test "init refuses a label with an invisible character, but not a comment or a byte-order mark"
    with scenarios {
  with_plan(pair.replace("P3", "P3 P1\u{200b}"), () => {
    refused = run_command("init s plan")
    expect refused.exit_code == 1 and refused.stdout == "" and refused.stderr.contains("U+200B")
    expect refused.stderr.starts_with("stocktake: line 2 of the plan: ")
    expect_no_store()

    write_file("plan", "\u{feff}" + pair.replace("P3", "\u{e9} e\u{301} # cold\u{200b}room"))
    expect run_command("init s plan")
      == CommandResult { stdout: "Set up 2 stations, 2 routes and 4 pallets.\n" }
    run_all(["status s"])
  })
}

test "a plan that's cut short doesn't make a partial count complete" with scenarios {
  with_store(pair, () => {
    _ = start_station("dock")
    write_file("s/plan.txt", "station dock P1 P2\n")
    expect_plan_refused(run_command("count s dock --wait 1s"))
    for name in ["dock", "chill"] { expect_plan_refused(try_station(name)) }

    write_file("s/plan.txt", pair)
    _ = start_station("chill")
    counted = run_command("count s chill")
    expect counted.exit_code == 0
    expect counted.stdout.contains("\nPallets: 3 at rest, 0 in transit, 0 not found\n")
  })
}

test "a plan that's cut at any place is refused by name, unless it has lost only a comment"
    with scenarios {
  set_time_limit(120s)
  with_store(pair, () => {
    shown = run_command("status s")
    size = each(0..pair.size + 4)
    write_file("s/plan.txt", "{pair}# end"[..size])
    status = run_command("status s")
    if size >= pair.size - 1 { expect status == shown } else { expect_plan_refused(status) }
  })
}

test "a station that's taken out of the plan doesn't drop out of a report, or free its labels"
    with scenarios {
  with_bay(() => {
    write_file("s/plan.txt", pair)
    is_folder_removed = each(false, true)
    if is_folder_removed { move_path("s/stations/bay", "bay") }
    files = files_in("s")
    for words in ["report s dock-1", "status s"] { expect_plan_refused(run_command(words)) }
    for name in ["dock", "chill"] { expect_plan_refused(try_station(name)) }
    expect run_command("receive s chill N1 --wait 1s").exit_code == 1 and files_in("s") == files

    write_file("s/plan.txt", "# Night shift\n{pair}{bay_lines}# route chill bay\n")
    if is_folder_removed { move_path("bay", "s/stations/bay") }
    expect run_command("report s dock-1") == CommandResult {
      stdout: """
        Count dock-1: COMPLETE
        Pallets: 5 at rest, 0 in transit, 0 not found
        Books: 3 at set-up + 2 received - 0 dispatched = 5

        At rest:
          dock (2): P1 P2
          chill (1): P3
          bay (2): N1 N2

        In transit: none

        Received since set-up:
          bay (2): N1 N2

        Never answered: none

        """,
    }
  })
}

test "a store opens just if its plan has the stations and routes that it was set up with" (
  set_up: Layout,
  edited: Layout?,
  removes_folders: Bool,
) with scenarios {
  set_time_limit(120s)
  with_plan(set_up.lines().join("\n"), () => {
    if run_command("init s plan").exit_code != 0 { return }  // Its routes don't lead everywhere.
    _ = start_stations(set_up.names())
    counted = run_command("count s s0")
    kill()

    // Its comments and the order of its routes don't matter.
    layout = edited else set_up
    lines = layout.lines()
    stations = lines[..layout.last + 1]
    routes = lines[layout.last + 1..].reversed()
    write_file("s/plan.txt", "{stations.join(" # x\n")}\n{routes.join("\n")}")
    for at in layout.last + 1..set_up.last + 1 {
      if removes_folders { move_path("s/stations/s{at}", "s{at}") }
    }

    if lines == set_up.lines() {
      expect run_command("report s s0-1") == CommandResult { stdout: counted.stdout }
      _ = start_station("s0")
      run_all(["status s", "receive s s0 N1"])
    } else {
      for words in ["report s s0-1", "status s", "count s s0"] {
        expect_plan_refused(run_command(words))
      }

      for at in 0..4 { expect_plan_refused(try_station("s{at}")) }
    }
  })
}

test "a plan whose pallets are edited still opens, and makes a count inconsistent" with scenarios {
  with_store(pair, () => {
    write_file("s/plan.txt", pair.replace(" P2", ""))
    _ = start_stations(["dock", "chill"])
    counted = run_command("count s dock")
    expect counted.exit_code == 4 and counted.stdout.ends_with("  not in the plan: P2\n")
  })
}

test "a count's own records show a missing station, even if the states have been edited too"
    with scenarios {
  with_bay(() => {
    retire_bay()
    replace_in(state_file("dock"), `,"bay":1`, "")
    expect run_command("status s").exit_code == 0
    expect_plan_refused(run_command("report s dock-1"))
  })
}

test "a used label is refused at a station that started while nothing showed the plan's change"
    with scenarios {
  with_bay(() => {
    retire_bay()
    move_path("s/counts", "counts")
    move_path(state_file("dock"), "state")
    _ = start_station("chill")
    move_path("state", state_file("dock"))
    expect_plan_refused(run_command("receive s chill N1"))
  })
}

test "any one file that can be read shows that the plan lacks a station, and with none it opens"
    with scenarios {
  with_bay(() => {
    signs: List<Text> = [
      state_file("dock"),
      state_file("bay"),
      "s/books/bay.open.page",
      "s/counts/dock-1/dock.stock",
      "s/counts/dock-1/bay.stock",
      "s/counts/dock-1/dock.bay.route",
      "s/counts/dock-1/bay.dock.route",
    ]
    kept = signs.get(each(0..=signs.size))
    for file in signs {
      if kept != file { write_file(file, "") }
    }

    write_file("s/plan.txt", pair)
    tried = try_station("chill")
    if kept is some(file) {
      expect tried == failure(
        `"s/plan.txt" doesn't have the stations and routes that the store was set up with: `
          + "see {file}"
      )
    } else {
      expect tried.exit_code == -1
    }
  })
}

test "strays and unreadable states aren't taken for a change to the plan" with scenarios {
  with_bay(() => {
    write_file("s/stations/old/state.json", saved_state("bay"))
    write_file("s/stations/notes.txt", "")
    write_file("s/stations/roof/inbox/keep", "")
    write_file("s/books/old.open.page", text_of("s/books/bay.open.page"))
    write_file("s/counts/notes.txt", "")
    write_file("s/stations/dock/inbox/freezer.000001.transfer", transfer_from_freezer("dock", 1))
    for name in ["dock", "bay"] {
      if each(false, true) { write_file(state_file(name), "") }
    }

    run_all(["report s dock-1"])
    if each(false, true) { remove_file("s/counts/dock-1/dock.stock") }
    expect try_station("chill").exit_code == -1
  })
}
