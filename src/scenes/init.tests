// Setting a store up, in a new folder or an empty one.
import file_details
import io
import tasks
import server/scenarios { CommandResult, check_all_or_nothing, main_host, run_command, write_file }
import ./helpers {
  expect_complete, failure, files_in, labels_in, ring, start_all, with_plan, with_store,
}

const staff = 50

// Makes the empty folder s, as its owner would for the staff.
fn prepare_folder(mode: Int) {
  main_host().edit_disk(disk => { disk.default_umask = 0o002 })
  main_host().run_function(() => {
    io.make_folders("s")
    file_details.chown("s", none, staff)
    file_details.chmod("s", mode)
  })
}

// The group and mode of s, or of something below it.
fn access(path: Str) -> (Int, Int) {
  main_host().run_function(() => {
    found = file_details.metadata_in(io.Folder.open_to_read("s"), path) else panic("it's missing")
    (found.group, found.mode)
  })
}

fn entries_of_store() -> List<Text> {
  main_host().run_function(() => io.walk("s", _ => true).map(entry => copy entry.name))
}

test "a new store has the plan's pallets" with scenarios {
  with_plan(ring, () => {
    expect run_command("init s plan")
      == CommandResult { stdout: "Set up 3 stations, 3 routes and 4 pallets.\n" }
    expect run_command("status s").stdout
      == "dock, stopped (2): P1 P2\nchill, stopped (1): P3\nfreezer, stopped (1): P4\n"
  })
}

test "init doesn't replace a store, or make one from a bad plan" with scenarios {
  with_store(ring, () => {
    expect run_command("init s plan") == failure("\"s\": it already exists")
    write_file("plan", "station a\nstation b\nroute a b")
    expect run_command("init t plan")
      == failure("no routes lead from b to a, so a count couldn't finish")
    expect run_command("status t") == failure("\"t\": no such file or folder")
  })
}

test "init makes a whole store or none" with scenarios {
  with_plan(ring, () => check_all_or_nothing("init s plan", reads: ["status s"]))
}

test "init keeps the group and mode of a folder that was prepared for the staff" with scenarios {
  with_plan(ring, () => {
    prepare_folder(0o2775)
    expect run_command("init s plan").exit_code == 0
    expect access("") == (staff, 0o2775) and access("plan.txt") == (staff, 0o664)
  })
}

test "an empty folder keeps its group and mode, and all in it is made as any new file would be"
    with scenarios {
  set_time_limit(120s)
  mode = each(0, 0o1000, 0o2000, 0o3000) + each(0o700, 0o750, 0o775, 0o777)
  umask = each(0o002, 0o022, 0o077)
  with_plan(ring, () => {
    prepare_folder(mode)
    main_host().edit_disk(disk => { disk.default_umask = umask })
    expect run_command("init s plan").exit_code == 0
    _ = start_all()
    expect_complete(run_command("count s dock"))
    expect access("") == (staff, mode)

    // The simulated disk doesn't pass the setgid bit on, so test/shared_folder.sh has those cases.
    if (mode & 0o2000) != 0 { return }

    main_host().run_function(() => {
      io.save("s/any.file", "")
      io.make_folders("s/any_folder")
    })

    for path in entries_of_store() {
      expect access(path) == access(if path.has('.') { "any.file" } else { "any_folder" })
    }
  })
}

test "init makes a whole store or none in an empty folder too" with scenarios {
  set_time_limit(300s)
  with_plan(ring, () => {
    prepare_folder(0o2775)
    check_all_or_nothing("init s plan", reads: ["status s"])
  })
}

test "after any one disk error, init has made the store or left the folder as it was"
    with scenarios {
  set_time_limit(120s)
  with_plan(ring, () => {
    prepare_folder(0o2775)
    changes_before = each(0..80)
    main_host().edit_disk(disk => { disk.failing_changes = [changes_before] })
    made = run_command("init s plan")
    main_host().edit_disk(disk => { disk.failing_changes = [] })

    expect access("") == (staff, 0o2775)
    if made.exit_code == 0 {
      expect labels_in(run_command("status s").stdout) == "P1 P2 P3 P4"
    } else {
      expect made.exit_code == 1 and made.stderr != "" and entries_of_store().is_empty()
      expect changes_before < 79  // Or the later changes aren't being tried.
    }
  })
}

test "init leaves alone a folder that it can't write, that isn't empty or that's someone else's"
    with scenarios {
  with_plan(ring, () => {
    (mode, file, owner) = each(
      (0o2555, "", 0),
      (0o2775, "notes.txt", 0),
      (0o2775, "stations/dock/state.json", 0),
      (0o2777, "", 1000),
    )
    prepare_folder(mode)
    if file != "" { write_file("s/{file}", "mine") }
    main_host().run_function(() => file_details.chown("s", owner, none))
    before = (access(""), entries_of_store(), files_in("s"))

    refused = run_command("init s plan")
    expect refused.exit_code == 1
    expect refused.stderr.contains(if mode == 0o2555 { "denied" } else { "already exists" })
    expect (access(""), entries_of_store(), files_in("s")) == before
  })
}

test "of two inits in one empty folder at once, one makes its whole store" with scenarios {
  with_plan(ring, () => {
    prepare_folder(0o2775)
    write_file("other", "station roof Q1")
    plans = ["plan", "other"]
    codes = simulate(
      only: [],
      () => tasks.map_index(2, at => run_command("init s {plans[at]}").exit_code),
    )
    expect codes.sorted() == [0, 1]
    status = run_command("status s").stdout
    expect if codes[0] == 0 {
      labels_in(status) == "P1 P2 P3 P4"
    } else {
      status == "roof, stopped (1): Q1\n"
    }
  })
}
