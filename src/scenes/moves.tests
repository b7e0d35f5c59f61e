// Moves, their transfers, and the inboxes that those pass through.
import file_details
import io
import tasks
import server/scenarios {
  CommandResult, kill, main_host, power_loss, read_file, remove_file, run_command, start_command,
  wait, write_file,
}
import ./helpers {
  expect_complete, failure, inbox_names, labels_in, limit_watches, restart_all, ring, shortcut,
  start_all, start_station, start_stations, stock_at, text_of, transfer_from_freezer, try_station,
  with_store,
}

fn transfer_file(number: Int) -> Text { "s/stations/chill/inbox/dock.00000{number}.transfer" }

// Names that look more or less like those of the dock's own letters and orders.
const stray_names: List<Text> = [
  "freezer.000001.transfer",
  "freezer.000001.marker",
  "freezer.2.transfer",
  "freezer.0.transfer",
  "freezer.-1.marker",
  "roof.000001.marker",
  "1803891600000-0123456789abcdef.order",
  "purchase.order",
  "purchase.taken",
]

type StrayName = Int where 0 <= it < stray_names.size
type Stray = note | empty | unreadable | folder | link | letter_to_chill | misnamed_letter

fn plant(name: Str, stray: Stray) {
  path: Path = "s/stations/dock/inbox/{name}"
  main_host().run_function(() => match stray {
    :note => io.save(path, "mine")
    :empty => io.save(path, "")
    :unreadable => {
      io.save(path, "mine")
      file_details.chmod(path, 0)
    }
    :folder => io.make_folders("{path}/below")
    :link => file_details.make_symlink("nowhere", path)
    :letter_to_chill => io.save(path, transfer_from_freezer("chill", 1))
    :misnamed_letter => io.save(path, transfer_from_freezer("dock", 9))
  })
}

test "a move takes effect without waiting for the next look at the inbox" with scenarios {
  with_store(ring, () => {
    _ = start_all()
    expect run_command("move s dock chill P1 P2 --wait 300ms")
      == CommandResult { stdout: "Sent from dock to chill as transfer 1.\n" }
    expect run_command("move s chill freezer P1 --wait 300ms").exit_code == 0
    wait(300ms)
    expect stock_at("chill") == "P2 P3" and stock_at("freezer") == "P1 P4"
  })
}

test "a move that can't be made moves nothing" with scenarios {
  with_store(ring, () => {
    _ = start_all()
    expect run_command("move s dock chill P1 P3")
      == failure("station dock refused: pallet P3 isn't at this station")
    expect run_command("move s dock freezer P1")
      == failure("station dock refused: there's no route from dock to freezer")
    expect run_command("move s roof dock P1") == failure("the plan has no station roof")
    expect run_command("move s dock chill").exit_code == 2
    expect stock_at("dock") == "P1 P2"
  })
}

test "transfers wait in the inbox of a station that's stopped" with scenarios {
  with_store(ring, () => {
    dock = start_station("dock --forklift 1s")
    wait(3s)
    expect run_command("status s").stdout
      == "dock, running (0)\nchill, stopped (1): P3\nfreezer, stopped (1): P4\n"
    expect read_file(transfer_file(2)) is not none

    _ = start_station("chill")
    wait(500ms)
    expect stock_at("chill") == "P1 P2 P3" and read_file(transfer_file(2)) is none

    dock.signal(:term)
    expect dock.wait_for_exit(1s) == 0
  })
}

test "of three drivers who move the same pallet at once, one succeeds" with scenarios {
  with_store(ring, () => {
    _ = start_station("dock")
    codes = simulate(
      only: [],
      () => tasks.map_index(3, _ => run_command("move s dock chill P1 --wait 1h").exit_code),
    )
    expect codes.sorted() == [0, 1, 1] and stock_at("dock") == "P2"
  })
}

test "a missing or damaged transfer holds up its route until it's put back" with scenarios {
  with_store(ring, () => {
    _ = start_station("dock --forklift 1s")
    wait(3s)
    first = text_of(transfer_file(1))
    if each(true, false) {
      remove_file(transfer_file(1))
    } else {
      write_file(transfer_file(1), first[..20])
    }

    chill = start_station("chill")
    wait(5s)
    expect stock_at("chill") == "P3"
    expect chill.stderr().count("waiting for letter 1 from dock") == 1

    write_file(transfer_file(1), first)
    wait(2s)
    expect stock_at("chill") == "P1 P2 P3"
  })
}

test "whatever fails during a move, the pallet ends up in one place, as the command said"
    with scenarios {
  set_time_limit(300s)
  with_store(ring, () => {
    _ = start_all()
    moved = simulate(() => {
      outcome = run_command("move s dock chill P1")
      wait(500ms)
      outcome
    })

    power_loss()
    restart_all()
    expect labels_in(run_command("status s").stdout) == "P1 P2 P3 P4"
    if moved.exit_code == 0 { expect stock_at("chill") == "P1 P3" }
    if moved.exit_code == 1 { expect stock_at("dock") == "P1 P2" }
  })
}

test "whatever fails while a station recovers, a transfer that's posted again arrives once"
    with scenarios {
  set_time_limit(300s)
  with_store(ring, () => {
    _ = start_all()
    expect run_command("move s dock chill P1").exit_code == 0
    expect run_command("move s chill freezer P1").exit_code == 0
    kill()
    simulate(() => {
      for name in ["dock", "chill"] { _ = start_command("station s {name}") }
      wait(500ms)
    })

    restart_all()
    expect stock_at("chill") == "P3" and stock_at("freezer") == "P1 P4"
    expect_complete(run_command("count s dock"))
  })
}

test "moves, counts and forklifts all work when inotify has no watches left" with scenarios {
  with_store(ring, () => {
    limit_watches(0)
    stations = start_stations(["dock", "chill", "freezer --forklift 2s"])
    expect run_command("move s dock chill P1 --wait 300ms").exit_code == 0
    expect_complete(run_command("count s dock --wait 600ms"))
    wait(2s)
    expect stock_at("dock") == "P2 P4" and stock_at("chill") == "P1 P3"

    for process in stations {
      process.signal(:term)
      expect process.wait_for_exit(50ms) == 0
    }
  })
}

test "a folder in an inbox doesn't stop a station when there's no watch left for it"
    with scenarios {
  with_store(ring, () => {
    limit_watches(1)
    dock = start_station("dock")
    main_host().run_function(() => io.make_folders("s/stations/dock/inbox/old"))
    wait(2s)
    expect dock.exit_code() is none
    expect run_command("move s dock chill P1 --wait 300ms").exit_code == 0
  })
}

test "a stray file or a damaged order doesn't stop a station" with scenarios {
  with_store(ring, () => {
    for file in ["notes.txt", "1.order", "roof.1.marker"] {
      write_file("s/stations/dock/inbox/{file}", "?")
    }

    _ = start_station("dock")
    expect run_command("move s dock chill P1").exit_code == 0
    for file in ["notes.txt", "1.order", "roof.1.marker"] {
      expect read_file("s/stations/dock/inbox/{file}") == "?"
    }
  })
}

test "a transfer that's put in the wrong inbox isn't destroyed as a repeat" with scenarios {
  with_store(shortcut, () => {
    _ = start_stations(["dock", "freezer"])
    expect run_command("move s freezer chill P4").exit_code == 0
    letter = text_of("s/stations/chill/inbox/freezer.000001.transfer")

    // The dock takes its own first letter from the freezer, which has the same name.
    expect run_command("count s freezer --wait 1s").exit_code == 3
    write_file("s/stations/dock/inbox/freezer.000001.transfer", letter)
    wait(2s)
    expect read_file("s/stations/dock/inbox/freezer.000001.transfer") == letter
  })
}

test "whatever else is in its inbox, a station leaves it alone and does its work" (
  strays: Map<StrayName, Stray>,
) with scenarios {
  set_time_limit(120s)
  with_store(ring, () => {
    stations = start_all()
    expect run_command("move s freezer dock P4").exit_code == 0
    wait(1s)
    for at, stray in strays { plant(stray_names[at], stray) }

    expect run_command("move s dock chill P1").exit_code == 0
    expect_complete(run_command("count s chill"))
    wait(2s)
    expect stations.all(process => process.exit_code() is none)
    expect inbox_names("dock") == strays.map((at, _) => stray_names[at]).sorted()
  })
}

test "no stray file in its neighbor's inbox stops a station" (strays: Map<StrayName, Stray>)
    with scenarios {
  with_store(ring, () => {
    for at, stray in strays { plant(stray_names[at], stray) }
    expect try_station("freezer").exit_code == -1
  })
}
