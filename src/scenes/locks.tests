// That one process acts as a station, and keeps to its store, whatever is swapped under it.
import io
import server/scenarios {
  HostProcess, kill, main_host, run_command, start_command, wait, write_file,
}
import ./helpers {
  expect_complete, failure, files_in, lorry, move_path, names_in, pair, ring, run_all, saved_state,
  start_station, state_file, stock_at, swap_for_copy, with_store,
}

// Moves the store to old/, and sets it up again with one more pallet.
fn set_up_again() {
  move_path("s", "old")
  write_file("plan", ring.replace("P2", "P2 P5"))
  expect run_command("init s plan").exit_code == 0
}

type Millis = Int where 0 <= it <= 1200

// What a script does to the store while the dock is running.
type Swap = inbox | folder | folder_for_backup | all_stations | all_but_stations | everything
type Upset { swap: Swap, is_frozen: Bool }
type Upsets = List<Upset> where it.size <= 3

fn Swap.carry_out(self) {
  entries = names_in("s")
  places: List<Text> = match self {
    :inbox => ["stations/dock/inbox"]
    :folder | :folder_for_backup => ["stations/dock"]
    :all_stations => ["stations"]
    :all_but_stations => entries.filter(name => name != "stations" and name != "plan.txt")
    :everything => entries.filter(name => name != "plan.txt")
  }

  for place in places { swap_for_copy("s/{place}") }
}

test "a station can't be run twice at once, or be one that isn't in the plan" with scenarios {
  with_store(ring, () => {
    _ = start_station("dock")
    expect run_command("station s dock") == failure("station dock is already running")
    expect run_command("station s roof") == failure("the plan has no station roof")
  })
}

test "a station whose folder is swapped for a copy doesn't run twice, or lose a receipt"
    with scenarios {
  set_time_limit(120s)
  with_store(pair, () => {
    first = start_station("dock")
    _ = start_station("chill")
    swap_for_copy("s/stations/dock")
    expect run_command("status s").stdout.starts_with("dock, running")
    expect run_command("station s dock") == failure("station dock is already running")

    for number in 1..=400 {
      expect run_command("receive s dock N{number} --wait 300ms").exit_code == 0
    }

    counted = run_command("count s dock")
    expect counted.exit_code == 0 and first.exit_code() is none
    expect counted.stdout.contains("\nBooks: 3 at set-up + 400 received - 0 dispatched = 403\n")
  })
}

test "whatever is swapped under a station, one process goes on as it, with every receipt" (
  upsets: Upsets,
) with scenarios {
  set_time_limit(120s)
  with_store(pair, () => {
    backup = saved_state("dock")
    var docks: List<HostProcess> = [start_station("dock")]
    for at, upset in upsets {
      if upset.is_frozen { docks[0].signal(:stop) }
      upset.swap.carry_out()
      if upset.swap == :folder_for_backup { write_file(state_file("dock"), backup) }
      docks.push(start_command("station s dock"))
      wait(3s)
      if upset.is_frozen { docks[0].signal(:cont) }
      wait(3s)

      docks.retain(process => process.exit_code() is none)

      // Here the second may be refused, and the first then find that it has to stop.
      if docks.is_empty() and upset == (Upset { swap: :all_but_stations, is_frozen: true }) {
        docks.push(start_station("dock"))
      }

      expect docks.size == 1 and run_command("status s").stdout.starts_with("dock, running")
      expect stock_at("dock") == "{lorry(0, at)} P1 P2".trim()
      run_all(["receive s dock {lorry(at, at + 1)}"])
    }

    _ = start_station("chill")
    counted = run_command("count s dock")
    expect counted.exit_code == 0
    expect counted.stdout.contains(
      "\nPallets: {3 + upsets.size} at rest, 0 in transit, 0 not found\n"
    )
  })
}

test "a station that's left running doesn't overwrite a store that's set up in its store's place"
    with scenarios {
  with_store(ring, () => {
    _ = start_station("dock --forklift 1s")
    wait(500ms)
    set_up_again()
    wait(3s)
    expect stock_at("dock") == "P1 P2 P5"
  })
}

test "whenever another store takes its store's path, a running process keeps to its own" (
  delay: Millis,
  runs_dock: Bool,
  runs_chill: Bool,
) with scenarios {
  set_time_limit(120s)
  with_store(ring, () => {
    // The other store has a finished count of the same name, and an order that's waiting.
    write_file("plan", "station dock Q1")
    expect run_command("init other plan").exit_code == 0
    _ = start_command("station other dock")
    expect run_command("count other dock").exit_code == 0
    kill()
    _ = start_command("count other dock")
    wait(100ms)
    kill()
    others = files_in("other").values()
    expect not others.is_empty()

    if runs_dock { _ = start_station("dock --forklift 700ms") }
    if runs_chill { _ = start_station("chill --forklift 300ms") }
    moving = start_command("move s freezer dock P4 --wait 2s")
    counting = start_command("count s dock --wait 2s")
    wait(100ms + Duration.from_ms(delay))
    main_host().run_function(() => { expect io.swap("s", "other") })
    wait(4s)

    expect Set.of(files_in("s").values()) == Set.of(others)
    expect moving.exit_code() == 1 and counting.exit_code() == if runs_dock { 3 } else { 1 }
    kill()
    for name in ["dock", "chill", "freezer"] { _ = start_command("station other {name}") }
    expect_complete(run_command("count other dock"))
  })
}
