// A station that's frozen while it holds a receipt's labels.
import server/scenarios { HostProcess, becomes_true, remove_file, run_command, start_command, wait }
import ./helpers {
  failure, files_in, limit_watches, lorry, pair, restart_all, ring, run_all, start_station,
  start_stations, stock_at, swap_for_copy, with_store,
}

// Freezes chill's process as it holds the load's labels. Returns the command that's waiting for it.
fn freeze_chill_in_receipt(chill: HostProcess, load: Str, patience: Duration = 1h) -> HostProcess {
  scenarios.set_disk_fault(:slow(500ms))
  receipt = start_command("receive s chill {load} --wait {patience}")
  expect becomes_true(1m, () => files_in("s").has("s/stations/chill/hold.json"))
  chill.signal(:stop)
  scenarios.set_disk_fault(:ok)
  receipt
}

// A run of commands that want the frozen station's labels, and the pause after it.
type Rush { station: Desk, is_return: Bool, size: RushSize, pause: Pause }
type Pause = Int where 0 <= it <= 400  // in ms
type Desk = dock | freezer
type RushSize = Int where 1 <= it <= 12
type Rushes = List<Rush> where it.size <= 4

test "a station that's frozen in mid-receipt holds up its own labels only, until it's killed"
    with scenarios {
  with_store(ring, () => {
    _ = start_station("dock")
    chill = start_station("chill")
    stuck = freeze_chill_in_receipt(chill, "N1 N2", patience: 10s)

    expect run_command("receive s dock N3 N2") == failure(
      "station dock refused: can't be sure that label N2 is new: "
        + "station chill is in the middle of receiving it"
    )
    run_all(["receive s dock N3", "move s dock chill P1"])

    chill.signal(:kill)
    expect stuck.wait_for_exit(1m) == 5
    run_all(["receive s dock N1 N2"])
    restart_all()
    expect stock_at("dock") == "N1 N2 N3 P2" and stock_at("chill") == "P1 P3"
  })
}

test "a station that's frozen in mid-return holds up its own pallets only, until it's killed"
    with scenarios {
  with_store(pair, () => {
    _ = start_station("dock")
    chill = start_station("chill")
    run_all(["dispatch s dock P1 P2"])
    stuck = freeze_chill_in_receipt(chill, "P1 --returned", patience: 10s)

    expect run_command("receive s dock P2 P1 --returned") == failure(
      "station dock refused: can't be sure that pallet P1 is out: "
        + "station chill is in the middle of receiving it"
    )
    run_all(["receive s dock P2 --returned"])

    chill.signal(:kill)
    expect stuck.wait_for_exit(1m) == 5
    run_all(["receive s dock P1 --returned"])
    _ = start_station("chill")
    expect stock_at("dock") == "P1 P2" and stock_at("chill") == "P3"
  })
}

test "a station that was once frozen is waited for again at its next receipt" with scenarios {
  with_store(pair, () => {
    _ = start_station("dock")
    first = start_station("chill")
    _ = freeze_chill_in_receipt(first, "N1")
    expect run_command("receive s dock N1").exit_code == 1
    first.signal(:kill)
    remove_file("s/stations/chill/hold.json")

    second = start_station("chill")
    _ = freeze_chill_in_receipt(second, "N1")
    receiving = start_command("receive s dock N1")
    wait(500ms)
    second.signal(:kill)
    expect receiving.wait_for_exit(1s) == 0
  })
}

test "a label that a frozen station is receiving stays held when its folder is swapped"
    with scenarios {
  with_store(pair, () => {
    _ = start_station("dock")
    chill = start_station("chill")
    run_all(["dispatch s dock P1"])
    (load, label) = each(("N1", "N1"), ("P1 --returned", "P1"))
    stuck = freeze_chill_in_receipt(chill, load)
    swap_for_copy(each("s/stations/chill", "s/stations"))

    expect run_command("receive s dock {load}").stderr
      .ends_with("station chill is in the middle of receiving it\n")
    chill.signal(:cont)
    expect stuck.wait_for_exit(1m) == 0
    wait(2s)
    expect stock_at("dock") == "P2" and stock_at("chill") == "{label} P3"
    run_all(["count s dock"])
  })
}

test "receipts of a frozen station's labels don't hold up the orders behind them" with scenarios {
  with_store(pair, () => {
    _ = start_station("dock")
    _ = freeze_chill_in_receipt(start_station("chill"), lorry(0, 15))
    clashing = List.filled_by(15, at => start_command("receive s dock {lorry(at, at + 1)}"))
    wait(50ms)
    receiving = start_command("receive s dock OTHER")
    moving = start_command("move s dock chill P1")
    wait(2s)
    expect receiving.stdout() == "Received 1 pallet at dock.\n"
    expect moving.stdout() == "Sent from dock to chill as transfer 1.\n"
    expect clashing.all(command => command.exit_code() == 1)
  })
}

test "however many receipts want a frozen station's labels, no other order waits 2 s" (
  rushes: Rushes,
  can_watch: Bool,
) with scenarios {
  set_time_limit(120s)
  with_store(ring, () => {
    if not can_watch { limit_watches(0) }
    _ = start_stations(["dock", "freezer"])
    _ = freeze_chill_in_receipt(start_station("chill"), lorry(0, 12))

    var clashing = List<HostProcess>()
    for rush in rushes {
      option = if rush.is_return { "--returned" } else { "" }
      for at in 0..rush.size {
        clashing.push(start_command("receive s {rush.station.name} {lorry(at, at + 1)} {option}"))
      }

      wait(Duration.from_ms(rush.pause))
    }

    wait(50ms)
    others = [
      "receive s dock N1",
      "receive s freezer N2",
      "move s dock chill P1",
      "dispatch s freezer P4",
    ].map(words => start_command(words))
    wait(2s)
    expect others.all(command => command.exit_code() == 0)

    // The refusals come last, and each takes some 30 ms on the simulated disk.
    wait(1s)
    expect clashing.all(command => command.stderr().ends_with("in the middle of receiving it\n"))
    expect clashing.all(command => command.exit_code() == 1)
  })
}

test "other orders don't wait for a long queue of a frozen station's labels to be refused"
    with scenarios {
  set_time_limit(120s)
  with_store(pair, () => {
    _ = freeze_chill_in_receipt(start_station("chill"), lorry(0, 60))
    clashing = List.filled_by(60, at => start_command("receive s dock {lorry(at, at + 1)}"))
    wait(1s)
    var others = List<HostProcess>()
    for words in ["receive s dock N1", "move s dock chill N1"] {
      others.push(start_command(words))
      wait(100ms)
    }

    // Each order has to be synced as it's taken, even if it's then refused.
    scenarios.set_disk_fault(:slow(30ms))
    _ = start_station("dock")
    wait(2s)
    expect others.all(command => command.exit_code() == 0)
    wait(5s)
    expect clashing.all(command => command.stderr().ends_with("in the middle of receiving it\n"))
  })
}
