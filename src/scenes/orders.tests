// How a command's order reaches its station, and that it's only served while the command waits.
import file_details
import sim
import unix
import server/scenarios {
  HostProcess, becomes_true, main_host, power_loss, run_command, start_command, wait, write_file,
}
import ./helpers {
  dropped, failure, files_in, inbox_names, no_count, pair, restart_all, ring, start_all,
  start_station, stock_at, with_store,
}

type Fate = waits | killed | interrupted | times_out
type Driver { fate: Fate, is_counting: Bool }
type Drivers = List<Driver> where it.size <= 5

fn is_being_taken() -> Bool {
  files_in("s/stations/dock/inbox").any((path, _) => path.ends_with(".taken"))
}

test "a queue of orders is served oldest first, and without a pause after each receipt"
    with scenarios {
  with_store(pair, () => {
    var commands = List<HostProcess>()
    for words in [
      "receive s dock N1",
      "receive s dock N2 N1",
      "receive s dock N2",
      "move s dock chill N1",
      "dispatch s dock N2",
    ] {
      commands.push(start_command(words))
      wait(10ms)
    }

    _ = start_station("dock")
    wait(300ms)
    expect commands.map(command => command.exit_code() else -1) == [0, 1, 0, 0, 0]
  })
}

test "an order that's given up on isn't carried out later" with scenarios {
  with_store(ring, () => {
    expect run_command("move s dock chill P1")
      == failure("station dock didn't take the order, so nothing was done")

    interrupted = start_command("move s dock chill P2")
    wait(1s)
    (signal, code) = each((unix.SignalKind.int, 130), (:term, 143), (:hup, 129))
    interrupted.signal(signal)
    expect interrupted.wait_for_exit(1s) == code

    _ = start_all()
    wait(2s)
    expect stock_at("dock") == "P1 P2"
  })
}

test "a command that gives up just as the station takes its order says which of them won"
    with scenarios {
  with_store(ring, () => {
    _ = start_station("dock")
    sim.set_max_delay(50ms)  // So that a reply always comes within the command's last wait.
    moved = simulate(only: [], () => run_command("move s dock chill P1 --wait 0s"))
    wait(2s)
    expect (moved.exit_code, stock_at("dock")) is (0, "P2") | (1, "P1 P2")
  })
}

test "a move that was killed while its station was stopped isn't carried out later" with scenarios {
  with_store(ring, () => {
    moving = start_command("move s dock chill P1 --wait 2s")
    wait(1s)
    moving.signal(:kill)
    wait(1m)
    [order] = inbox_names("dock") else panic("the order is left")

    dock = start_station("dock")
    wait(5s)
    expect stock_at("dock") == "P1 P2" and inbox_names("dock").is_empty()
    expect dock.stderr()
      == "station dock: running\nstation dock: dropped stations/dock/inbox/{order}, {dropped}\n"
  })
}

test "a station that starts late serves just the commands that are still waiting" (drivers: Drivers)
    with scenarios {
  set_time_limit(120s)
  plan = "station dock Q0 Q1 Q2 Q3 Q4\nstation chill\nroute dock chill\nroute chill dock"
  with_store(plan, () => {
    _ = start_station("chill")
    var commands = List<HostProcess>()
    for at, driver in drivers {
      words = if driver.is_counting { "count s dock" } else { "move s dock chill Q{at}" }
      patience = if driver.fate == :times_out { "500ms" } else { "1h" }
      commands.push(start_command("{words} --wait {patience}"))
    }

    wait(1s)
    for at, driver in drivers {
      if driver.fate == :killed { commands[at].signal(:kill) }
      if driver.fate == :interrupted { commands[at].signal(:int) }
    }

    wait(1s)
    dock = start_station("dock")
    wait(3s)
    var moved = List<Text>(), counts = 0
    for at, driver in drivers {
      expect (commands[at].exit_code() == 0) == (driver.fate == :waits)
      if driver.fate == :waits and driver.is_counting { counts += 1 }
      if driver.fate == :waits and not driver.is_counting { moved.push("Q{at}") }
    }

    expect stock_at("chill") == moved.join(" ") and inbox_names("dock").is_empty()
    expect run_command("count s dock").stderr == "Started count dock-{counts + 1}.\n"
    expect dock.stderr().count(dropped) == drivers.count(driver => driver.fate == :killed)
  })
}

test "on a slow disk, a killed command's order is finished just if the station had begun it"
    with scenarios {
  with_store(ring, () => {
    _ = start_station("dock")
    scenarios.set_disk_fault(:slow(500ms))
    moving = start_command("move s dock chill P1 --wait 1h")

    // The order has this name while the station takes it, and is begun as soon as it's gone.
    kills_early = each(true, false)
    expect becomes_true(1m, is_being_taken)
    if not kills_early {
      expect becomes_true(1m, () => not is_being_taken())
      wait(100ms)
    }

    moving.signal(:kill)
    wait(1m)
    expect stock_at("dock") == if kills_early { "P1 P2" } else { "P2" }
  })
}

test "an order that can't be read doesn't stop the station, or the order before it" with scenarios {
  with_store(ring, () => {
    moving = start_command("move s dock chill P1")
    wait(1s)

    // As if it came from another user, whose umask is 077.
    private = "9999999999999-0123456789abcdef.order"
    write_file("s/stations/dock/inbox/{private}", `"start_count"`)
    main_host().run_function(() => file_details.chmod("s/stations/dock/inbox/{private}", 0))

    dock = start_station("dock")
    expect moving.wait_for_exit(20s) == 0
    expect dock.exit_code() is none and stock_at("dock") == "P2"
  })
}

test "a move that meets a disk error doesn't leave its order for the station to find later"
    with scenarios {
  with_store(ring, () => {
    // The order's file is synced and renamed into the inbox, and then the inbox can't be synced.
    main_host().edit_disk(disk => { disk.syncs_before_failure = 1 })
    expect run_command("move s dock chill P1").exit_code == 5
    main_host().edit_disk(disk => { disk.syncs_before_failure = none })

    _ = start_all()
    wait(2s)
    expect stock_at("dock") == "P1 P2"
  })
}

test "after any one disk error, a command still takes its order back" with scenarios {
  with_store(ring, () => {
    changes_before = each(0..10)
    main_host().edit_disk(disk => { disk.failing_changes = [changes_before] })
    asked = run_command("move s dock chill P1 --wait 1s")
    main_host().edit_disk(disk => { disk.failing_changes = [] })
    expect asked.exit_code is 1 | 5
      and not inbox_names("dock").any(file => file.ends_with(".order"))

    power_loss()
    restart_all()
    expect stock_at("dock") == "P1 P2"
  })
}

test "whatever fails, an order isn't carried out after its command has ended" with scenarios {
  set_time_limit(300s)
  with_store(ring, () => {
    command = each("move s dock chill P1", "count s dock")
    _ = simulate(() => run_command("{command} --wait 1s"))

    if each(true, false) { power_loss() }
    restart_all()
    expect stock_at("dock") == "P1 P2"
    expect run_command("report s dock-1") == no_count("dock-1")
  })
}
