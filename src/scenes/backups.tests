// Stations whose state is damaged, or has been restored from an old backup.
import file_details
import server/scenarios {
  CommandResult, HostProcess, kill, main_host, remove_file, run_command, start_command, wait,
  write_file,
}
import ./helpers {
  expect_complete, failure, files_in, lorry, not_out, pair, remove_folder, restart_all, ring,
  run_all, saved_state, start_all, start_station, state_file, stock_at, stop, try_station, used,
  with_store,
}

fn out_of_date(name: Str, neighbor: Str, found: Int, last_sent: Int) -> CommandResult {
  failure(
    "station {name}'s state is out of date: it has sent {neighbor} letter {found}, "
      + "but its state only goes up to {last_sent}"
  )
}

type Neighbor = chill | freezer
type Event = send(Neighbor) | count | start(Neighbor) | stop(Neighbor)
type History = List<Event> where it.size <= 4

// The dock runs throughout. Returns the neighbors that it sent anything to.
fn play(history: History, edit running: Map<Neighbor, HostProcess>) -> Set<Neighbor> {
  var sent_to = Set<Neighbor>()
  for event in history {
    match event {
      :send(to) => {
        pallet = stock_at("dock").words().first() else panic("it has one for each event")
        expect run_command("move s dock {to.name} {pallet}").exit_code == 0
        sent_to.add(to)
      }
      :count => {
        expect run_command("count s dock --wait 200ms").stderr.starts_with("Started")
        sent_to.extend(Neighbor.all)
      }
      :start(name) => if not running.has(name) { running[name] = start_station(name.name) }
      :stop(name) => if running.swap_remove(name) is some(process) { process.signal(:kill) }
    }

    wait(200ms)
  }

  sent_to
}

test "a station whose state is damaged doesn't start over from the plan" with scenarios {
  with_store(ring, () => {
    write_file(state_file("dock"), "")
    refused = run_command("station s dock")
    expect refused.exit_code == 1 and refused.stderr.contains("is damaged")
  })
}

test "a state that belongs to another station counts as damaged, and changes nothing"
    with scenarios {
  with_store(ring, () => {
    backup = saved_state("chill")
    _ = start_all()
    expect run_command("move s dock chill P1").exit_code == 0
    wait(1s)
    kill()
    write_file(state_file("dock"), backup)
    files = files_in("s")

    refused = start_command(each("station s dock", "status s"))
    wait(1s)
    expect saved_state("chill").contains("P1") and files_in("s") == files
    expect refused.exit_code() == 1 and refused.stdout() == ""
    expect refused.stderr()
      == "stocktake: \"s/stations/dock/state.json\" is damaged: it's the state of station chill\n"
  })
}

test "a station whose backup is from before a transfer doesn't start" with scenarios {
  with_store(ring, () => {
    backup = saved_state("dock")
    dock = start_station("dock")
    if each(true, false) { _ = start_station("chill") }
    expect run_command("move s dock chill P1").exit_code == 0
    dock.signal(:term)
    wait(1s)
    write_file(state_file("dock"), backup)
    files = files_in("s")

    expect try_station("dock") == out_of_date("dock", "chill", 1, 0)
    expect files_in("s") == files
    expect run_command("move s dock chill P2 --wait 1s").exit_code == 1
  })
}

test "a restored station starts just if it has sent nothing since the backup" (
  earlier: History,
  later: History,
) with scenarios {
  set_time_limit(120s)
  var star = "station dock P1 P2 P3 P4 P5 P6 P7 P8\nstation chill\nstation freezer\n"
  for to in Neighbor.all { star.add("route dock {to.name}\nroute {to.name} dock\n") }
  with_store(star, () => {
    dock = start_station("dock")
    var running = Map<Neighbor, HostProcess>()
    _ = play(earlier, edit running)
    backup = saved_state("dock")
    ahead = play(later, edit running)
    dock.signal(:kill)
    wait(200ms)
    write_file(state_file("dock"), backup)
    files = files_in("s")

    tried = try_station("dock")
    if ahead.is_empty() {
      expect tried.exit_code == -1 and tried.stderr.starts_with("station dock: running\n")
    } else {
      expect tried.exit_code == 1 and tried.stderr.contains("state is out of date")
      expect ahead.any(neighbor => tried.stderr.contains(neighbor.name))
      expect files_in("s") == files
    }
  })
}

test "a restored station doesn't start just as its neighbor takes the letter that it forgot"
    with scenarios {
  with_store(ring, () => {
    backup = saved_state("dock")
    _ = start_station("dock")
    expect run_command("move s dock chill P1").exit_code == 0
    kill()
    write_file(state_file("dock"), backup)
    code = simulate(only: [], () => {
      _ = start_command("station s chill")
      start_command("station s dock").wait_for_exit(1h)
    })

    expect code == 1
  })
}

test "a neighbor's unreadable state neither stops a station nor hides a letter that's waiting"
    with scenarios {
  with_store(ring, () => {
    backup = saved_state("dock")
    _ = start_station("dock")
    expect run_command("move s dock chill P1").exit_code == 0
    kill()
    match each(0..4) {
      0 => write_file(state_file("chill"), "")
      1 => remove_file(state_file("chill"))
      2 => main_host().run_function(() => file_details.chmod("s/stations/chill/state.json", 0))
      else =>
        write_file(state_file("chill"), saved_state("freezer").replace(`"chill":0`, `"dock":9`))
    }

    expect try_station("dock").exit_code == -1
    kill()
    write_file(state_file("dock"), backup)
    expect try_station("dock") == out_of_date("dock", "chill", 1, 0)
  })
}

test "a backup that's behind only in what it received holds up that route" with scenarios {
  with_store(ring, () => {
    backup = saved_state("chill")
    _ = start_all()
    expect run_command("move s dock chill P1").exit_code == 0
    expect run_command("move s freezer dock P4").exit_code == 0
    wait(1s)
    kill()
    write_file(state_file("chill"), backup)

    [_, chill, _] = start_all() else panic("there are three")
    expect run_command("move s dock chill P2").exit_code == 0
    wait(2s)
    expect stock_at("chill") == "P3" and chill.stderr().contains("waiting for letter 1 from dock")
  })
}

test "a station that's restored from a backup doesn't pass an old count off as new" with scenarios {
  with_store(ring, () => {
    backup = saved_state("dock")
    _ = start_all()
    expect_complete(run_command("count s dock"))
    kill()
    write_file(state_file("dock"), backup)
    expect try_station("dock") == out_of_date("dock", "chill", 1, 0)

    // Now nothing but the count's folder shows that the dock is behind.
    write_file(state_file("chill"), "")
    _ = start_station("dock")
    expect run_command("count s dock") == failure(
      "station dock refused: count dock-1 exists already, so this station's state is out of date"
    )
  })
}

test "a station whose backup is from before a booking doesn't start, and the labels stay used"
    with scenarios {
  with_store(pair, () => {
    dock = start_station("dock")
    _ = start_station("chill")
    if each(true, false) { run_all(["receive s dock {lorry(0, 999)}"]) }
    backup = saved_state("dock")
    (booking, label) = each(("receive s dock N1", "N1"), ("dispatch s dock P1", "P1"))
    run_all([booking])
    stop(dock)
    newest = saved_state("dock")
    counted = run_command("count s chill --wait 1s")
    write_file(state_file("dock"), backup)
    files = files_in("s")

    expect try_station("dock")
      == failure("station dock's state is out of date: it has made later bookings")
    expect files_in("s") == files
    expect run_command("receive s chill {label}") == used("chill", label)
    expect run_command("report s chill-1").stdout == counted.stdout
    run_all(["receive s chill N2"])

    write_file(state_file("dock"), newest)
    _ = start_station("dock")
    run_all(["count s dock"])
  })
}

test "a backup from before a return doesn't start, and the pallet can't come back again"
    with scenarios {
  with_store(pair, () => {
    _ = start_station("dock")
    chill = start_station("chill")
    run_all(["dispatch s dock P1"])
    backup = saved_state("chill")
    run_all(["receive s chill P1 --returned"])
    stop(chill)
    write_file(state_file("chill"), backup)

    expect try_station("chill")
      == failure("station chill's state is out of date: it has made later bookings")
    expect run_command("receive s dock P1 --returned") == not_out("dock", "P1")
  })
}

test "a pallet that a station holds can't come back, even if its return has been forgotten"
    with scenarios {
  with_store(ring, () => {
    [_, chill, _] = start_all() else panic("there are three")
    run_all(["dispatch s dock P1"])
    backup = saved_state("chill")
    run_all(["receive s chill P1 --returned", "move s chill freezer P1"])
    stop(chill)
    write_file(state_file("chill"), backup)
    remove_file("s/books/chill.open.page")
    expect run_command("receive s dock P1 --returned") == not_out("dock", "P1")
  })
}

test "a pallet can come back while its dispatcher's state is from before the dispatch and a count"
    with scenarios {
  with_store(ring, () => {
    backup = saved_state("dock")
    dock = start_station("dock")
    _ = start_station("freezer")
    expect run_command("count s dock --wait 1s").exit_code == 3
    run_all(["dispatch s dock P1"])
    stop(dock)
    newest = saved_state("dock")
    write_file(state_file("dock"), backup)
    run_all(["receive s freezer P1 --returned"])

    write_file(state_file("dock"), newest)
    restart_all()
    expect_complete(run_command("report s dock-1"))
    run_all(["count s dock"])
  })
}

test "a return at a station that's restored from a backup doesn't change a finished report"
    with scenarios {
  with_store(ring, () => {
    backup = saved_state("dock")
    _ = start_all()
    counted = run_command("count s chill")
    run_all(["dispatch s freezer P4"])
    kill()

    // Only chill's state would show that the dock is behind.
    write_file(state_file("dock"), backup)
    saved = saved_state("chill")
    write_file(state_file("chill"), "")
    _ = start_station("dock")
    write_file(state_file("chill"), saved)

    expect run_command("receive s dock P4 --returned") == failure(
      "station dock refused: count chill-1 exists already, so this station's state is out of date"
    )
    expect run_command("report s chill-1").stdout == counted.stdout
  })
}

test "a removed count doesn't hide a later one from a return whose dispatcher is an old backup"
    with scenarios {
  with_store(ring, () => {
    backup = saved_state("dock")
    [dock, chill, _] = start_all() else panic("there are three")
    run_all(["count s dock"])
    stop(chill)
    remove_folder("s/counts/dock-1")
    expect run_command("count s dock --wait 1s").exit_code == 3
    run_all(["dispatch s dock P1"])
    stop(dock)
    newest = saved_state("dock")
    write_file(state_file("dock"), backup)
    run_all(["receive s freezer P1 --returned"])

    write_file(state_file("dock"), newest)
    restart_all()
    expect_complete(run_command("report s dock-2"))
  })
}
