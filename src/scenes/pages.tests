// The pages in STORE/books, which keep each station's bookings.
import server/scenarios { kill, power_loss, remove_file, run_command, write_file }
import ./helpers {
  lorry, not_out, pair, run_all, saved_state, start_station, start_stations, stock_at, stop,
  text_of, used, with_store,
}

const first_page = "s/books/dock.000001.page"

test "full pages of bookings leave the state, but not the books" with scenarios {
  with_store(pair, () => {
    dock = start_station("dock")
    _ = start_station("chill")
    run_all(["receive s dock {lorry(0, 600)}", "dispatch s dock {lorry(1, 300)}"])
    first = run_command("count s dock")
    run_all(["receive s dock {lorry(600, 1700)}", "dispatch s dock {lorry(300, 1699)}"])
    run_all(["receive s dock N1", "move s dock chill N1000"])
    expect saved_state("dock").size < 1000

    name = each("dock", "chill")
    for label in ["N1000", "N1001", "N2698"] {
      expect run_command("receive s {name} {label}") == used(name, label)
    }

    second = run_command("count s dock")
    expect second.exit_code == 0 and run_command("report s dock-1").stdout == first.stdout
    for part in [
      "Books: 3 at set-up + 1701 received - 1698 dispatched = 6",
      "Received since dock-1:\n  dock (1101): N1 {lorry(600, 1700)}",
      "Dispatched since dock-1:\n  dock (1399): {lorry(300, 1699)}",
    ] {
      expect second.stdout.contains("\n{part}\n")
    }

    expect not run_command("count s dock").stdout.contains("since")
    stop(dock)
    expect run_command("count s chill --wait 1s").stdout.ends_with("found:\n  N1 N2699 P1 P2\n")
  })
}

test "returns and their dispatches may be on full pages" with scenarios {
  with_store(pair, () => {
    _ = start_stations(["dock", "chill"])
    load = lorry(0, 1000)
    run_all([
      "receive s dock {load}",
      "dispatch s dock {load}",
      "receive s chill {load} --returned",
    ])
    run_all(["count s dock", "dispatch s chill {load}", "receive s chill N1000 --returned"])
    expect saved_state("chill").size < 1000
    expect run_command("receive s dock N1001 N1000 --returned") == not_out("dock", "N1000")
    run_all(["receive s dock N1001 --returned"])
    expect run_command("count s dock").stdout
      .contains("\nReceived since dock-1:\n  dock (1): N1001\n  chill (1): N1000\n")
  })
}

test "a full page that's lost or misplaced stops receipts, and the reports that need it"
    with scenarios {
  with_store(pair, () => {
    _ = start_stations(["dock", "chill"])
    run_all(["count s dock", "receive s dock {lorry(0, 1000)}", "count s dock"])
    page = text_of(first_page)
    match each(0..4) {
      0 => remove_file(first_page)
      1 => write_file(first_page, page[..100])
      2 => write_file(first_page, page.replace("dock", "chill"))
      else => write_file(first_page, page.replace(`"number":1`, `"number":2`))
    }

    for command in ["receive s dock N1", "receive s chill N1", "report s dock-2"] {
      refused = run_command(command)
      expect refused.exit_code == 1 and refused.stdout == "" and refused.stderr.contains(first_page)
    }

    run_all(["report s dock-1", "dispatch s dock N1000", "move s dock chill P1"])
    write_file(first_page, page)
    run_all(["receive s chill N1", "count s dock"])
  })
}

test "a damaged copy of an open page stops receipts elsewhere, until the next booking mends it"
    with scenarios {
  with_store(pair, () => {
    dock = start_station("dock")
    _ = start_station("chill")
    run_all(["receive s dock N1"])
    stop(dock)
    write_file("s/books/dock.open.page", "")
    refused = run_command("receive s chill N2")
    expect refused.exit_code == 1 and refused.stderr.contains("s/books/dock.open.page")

    expect start_station("dock").stderr().contains("can't check its state against its bookings")
    run_all(["dispatch s dock P1", "receive s chill N2", "count s dock"])
  })
}

test "whatever fails as a page is filled, the labels on it stay used" with scenarios {
  set_time_limit(300s)
  with_store(pair, () => {
    _ = start_station("dock")
    run_all(["receive s dock {lorry(0, 500)}", "dispatch s dock {lorry(1, 500)}"])
    code = simulate(() => run_command("dispatch s dock N1000").exit_code)

    power_loss()
    _ = start_station("chill")
    expect run_command("receive s chill N1001") == used("chill", "N1001")
    _ = start_station("dock")
    expect (code, stock_at("dock")) is (0, "P1 P2") | (1, "N1000 P1 P2") | (5 | 137 | 143, _)
    run_all(["count s dock"])
  })
}

test "whatever fails as the first page is posted, a later power cut doesn't lose it"
    with scenarios {
  set_time_limit(300s)
  with_store(pair, () => {
    _ = start_station("dock")
    _ = simulate(() => run_command("receive s dock {lorry(0, 1000)}"))

    // The dock posts the page again, and its next save leaves that as the only copy.
    kill()
    _ = start_station("dock")
    run_all(["move s dock chill P1"])
    power_loss()
    _ = start_stations(["dock", "chill"])
    run_all(["receive s chill N1"])
  })
}
