// These tests run the real main on a simulated machine.
import server/scenarios {
  CommandResult, check_all_or_nothing, check_concurrent, run_command, write_file,
}

const ring = """
  station dock P1 P2
  station chill P3
  station freezer P4
  route dock chill
  route chill freezer
  route freezer dock
  """

fn with_plan(scene: fn()) {
  scenarios.run(main, autostart: false, files: [("plan", ring)], scene)
}

fn with_store(scene: fn()) {
  with_plan(() => {
    expect run_command("init s plan")
      == CommandResult { stdout: "Set up 3 stations, 3 routes and 4 pallets.\n" }
    scene()
  })
}

fn failure(message: Str) -> CommandResult {
  CommandResult { exit_code: 1, stderr: "stocktake: {message}\n" }
}

test "a new store has the plan's pallets" with scenarios {
  with_store(() => {
    expect run_command("status s").stdout == "dock: P1 P2\nchill: P3\nfreezer: P4\n"
  })
}

test "init doesn't replace a store, or make one from a bad plan" with scenarios {
  with_store(() => {
    expect run_command("init s plan") == failure("\"s\": it already exists")
    write_file("plan", "station a\nstation b\nroute a b")
    expect run_command("init t plan")
      == failure("no routes lead from b to a, so a count couldn't finish")
    expect run_command("status t") == failure("\"t/plan.txt\": no such file or folder")
  })
}

test "init makes a whole store or none" with scenarios {
  with_plan(() => check_all_or_nothing("init s plan", reads: ["status s"]))
}
