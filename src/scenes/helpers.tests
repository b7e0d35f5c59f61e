// The tests in this folder run the real main on a simulated machine, with a file for each subject.
// These are the helpers that they share. One that only a single subject needs is at its file's top.
import io
import tasks
import server/scenarios {
  CommandResult, HostProcess, becomes_true, kill, main_host, read_file, run_command, start_command,
  wait, write_file,
}
import ../main

// Plans and stores

pub const ring = """
  station dock P1 P2
  station chill P3
  station freezer P4
  route dock chill
  route chill freezer
  route freezer dock
  """

pub const pair = "station dock P1 P2\nstation chill P3\nroute dock chill\nroute chill dock\n"

// The ring with a shortcut, so that chill has two routes in and the freezer has two out.
pub const shortcut = ring + "\nroute freezer chill"

pub type Place = Int where 0 <= it < 4

// Stations s0 and on. They make a ring, but for the routes that are flipped on or off.
pub data Layout { last: Place, flipped: List<(Place, Place)> }

pub fn Layout.names(self) -> List<Text> { List.filled_by(@last + 1, at => "s{at}") }

pub fn Layout.lines(self) -> List<Text> {
  var lines = @names().map(name => "station {name}")
  for from in 0..=@last {
    for to in 0..=@last {
      is_on_ring = to == (from + 1) % (@last + 1)
      if from != to and is_on_ring != @flipped.has((from, to)) { lines.push("route s{from} s{to}") }
    }
  }

  lines
}

// Plays the scene on a machine that has just this plan, in the file `plan`.
pub fn with_plan(plan: Str, scene: fn()) {
  scenarios.run(main.main, autostart: false, files: [("plan", plan)], scene)
}

// The same, once the store `s` has been set up from the plan. No station is running.
pub fn with_store(plan: Str, scene: fn()) {
  with_plan(plan, () => {
    made = run_command("init s plan")
    expect made.exit_code == 0 and made.stderr == ""
    scene()
  })
}

// Stations

pub fn start_station(arguments: Str) -> HostProcess {
  process = start_command("station s {arguments}")
  expect becomes_true(5s, () => process.stderr().contains(": running"))
  process
}

// Starts each once the one before it is running.
pub fn start_stations(stations: [Text]) -> List<HostProcess> {
  stations.map(arguments => start_station(arguments))
}

// All of the ring's.
pub fn start_all() -> List<HostProcess> { start_stations(["dock", "chill", "freezer"]) }

// A station that starts has no exit code, and is reported as -1.
pub fn try_station(name: Str) -> CommandResult {
  process = start_command("station s {name}")
  CommandResult {
    exit_code: process.wait_for_exit(1s) else -1,
    stdout: process.stdout(),
    stderr: process.stderr(),
  }
}

pub fn stop(station: HostProcess) {
  station.signal(:term)
  expect station.wait_for_exit(1s) == 0
}

// Stops whatever is left running, and starts every station afresh.
pub fn restart_all() {
  kill()
  _ = start_all()
  wait(3s)
}

pub fn limit_watches(most: Int) {
  main_host().edit_disk(disk => { disk.max_watches = most })
}

// Commands and their answers

// Runs each command in turn, and lets its transfer arrive.
pub fn run_all(commands: [Str]) {
  for command in commands {
    expect run_command(command).exit_code == 0
    wait(200ms)
  }
}

// Runs the commands at once, in any order of their steps and the stations'.
pub fn race(commands: [Str]) -> List<Int> {
  simulate(
    only: [],
    () => tasks.map_index(commands.size, at => run_command("{commands[at]} --wait 1h").exit_code),
  )
}

pub fn failure(message: Str) -> CommandResult {
  CommandResult { exit_code: 1, stderr: "stocktake: {message}\n" }
}

pub fn no_count(count: Str) -> CommandResult { failure("there's no count {count}") }

pub fn used(name: Str, label: Str) -> CommandResult {
  failure("station {name} refused: label {label} has been used already")
}

pub fn not_out(name: Str, label: Str) -> CommandResult {
  failure("station {name} refused: pallet {label} hasn't been dispatched, or has come back already")
}

pub const dropped = "since its command has ended"

pub fn expect_complete(counted: CommandResult) {
  expect counted.exit_code == 0 and labels_in(counted.stdout) == "P1 P2 P3 P4"
}

// Pallets

pub fn stock_at(name: Str) -> Text {
  lines = run_command("status s").stdout
  line =
    lines.lines().first_where(line => line.starts_with("{name},")) else panic("no such station")
  (line.cut(':').1 else "").trim()
}

// The labels in a printed report or status, sorted.
pub fn labels_in(output: Str) -> Text {
  output.words().filter(word => word is "P1" | "P2" | "P3" | "P4").sorted().join(" ")
}

pub fn new_labels_in(output: Str) -> Text {
  output.words().filter(word => word.starts_with("N") and word[1].is_digit()).sorted().join(" ")
}

// The labels N1000, N1001 and so on, from one place in that run up to another.
pub fn lorry(from: Int, to: Int) -> Text {
  List.filled_by(to - from, at => "N{1000 + from + at}").join(" ")
}

// The store's files

pub fn text_of(file: Str) -> Text { read_file(file) else panic("it's missing") }

pub fn replace_in(file: Str, found: Str, replacement: Str) {
  write_file(file, text_of(file).replace(found, replacement))
}

pub fn names_in(folder: Str) -> List<Text> {
  main_host().run_function(() => io.Folder.open_to_read(".").list_names(folder))
}

pub fn files_in(folder: Str) -> Map<Text, List<u8>> {
  main_host().edit_disk(disk => disk.files.filter((path, _) => path.starts_with("{folder}/")))
}

pub fn move_path(from: Str, to: Str) {
  main_host().run_function(() => io.Folder.open_to_edit(".").rename(from, to))
}

pub fn remove_folder(folder: Str) {
  main_host().run_function(() => io.Folder.open_to_edit(".").remove_tree(folder))
}

// Does what `mv PATH old && cp -a old PATH` would.
pub fn swap_for_copy(place: Str) {
  main_host().run_function(() => {
    here = io.Folder.open_to_edit(".")
    here.remove_tree("old")
    here.rename(place, "old")
    here.make_folders(place)
    for entry in here.walk("old", _ => true) {
      if entry.stat.kind == :folder {
        here.make_folders("{place}/{entry.name}")
      } else {
        here.copy_file("old/{entry.name}", "{place}/{entry.name}")
      }
    }
  })
}

pub fn state_file(name: Str) -> Text { "s/stations/{name}/state.json" }

pub fn saved_state(name: Str) -> Text { text_of(state_file(name)) }

pub fn inbox_names(name: Str) -> List<Text> { names_in("s/stations/{name}/inbox") }

pub fn transfer_from_freezer(to: Str, number: Int) -> Text {
  route = `{"from":"freezer","to":"TO"}`.replace("TO", to)
  "\{\"route\":{route},\"number\":{number},\"body\":\{\"transfer\":[\"P9\"]}}"
}
