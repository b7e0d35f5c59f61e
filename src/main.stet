// The command line. README.md has the exit codes.
import cli
import io
import sockets
import tasks
import ./names { StationName }
import ./store { Store }
import ./worker

// Counts a cold store's pallets while its stations keep passing them around.
type Command =
  | init(store: cli.File, plan: cli.File)  // make a new store from a floor plan
  // run one station until it's stopped
  | station(store: cli.File, name: StationName, StationOptions)
  | status(store: cli.File)  // show what each station holds now, which isn't a count

data StationOptions {
  forklift: Interval?,  // send a random pallet along a random route this often
}

type Interval = Duration where it > 0s, "must be more than 0s"

Command is cli.Cli

// How long a station has to finish its round after it's told to stop.
const stop_grace = 10s

fn init(top: Path, plan_file: Path) {
  created = Store.create(top, io.read_text(plan_file))
  stations = created.plan.stations.size.with_noun("station", "stations")
  routes = created.plan.routes.size.with_noun("route", "routes")
  pallets = created.plan.starts_at.size.with_noun("pallet", "pallets")
  Console.print("Set up {stations}, {routes} and {pallets}.")
}

fn run_station(store: Store, name: StationName, options: StationOptions) {
  store.check_station(name)
  _ = sockets.until_signal([:int, :term, :hup], stop_grace, () => {
    worker.run(store, name, options.forklift)
  })
}

fn status(store: Store) {
  for name in store.plan.stations {
    held = store.load_station(name).stock.keys().sorted()
    state = if store.is_running(name) { "running" } else { "stopped" }
    Console.print("{name} ({state}):{held.map(pallet => " {pallet}").join("")}")
  }
}

fn run(command: Command) -> u8 {
  match command {
    :init(top, plan_file) => init(top.path(), plan_file.path())
    :station(top, name, options) => run_station(Store.open(top.path()), name, options)
    :status(top) => status(Store.open(top.path()))
  }

  0
}

pub fn main() -> u8 {
  command = cli.read<Command>("stocktake") catch e { return cli.report(e) }
  run(command) catch e { io.report(1, "stocktake: {e}") }
}
