// The command line. README.md has the exit codes.
import cli
import io
import ./store { Store }

// Counts a cold store's pallets while its stations keep passing them around.
type Command =
  | init(store: cli.File, plan: cli.File)  // make a new store from a floor plan
  | status(store: cli.File)                // show what each station holds now, which isn't a count

Command is cli.Cli

fn init(top: Path, plan_file: Path) {
  created = Store.create(top, io.read_text(plan_file))
  stations = created.plan.stations.size.with_noun("station", "stations")
  routes = created.plan.routes.size.with_noun("route", "routes")
  pallets = created.plan.starts_at.size.with_noun("pallet", "pallets")
  Console.print("Set up {stations}, {routes} and {pallets}.")
}

fn status(store: Store) {
  for name in store.plan.stations {
    held = store.load_station(name).stock.keys().sorted()
    Console.print("{name}:{held.map(pallet => " {pallet}").join("")}")
  }
}

fn run(command: Command) -> u8 {
  match command {
    :init(top, plan_file) => init(top.path(), plan_file.path())
    :status(top) => status(Store.open(top.path()))
  }

  0
}

pub fn main() -> u8 {
  command = cli.read<Command>("stocktake") catch e { return cli.report(e) }
  run(command) catch e { io.report(1, "stocktake: {e}") }
}
