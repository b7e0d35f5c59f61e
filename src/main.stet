// The command line.
import cli
import error
import io
import sockets
import tasks
import ./names { Pallet, StationName }
import ./orders { NoReply, Order, Reply }
import ./store { Store }
import ./worker

// Counts a cold store's pallets while its stations keep passing them around.
type Command =
  | init(store: cli.File, plan: cli.File)  // make a new store from a floor plan
  // run one station until it's stopped
  | station(store: cli.File, name: StationName, StationOptions)
  // have a station send pallets
  | move(store: cli.File, from: StationName, to: StationName, pallets: Pallets, Patience)
  | status(store: cli.File)  // show what each station holds now, which isn't a count

data StationOptions {
  forklift: Interval?,  // send a random pallet along a random route this often
}

data Patience {
  wait: Duration = 10s,  // how long to wait for an answer
}

type Pallets = List<Pallet> where it.size > 0
type Interval = Duration where it > 0s, "must be more than 0s"

Command is cli.Cli

// 2 is for a wrong command line.
table Exit    | code: u8 {
  done        | 0
  failed      | 1
  unconfirmed | 5
}

// How long a station has to finish its round after a signal, or a command to take back its order.
const stop_grace = 10s

fn init(top: Path, plan_file: Path) {
  created = Store.create(top, io.read_text(plan_file))
  stations = created.plan.stations.size.with_noun("station", "stations")
  routes = created.plan.routes.size.with_noun("route", "routes")
  pallets = created.plan.starts_at.size.with_noun("pallet", "pallets")
  Console.print("Set up {stations}, {routes} and {pallets}.")
}

fn run_station(store: Store, name: StationName, options: StationOptions) {
  store.check_station(name)
  _ = sockets.until_signal([:int, :term, :hup], stop_grace, () => {
    worker.run(store, name, options.forklift)
  })
}

fn ask(store: Store, name: StationName, order: Order, patience: Duration) -> Reply {
  store.check_station(name)
  (reply, received) = sockets.until_signal([:int, :term, :hup], stop_grace, () => {
    orders.ask(store, name, order, patience)
  })

  if received is some(signal) { Signals.exit_with_signal(signal) }
  if reply is :refused(refusal) { fail error.other("station {name} refused: {refusal}") }
  reply
}

fn move(store: Store, from: StationName, to: StationName, pallets: [Pallet], patience: Duration) {
  :sent(number) = ask(store, from, :move(to, Set.of(pallets)), patience)
    else panic("a move is answered with its transfer")
  Console.print("Sent from {from} to {to} as transfer {number}.")
}

fn status(store: Store) {
  for name in store.plan.stations {
    held = store.load_station(name).stock.keys().sorted()
    state = if store.is_running(name) { "running" } else { "stopped" }
    Console.print("{name} ({state}):{held.map(pallet => " {pallet}").join("")}")
  }
}

fn run(command: Command) -> Exit {
  match command {
    :init(top, plan_file) => init(top.path(), plan_file.path())
    :station(top, name, options) => run_station(Store.open(top.path()), name, options)
    :move(top, from, to, pallets, patience) =>
      move(Store.open(top.path()), from, to, pallets, patience.wait)
    :status(top) => status(Store.open(top.path()))
  }

  :done
}

pub fn main() -> u8 {
  command = cli.read<Command>("stocktake") catch e { return cli.report(e) }
  (run(command).code) catch e {
    exit: Exit = if e is NoReply(:unconfirmed(_, _)) { :unconfirmed } else { :failed }
    return io.report(exit.code, "stocktake: {e}")
  }
}
