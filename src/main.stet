// The command line.
import cli
import error
import io
import sockets
import tasks
import ./count_files
import ./label_text { Flawed }
import ./names { CountId, Pallet, Route, StationName }
import ./orders { Load, NoReply, Order, Reply }
import ./plan_check
import ./report { Report }
import ./report_text
import ./setup
import ./station_lock
import ./store { Store, count_folder }
import ./worker

// Counts a cold store's pallets while its stations keep passing them around.
type Command =
  | init(store: cli.File, plan: cli.File)  // make a new store from a floor plan
  // run one station until it's stopped
  | station(store: cli.File, name: StationName, StationOptions)
  // have a station send pallets
  | move(store: cli.File, from: StationName, to: StationName, pallets: Pallets, Patience)
  // have a station take new or returned pallets into the store
  | receive(store: cli.File, station: StationName, pallets: Pallets, ReceiptOptions)
  // have a station take pallets out of the store
  | dispatch(store: cli.File, station: StationName, pallets: Pallets, Patience)
  // have a station start a count, and print the report
  | count(store: cli.File, station: StationName, Patience)
  | report(store: cli.File, count: CountId)  // print a count's report as it now stands
  | status(store: cli.File)  // show what each station holds now, which isn't a count

data StationOptions {
  forklift: Interval?,  // send a random pallet along a random route this often
}

const default_wait = 10s

data Patience {
  wait: Duration = default_wait,  // how long to wait for an answer
}

data ReceiptOptions {
  wait: Duration = default_wait,  // how long to wait for an answer
  returned: Bool,                 // take back pallets that were dispatched
}

type Pallets = List<Pallet> where it.size > 0
type Interval = Duration where it > 0s, "must be more than 0s"

Command is cli.Cli

// 2 is for a wrong command line.
table Exit     | code: u8 {
  done         | 0
  failed       | 1
  incomplete   | 3
  inconsistent | 4
  unconfirmed  | 5
}

// How long a station has to finish its round after a signal, or a command to take back its order.
const stop_grace = 10s

fn init(top: Path, plan_file: Path) -> Exit {
  floor_plan = setup.create_store(top, io.read_text(plan_file))
  stations = floor_plan.stations.size.with_noun("station", "stations")
  routes = floor_plan.routes.size.with_noun("route", "routes")
  pallets = floor_plan.starts_at.size.with_noun("pallet", "pallets")
  Console.print("Set up {stations}, {routes} and {pallets}.")
  :done
}

fn run_station(store: Store, name: StationName, options: StationOptions) -> Exit {
  store.check_station(name)
  _ = sockets.until_signal([:int, :term, :hup], stop_grace, () => {
    worker.run(store, name, options.forklift)
  })

  :done
}

fn ask(store: Store, name: StationName, order: Order, patience: Duration) -> Reply {
  store.check_station(name)
  reply = orders.ask(store, name, order, patience)
  if reply is :refused(refusal) { fail error.other("station {name} refused: {refusal}") }
  reply
}

fn move(store: Store, route: Route, pallets: [Pallet], patience: Duration) -> Exit {
  :sent(number) = ask(store, route.from, :move(route.to, Set.of(pallets)), patience)
    else panic("a move is answered with its transfer")
  Console.print("Sent from {route.from} to {route.to} as transfer {number}.")
  :done
}

fn load_of(pallets: [Pallet]) -> Load {
  var load = Set<Pallet>()
  for pallet in pallets {
    if not load.add(pallet) { fail error.other("pallet {pallet} is given twice") }
  }

  load
}

fn refuse_flawed(found: Flawed?) {
  if found is some(Flawed { label, flaw }) {
    fail error.other("label {label} can't be received, since it {flaw}")
  }
}

fn receive(store: Store, name: StationName, pallets: [Pallet], options: ReceiptOptions) -> Exit {
  labels = pallets.map(pallet => Text(pallet))
  refuse_flawed(label_text.first_with_hash(labels))
  load = load_of(pallets)
  store.check_station(name)
  if not options.returned { refuse_flawed(label_text.first_with_invisible(labels)) }

  order: Order = if options.returned { :take_back(load) } else { :receive(load) }
  :booked =
    ask(store, name, order, options.wait) else panic("a receipt is answered with its booking")
  noun = if options.returned { "returned pallet" } else { "pallet" }
  Console.print("Received {pallets.size.with_noun(noun, "{noun}s")} at {name}.")
  :done
}

fn dispatch(store: Store, name: StationName, pallets: [Pallet], patience: Duration) -> Exit {
  :booked = ask(store, name, :dispatch(load_of(pallets)), patience)
    else panic("a dispatch is answered with its booking")
  Console.print("Dispatched {pallets.size.with_noun("pallet", "pallets")} from {name}.")
  :done
}

fn take_count(store: Store, starter: StationName, patience: Duration) -> Exit {
  // However the wait ended, only the report decides how the count went.
  claim if succeeds { last print_report returned exit and exit == result }

  :started(count) =
    ask(store, starter, :start_count, patience) else panic("a count is answered with its name")
  Log.line("Started count {count}.")
  var watch = store.watch(count_folder(count))
  _ = watch.wait_until(patience, () => count_files.has_all_sheets(store, count))

  // After Ctrl-C, this shows how far the count has got.
  tasks.uncanceled(forever, () => print_report(store, count))
}

fn print_report(store: Store, count: CountId) -> Exit {
  // The exit code is the verdict of the report that's printed.
  claim if succeeds {
    last Report.of returned report
      and report.count == count
      and result.code == match report.verdict {
        :complete => 0
        :incomplete => 3
        :inconsistent => 4
      }
  }

  claim before report_text.render(shown) {
    last Report.of returned report and identical(shown, report)
  }

  report = count_files.read_report(store, count)
  Console.print(report_text.render(report))
  match report.verdict {
    :complete => :done
    :incomplete => :incomplete
    :inconsistent => :inconsistent
  }
}

fn status(store: Store) -> Exit {
  for name in store.plan.stations {
    state = if station_lock.is_running(store, name) { "running" } else { "stopped" }
    Console.print(report_text.pallet_line("{name}, {state}", store.load_station(name).stock.keys()))
  }

  :done
}

// A signal cancels the command's waits, and ends the program once the command has tidied up.
fn interruptible<E>(command: fn() -> Exit fails E) -> Exit {
  (exit, received) = sockets.until_signal([:int, :term, :hup], stop_grace, command)
  if received is some(signal) { Signals.exit_with_signal(signal) }
  exit
}

// A move or a booking needn't read every state for this, as its station has done so.
fn open_checked(top: cli.File) -> Store {
  store = Store.open(top.path())
  plan_check.check(store)
  store
}

fn run(command: Command) -> Exit {
  // No station runs, and no stock is shown, until the plan has passed its check.
  claim before worker.run(_, _, _) { plan_check.check returned _ }
  claim before report_text.render(_) { plan_check.check returned _ }
  claim before status(_) { plan_check.check returned _ }

  match command {
    :init(top, plan_file) => init(top.path(), plan_file.path())
    :station(top, name, options) => run_station(open_checked(top), name, options)
    :move(top, from, to, pallets, patience) => interruptible(() => {
      move(Store.open(top.path()), Route { from, to }, pallets, patience.wait)
    })
    :receive(top, name, pallets, options) =>
      interruptible(() => { receive(Store.open(top.path()), name, pallets, options) })
    :dispatch(top, name, pallets, patience) => interruptible(() => {
      dispatch(Store.open(top.path()), name, pallets, patience.wait)
    })
    :count(top, starter, patience) =>
      interruptible(() => { take_count(open_checked(top), starter, patience.wait) })
    :report(top, count) => print_report(open_checked(top), count)
    :status(top) => status(open_checked(top))
  }
}

pub fn main() -> u8 {
  command = cli.read<Command>("stocktake") catch e { return cli.report(e) }
  (run(command).code) catch e {
    exit: Exit = if e is NoReply(:unconfirmed(_, _)) { :unconfirmed } else { :failed }
    return io.report(exit.code, "stocktake: {e}")
  }
}
