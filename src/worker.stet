// A station's process. Each round takes what's in the inbox, and then does three things in an order
// that survives a crash between any two file operations:
//
// 1. It saves the station, with its outbox. Until then, nobody else has seen anything of the round.
// 2. It posts the outbox. After a crash it posts it again, and receivers know repeats by number.
// 3. It removes the letters that it took. After a crash those are repeats too.
import tasks
import ./backups
import ./clashes { Clashes }
import ./forklift { Forklift }
import ./holds { Hold }
import ./labels
import ./names { CountId, StationName }
import ./order_queue { OrderQueue }
import ./orders { Load, Order, Reply, Ticket }
import ./outbox { is_saved }
import ./station { Refusal, Station }
import ./station_lock { StationLock }
import ./store { Envelope, Store, inbox }

type Worker {
  store: read Store,
  station: Station,
  forklift: Forklift?,
  has_changed: Bool = false,
  // The labels of the receipt that's waiting to be saved.
  hold: Hold? = none,
  clashes: Clashes = Clashes(),
  queue: OrderQueue = OrderQueue(),
  // What has been logged already, since a stuck file is met again in every round.
  warnings: Set<Text> = Set(),
}

// What a round has done, to be acknowledged once that's saved.
data Round {
  taken: List<Envelope>,
  replies: List<(Ticket, Reply)> = [],
  // Whether it ended at a receipt, which more orders may be waiting behind.
  is_cut_short: Bool = false,
}

// Runs the station until its task is canceled. If it can't write a file it fails, and the next run
// carries on from what was saved.
pub fn run(store: Store, name: StationName, forklift_interval: Duration?) {
  // It never saves another station's state.
  claim before Store.save_station(_, saved) { saved.name == name }

  // It saves nothing, and so posts nothing, until it has checked its state against its neighbors
  // and its bookings.
  claim before Store.save_station(_, _) { backups.check_up_to_date returned _ }

  // It saves nothing until it has both of its locks.
  claim before Store.save_station(_, _) { StationLock.add_file returned _ }

  // It only posts what's in the outbox that it last saved, and stops if a post fails, since the
  // next save would drop that paper.
  claim before outbox.post(_, paper) {
    last Store.save_station(_, saved) returned _
      and any each_paper in saved.outbox { identical(each_paper, paper) }
  }

  claim before Store.save_station(_, _) { outbox.post never failed }

  // It only takes an order that it has just read.
  claim before Ticket.take_order(ticket, _) {
    last Ticket.read_order(read_ticket, _) returned some(_) and identical(read_ticket, ticket)
  }

  // It only begins an order that it has just taken, and whose command it found to be waiting.
  claim before Worker.carry_out(_, order) {
    last Ticket.read_order(ticket, _) returned some(asked)
      and identical(asked, order)
      and last Ticket.take_order(taken, _) returned true
      and identical(taken, ticket)
      and last Ticket.is_awaited(awaited, _) returned true
      and identical(awaited, ticket)
  }

  // It only receives pallets when it has just found their labels to be new.
  claim before Station.receive(_, pallets) {
    last labels.hold_and_check(_, _, goods, checked) returned _
      and goods == :new
      and identical(checked, pallets)
  }

  // It only takes pallets back when it has just found them to be out.
  claim before Station.take_back(_, pallets, _) {
    last labels.hold_and_check(_, _, goods, checked) returned _
      and goods == :returned
      and identical(checked, pallets)
  }

  // It only replies to orders and removes letters while it has no change that isn't saved.
  claim before Worker.acknowledge(worker, _) { is_saved(worker.station) }

  // It never saves without posting all that it has saved.
  claim never uses files except [
    files.read,
    StationLock.acquire,
    StationLock.add_file,
    StationLock.renew,
    outbox.save_and_post,
    Ticket.take_order,
    Ticket.is_awaited,
    Ticket.remove_taken,
    Clashes.stuck_labels,
    labels.hold_and_check,
    Worker.acknowledge,
  ]

  var lock = StationLock.acquire(store, name)
  var watch = store.watch(inbox(name))
  forklift = forklift_interval.map(interval => Forklift(interval))
  var worker = Worker { store, station: store.load_station(name), forklift }
  tasks.uncanceled(forever, () => {
    backups.check_up_to_date(store, worker.station)
    lock.add_file(store)
  })

  // The last run may have been killed before its save was durable, or its outbox was posted.
  outbox.save_and_post(store, edit worker.station, :repeat)
  Log.line("station {name}: running")

  while not tasks.is_canceled() {
    invariant is_saved(worker.station) and worker.station.name == name

    round = tasks.uncanceled(forever, () => {
      // A copy that has taken the folder's place may have an older state, and isn't watched.
      if lock.renew(store) {
        watch = store.watch(inbox(name))
        worker.commit()
      }

      worker.run_round()
    })

    // A watch that polls would pause before each receipt of a queue.
    watch.wait(if round.is_cut_short { 0s } else { worker.time_to_rest() })
  }
}

fn Worker.run_round(edit self) -> Round {
  claim before Worker.acknowledge(worker, _) { is_saved_or_as_it_was(worker.station, old @station) }
  claim if succeeds { is_saved_or_as_it_was(@station, old @station) }

  // A receipt's labels are still held when it's saved.
  claim before Worker.commit(worker) {
    if Station.receive called or Station.take_back called { worker.hold is not none }
  }

  round = @take_steps(@store.top.list_names(inbox(@station.name)))
  if @has_changed { @commit() }
  @hold = none
  @acknowledge(round)
  round
}

spec fn is_saved_or_as_it_was(station: Station, earlier: Station) -> Bool {
  is_saved(station) or (Store.save_station never called and identical(station, earlier))
}

spec fn is_change_noted(earlier: Worker, later: Worker) -> Bool {
  later.has_changed or (not earlier.has_changed and identical(later.station, earlier.station))
}

// A file is read before anything is done to it, and one that makes no sense is left where it is.
fn Worker.take_steps(edit self, files: [Text]) -> Round {
  claim if succeeds { @has_changed or identical(@station, old @station) }

  envelopes = files.filter_map(file => Envelope.of(file)).sorted_by(envelope => envelope.number)
  var round = Round { taken: envelopes.filter(envelope => @take_letter(envelope)) }
  tickets = @queue.in_turn(@store, @station.name, files, @clashes.stuck_labels(@store))
  for ticket in take tickets {
    order = @take_order(ticket) else continue
    reply = @carry_out(order) catch Refusal(refusal) { :refused(refusal) }
    round.replies.push((ticket, reply))

    // A receipt is a round's last order, so that no reply waits for a queue of them to be checked.
    if order is :receive(_) | :take_back(_) {
      round.is_cut_short = true
      break
    }
  }

  if edit @forklift is some(forklift) and forklift.drive(edit @station) { @has_changed = true }
  round
}

fn Worker.acknowledge(self, round: Round) {
  // A letter is only removed from the station's own inbox, once the station has taken it.
  claim before Store.remove_letter(_, name, envelope) {
    name == @station.name
      and @station.taken.get(envelope.from) is some(last_taken)
      and envelope.number <= last_taken
  }

  claim never uses files except [Ticket.answer, Store.remove_letter]

  for (ticket, reply) in round.replies { ticket.answer(@store, reply) }
  for envelope in round.taken {
    if @has_taken(envelope) { @store.remove_letter(@station.name, envelope) }
  }
}

fn Worker.commit(edit self) {
  claim if succeeds { is_saved(@station) }

  outbox.save_and_post(@store, edit @station, :first)
  @has_changed = false
}

fn Worker.has_taken(self, envelope: Envelope) -> Bool {
  @station.taken.get(envelope.from) is some(last) and envelope.number <= last
}

// Returns whether the file is a letter that the station has taken, now or before. One that's
// missing or can't be taken holds up its route, and only that. Skipping it would lose its pallets.
fn Worker.take_letter(edit self, envelope: Envelope) -> Bool {
  claim if succeeds { is_change_noted(old self, self) }

  if @station.taken.get(envelope.from) is some(last) and envelope.number > last + 1 {
    @warn("waiting for letter {last + 1} from {envelope.from}, with later ones behind it")
    return false
  }

  {
    letter = @store.read_letter(@station.name, envelope)
    if @has_taken(envelope) { return true }
    @station.take_letter(letter)
  } catch e {
    @warn("can't take {envelope.file}: {e}")
    return false
  }

  @has_changed = true
  true
}

// Returns none unless the order is the station's to carry out.
fn Worker.take_order(edit self, ticket: Ticket) -> Order? {
  claim if succeeds { is_change_noted(old self, self) }

  found = ticket.read_order(@store) catch e {
    @warn("can't take an order: {e}")
    return none
  }

  order = try found
  if not ticket.take_order(@store) { return none }

  // Taking an order waits for the disk, and its command may end meanwhile. So this comes after.
  is_awaited = ticket.is_awaited(@store)
  ticket.remove_taken(@store)
  if not is_awaited {
    Log.line("station {@station.name}: dropped {ticket.order_file}, since its command has ended")
    return none
  }

  order
}

fn Worker.carry_out(edit self, order: Order) -> Reply {
  claim is_change_noted(old self, self)

  reply: Reply = match order {
    :move(to, pallets) => :sent(@station.send(to, pallets))
    :start_count => :started(@start_count())
    :receive(pallets) => {
      @receive(pallets)
      :booked
    }
    :take_back(pallets) => {
      @take_back(pallets)
      :booked
    }
    :dispatch(pallets) => {
      @station.dispatch(pallets)
      :booked
    }
  }

  if reply is :booked { @station.file_bookings() }
  @has_changed = true
  reply
}

fn Worker.receive(edit self, pallets: Load) {
  (hold, _) = labels.hold_and_check(@store, @station, :new, pallets, edit @clashes)
  @hold = hold
  @station.receive(pallets)
}

fn Worker.take_back(edit self, pallets: Load) {
  // The station records for the counts that the check found.
  claim before Station.take_back(_, _, counts) {
    any labels.hold_and_check(_, _, _, _) returned found { counts == found.1 }
  }

  (hold, counts) = labels.hold_and_check(@store, @station, :returned, pallets, edit @clashes)
  @hold = hold
  @station.take_back(pallets, counts)
}

fn Worker.start_count(edit self) -> CountId {
  backups.check_can_start_count(@store, @station)
  @station.start_count()
}

fn Worker.time_to_rest(self) -> Duration {
  @forklift.map(forklift => forklift.time_until_due()) else forever
}

fn Worker.warn(edit self, warning: LogLine) {
  if @warnings.add("{warning}") { Log.line("station {@station.name}: {warning}") }
}
