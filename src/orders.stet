// How a command asks a station's process to do something. It puts an order in the inbox, and waits
// for the reply. The station takes an order by renaming it, and a command that's tired of waiting
// takes it back in the same way, so exactly one of them gets it.
//
// The command holds an flock on the order's file for as long as it waits. The kernel releases that
// however the command ends, so an order that isn't locked is one that nobody is waiting for.
import codec
import error
import io
import json { Json }
import tasks
import ./names { CountId, Pallet, StationName }
import ./station { Refusal }
import ./store { Store, encode, inbox, replies }

pub type Order =
  | move(to: StationName, pallets: Set<Pallet>)
  | start_count
  | receive(Load)
  | dispatch(Load)
  | take_back(Load)

pub type Load = Set<Pallet> where it.size > 0
pub type Reply = sent(number: Size) | started(CountId) | booked | refused(Refusal)

pub Order is Json { is_saved = true }
pub Reply is Json { is_saved = true }

// How much longer to wait for the reply to an order that it's too late to take back.
const last_chance = 2s

pub type NoReply = withdrawn(StationName) | unconfirmed(StationName, cause: LogLine)

NoReply is Shown {
  fn text(self) -> LogLine {
    match self {
      :withdrawn(name) => "station {name} didn't take the order, so nothing was done"
      :unconfirmed(name, cause) => "station {name} may have carried out the order, or not: {cause}"
    }
  }
}

// One order to one station.
pub type Ticket {
  draft_file: Text,
  pub readonly order_file: Text,
  taken_file: Text,
  reply_file: Text,
}

fn Ticket.new(name: StationName, id: Str) -> Ticket {
  Ticket {
    draft_file: "{inbox(name)}/{id}.draft",
    order_file: "{inbox(name)}/{id}.order",
    taken_file: "{inbox(name)}/{id}.taken",
    reply_file: "{replies(name)}/{id}.reply",
  }
}

// Returns none if that file in the station's inbox isn't named as an order.
pub fn Ticket.of(name: StationName, file: Str) -> Ticket? {
  Ticket.new(name, try file.strip_suffix(".order"))
}

// Returns none if it has been withdrawn. An order never changes, so it can be read before it's
// taken.
pub fn Ticket.read_order(self, store: Store) -> Order? {
  store.read<Order>(@order_file) catch io.Error { reason: :missing, .. } { return none }
}

// Returns false if the other side was first. The rename is durable, so a power cut can't bring back
// an order that was carried out or withdrawn.
pub fn Ticket.take_order(self, store: Store) -> Bool {
  claim if succeeds and result { io.Folder.rename(durable: true) returned _ }

  store.top.rename(@order_file, @taken_file) catch io.Error { reason: :missing, .. } {
    return false
  }

  true
}

// Whether the command is still waiting for the order that has just been taken.
pub fn Ticket.is_awaited(self, store: Store) -> Bool {
  claim if succeeds and result {
    any io.File.lock(_) failed refusal { refusal.reason is :busy }
  }

  file = store.top.open(@taken_file)
  file.lock(0s, shared: true) catch io.Error { reason: :busy, .. } { return true }
  false
}

pub fn Ticket.remove_taken(self, store: Store) { store.top.remove(@taken_file, durable: false) }

// A reply needn't outlast a power cut, since the command that waits for it won't.
pub fn Ticket.answer(self, store: Store, reply: Reply) {
  store.top.save(@reply_file, encode(reply), durable: false)
}

pub fn ask(store: Store, name: StationName, order: Order, patience: Duration) -> Reply {
  // With the time first, a listing has the oldest order first.
  ticket = Ticket.new(name, "{Clock.now().ms()}-{codec.hex(Random.bytes(8))}")

  _locked = ticket.place_order(store, order) catch e {
    // After this kind of failure, the file may be there all the same.
    if e.reason is :other { fail ticket.give_up(store, name, "{e}") }
    fail e
  }

  reply = ticket.await_reply(store, name, patience) catch e {
    fail ticket.give_up(store, name, "{e}")
  }

  reply else fail NoReply.withdrawn(name)
}

// The order stands until the file that this returns is closed.
fn Ticket.place_order(self, store: Store, order: Order) -> io.File {
  // It's locked before a station can see it, or that would take it for an ended command's.
  claim before io.Folder.rename(_, _, _) { io.File.lock(shared: false) returned _ }

  file = store.top.create_new(@draft_file, replacing: none)
  {
    file.lock(0s)
    file.add(encode(order))
    store.top.rename(@draft_file, @order_file)
  } catch e {
    as_cleanup(() => store.top.remove(@draft_file, durable: false)) catch _ {}
    fail e
  }

  file
}

// It's too late to learn whether the station has taken the order. If it hasn't, and the file can't
// be removed, the station will find it unlocked and drop it.
fn Ticket.give_up(self, store: Store, name: StationName, cause: LogLine) -> NoReply {
  as_cleanup(() => store.top.remove(@order_file)) catch _ {}
  :unconfirmed(name, cause)
}

// Returns none if the time ran out or the task was canceled, and the order was taken back.
fn Ticket.await_reply(self, store: Store, name: StationName, patience: Duration) -> Reply? {
  claim if succeeds and result is none { Ticket.take_order returned true }

  var watch = store.watch(replies(name))
  if not watch.wait_until(patience, () => store.top.exists(@reply_file)) {
    if as_cleanup(() => @take_order(store)) {
      as_cleanup(() => @remove_taken(store))
      return none
    }

    if not watch.wait_until(last_chance, () => store.top.exists(@reply_file)) {
      fail error.other("no reply came")
    }
  }

  reply = store.read<Reply>(@reply_file)
  store.top.remove(@reply_file, durable: false)
  reply
}
