// How a station makes sure that labels are new, or that returned pallets are out, without waiting
// for the other stations to work.
//
// It holds the labels, by listing them in a file that it keeps an flock on. Then it looks at the
// others' holds, and then at their bookings, and it keeps its own hold until its receipt is saved.
// Of two stations with the same label, the one that held it later is bound to find either the
// other's hold or its booking. A hold ends with its process, so only a booking uses a label up.
//
// A dispatch takes no hold, so a check of a return may miss one that's made meanwhile. That can
// only lead to a refusal, of a pallet that was still in the store when the check began.
import io
import json { Json }
import tasks
import ./bookings { Bookings }
import ./books { first_not_out }
import ./names { CountId, Pallet, StationName }
import ./orders { Load }
import ./station { Refusal, Station }
import ./store { Store, encode, hold_files, state_file }

// How long a receipt waits for other stations that hold one of its labels, and how long all of a
// station's receipts together wait for any one hold. A command that gives up waits longer than this
// for the reply to an order that has been taken.
const clash_patience = 1s

// No other station can receive the labels until this is dropped.
pub type Hold { files: List<io.File> }

data Held { pallets: Set<Pallet> }

Held is Json { is_saved = true }

// The latest hold of each other station's that has been in this one's way.
pub type Clashes { latest: Map<StationName, Sighting> }

// Each hold has a new file, so `file` tells it from its station's next.
data Sighting { file: io.Stat, since: MonotonicTime }

data Clash { station: StationName, pallet: Pallet, since: MonotonicTime }

pub fn Clashes.new() -> Clashes { Clashes { latest: Map() } }

// Returns when this hold was first in the way.
fn Clashes.note(edit self, station: StationName, file: io.Stat) -> MonotonicTime {
  if @latest.get(station) is some(seen) and seen.file == file { return seen.since }
  now = Clock.monotonic()
  @latest[station] = Sighting { file, since: now }
  now
}

// The labels of the holds that it has waited for long enough, and that are still there.
pub fn Clashes.stuck_labels(edit self, store: Store) -> Set<Pallet> {
  claim never uses files except [files.read, io.File.lock]

  var stuck = Set<Pallet>()
  @latest.retain((station, seen) => {
    // If it can't be read, a receipt's own check will say so.
    (file, held) = (held_by(store, station) catch _ { none }) else return false
    if file != seen.file { return false }
    if Clock.monotonic() >= seen.since + clash_patience { stuck.add_all(held) }
    true
  })

  stuck
}

pub fn hold_if_new(store: Store, station: Station, pallets: Load, edit clashes: Clashes) -> Hold
    fails Refusal {
  // The bookings are read last.
  claim before check_unused(_, _, _) { hold_alone returned _ }
  claim if succeeds { check_unused(pallets: pallets) returned _ }

  // It writes nothing but its own hold.
  claim never uses files except [files.read, Hold.place, io.File.lock, io.File.unlock]

  for pallet in pallets {
    if store.plan.starts_at.has(pallet) { fail Refusal.label_used(pallet) }
  }

  {
    hold = hold_alone(store, station.name, pallets, edit clashes)
    check_unused(store, station, pallets)
    hold
  } catch e {
    fail match e {
      Refusal(refusal) => refusal
      else => :unsure(pallets.key_at(0), "{e}")
    }
  }
}

// Also returns the counts that the station has to record for before it takes the pallets back.
pub fn hold_if_out(
  store: Store,
  station: Station,
  pallets: Load,
  edit clashes: Clashes,
) -> (Hold, List<CountId>) fails Refusal {
  // The bookings are read last.
  claim before check_out(_, _, _) { hold_alone returned _ }
  claim if succeeds {
    last check_out(_, _, checked) returned counts
      and identical(checked, pallets)
      and counts == result.1
  }

  // It writes nothing but its own hold.
  claim never uses files except [
    files.read,
    Hold.place,
    io.File.lock,
    io.File.unlock,
    io.Folder.sync,
  ]

  {
    hold = hold_alone(store, station.name, pallets, edit clashes)
    (hold, check_out(store, station, pallets))
  } catch e {
    fail match e {
      Refusal(:unsure(pallet, why)) => Refusal.unsure_if_out(pallet, why)
      Refusal(refusal) => refusal
      else => :unsure_if_out(pallets.key_at(0), "{e}")
    }
  }
}

// Two stations may each find the other's hold. Both let go, and try again at different times.
fn hold_alone(
  store: Store,
  name: StationName,
  pallets: Set<Pallet>,
  edit clashes: Clashes,
) -> Hold {
  // Its own hold is in place before it looks at the others'.
  claim before find_clash(_, _, _) { Hold.place returned _ }
  claim if succeeds { last find_clash returned none }

  start = Clock.monotonic()
  loop {
    hold = Hold.place(store, name, pallets)
    clash = find_clash(store, name, pallets, edit clashes) else return hold
    for file in hold.files { file.unlock() }
    if Clock.monotonic() >= min(start, clash.since) + clash_patience {
      fail Refusal.unsure(clash.pallet, "station {clash.station} is in the middle of receiving it")
    }

    _ = tasks.sleep(Duration.from_ms(1 + Random.below(50)))
  }
}

fn Hold.place(store: Store, name: StationName, pallets: Set<Pallet>) -> Hold {
  contents = encode(Held { pallets })
  Hold { files: hold_files(name).map(place => place_locked(store, place, contents)) }
}

// It's a new file each time, which is locked before anyone can see it. So a station that's frozen
// as it tests an earlier one can't get in the way.
fn place_locked(store: Store, place: Str, contents: Str) -> io.File {
  claim before io.Folder.rename(_, _, _) { io.File.lock(shared: false) returned _ }

  draft = "{place.trim_suffix(".json")}.draft"
  store.top.remove(draft, durable: false)
  file = store.top.create_new(draft, replacing: none)
  file.lock(0s)
  file.add(contents)
  store.top.rename(draft, place, durable: false)
  file
}

// Returns the one that has lasted longest, since another station may be waiting for it too.
fn find_clash(
  store: Store,
  name: StationName,
  pallets: Set<Pallet>,
  edit clashes: Clashes,
) -> Clash? {
  var found = List<Clash>()
  for other in store.plan.stations {
    if other == name { continue }
    (file, held) = held_by(store, other) else continue
    pallet = held.keys().first_where(pallet => pallets.has(pallet)) else continue
    found.push(Clash { station: other, pallet, since: clashes.note(other, file) })
  }

  found.min_by(clash => clash.since)
}

fn held_by(store: Store, name: StationName) -> (io.Stat, Set<Pallet>)? {
  for place in hold_files(name) {
    file = store.top.open(place) catch io.Error { reason: :missing, .. } { continue }
    file.lock(0s, shared: true) catch io.Error { reason: :busy, .. } {
      return (file.stat(), store.decode<Held>(place, file.read_all()).pallets)
    }
  }

  none
}

// Passes on each station's state, and all that it has booked. Its own may not be saved yet.
fn read_each<E>(store: Store, own: Station, visit: fn(Station, Bookings) fails E) {
  for name in store.plan.stations {
    if name == own.name {
      visit(own, store.read_bookings(own.open_page(), own.outbox))
    } else {
      (other, bookings) = store.load_with_bookings(name)

      // The plan was checked at start-up, but this state may have been unreadable then.
      store.check_routes(state_file(name), name, other.sent, other.taken)
      visit(other, bookings)
    }
  }
}

fn check_unused(store: Store, station: Station, pallets: Set<Pallet>) {
  read_each(store, station, (state, bookings) => check_unused_at(state, bookings, pallets))
}

fn check_unused_at(station: Station, bookings: Bookings, pallets: Set<Pallet>) {
  // An older store may hold a comment's words as pallets, which aren't in its plan.
  for pallet in pallets {
    if station.stock.has(pallet) { fail Refusal.label_used(pallet) }
  }

  for pallet in bookings.received {
    if pallets.has(pallet) { fail Refusal.label_used(pallet) }
  }
}

fn check_out(store: Store, station: Station, pallets: Set<Pallet>) -> List<CountId> {
  claim if succeeds { first_not_out(load: pallets) returned none }

  var history = Bookings {}, counts = List<CountId>()
  read_each(store, station, (state, bookings) => {
    history.append(bookings.only(pallets))

    // An old backup may hold what has been dispatched since, and lack the records before that.
    is_behind = not bookings.since(state.booked()).dispatched.is_empty()
    for pallet in pallets {
      if state.stock.has(pallet) and not is_behind { fail Refusal.not_out(pallet) }
    }

    if bookings.last_dispatch(pallets) is some(at) {
      // If a power cut undid the dispatch and not the return, the pallet would be in two places.
      store.sync_station(state.name)
      counts.append(state.counts_before_dispatch(at))
      if is_behind { counts.append(store.forgotten_counts(state)) }
    }
  })

  if first_not_out(pallets, history) is some(pallet) { fail Refusal.not_out(pallet) }

  // If its own state is an old backup, a second record would replace one that a report has shown.
  if counts.any(count => not station.has_recorded(count)) {
    if store.forgotten_counts(station).first() is some(count) { fail Refusal.count_exists(count) }
  }

  counts
}
