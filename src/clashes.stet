// What a station does when another holds a label that it wants: it waits a while, and remembers
// that hold, so that a frozen station is only waited for once.
import io
import tasks
import ./holds { Hold, held_by }
import ./names { Pallet, StationName }
import ./store { Store }

// How long a receipt waits for other stations that hold one of its labels, and how long all of a
// station's receipts together wait for any one hold. A command that gives up waits longer than this
// for the reply to an order that has been taken.
const clash_patience = 1s

// The latest hold of each other station's that has been in this one's way.
pub type Clashes { latest: Map<StationName, Sighting> }

// Each hold has a new file, so `file` tells it from its station's next.
data Sighting { file: io.Stat, since: MonotonicTime }

pub data Clash { station: StationName, pallet: Pallet, since: MonotonicTime }

pub Clash is Shown {
  fn text(self) -> Text { "station {@station} is in the middle of receiving it" }
}

pub fn Clashes.new() -> Clashes { Clashes { latest: Map() } }

// Returns when this hold was first in the way.
fn Clashes.note(edit self, station: StationName, file: io.Stat) -> MonotonicTime {
  if @latest.get(station) is some(seen) and seen.file == file { return seen.since }
  now = Clock.monotonic()
  @latest[station] = Sighting { file, since: now }
  now
}

// The labels of the holds that it has waited for long enough, and that are still there.
pub fn Clashes.stuck_labels(edit self, store: Store) -> Set<Pallet> {
  claim never uses files except [files.read, io.File.lock]

  var stuck = Set<Pallet>()
  @latest.retain((station, seen) => {
    // If it can't be read, a receipt's own check will say so.
    (file, held) = (held_by(store, station) catch _ { none }) else return false
    if file != seen.file { return false }
    if Clock.monotonic() >= seen.since + clash_patience { stuck.add_all(held) }
    true
  })

  stuck
}

// Fails with the Clash if another station's hold outlasts this one's patience.
//
// Two stations may each find the other's hold. Both let go, and try again at different times.
pub fn hold_alone(
  store: Store,
  name: StationName,
  pallets: Set<Pallet>,
  edit clashes: Clashes,
) -> Hold {
  // Its own hold is in place before it looks at the others'.
  claim before find_clash(_, _, _) { Hold.place returned _ }
  claim if succeeds { last find_clash returned none }

  start = Clock.monotonic()
  loop {
    hold = Hold.place(store, name, pallets)
    clash = find_clash(store, name, pallets, edit clashes) else return hold
    hold.release()
    if Clock.monotonic() >= min(start, clash.since) + clash_patience { fail clash }
    _ = tasks.sleep(Duration.from_ms(1 + Random.below(50)))
  }
}

// Returns the one that has lasted longest, since another station may be waiting for it too.
fn find_clash(
  store: Store,
  name: StationName,
  pallets: Set<Pallet>,
  edit clashes: Clashes,
) -> Clash? {
  var found = List<Clash>()
  for other in store.plan.stations {
    if other == name { continue }
    (file, held) = held_by(store, other) else continue
    pallet = held.keys().first_where(pallet => pallets.has(pallet)) else continue
    found.push(Clash { station: other, pallet, since: clashes.note(other, file) })
  }

  found.min_by(clash => clash.since)
}
