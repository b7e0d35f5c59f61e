// What has to be so before a station takes pallets back. Each has to be out, its dispatch has to be
// on the disk, and the station has to record for any count that has it from before it left.
//
// A dispatch takes no hold, so this may miss one that's made meanwhile. That can only lead to a
// refusal, of a pallet that was still in the store when the check began.
import ./backups
import ./bookings { Bookings }
import ./ledger
import ./names { CountId, Pallet }
import ./station { Refusal, Station }
import ./store { Store }
import ./tallies { tally, times_in }

// Returns the counts to record for. The caller holds the pallets' labels.
pub fn prepare(store: Store, station: Station, pallets: Set<Pallet>) -> List<CountId> {
  claim if succeeds { first_not_out(load: pallets) returned none }

  var history = Bookings {}, counts = List<CountId>()
  ledger.read_each(store, station, (state, bookings) => {
    history.append(bookings.only(pallets))
    check_not_held(state, bookings, pallets)
    if bookings.last_dispatch(pallets) is some(at) {
      // If a power cut undid the dispatch and not the return, the pallet would be in two places.
      store.sync_station(state.name)
      counts.append(counts_before(store, state, bookings, at))
    }
  })

  if first_not_out(pallets, history) is some(pallet) { fail Refusal.not_out(pallet) }
  backups.check_can_record(store, station, counts)
  counts
}

fn check_not_held(state: Station, bookings: Bookings, pallets: Set<Pallet>) {
  if backups.has_forgotten_dispatch(state, bookings) { return }
  for pallet in pallets {
    if state.stock.has(pallet) { fail Refusal.not_out(pallet) }
  }
}

// The counts that a station may have recorded for before its dispatch at that place.
fn counts_before(store: Store, state: Station, bookings: Bookings, at: Size) -> List<CountId> {
  known = state.counts_before_dispatch(at)
  if not backups.has_forgotten_dispatch(state, bookings) { return known }
  known + backups.forgotten_counts(store, state)
}

// Returns a pallet of the load that isn't out, going by the bookings of all the stations together.
fn first_not_out(load: Set<Pallet>, bookings: Bookings) -> Pallet? {
  claim (result is none) == every pallet in load { is_out(bookings, pallet) }
  claim if result is some(pallet) { load.has(pallet) and not is_out(bookings, pallet) }

  var went = Map<Pallet, Int>(), back = Map<Pallet, Int>()
  tally(edit went, bookings.dispatched)
  tally(edit back, bookings.returned)
  for pallet in load {
    if (went.get(pallet) else 0) != (back.get(pallet) else 0) + 1 { return pallet }
  }

  none
}

spec fn is_out(bookings: Bookings, pallet: Pallet) -> Bool {
  times_in(bookings.dispatched, pallet) == times_in(bookings.returned, pallet) + 1
}
