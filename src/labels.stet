// How a station makes sure that labels are new, or that returned pallets are out, without waiting
// for the other stations to work.
//
// It holds the labels, then looks at the others' holds, and then at their bookings, and it keeps
// its own hold until its receipt is saved. Of two stations with the same label, the one that held
// it later is bound to find either the other's hold or its booking. A hold ends with its process,
// so only a booking uses a label up.
//
// A dispatch takes no hold, so a check of a return may miss one that's made meanwhile. That can
// only lead to a refusal, of a pallet that was still in the store when the check began.
import io
import ./bookings { Bookings }
import ./books { first_not_out }
import ./clashes { Clash, Clashes, hold_alone }
import ./holds { Hold }
import ./ledger
import ./names { CountId, Pallet }
import ./orders { Load }
import ./station { Refusal, Station }
import ./store { Store }

// What a receipt brings.
pub type Goods = new | returned

// Also returns the counts that the station has to record for first. Only a return has any.
pub fn hold_and_check(
  store: Store,
  station: Station,
  goods: Goods,
  pallets: Load,
  edit clashes: Clashes,
) -> (Hold, List<CountId>) fails Refusal {
  // The bookings are read last.
  claim before check_unused(_, _, _) { hold_alone returned _ }
  claim before check_out(_, _, _) { hold_alone returned _ }

  claim if succeeds and goods == :new { check_unused(pallets: pallets) returned _ }
  claim if succeeds and goods == :returned {
    last check_out(_, _, checked) returned counts
      and identical(checked, pallets)
      and counts == result.1
  }

  // It writes nothing but its own hold.
  claim never uses files except [
    files.read,
    Hold.place,
    io.File.lock,
    io.File.unlock,
    io.Folder.sync,
  ]

  if goods == :new { check_not_in_plan(store, pallets) }
  {
    hold = hold_alone(store, station.name, pallets, edit clashes)
    match goods {
      :new => {
        check_unused(store, station, pallets)
        (hold, [])
      }
      :returned => (hold, check_out(store, station, pallets))
    }
  } catch e {
    fail match e {
      Refusal(refusal) => refusal
      Clash(clash) => goods.unsure(clash.pallet, clash.text())
      else => goods.unsure(pallets.key_at(0), "{e}")
    }
  }
}

fn Goods.unsure(self, pallet: Pallet, take why: Text) -> Refusal {
  match self {
    :new => :unsure(pallet, why)
    :returned => :unsure_if_out(pallet, why)
  }
}

// This needs no hold, so it never waits for one.
fn check_not_in_plan(store: Store, pallets: Set<Pallet>) {
  for pallet in pallets {
    if store.plan.starts_at.has(pallet) { fail Refusal.label_used(pallet) }
  }
}

fn check_unused(store: Store, station: Station, pallets: Set<Pallet>) {
  claim never uses files except [files.read]

  ledger.read_each(store, station, (state, bookings) => check_unused_at(state, bookings, pallets))
}

fn check_unused_at(station: Station, bookings: Bookings, pallets: Set<Pallet>) {
  // An older store may hold a comment's words as pallets, which aren't in its plan.
  for pallet in pallets {
    if station.stock.has(pallet) { fail Refusal.label_used(pallet) }
  }

  for pallet in bookings.received {
    if pallets.has(pallet) { fail Refusal.label_used(pallet) }
  }
}

fn check_out(store: Store, station: Station, pallets: Set<Pallet>) -> List<CountId> {
  claim if succeeds { first_not_out(load: pallets) returned none }

  var history = Bookings {}, counts = List<CountId>()
  ledger.read_each(store, station, (state, bookings) => {
    history.append(bookings.only(pallets))

    // An old backup may hold what has been dispatched since, and lack the records before that.
    is_behind = not bookings.since(state.booked()).dispatched.is_empty()
    for pallet in pallets {
      if state.stock.has(pallet) and not is_behind { fail Refusal.not_out(pallet) }
    }

    if bookings.last_dispatch(pallets) is some(at) {
      // If a power cut undid the dispatch and not the return, the pallet would be in two places.
      store.sync_station(state.name)
      counts.append(state.counts_before_dispatch(at))
      if is_behind { counts.append(store.forgotten_counts(state)) }
    }
  })

  if first_not_out(pallets, history) is some(pallet) { fail Refusal.not_out(pallet) }

  // If its own state is an old backup, a second record would replace one that a report has shown.
  if counts.any(count => not station.has_recorded(count)) {
    if store.forgotten_counts(station).first() is some(count) { fail Refusal.count_exists(count) }
  }

  counts
}
