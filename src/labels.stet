// How a station makes sure that labels are new, or that returned pallets are out, without waiting
// for the other stations to work.
//
// It holds the labels, then looks at the others' holds, and then at their bookings, and it keeps
// its own hold until its receipt is saved. Of two stations with the same label, the one that held
// it later is bound to find either the other's hold or its booking. A hold ends with its process,
// so only a booking uses a label up.
import io
import ./bookings { Bookings }
import ./clashes { Clash, Clashes, hold_alone }
import ./holds { Hold }
import ./ledger
import ./names { CountId, Pallet }
import ./orders { Load }
import ./station { Refusal, Station }
import ./store { Store }
import ./take_back

// What a receipt brings.
pub type Goods = new | returned

// Also returns the counts that the station has to record for first. Only a return has any.
pub fn hold_and_check(
  store: Store,
  station: Station,
  goods: Goods,
  pallets: Load,
  edit clashes: Clashes,
) -> (Hold, List<CountId>) fails Refusal {
  // The bookings are read last.
  claim before check_unused(_, _, _) { hold_alone returned _ }
  claim before take_back.prepare(_, _, _) { hold_alone returned _ }

  claim if succeeds and goods == :new { check_unused(pallets: pallets) returned _ }
  claim if succeeds and goods == :returned {
    last take_back.prepare(_, _, checked) returned counts
      and identical(checked, pallets)
      and counts == result.1
  }

  // It writes nothing but its own hold.
  claim never uses files except [
    files.read,
    Hold.place,
    io.File.lock,
    io.File.unlock,
    io.Folder.sync,
  ]

  if goods == :new { check_not_in_plan(store, pallets) }
  {
    hold = hold_alone(store, station.name, pallets, edit clashes)
    match goods {
      :new => {
        check_unused(store, station, pallets)
        (hold, [])
      }
      :returned => (hold, take_back.prepare(store, station, pallets))
    }
  } catch e {
    fail match e {
      Refusal(refusal) => refusal
      Clash(clash) => goods.unsure(clash.pallet, clash.text())
      else => goods.unsure(pallets.key_at(0), "{e}")
    }
  }
}

fn Goods.unsure(self, pallet: Pallet, take why: Text) -> Refusal {
  match self {
    :new => :unsure(pallet, why)
    :returned => :unsure_if_out(pallet, why)
  }
}

// This needs no hold, so it never waits for one.
fn check_not_in_plan(store: Store, pallets: Set<Pallet>) {
  for pallet in pallets {
    if store.plan.starts_at.has(pallet) { fail Refusal.label_used(pallet) }
  }
}

fn check_unused(store: Store, station: Station, pallets: Set<Pallet>) {
  claim never uses files except [files.read]

  ledger.read_each(store, station, (state, bookings) => check_unused_at(state, bookings, pallets))
}

fn check_unused_at(station: Station, bookings: Bookings, pallets: Set<Pallet>) {
  // An older store may hold a comment's words as pallets, which aren't in its plan.
  for pallet in pallets {
    if station.stock.has(pallet) { fail Refusal.label_used(pallet) }
  }

  for pallet in bookings.received {
    if pallets.has(pallet) { fail Refusal.label_used(pallet) }
  }
}
