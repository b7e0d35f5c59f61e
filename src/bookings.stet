// What one station has taken into the store, and sent out of it.
import ./names { Pallet }

// Each list is in the order of booking, and only ever grows. A return isn't among `received`, which
// has each label's first coming.
pub data Bookings {
  received: List<Pallet> = [],
  dispatched: List<Pallet> = [],
  returned: List<Pallet> = [],
}

// A point in a station's bookings, given by how many pallets of each kind came before it.
pub data Totals { received: Size = 0, dispatched: Size = 0, returned: Size = 0 }

// An edited sheet may name a point that's past the end.
pub fn Bookings.since(self, earlier: Totals) -> Bookings {
  Bookings {
    received: @received[min(earlier.received, @received.size)..],
    dispatched: @dispatched[min(earlier.dispatched, @dispatched.size)..],
    returned: @returned[min(earlier.returned, @returned.size)..],
  }
}

pub fn Bookings.size(self) -> Int { @received.size + @dispatched.size + @returned.size }

pub fn Bookings.only(self, pallets: Set<Pallet>) -> Bookings {
  Bookings {
    received: @received.filter(pallet => pallets.has(pallet)),
    dispatched: @dispatched.filter(pallet => pallets.has(pallet)),
    returned: @returned.filter(pallet => pallets.has(pallet)),
  }
}

// The place in `dispatched` of the latest dispatch of any of these pallets.
pub fn Bookings.last_dispatch(self, pallets: Set<Pallet>) -> Size? {
  @dispatched.find_last_where(pallet => pallets.has(pallet))
}

pub fn Bookings.append(edit self, take later: Bookings) {
  @received.append(take later.received)
  @dispatched.append(take later.dispatched)
  @returned.append(take later.returned)
}

pub fn Totals.plus(self, later: Bookings) -> Totals {
  Totals {
    received: @received + later.received.size,
    dispatched: @dispatched + later.dispatched.size,
    returned: @returned + later.returned.size,
  }
}
