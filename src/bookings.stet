// What one station has taken into the store, and sent out of it.
import ./names { Pallet }

// Both lists are in the order of booking, and only ever grow.
pub data Bookings { received: List<Pallet> = [], dispatched: List<Pallet> = [] }

// A point in a station's bookings, given by how many pallets of each kind came before it.
pub data Totals { received: Size = 0, dispatched: Size = 0 }

pub fn Bookings.totals(self) -> Totals {
  Totals { received: @received.size, dispatched: @dispatched.size }
}

// An edited sheet may name a point that's past the end.
pub fn Bookings.since(self, earlier: Totals) -> Bookings {
  Bookings {
    received: @received[min(earlier.received, @received.size)..],
    dispatched: @dispatched[min(earlier.dispatched, @dispatched.size)..],
  }
}
