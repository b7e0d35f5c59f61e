// Keeps a station's pallets moving, by sending one somewhere at random, once in each interval.
import ./station { Station }

pub type Forklift { interval: Duration, due: MonotonicTime }

pub fn Forklift.new(interval: Duration) -> Forklift {
  Forklift { interval, due: Clock.monotonic() + interval }
}

pub fn Forklift.time_until_due(self) -> Duration { @due - Clock.monotonic() }

// Returns whether it sent a pallet.
pub fn Forklift.drive(edit self, edit station: Station) -> Bool {
  claim result or identical(station, old station)

  now = Clock.monotonic()
  if now < @due { return false }
  @due = now + @interval
  if station.stock.is_empty() or station.sent.is_empty() { return false }

  pallet = copy station.stock.key_at(Random.below(station.stock.size))
  to = copy station.sent.key_at(Random.below(station.sent.size))
  _ = station.send(to, Set.of([pallet])) catch _ { panic("the pallet and the route are its own") }
  true
}
