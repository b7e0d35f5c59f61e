// Notices that a station's state has been restored from an old backup, before that does harm.
import error
import io
import ./bookings { Bookings }
import ./names { CountId, Route }
import ./station { Refusal, Station }
import ./store { Envelope, Store, count_folder, counts_folder, inbox, stock_file }

data OutOfDate { route: Route, number: Int, last_sent: Size }

OutOfDate is Shown {
  fn text(self) -> LogLine {
    found: LogLine =
      "it has sent {@route.to} letter {@number}, but its state only goes up to {@last_sent}"
    "station {@route.from}'s state is out of date: {found}"
  }
}

// A station that was restored from a backup would use its letters' numbers again, and lose their
// pallets. A crash can't put it behind, since a letter is only posted once it has been saved.
pub fn check_up_to_date(store: Store, station: Station) {
  for to, last_sent in station.sent {
    route = Route { from: station.name, to }

    // The inbox comes first. A neighbor saves before it removes a letter, so one that it's taking
    // just now is found in one place or the other.
    later = later_waiting(store, route, last_sent) else later_taken(store, route, last_sent)
    if later is some(number) { fail OutOfDate { route, number, last_sent } }
  }

  // It would also drop the pallets that it has received since, and bring back those dispatched.
  if has_later_bookings(store, station) {
    fail error.other("station {station.name}'s state is out of date: it has made later bookings")
  }
}

fn has_later_bookings(store: Store, station: Station) -> Bool {
  posted = store.read_open_page(station.name) catch e {
    Log.line("station {station.name}: can't check its state against its bookings: {e}")
    return false
  }

  posted is some(page) and page.is_later_than(station.open_page())
}

// A file that isn't the letter that its name says is a stray, and shows nothing.
fn later_waiting(store: Store, route: Route, last_sent: Size) -> Int? {
  files = store.top.list_names(inbox(route.to)) catch e {
    Log.line("station {route.from}: can't check its state against {route.to}'s inbox: {e}")
    return none
  }

  for envelope in files.filter_map(file => Envelope.of(file)) {
    if envelope.from == route.from and envelope.number > last_sent {
      _ = store.read_letter(route.to, envelope) catch _ { continue }
      return envelope.number
    }
  }

  none
}

fn later_taken(store: Store, route: Route, last_sent: Size) -> Int? {
  neighbor = store.load_station(route.to) catch e {
    Log.line("station {route.from}: can't check its state against {route.to}'s: {e}")
    return none
  }

  last_taken = try neighbor.taken.get(route.from)
  if last_taken > last_sent { last_taken } else { none }
}

// A station that had no neighbor to show that it's behind would use a count's name again. The
// earlier count's sheets would then pass for answers to the new one.
pub fn check_can_start_count(store: Store, station: Station) {
  next = station.next_count(station.name)
  if store.top.exists(count_folder(next)) { fail Refusal.count_exists(next) }
}

// A second record for a count would replace one that a report has shown.
pub fn check_can_record(store: Store, station: Station, counts: [CountId]) {
  if counts.all(count => station.has_recorded(count)) { return }
  if forgotten_counts(store, station).first() is some(count) { fail Refusal.count_exists(count) }
}

// Whether a station's state is from before one of the dispatches in its bookings. It may then hold
// what has left since, and lack the records that came before that.
pub fn has_forgotten_dispatch(state: Station, bookings: Bookings) -> Bool {
  not bookings.since(state.booked()).dispatched.is_empty()
}

// The counts that a station has recorded for and its state doesn't have, as that's an old backup.
pub fn forgotten_counts(store: Store, state: Station) -> List<CountId> {
  // Their numbers may have gaps, where finished counts have been cleared away.
  names = store.top.list_names(counts_folder) catch io.Error { reason: :missing, .. } { return [] }
  names
    .filter_map(name => CountId.read(name))
    .filter(count => store.plan.stations.has(count.starter) and not state.has_recorded(count))
    .filter(count => store.top.exists("{count_folder(count)}/{stock_file(state.name)}"))
    .sorted_by(count => count.number)
}
