// Gathers all that a station has booked since set-up, from its pages and its state.
import ./bookings { Bookings }
import ./names { StationName }
import ./papers { Page, Paper }
import ./station { Station }
import ./store { Store, state_file }

// Passes on each station's state, and all that it has booked. Its own may not be saved yet.
pub fn read_each<E>(store: Store, own: Station, visit: fn(Station, Bookings) fails E) {
  for name in store.plan.stations {
    if name == own.name {
      visit(own, read_bookings(store, own.open_page(), own.outbox))
    } else {
      (other, bookings) = load_with_bookings(store, name)

      // The plan was checked at start-up, but this state may have been unreadable then.
      store.check_routes(state_file(name), name, other.sent, other.taken)
      visit(other, bookings)
    }
  }
}

// Another station's state, and all that it has booked, even if that state is an old backup.
pub fn load_with_bookings(store: Store, name: StationName) -> (Station, Bookings) {
  // The copy comes first, so that it can't be ahead of a state that's up to date.
  posted = store.read_open_page(name)
  state = store.load_station(name)
  var last = state.open_page()
  if posted is some(page) and page.is_later_than(last) { last = page }
  bookings = read_bookings(store, last, state.outbox)
  (state, bookings)
}

// A station's bookings from set-up to the end of this page. An earlier page that it hasn't posted
// yet is in its outbox.
pub fn read_bookings(store: Store, last: Page, outbox: [Paper] = []) -> Bookings {
  unposted = outbox.filter_map(paper => if paper is :full_page(page) { page } else { none })
  var all = Bookings {}
  for number in 1..last.number {
    if unposted.first_where(page => page.number == number) is some(page) {
      all.append(page.bookings)
    } else {
      all.append(store.read_page(last.station, number).bookings)
    }
  }

  all.append(last.bookings)
  all
}
