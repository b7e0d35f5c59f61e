// What a station writes for others to read. Each paper is one file.
import json { Json }
import ./bookings { Bookings, Totals }
import ./names { CountId, Pallet, Route, StationName }

// The letters on a route are numbered from 1, and are taken in that order. That turns a folder
// into the first-in, first-out channel that Chandy and Lamport's algorithm needs.
pub data Letter { route: Route, number: Size, body: Body }

pub type Body = transfer(Set<Pallet>) | marker(CountId)

// A station's record for one count. `sent` and `taken` have the last letter's number on each
// route at that instant, which is what "before the record" and "after it" mean.
pub data StockSheet {
  count: CountId,
  station: StationName,
  pallets: Set<Pallet>,
  sent: Map<StationName, Size>,
  taken: Map<StationName, Size>,
  // All that it has booked since set-up is on its first `full_pages` pages, and then in `bookings`.
  full_pages: Size = 0,
  bookings: Bookings = Bookings {},
  // How much of all that was on its record for the same starter's previous count.
  booked_before: Totals = Totals {},
}

pub fn StockSheet.open_page(self) -> Page {
  Page { station: @station, number: @full_pages + 1, bookings: @bookings }
}

// The transfers that came along a route between its receiver's record and its sender's marker.
pub data RouteSheet { count: CountId, route: Route, transfers: List<Transfer> = [] }

pub data Transfer { number: Size, pallets: Set<Pallet> }

// A run of one station's bookings. Its pages are numbered from 1, and a full one never changes.
pub data Page { station: StationName, number: Size, bookings: Bookings }

pub fn Page.is_later_than(self, other: Page) -> Bool {
  (@number, @bookings.size()) > (other.number, other.bookings.size())
}

pub type Paper =
  | letter(Letter)
  | stock_sheet(StockSheet)
  | route_sheet(RouteSheet)
  | full_page(Page)
  | open_page(Page)  // a copy, which outlasts a state that's restored from a backup

pub Letter is Json { is_saved = true }

pub StockSheet is Json {
  is_saved = true
  taken as "received"
}

pub RouteSheet is Json { is_saved = true }
pub Page is Json { is_saved = true }
