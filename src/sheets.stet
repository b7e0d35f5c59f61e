// All that one count's report is made from.
import ./bookings { Bookings, Totals }
import ./names { CountId, Pallet, Route, StationName }
import ./papers { RouteSheet, StockSheet }

// The sheets that have been handed in, under the names that they were filed by.
pub data Sheets {
  stock: Map<StationName, Record> = Map(),
  routes: Map<Route, RouteSheet> = Map(),
  // For each station that hasn't answered, unless its bookings couldn't be read.
  so_far: Map<StationName, SoFar> = Map(),
}

// A station's stock sheet, together with the full pages that it refers to.
pub data Record {
  count: CountId,
  station: StationName,
  pallets: Set<Pallet>,
  sent: Map<StationName, Size>,
  taken: Map<StationName, Size>,
  // All that it had booked since set-up, and how much of that was on its record for the same
  // starter's previous count.
  bookings: Bookings = Bookings {},
  booked_before: Totals = Totals {},
}

pub fn Record.of(take sheet: StockSheet, take all_bookings: Bookings) -> Record {
  StockSheet { count, station, pallets, sent, taken, booked_before, .. } = take sheet
  Record { count, station, pallets, sent, taken, bookings: all_bookings, booked_before }
}

// All that a station has booked, which stands in for its record until it has answered. It may have
// recorded without its sheet being in yet, and then some of these may have come after its record.
pub data SoFar { bookings: Bookings, has_recorded: Bool }

// Leaves out any sheet that's for another count, or was filed under another name.
pub fn Sheets.for_count(self, count: CountId) -> Sheets {
  claim every name: StationName { result.stock.has(name) == has_answered(self, count, name) }
  claim every route: Route { result.routes.has(route) == is_closed(self, count, route) }
  claim every name, sheet in result.stock { identical(sheet, @stock[name]) }
  claim every route, sheet in result.routes { identical(sheet, @routes[route]) }
  claim identical(result.so_far, @so_far)

  Sheets {
    stock: @stock.filter((name, sheet) => sheet.count == count and sheet.station == name),
    routes: @routes.filter((route, sheet) => sheet.count == count and sheet.route == route),
    so_far: @so_far,
  }
}

pub fn Sheets.has_answer(self, count: CountId, name: StationName) -> Bool {
  claim result == has_answered(self, count, name)

  @stock.get(name) is some(sheet) and sheet.count == count and sheet.station == name
}

pub spec fn has_answered(sheets: Sheets, count: CountId, name: StationName) -> Bool {
  sheets.stock.get(name) is some(sheet) and sheet.count == count and sheet.station == name
}

pub spec fn is_closed(sheets: Sheets, count: CountId, route: Route) -> Bool {
  sheets.routes.get(route) is some(sheet) and sheet.count == count and sheet.route == route
}
