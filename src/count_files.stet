// Reads a count's sheets, and the bookings that go with them, to make its report.
import error
import io
import ./ledger
import ./names { CountId, StationName }
import ./papers { RouteSheet, StockSheet }
import ./report { Report }
import ./sheets { Record, Sheets, SoFar }
import ./store { Store, count_folder, route_file, stock_file }

pub fn has_all_sheets(store: Store, count: CountId) -> Bool {
  files = Set.of(store.top.list_names(count_folder(count)))
  store.plan.stations.all(name => files.has(stock_file(name)))
    and store.plan.routes.all(route => files.has(route_file(route)))
}

pub fn read_report(store: Store, count: CountId) -> Report {
  claim if succeeds { result.count == count }
  claim if succeeds { last Report.of returned report and identical(report, result) }

  var sheets = read_sheets(store, count)
  report = Report.of(store.plan, count, sheets)
  if not report.discrepancies.any(found => found is :dispatched_again(_)) { return report }

  // The stations that haven't answered are read one after another as they work. So a pallet may
  // have come back at one just after that was read, and have been dispatched by the next just
  // before. It then seems to have left twice, until their returns are read again.
  read_returns_again(store, count, edit sheets)
  Report.of(store.plan, count, sheets)
}

// A sheet never changes once it's handed in, so this needs no lock.
fn read_sheets(store: Store, count: CountId) -> Sheets {
  // No record has a route that the plan lacks. So if a station of the plan's has a neighbor, the
  // count needs that neighbor's answer too.
  claim if succeeds {
    every name, sheet in result.stock {
      if sheet.station == name { store.plan.fits(name, sheet.sent, sheet.taken) }
    }
  }

  folder = count_folder(count)
  files = Set.of(store.top.list_names(folder)) catch io.Error { reason: :missing, .. } {
    fail error.other("there's no count {count}")
  }

  var sheets = Sheets {}
  for name in store.plan.stations {
    file = stock_file(name)
    if not files.has(file) { continue }
    sheet = read_record(store, "{folder}/{file}")
    if sheet.station == name {
      store.check_routes("{folder}/{file}", name, sheet.sent, sheet.taken)
    }

    sheets.stock[name] = sheet
  }

  for route in store.plan.routes {
    file = route_file(route)
    if files.has(file) {
      sheets.routes[route] = store.read<RouteSheet>("{folder}/{file}")
    }
  }

  // These come last, so that they have the receipt of every pallet that's on a sheet.
  for name in store.plan.stations {
    if sheets.has_answer(count, name) { continue }
    if booked_so_far(store, name, count) is some(found) { sheets.so_far[name] = found }
  }

  sheets
}

// After this, the sheets have every return that came before one of their dispatches.
fn read_returns_again(store: Store, count: CountId, edit sheets: Sheets) {
  for name in sheets.so_far.keys() {
    if booked_so_far(store, name, count) is some(found) {
      sheets.so_far[name].bookings.returned = found.bookings.returned
    } else {
      sheets.so_far.swap_remove(name)
    }
  }
}

fn read_record(store: Store, file: Str) -> Record {
  sheet = store.read<StockSheet>(file)
  bookings = ledger.read_bookings(store, sheet.open_page())
  Record.of(sheet, bookings)
}

fn booked_so_far(store: Store, name: StationName, count: CountId) -> SoFar? {
  (state, bookings) = ledger.load_with_bookings(store, name) catch e {
    Log.line("The report leaves out station {name}'s bookings, which can't be read: {e}")
    return none
  }

  SoFar { bookings, has_recorded: state.has_recorded(count) }
}
