// One count's books: what all the stations have booked in and out, as far as it's known.
import ./bookings { Bookings }
import ./names { Pallet, StationName }
import ./sheets { Sheets }
import ./tallies { is_positive, tally, times_in }

pub type Books {
  // How many times each pallet was booked.
  pub readonly received: Map<Pallet, Int> = Map(),
  pub readonly dispatched: Map<Pallet, Int> = Map(),
  pub readonly returned: Map<Pallet, Int> = Map(),
  // The dispatches that may have come after their station's record.
  pub readonly in_doubt: Map<Pallet, Int> = Map(),
  // The dispatches and the returns that are on a record.
  pub readonly gone_on_record: Set<Pallet> = Set(),
  pub readonly back_on_record: Map<Pallet, Int> = Map(),
  // Whether every station's bookings are in them.
  pub readonly is_whole: Bool = true,
}

pub fn Books.of(stations: [StationName], sheets: Sheets) -> Books {
  claim every pallet: Pallet {
    (result.received.get(pallet) else 0) == times_received(stations, sheets, pallet)
  }

  claim every pallet: Pallet {
    (result.dispatched.get(pallet) else 0) == times_dispatched(stations, sheets, pallet)
  }

  claim every pallet: Pallet {
    (result.returned.get(pallet) else 0) == times_returned(stations, sheets, pallet)
  }

  claim every pallet: Pallet {
    (result.in_doubt.get(pallet) else 0) == times_in_doubt(stations, sheets, pallet)
  }

  claim every pallet: Pallet {
    (result.back_on_record.get(pallet) else 0) == times_back_on_record(stations, sheets, pallet)
  }

  claim is_positive(result.received)
  claim every pallet: Pallet {
    result.gone_on_record.has(pallet) == is_gone_on_record(stations, sheets, pallet)
  }

  claim result.is_whole == are_all_known(stations, sheets)

  var books = Books {}
  for name in stations {
    if sheets.stock.get(name) is some(record) {
      books.add(record.bookings)
      books.gone_on_record.extend(record.bookings.dispatched)
      tally(edit books.back_on_record, record.bookings.returned)
    } else if sheets.so_far.get(name) is some(found) {
      books.add(found.bookings)
      if found.has_recorded { tally(edit books.in_doubt, found.bookings.dispatched) }
    } else {
      books.is_whole = false
    }
  }

  books
}

fn Books.add(edit self, bookings: Bookings) {
  tally(edit @received, bookings.received)
  tally(edit @dispatched, bookings.dispatched)
  tally(edit @returned, bookings.returned)
}

spec fn bookings_of(sheets: Sheets, name: StationName) -> Bookings {
  if sheets.stock.get(name) is some(record) { return record.bookings }
  if sheets.so_far.get(name) is some(found) { found.bookings } else { Bookings {} }
}

pub spec fn times_received(stations: [StationName], sheets: Sheets, pallet: Pallet) -> Int {
  stations.sum(name => times_in(bookings_of(sheets, name).received, pallet))
}

pub spec fn times_dispatched(stations: [StationName], sheets: Sheets, pallet: Pallet) -> Int {
  stations.sum(name => times_in(bookings_of(sheets, name).dispatched, pallet))
}

pub spec fn times_returned(stations: [StationName], sheets: Sheets, pallet: Pallet) -> Int {
  stations.sum(name => times_in(bookings_of(sheets, name).returned, pallet))
}

// How often it was dispatched by a station that has recorded, but whose sheet isn't in.
pub spec fn times_in_doubt(stations: [StationName], sheets: Sheets, pallet: Pallet) -> Int {
  stations.sum(name => {
    is_in_doubt =
      not sheets.stock.has(name) and sheets.so_far.get(name) is some(found) and found.has_recorded
    if is_in_doubt { times_in(bookings_of(sheets, name).dispatched, pallet) } else { 0 }
  })
}

pub spec fn times_back_on_record(stations: [StationName], sheets: Sheets, pallet: Pallet) -> Int {
  stations.sum(name => {
    if sheets.stock.has(name) { times_in(bookings_of(sheets, name).returned, pallet) } else { 0 }
  })
}

pub spec fn is_gone_on_record(stations: [StationName], sheets: Sheets, pallet: Pallet) -> Bool {
  any name in stations {
    sheets.stock.get(name) is some(record) and record.bookings.dispatched.has(pallet)
  }
}

pub spec fn are_all_known(stations: [StationName], sheets: Sheets) -> Bool {
  every name in stations { sheets.stock.has(name) or sheets.so_far.has(name) }
}
