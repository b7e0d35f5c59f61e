// Finds out whether plan.txt still has the stations and routes that the store was set up with.
//
// Each station's state lists its routes. Routes led from every station to every other at set-up, so
// if the states of all the plan's stations agree with it, no station has been left out. Where a
// state can't be read, the counts' sheets may show a change instead. A file that can't be read, or
// isn't what its name says, shows nothing. Nor does a letter, since an inbox may hold strays.
import json { Json }
import ./names { StationName }
import ./papers { Page, RouteSheet, StockSheet }
import ./store {
  SheetName, Store, books_folder, counts_folder, page_owner, state_file, stations_folder,
}

// The part of a state that's needed here, which is much quicker to read than its stock.
data Routes { name: StationName, sent: Map<StationName, Size>, taken: Map<StationName, Size> }

Routes is Json { taken as "received" }

pub fn check(store: Store) {
  // The stations whose routes are known to be the plan's.
  var confirmed = check_states(store)
  check_pages(store)
  if confirmed.has_all(store.plan.stations) { return }

  for count in names_in(store, counts_folder) {
    folder = "{counts_folder}/{count}"
    for name in names_in(store, folder) { check_sheet(store, folder, name, edit confirmed) }
  }
}

fn check_states(store: Store) -> Set<StationName> {
  var names = copy store.plan.stations, confirmed = Set<StationName>()
  names.extend(names_in(store, stations_folder).filter_map(name => StationName.of(name)))
  for name in names {
    file = state_file(name)
    state = json.decode<Routes>(store.top.read(file)) catch _ { continue }
    if state.name != name { continue }
    store.check_routes(file, name, state.sent, state.taken)
    confirmed.add(name)
  }

  confirmed
}

fn check_pages(store: Store) {
  for name in names_in(store, books_folder) {
    station = page_owner(name) else continue
    if store.plan.stations.has(station) { continue }
    file = "{books_folder}/{name}"
    page = store.read<Page>(file) catch _ { continue }
    if page.station == station { fail store.plan_changed(file) }
  }
}

fn check_sheet(store: Store, folder: Str, name: Str, edit confirmed: Set<StationName>) {
  file = "{folder}/{name}"
  match SheetName.of(name) {
    some(:stock(station)) => {
      if confirmed.has(station) { return }
      sheet = store.read<StockSheet>(file) catch _ { return }
      if sheet.station != station { return }
      store.check_routes(file, station, sheet.sent, sheet.taken)
      confirmed.add(station)
    }
    some(:route(route)) => {
      if store.plan.routes.has(route) { return }
      sheet = store.read<RouteSheet>(file) catch _ { return }
      if sheet.route == route { fail store.plan_changed(file) }
    }
    none => {}
  }
}

fn names_in(store: Store, folder: Str) -> List<Text> {
  store.top.list_names(folder) catch _ { [] }
}
