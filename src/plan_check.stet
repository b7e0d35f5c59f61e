// Finds out whether plan.txt still has the stations and routes that the store was set up with.
//
// Each station's state lists its routes. Routes led from every station to every other at set-up, so
// if the states of all the plan's stations agree with it, no station has been left out.
import json { Json }
import ./names { StationName }
import ./store { Store, state_file, stations_folder }

// The part of a state that's needed here, which is much quicker to read than its stock.
data Routes { name: StationName, sent: Map<StationName, Size>, received: Map<StationName, Size> }

Routes is Json

// A file that can't be read, or isn't what its name says, shows nothing.
pub fn check(store: Store) {
  var names = copy store.plan.stations
  names.extend(names_in(store, stations_folder).filter_map(name => StationName.of(name)))
  for name in names {
    file = state_file(name)
    state = json.decode<Routes>(store.top.read(file)) catch _ { continue }
    if state.name == name { store.check_routes(file, name, state.sent, state.received) }
  }
}

fn names_in(store: Store, folder: Str) -> List<Text> {
  store.top.list_names(folder) catch _ { [] }
}
