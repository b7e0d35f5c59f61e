// The folder that the stations share, and the name of each file in it.
//
//     plan.txt
//     stations/dock/state.json
//     stations/dock/inbox/
import error
import file_trees
import io
import json { Json }
import system
import ./names { StationName }
import ./plan { Plan }
import ./station { Station }

pub type Store { top: Path, pub readonly plan: Plan }

pub data Damaged { file: Text, why: json.Error }

Damaged is Shown {
  fn text(self) -> LogLine { "{@file} is damaged: {@why}" }
}

// The folder appears whole or not at all, and never takes the place of one with something in it.
pub fn Store.create(top: Path, plan_text: Str) -> Store {
  floor_plan = Plan.parse(plan_text)
  options = system.TreeOptions {
    max_total_bytes: Size.largest(),
    mode: 0o666,
    allow_empty_target: true,
  }

  file_trees.save_tree_with(top, options, (edit tree) => {
    tree.add_file("plan.txt", add => add(plan_text))
    for name in floor_plan.stations {
      state = encode(Station.new(floor_plan, name))
      tree.add_file("stations/{name}/state.json", add => add(state))
      tree.add_folder("stations/{name}/inbox")
    }
  })

  Store { top, plan: floor_plan }
}

pub fn Store.open(top: Path) -> Store {
  Store { top, plan: Plan.parse(io.read_text("{top}/plan.txt")) }
}

pub fn Store.check_station(self, name: StationName) {
  if not @plan.stations.has(name) { fail error.other("the plan has no station {name}") }
}

fn Store.station_folder(self, name: StationName) -> Path { "{@top}/stations/{name}" }
pub fn Store.inbox(self, name: StationName) -> Path { "{@station_folder(name)}/inbox" }

pub fn Store.load_station(self, name: StationName) -> Station {
  read<Station>("{@station_folder(name)}/state.json")
}

pub fn encode<T: Json>(value: T) -> Text { "{json.encode(value)}\n" }

pub fn read<T: Json + Owned>(file: Path) -> T {
  bytes = io.read(file)
  json.decode_saved<T>(bytes) catch why { fail Damaged { file: file.display(), why } }
}
