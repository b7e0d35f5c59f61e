// Makes a new store. It appears whole or not at all, and never takes the place of anything.
import file_details
import file_trees { TreeWriter }
import io
import system
import unix { Process }
import ./plan { Plan }
import ./station { Station }
import ./store { encode, inbox, plan_file, replies, state_file, stations_folder }

// The plan has this name in a folder that's being filled, which isn't a store until it's renamed.
const unfinished_plan = "plan.unfinished"

const options = system.TreeOptions { max_total_bytes: Size.largest(), mode: 0o666 }

pub fn create_store(top: Path, plan_text: Str) -> Plan {
  floor_plan = Plan.parse(plan_text)
  if is_own_folder(top) {
    fill_folder(io.Folder.open_to_edit(top), floor_plan, plan_text)
  } else {
    file_trees.save_tree_with(top, options, (edit tree) => {
      tree.add_file(plan_file, add => add(plan_text))
      add_stations(edit tree, floor_plan, "")
    })
  }

  floor_plan
}

fn is_own_folder(path: Path) -> Bool {
  file_details.metadata(path, follow: false) is some(found)
    and found.kind == :folder
    and found.user == Process.user()
}

// `tree_top` is where the tree begins, within the store.
fn add_stations(edit tree: TreeWriter, floor_plan: Plan, tree_top: Str) {
  for name in floor_plan.stations {
    state = encode(Station.new(floor_plan, name))
    tree.add_file(state_file(name).trim_prefix(tree_top), add => add(state))
    tree.add_folder(inbox(name).trim_prefix(tree_top))
    tree.add_folder(replies(name).trim_prefix(tree_top))
  }
}

// The folder itself stays, so it keeps its group and mode, and passes them on as it always would.
fn fill_folder(top: io.Folder, floor_plan: Plan, plan_text: Str) {
  _lock = top.lock(0s)
  names = top.list_names()
  if names.has(unfinished_plan)
      and names.all(name => name == unfinished_plan or is_stations(name)) {
    undo_fill(top)  // An earlier run was killed.
  } else if not names.is_empty() {
    fail top.error("", :exists)
  }

  {
    top.create_new(unfinished_plan, replacing: none).add(plan_text)
    top.sync()
    file_trees.save_tree_in_with(top, stations_folder, options, (edit tree) => {
      add_stations(edit tree, floor_plan, "{stations_folder}/")
    })

    top.rename(unfinished_plan, plan_file)
  } catch e {
    undo_fill(top) catch _ {}  // The next run will see to it.
    fail e
  }
}

fn is_stations(name: Str) -> Bool { name == stations_folder or file_trees.is_unfinished(name) }

// The unfinished plan goes last, since it's what shows that the rest may be removed.
fn undo_fill(top: io.Folder) {
  if top.exists(plan_file) { top.rename(plan_file, unfinished_plan) }
  for name in top.list_names() {
    if is_stations(name) { top.remove_tree(name) }
  }

  top.remove(unfinished_plan)
}
