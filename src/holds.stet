// How a station tells the others which labels it's receiving. It lists them in a file that it keeps
// an flock on, so a hold ends with its process.
import io
import json { Json }
import ./names { Pallet, StationName }
import ./store { Store, encode, hold_files }

// No other station can receive the labels until this is dropped.
pub type Hold { files: List<io.File> }

data Held { pallets: Set<Pallet> }

Held is Json { is_saved = true }

pub fn Hold.place(store: Store, name: StationName, pallets: Set<Pallet>) -> Hold {
  contents = encode(Held { pallets })
  Hold { files: hold_files(name).map(place => place_locked(store, place, contents)) }
}

// It's a new file each time, which is locked before anyone can see it. So a station that's frozen
// as it tests an earlier one can't get in the way.
fn place_locked(store: Store, place: Str, contents: Str) -> io.File {
  claim before io.Folder.rename(_, _, _) { io.File.lock(shared: false) returned _ }

  draft = "{place.trim_suffix(".json")}.draft"
  store.top.remove(draft, durable: false)
  file = store.top.create_new(draft, replacing: none)
  file.lock(0s)
  file.add(contents)
  store.top.rename(draft, place, durable: false)
  file
}

pub fn Hold.release(self) {
  for file in @files { file.unlock() }
}

// A station's hold, if it has one: which file that is, and its labels.
pub fn held_by(store: Store, name: StationName) -> (io.Stat, Set<Pallet>)? {
  for place in hold_files(name) {
    file = store.top.open(place) catch io.Error { reason: :missing, .. } { continue }
    file.lock(0s, shared: true) catch io.Error { reason: :busy, .. } {
      return (file.stat(), store.decode<Held>(place, file.read_all()).pallets)
    }
  }

  none
}
