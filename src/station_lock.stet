// Lets only one process at a time act as a station.
//
// An flock stays with what was locked, so a copy that takes its place isn't locked. A station has
// two: on a file outside its folder, and on the folder, which is all that earlier versions lock.
// Whichever is replaced, the other keeps a second process out. The kernel releases them however the
// process ends, so they're never left stale.
import error
import io
import ./names { StationName }
import ./store { Store, lock_file, locks_folder, station_folder }

// The wait is for `is_running`, which holds each lock for a moment.
const lock_patience = 2s

pub type StationLock { name: StationName, file: io.File?, folder: LockedFolder }

type LockedFolder { lock: io.Lock, stat: io.Stat }

// This changes nothing in the store, so a station that has never run has no file to lock yet.
pub fn StationLock.acquire(store: Store, name: StationName) -> StationLock {
  // The file comes first. A process that waits for it mustn't keep the folder from one that has it.
  file = open_lock_file(store, name)
  if file is some(found) { lock_alone(name, () => found.lock(lock_patience)) }
  StationLock { name, file, folder: LockedFolder.acquire(store, name) }
}

// Call this before the station changes anything.
pub fn StationLock.add_file(edit self, store: Store) {
  if @file is not none { return }
  store.top.make_folders(locks_folder, durable: false)
  file = store.top.open_to_write(lock_file(@name), durable: false)
  lock_alone(@name, () => file.lock(lock_patience))
  @file = file
  if not @has_folder(store) { fail @replaced(store, station_folder(@name)) }
}

// Returns true if the station's folder has been replaced, and it has now locked the new one. Fails
// if another process may have acted as the station.
pub fn StationLock.renew(edit self, store: Store) -> Bool {
  is_folder_new = not @has_folder(store)
  if is_folder_new {
    @check_file(store)
    @folder = LockedFolder.acquire(store, @name)
  }

  @check_file(store)
  is_folder_new
}

fn StationLock.has_folder(self, store: Store) -> Bool {
  is_at(store, station_folder(@name), @folder.stat)
}

fn StationLock.check_file(self, store: Store) {
  if not (@file is some(file) and is_at(store, lock_file(@name), file.stat())) {
    fail @replaced(store, lock_file(@name))
  }
}

fn StationLock.replaced(self, store: Store, place: Str) -> error.Error {
  error.other(
    "station {@name} has lost its lock: {store.top.name_of(place)} was removed or replaced"
  )
}

fn LockedFolder.acquire(store: Store, name: StationName) -> LockedFolder {
  folder = store.top.subfolder(station_folder(name))
  stat = folder.stat() else fail folder.error("", :missing)
  LockedFolder { lock: lock_alone(name, () => folder.lock(lock_patience)), stat }
}

fn lock_alone<T: Owned>(name: StationName, lock: fn() -> T fails io.Error) -> T {
  lock() catch io.Error { reason: :busy, .. } {
    fail error.other("station {name} is already running")
  }
}

fn is_at(store: Store, place: Str, locked: io.Stat) -> Bool {
  store.top.stat(place) is some(found) and found.is_same_file(locked)
}

fn open_lock_file(store: Store, name: StationName) -> io.File? {
  store.top.open(lock_file(name)) catch io.Error { reason: :missing, .. } { return none }
}

pub fn is_running(store: Store, name: StationName) -> Bool {
  {
    if open_lock_file(store, name) is some(file) { file.lock(0s, shared: true) }
    _lock = store.top.subfolder(station_folder(name)).lock(0s, shared: true)
  } catch io.Error { reason: :busy, .. } {
    return true
  }

  false
}
