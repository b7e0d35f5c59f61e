// Sleeps until something happens in a folder.
import file_watch { TreeWatch }
import io
import tasks

// inotify doesn't report everything, such as a read that would work now, so look this often anyway.
const watching_interval = 1s
const polling_interval = 100ms

pub type FolderWatch { events: TreeWatch? }

// Start this before the first look at the folder, so that nothing can arrive unseen between the
// two.
pub fn FolderWatch.start(folder: Path) -> FolderWatch {
  // Linux usually allows a user only 128 inotify instances, and the folder may have moved. Without
  // a watch this polls, and the caller's own look finds out if something is wrong with the folder.
  events = file_watch.watch_tree(folder, []) catch _ { return FolderWatch { events: none } }
  FolderWatch { events }
}

// Returns after `limit` at the latest, and may return though nothing has changed.
pub fn FolderWatch.wait(edit self, limit: Duration) {
  if edit @events is some(events) {
    // A watch can fail later too, as when there's none left for a new folder in this one.
    _ = tasks.limit_waits(min(limit, watching_interval), () => events.next()) catch _ {
      @events = none
    }
  } else {
    _ = tasks.sleep(min(limit, polling_interval))
  }
}

// Returns false if `patience` runs out first, or the task is canceled.
pub fn FolderWatch.wait_until(
  edit self,
  patience: Duration,
  is_done: fn() -> Bool fails io.Error,
) -> Bool {
  deadline = Clock.monotonic() + patience
  while not tasks.uncanceled(forever, is_done) {
    time_left = deadline - Clock.monotonic()
    if time_left <= 0s or tasks.is_canceled() { return false }
    @wait(time_left)
  }

  true
}
