import sim
import system { Disks, FakeDisk }
import unix { FakeWatch }

with Fs, Disk, FileInfo, FileControl, Disks = FakeDisk.new(), Watch = FakeWatch.new()

type Shortage = nothing | instances | watches

fn make_inbox(shortage: Shortage) {
  sim.set_max_delay(0ms)  // The fake disk takes no time, so that times are exact.
  io.make_folders("inbox")
  match shortage {
    :nothing => {}
    :instances => Watch.open.answer_next(:failed(:too_many))
    :watches => Fs.max_watches = 0
  }
}

fn wait_for_letter(patience: Duration) -> Bool {
  var watch = FolderWatch.start("inbox")
  watch.wait_until(patience, () => io.exists("inbox/letter"))
}

test "a file is seen at once by inotify, and within a tenth of a second without it" {
  shortage = each(Shortage.all)
  make_inbox(shortage)
  start = Clock.monotonic()
  (seen_after, _) = tasks.all(
    () => {
      expect wait_for_letter(10s)
      Clock.monotonic() - start
    },
    () => {
      _ = tasks.sleep(1250ms)
      io.save("inbox/letter", "")
    },
  )

  expect seen_after == if shortage == :nothing { 1250ms } else { 1300ms }
}

test "a wait ends on time, with or without inotify" {
  make_inbox(each(Shortage.all))
  start = Clock.monotonic()
  expect not wait_for_letter(1250ms)
  expect Clock.monotonic() - start == 1250ms
}

test "a canceled wait ends at once, with or without inotify" {
  make_inbox(each(Shortage.all))
  start = Clock.monotonic()
  expect not tasks.limit_waits(250ms, () => wait_for_letter(1h))
  expect Clock.monotonic() - start == 250ms
}
