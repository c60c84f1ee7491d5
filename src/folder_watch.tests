import sim
import system { Disks, FakeDisk, FakeLog }
import unix { FakeWatch }
import ./service { append, rename }

with Fs, Disk, Disks, FileInfo, FileControl = FakeDisk.new(),
  Watch = FakeWatch.new(),
  Log = FakeLog.new()

fn FolderWatch.created(edit self) -> List<Text> {
  @drain().filter(change => change.kind is :created).map(change => change.name.utf8_lossy())
}

// A real watch hands over queued changes at once, and `drain` relies on that. So the tests here,
// and wherever a log is followed, turn off the delay that each call of a fake would have.

expect split("/a.log") == ("/", "a.log") and split("a.log") == ("./", "a.log")

test "a folder is watched once it exists, and again once it's replaced" {
  sim.set_max_delay(0ms)
  var watch = FolderWatch.new("logs/log")
  watch.refresh()
  expect watch.created().is_empty()
  for name in ["first", "second"] {
    io.make_folders("logs")
    watch.refresh()
    append("logs/{name}", "")
    expect watch.created() == [name]
    rename("logs", "./{name}")
  }

  expect Log.lines.is_empty()
}

test "subfolders aren't watched" {
  sim.set_max_delay(0ms)
  io.make_folders("logs/other")
  var watch = FolderWatch.new("logs/log")
  watch.refresh()
  append("logs/other/log", "")
  expect watch.created().is_empty()
}

test "a folder that can't be watched is reported once" {
  sim.set_max_delay(0ms)
  Fs.max_watches = 0
  var watch = FolderWatch.new("log")
  watch.refresh()
  watch.refresh()
  expect Log.lines.size == 1 and watch.created().is_empty()
}
