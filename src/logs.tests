import sim
import system { Disks, FakeDisk, FakeLog }
import unix { FakeWatch }
import ./service { append, rename }

with Fs, Disk, Disks, FileInfo, FileControl = FakeDisk.new(),
  Watch = FakeWatch.new(),
  Log = FakeLog.new()

fn step(log: Str, expected: Str, is_fresh: Bool = false) -> Step {
  Step { name: "", command: "", log, expected, timeout: 1s, is_fresh }
}

fn logs_of(steps: [Step]) -> Logs {
  sim.set_max_delay(0ms)
  Logs.new(steps)
}

fn Logs.line_for(edit self, index: Size) -> Text? {
  while @examine() is not :idle {}
  (try @match_for(index)).utf8_lossy()
}

test "a step carries on from the previous match, however it spells the log's name" {
  var logs = logs_of([step("a", "up"), step(each("a", "./a", "/here//a"), "up")])
  logs.begin_step(0)
  append("a", "up 1\nup 2\n")
  expect logs.line_for(0) == "up 1"
  logs.begin_step(1)
  expect logs.line_for(1) == "up 2"
}

test "a log is followed while another step waits on another log" {
  var logs = logs_of([step("a", "up"), step("b", "up"), step("a", "joined")])
  logs.begin_step(0)
  append("a", "up\n")
  expect logs.line_for(0) == "up"
  logs.begin_step(1)
  rename("a", "a.1")
  append("a", "joined\n")
  expect logs.line_for(1) is none
  io.remove("a")
  logs.begin_step(2)
  expect logs.line_for(2) == "joined"
}

test "a fresh step, like the first on its log, ignores the lines before it" {
  var logs = logs_of([step("a", "up"), step("a", "up", is_fresh: true), step("b", "up")])
  logs.begin_step(0)
  append("a", "up 1\nup 2\n")
  expect logs.line_for(0) == "up 1"
  logs.begin_step(1)
  expect logs.line_for(1) is none
  append("a", "up 3\n")
  append("b", "up 4\n")
  expect logs.line_for(1) == "up 3"
  logs.begin_step(2)
  expect logs.line_for(2) is none
}

test "a log is closed after its last match" {
  append("a", "")
  var logs = logs_of([step("a", "up")])
  logs.begin_step(0)
  append("a", "up\n")
  expect logs.line_for(0) == "up"
  expect Fs.open_count() == 0
}

test "a write to any log ends a wait at once" {
  var logs = logs_of([step("a", "up"), step("b", "up"), step("c", "up")])
  for index in 0..2 { logs.begin_step(index) }
  _ = logs.examine()
  start = Clock.monotonic()
  log = each("a", "b")
  Watch.after(5ms, :written, log)
  logs.wait_for_change(1m)
  expect Clock.monotonic() - start == 5ms
  logs.wait_for_change(1m)
  expect Clock.monotonic() - start == 5ms + poll_interval
}
