import sim
import system { Disks, FakeDisk, FakeLog }
import unix { FakeWatch }
import ./service { append, copy_and_truncate, rename, truncate }

with Fs, Disk, Disks, FileInfo, FileControl = FakeDisk.new(),
  Watch = FakeWatch.new(),
  Log = FakeLog.new()

fn step(log: Str, expected: Str, is_fresh: Bool = false) -> Step {
  Step { name: "", command: "", log, expected, timeout: 1s, is_fresh }
}

fn logs_of(steps: [Step]) -> Logs {
  sim.set_max_delay(0ms)
  Logs.new(steps)
}

fn Logs.line_for(edit self, index: Size) -> Text? {
  while @examine() is not :idle {}
  (try @match_for(index)).utf8_lossy()
}

test "a step carries on from the previous match, however it spells the log's name" {
  var logs = logs_of([step("a", "up"), step(each("a", "./a", "/here//a"), "up")])
  logs.begin_step(0)
  append("a", "up 1\nup 2\n")
  expect logs.line_for(0) == "up 1"
  logs.begin_step(1)
  expect logs.line_for(1) == "up 2"
}

test "logs with different paths aren't taken for one" {
  names = ["a", "b/a", "ba", ".a", "a.", "A", "../a", "/a", "/there/a"].map(
    log => full_name(log, "/here")
  )
  expect Set.of(names).size == names.size
}

test "a log is followed while another step waits on another log" {
  var logs = logs_of([step("a", "up"), step("b", "up"), step("a", "joined")])
  logs.begin_step(0)
  append("a", "up\n")
  expect logs.line_for(0) == "up"
  logs.begin_step(1)
  rename("a", "a.1")
  append("a", "joined\n")
  expect logs.line_for(1) is none
  io.remove("a")
  logs.begin_step(2)
  expect logs.line_for(2) == "joined"
}

test "a fresh step, like the first on its log, ignores the lines before it" {
  var logs = logs_of([step("a", "up"), step("a", "up", is_fresh: true), step("b", "up")])
  logs.begin_step(0)
  append("a", "up 1\nup 2\n")
  expect logs.line_for(0) == "up 1"
  logs.begin_step(1)
  expect logs.line_for(1) is none
  append("a", "up 3\n")
  append("b", "up 4\n")
  expect logs.line_for(1) == "up 3"
  logs.begin_step(2)
  expect logs.line_for(2) is none
}

// Runs a step that matches "up 1", and then begins a fresh one once `meanwhile` has changed the
// log.
fn fresh_after(meanwhile: fn(edit Logs) fails io.Error) -> Logs {
  var logs = logs_of([step("a", "up"), step("a", "up", is_fresh: true)])
  logs.begin_step(0)
  append("a", "up 1\n")
  expect logs.line_for(0) == "up 1"
  meanwhile(edit logs)
  logs.begin_step(1)
  expect logs.line_for(1) is none
  logs
}

test "a fresh step sees what the service writes to a log that was rotated before it" {
  var logs = fresh_after((edit _) => {
    rename("a", "a.1")
    append("a.1", "up 2\n")
    if each(true, false) { append("a", "up 3\n") }
  })

  append("a.1", "up 4\n")
  expect logs.line_for(1) == "up 4"
}

test "a line doesn't count again for a fresh step when its file gets the log's name back" {
  var logs = fresh_after((edit _) => rename("a", "away"))
  rename("away", "a")
  expect logs.line_for(1) is none
  append("a", "up 2\n")
  expect logs.line_for(1) == "up 2"
}

test "a fresh step ignores what's unread in a copy, or in a log that came and went" {
  var logs = fresh_after((edit _) => {
    append("a", "up 2\n")
    copy_and_truncate("a", "a.1")
    for name in ["a.2", "a.3"] {
      rename("a", "./{name}")
      append("a", "up 3\n")
    }
  })

  truncate("a")
  append("a", "up 4\n")
  expect logs.line_for(1) == "up 4"
}

test "a fresh step sees the whole of a line whose start was copied away before it" {
  var logs = fresh_after((edit earlier) => {
    append("a", "u")
    copy_and_truncate("a", "a.1")
    _ = earlier.line_for(0)
  })

  append("a", "p 2\n")
  expect logs.line_for(1) == "up 2"
}

test "a fresh step fails if its log can no longer be read" {
  expect fresh_after((edit _) => { Fs.denied = ["a"] }) fails io.Error { reason: :denied, .. }
}

test "a log is closed after its last match" {
  append("a", "")
  var logs = logs_of([step("a", "up")])
  logs.begin_step(0)
  append("a", "up\n")
  expect logs.line_for(0) == "up"
  expect Fs.open_count() == 0
}

test "a write to any log ends a wait at once" {
  var logs = logs_of([step("a", "up"), step("b", "up"), step("c", "up")])
  for index in 0..2 { logs.begin_step(index) }
  _ = logs.examine()
  start = Clock.monotonic()
  log = each("a", "b")
  Watch.after(5ms, :written, log)
  logs.wait_for_change(1m)
  expect Clock.monotonic() - start == 5ms
  logs.wait_for_change(1m)
  expect Clock.monotonic() - start == 5ms + poll_interval
}
