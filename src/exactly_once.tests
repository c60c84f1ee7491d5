// A service writes numbered lines while its log is rotated in every way, and a follower reads
// beside it. What's read has to be just what was written.
import sim
import system { Disks, FakeDisk, FakeLog }
import tasks
import unix { FakeWatch }
import ./follower { Follower }
import ./service { Action, Pace, Service }

with Fs, Disk, Disks, FileInfo, FileControl = FakeDisk.new(),
  Watch = FakeWatch.new(),
  Log = FakeLog.new()

// How the log stands when the watch begins.
type Start = missing | empty | whole_line | half_line | line_and_a_half

fn Start.history(self) -> List<Action> {
  match self {
    :missing => []
    :empty => [:reopen]
    :whole_line => [:write_line]
    :half_line => [:write_half_line]
    :line_and_a_half => [:write_line, :write_half_line]
  }
}

// Only 128 files stay open for a log, so it's replaced fewer times than that.
type Actions = List<(Action, Pace)>
  where it.count(((action, _)) => action is :rotate | :move_away | :remove_once_read) < 128

fn read_until_canceled() -> List<u8> {
  var reader = Follower.start("log"), seen = List<u8>()
  while not tasks.is_canceled() {
    look = reader.look()
    seen.extend(look.lines)
    if look.progress is :idle { tasks.limit_waits(400ms, () => reader.wait()) }
  }

  seen
}

// `history` is what happened before the watch began.
fn check(history: [Action], actions: [(Action, Pace)]) {
  sim.set_max_delay(0ms)
  var writer = Service { log: "log", reading_time: 1s }
  for action in history { writer.act(action) }
  writer.prepare_for_watch()

  (_, seen) = tasks.all(() => {
    writer.let_reader_catch_up()
    for (action, pace) in actions {
      writer.pace = pace
      writer.act(action)
    }

    writer.finish_line()
    writer.let_reader_catch_up()
    tasks.cancel_siblings()
  }, read_until_canceled)

  expect seen.utf8_lossy() == writer.written
  expect not Log.lines.any(line => line.starts_with("warn"))
}

test "every line is read once, in order" (start: Start, actions: Actions) {
  check(start.history(), actions)
}

test "so it is whatever happened before the watch" (history: List<Action>, actions: Actions) {
  check(history, actions)
}

fn each_pace() -> Pace { each(Pace.stalled, :turns(1), :turns(3), :finished) }

test "so it is for any two changes in a row, at several paces" {
  set_time_limit(120s)
  pace = each_pace()
  write = each(Action.write_line, :write_half_line)
  actions = [write, each(Action.all), write, each(Action.all), write, :reopen, write]
  check(each(Start.empty, :whole_line).history(), actions.map(action => (action, pace)))
}

test "so it is for the first two changes to a log that's missing or has half a line" {
  set_time_limit(120s)
  pace = each_pace()
  actions = [each(Action.all), each(Action.all), :write_line, :copy_and_truncate, :write_line]
  start = each(Start.missing, :half_line, :line_and_a_half)
  check(start.history(), actions.map(action => (action, pace)))
}

test "a line that's written under another name is found in the copy" {
  check([:reopen], [(:rename_and_back, :stalled), (:copy_and_truncate, :stalled)])
}
