// A service writes numbered lines while its log is rotated in every way, and a follower reads
// beside it. What's read has to be just what was written.
import io
import sim
import system { Disks, FakeDisk, FakeLog }
import tasks
import unix { FakeWatch }
import ./follower { Follower }
import ./service { append, rename, truncate }

with Fs, Disk, Disks, FileInfo, FileControl = FakeDisk.new(),
  Watch = FakeWatch.new(),
  Log = FakeLog.new()

type Action =
  | write_line
  | write_half_line
  | reopen  // Until then, the service writes to the file that it has open.
  | rotate
  | rename_and_back
  | copy_and_truncate
  | back_up
  | truncate_once_read

type Turns = Int where 0 <= it <= 12

// How far the follower gets after each file operation.
type Pace = stalled | turns(Turns) | finished

type Service {
  file: io.File,
  pace: Pace = :stalled,
  written: Text = "",
  is_mid_line: Bool = false,
  old_logs: Size = 0,
}

fn Service.pause(self) {
  match @pace {
    :stalled => {}
    :turns(count) => for _ in 0..count { _ = tasks.sleep(0s) }
    :finished => { _ = tasks.sleep(1s) }
  }
}

// Each piece is different, as in a log with timestamps.
fn Service.write(edit self, ends_line: Bool) {
  piece = "<{@written.size}>{if ends_line { "\n" } else { "" }}"
  @file.add(piece)
  @written += piece
  @is_mid_line = not ends_line
  @pause()
}

fn Service.finish_line(edit self) {
  if @is_mid_line { @write(ends_line: true) }
}

// Makes way for a new log.1, as logrotate does.
fn Service.shift_old_logs(edit self) {
  for number in reverse 1..@old_logs + 1 { rename("./log.{number}", "./log.{number + 1}") }
  @old_logs += 1
  @pause()
}

fn Service.copy_log(edit self) {
  @shift_old_logs()
  file = io.open_to_write("log.1", durable: false)
  @pause()
  file.add(io.read("log"))
  file.close()
  @pause()
}

fn Service.act(edit self, action: Action) {
  match action {
    :write_line => @write(ends_line: true)
    :write_half_line => @write(ends_line: false)
    :reopen => {
      @finish_line()
      @file = io.open_to_write("log", durable: false)
    }
    :rotate => {
      @shift_old_logs()
      rename("log", "log.1")
      @pause()
      append("log", "")
    }
    :rename_and_back => {
      rename("log", "away")
      @write(ends_line: true)
      rename("away", "log")
    }
    :copy_and_truncate => {
      @copy_log()
      truncate("log")
    }
    :back_up => @copy_log()
    :truncate_once_read => {
      // With no copy, the lines that haven't been read are gone for any reader.
      @finish_line()
      _ = tasks.sleep(1s)
      truncate("log")
    }
  }

  @pause()
}

fn serve(actions: [(Action, Pace)]) -> Text {
  var writer = Service { file: io.open_to_write("log", durable: false) }
  for (action, pace) in actions {
    writer.pace = pace
    writer.act(action)
  }

  writer.finish_line()
  _ = tasks.sleep(1s)
  writer.written
}

fn check(has_old_lines: Bool, actions: [(Action, Pace)]) {
  sim.set_max_delay(0ms)
  append("log", if has_old_lines { "old\n" } else { "" })
  var reader = Follower.start("log"), seen = List<u8>()
  _ = reader.look()

  (_, written) = tasks.all(
    () => while not tasks.is_canceled() {
      look = reader.look()
      seen.extend(look.lines)
      if look.progress is :idle { tasks.limit_waits(400ms, () => reader.wait()) }
    },
    () => {
      written = serve(actions)
      tasks.cancel_siblings()
      written
    },
  )

  expect seen.utf8_lossy() == written
  expect not Log.lines.any(line => line.starts_with("warn"))
}

test "every line is read once, in order" (has_old_lines: Bool, actions: List<(Action, Pace)>) {
  check(has_old_lines, actions)
}

test "so it is for any two changes in a row, at several paces" {
  pace = each(Pace.stalled, :turns(1), :turns(3), :finished)
  write = each(Action.write_line, :write_half_line)
  actions = [write, each(Action.all), write, each(Action.all), write, :reopen, write]
  check(each(true, false), actions.map(action => (action, pace)))
}

test "a line that's written under another name is found in the copy" {
  check(false, [(:rename_and_back, :stalled), (:copy_and_truncate, :stalled)])
}
