// What a service and its log rotation do to files, for the tests.
import file_details
import io
import system
import tasks

pub fn append(path: Path, text: Str) { io.open_to_write(path, durable: false).add(text) }

pub fn truncate(path: Path) { io.open_to_write(path, durable: false).resize(0) }

pub fn rename(from: Path, to: Path) { io.rename(from, to, durable: false) }

pub fn copy_and_truncate(log: Path, to: Path) {
  contents = io.read(log)
  file = io.open_to_write(to, durable: false)
  file.resize(0)
  file.add(contents)
  file.close()
  truncate(log)
}

pub fn touch(path: Path) {
  now = system.FileTime.of(Clock.now())
  file_details.set_times(path, now, now)
}

pub type Action =
  | write_line
  | write_half_line
  | reopen  // Until then, the service writes to the file that it has open.
  | rotate
  | move_away  // There's no log until it's moved back, or the service reopens it.
  | move_back
  | rename_and_back
  | copy_and_truncate
  | back_up
  | truncate_once_read
  | remove_once_read

type Turns = Int where 0 <= it <= 12

// How far the reader gets after each file operation.
pub type Pace = stalled | turns(Turns) | finished

// Writes numbered lines to a log that's being rotated.
pub data Service {
  log: Text,
  reading_time: Duration,  // The reader has caught up after this long.
  pace: Pace = :stalled,
  word: Text = "",  // Goes in each piece that's written. Two halves of a line join their words.
  file: io.File? = none,  // The log is opened, or created, when it's first needed.
  written: Text = "",  // What the reader has to see.
  piece_count: Size = 0,
  old_logs: Size = 0,
  may_move_back: Bool = false,
}

pub fn Service.act(edit self, action: Action) {
  log: Path = "./{@log}"
  away: Path = "./{@log}.away"
  match action {
    :write_line => @write(ends_line: true)
    :write_half_line => @write(ends_line: false)
    :reopen => {
      @finish_line()
      @file = @open_log()
    }
    :rotate => if io.exists(log) {
      @shift_old_logs()
      rename(log, "./{@log}.1")
      @pause()
      append(log, "")
    }
    :move_away => if io.exists(log) {
      // This replaces the last file that was moved there, which the reader has to have opened.
      if io.exists(away) { @let_reader_catch_up() }
      rename(log, away)
      @may_move_back = true
    }
    :move_back => if @may_move_back {
      rename(away, log)
      @may_move_back = false
    }
    :rename_and_back => if io.exists(log) and @file is not none {
      rename(log, "./{@log}.aside")
      @write(ends_line: true)
      rename("./{@log}.aside", log)
    }
    :copy_and_truncate => if io.exists(log) {
      @copy_log()
      truncate(log)
    }
    :back_up => if io.exists(log) { @copy_log() }
    :truncate_once_read => if io.exists(log) {
      // With no copy, the lines that haven't been read are gone for any reader.
      @finish_line()
      @let_reader_catch_up()
      truncate(log)
    }
    :remove_once_read => {
      @let_reader_catch_up()
      io.remove(log, durable: false)
    }
  }

  @pause()
}

// Call this just before the log is first watched. A reader can't know of the files that were
// rotated away by then, so the service is done with those.
pub fn Service.prepare_for_watch(edit self) {
  log: Path = "./{@log}"
  current = io.stat(log)
  if not (@file is some(file) and current is some(stat) and stat.is_same_file(file.stat())) {
    @file = none
  }

  @may_move_back = false
  @written = if current is none { "" } else { io.read_text(log) }
  @forget_finished_lines()
}

pub fn Service.forget_finished_lines(edit self) { @written = @written.split('\n').last() else "" }

pub fn Service.has_line_with(self, text: Str) -> Bool {
  (finished, some(_)) = @written.cut_last('\n') else return false
  finished.contains(text)
}

// Forgets the finished lines up to the first that contains `text`, and returns that one.
pub fn Service.take_line_with(edit self, text: Str) -> Text? {
  while @written.cut('\n') is (line, some(rest)) {
    taken = "{line}"
    @written = "{rest}"
    if taken.contains(text) { return taken }
  }

  none
}

pub fn Service.finish_line(edit self) {
  if not @written.is_empty() and not @written.ends_with("\n") { @write(ends_line: true) }
}

pub fn Service.let_reader_catch_up(self) { _ = tasks.sleep(@reading_time) }

fn Service.pause(self) {
  match @pace {
    :stalled => {}
    :turns(count) => for _ in 0..count { _ = tasks.sleep(0s) }
    :finished => @let_reader_catch_up()
  }
}

fn Service.open_log(edit self) -> io.File {
  @may_move_back = false
  io.open_to_write("./{@log}", durable: false)
}

// Each piece is different, as in a log with timestamps.
fn Service.write(edit self, ends_line: Bool) {
  if @file is none { @file = @open_log() }
  piece = if ends_line { "{@word}<{@piece_count}>\n" } else { "<{@piece_count}>{@word}" }
  if @file is some(file) { file.add(piece) }
  @piece_count += 1
  @written += piece
  @pause()
}

// Makes way for a new log.1, as logrotate does.
fn Service.shift_old_logs(edit self) {
  for number in reverse 1..@old_logs + 1 { rename("./{@log}.{number}", "./{@log}.{number + 1}") }

  @old_logs += 1
  @pause()
}

fn Service.copy_log(edit self) {
  @shift_old_logs()
  file = io.open_to_write("./{@log}.1", durable: false)
  @pause()
  file.add(io.read("./{@log}"))
  file.close()
  @pause()
}
