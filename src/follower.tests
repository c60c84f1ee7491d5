import file_details
import sim
import system { Disks, FakeDisk, FakeLog }
import tasks
import unix { FakeWatch }
import ./service { append, copy_and_truncate, rename, touch, truncate }

with Fs, Disk, Disks, FileInfo, FileControl = FakeDisk.new(),
  Watch = FakeWatch.new(),
  Log = FakeLog.new()

fn follow(contents: Str) -> Follower {
  append("log", contents)
  follow_path("log")
}

fn follow_path(path: Path) -> Follower {
  sim.set_max_delay(0ms)
  var follower = Follower.start(path)
  expect follower.new_lines() == ""
  follower
}

fn Follower.new_lines(edit self) -> Text {
  var lines = List<u8>()
  loop {
    look = @look()
    lines.extend(look.lines)
    if look.progress is :idle { return lines.utf8_lossy() }
  }
}

test "a log that doesn't exist yet is read from its start" {
  var follower = follow_path("logs/log")
  io.make_folders("logs")
  append("logs/log", "a\n")
  expect follower.new_lines() == "a\n"
}

test "a log that can't be read is refused at the start" {
  io.make_folders("folder")
  expect Follower.start("folder") fails io.Error { reason: :is_folder, .. }
}

test "a rotated log is finished before the new one, and is still followed afterward" {
  var follower = follow("old\n")
  append("log", "a\n")
  rename("log", "log.1")
  append("log", "c\n")
  append("log.1", "b\n")
  expect follower.new_lines() == "a\nb\nc\n"
  append("log.1", "d\n")
  expect follower.new_lines() == "d\n"
}

test "a long backlog in a rotated log comes before the new one" {
  var follower = follow("")
  backlog = "a line\n".repeat(chunk_size / 3)
  append("log", backlog)
  rename("log", "log.1")
  append("log", "last\n")
  expect follower.new_lines() == "{backlog}last\n"
}

test "a log that's renamed and put back isn't read again" {
  var follower = follow("")
  append("log", "a\n")
  rename("log", "away")
  append("log", "b\n")
  expect follower.new_lines() == "a\nb\n"
  rename("away", "log")
  append("log", "c\n")
  expect follower.new_lines() == "c\n"
}

test "each file finishes its own lines" {
  var follower = follow("rea")
  rename("log", "log.1")
  append("log", "dy\n")
  expect follower.new_lines() == "dy\n"
  append("log.1", "lly\n")
  expect follower.new_lines() == "really\n"
}

test "a truncated log is read from its start, without its unfinished line" {
  var follower = follow("old\nready")
  truncate("log")
  append("log", "a much longer line\n")
  expect follower.new_lines() == "a much longer line\n"
}

test "a rotated file that's overwritten with a copy of the log isn't read again" {
  var follower = follow("old\n")
  rename("log", "log.1")
  append("log", "a\n")
  expect follower.new_lines() == "a\n"
  truncate("log.1")
  append("log.1", "a\n")
  expect follower.new_lines() == ""
}

test "a new log is read once it becomes readable" {
  var follower = follow("")
  rename("log", "log.1")
  append("log", "a\n")
  Fs.denied = ["log"]
  expect follower.new_lines() == ""
  Fs.denied = []
  expect follower.new_lines() == "a\n"
}

test "quiet rotated files are closed, and one that's in use isn't" {
  var follower = follow("")
  for number in 0..max_open_files + 10 {
    rename("log", "./log.{number}")
    append("log", "")
    append("log.0", "a\n")
    expect follower.new_lines() == "a\n"
  }

  expect Fs.open_count() == max_open_files
}

test "nor is that of a quiet service that never reopens its log" {
  var follower = follow(each("", "old\n"))
  written_after = each(none, 0, 3)
  for number in 0..max_open_files + 10 {
    if written_after == number {
      append("log", "a\n")
      expect follower.new_lines() == "a\n"
    }

    rename("log", "./log.{number}")
    append("log", "")
    expect follower.new_lines() == ""
  }

  append("./log.{written_after else 0}", "b\n")
  expect follower.new_lines() == "b\n"
}

test "a log that came and went between two looks is found under its latest name" {
  var follower = follow("old\n")
  for line in ["a\n", "b\n", "c\n"] {
    if io.exists("log.2") { rename("log.2", "log.3") }
    if io.exists("log.1") { rename("log.1", "log.2") }
    rename("log", "log.1")
    append("log", line)
  }

  rename("log", "another name")
  expect follower.new_lines() == "a\nb\nc\n"
  expect Log.lines.is_empty()
}

test "a backlog of rotations may be longer than the limit on open files" {
  var follower = follow(""), written = ""
  for number in 0..max_open_files * 2 {
    rename("log", "./log.{number}")
    append("log", "{number}\n")
    written += "{number}\n"
  }

  expect follower.new_lines() == written
}

test "a log that's gone before it can be opened is reported, and the next is read" {
  io.make_folders("archive")
  var follower = follow("")
  rename("log", "log.1")
  append("log", "lost\n")
  if each(true, false) { io.remove("log") } else { rename("log", "archive/log") }
  append("log", "a\n")
  lines = follower.new_lines()
  _ = tasks.sleep(1s)
  expect lines + follower.new_lines() == "a\n"
  expect Log.lines.size == 1 and Log.lines[0].starts_with("warn: lines may have been missed")
}

test "lost events are reported, and the log is still followed" {
  var follower = follow("")
  Watch.read.answer_next(:ok([unix.Change { id: -1, kind: :events_lost }]))
  rename("log", "log.1")
  append("log", "a\n")
  expect follower.new_lines() == "a\n"
  expect Log.lines.any(line => line.starts_with("warn: lines may have been missed"))
}

test "a write to the log ends a wait, and one to another file doesn't" {
  append("other", "")
  var follower = follow("")
  start = Clock.monotonic()
  Watch.after(1s, :written, "other")
  Watch.after(2s, :written, "log")
  tasks.limit_waits(1m, () => follower.wait())
  expect Clock.monotonic() - start == 2s
}

test "the lines that a truncation took are read from its copy" {
  var follower = follow(each("", "old\n"))
  append("log", "a\n")
  copy_and_truncate("log", "log.1")
  append("log", "b\nc")
  copy_and_truncate("log", "log-20270107")
  append("log", "ut\n")
  expect follower.new_lines() == "a\nb\ncut\n"
}

test "so they are if the copy's name has a word, and no number" {
  var follower = follow("old\n")
  append("log", "ready\n")
  copy_and_truncate("log", "./{each("log.old", "log.bak")}")
  expect follower.new_lines() == "ready\n"
}

test "a copy of what has been read repeats nothing" {
  var follower = follow("old\n")
  append("log", "a\n")
  expect follower.new_lines() == "a\n"
  append("log.1", each("old\n", "old\na\n"))
  expect follower.new_lines() == ""
  truncate("log")
  append("log", "b\n")
  expect follower.new_lines() == "b\n"
}

test "a copy may overwrite the previous one" {
  append("log.1", "older\n")
  var follower = follow("old\n")
  append("log", "a\n")
  copy_and_truncate("log", "log.1")
  expect follower.new_lines() == "a\n"
}

test "a backup without a truncation repeats nothing" {
  old_lines = each("", "old\n")
  var follower = follow(old_lines)
  append("log", "a\n")
  append("log.bak", "{old_lines}a\n")
  append("log", "b\n")
  expect follower.new_lines() == "a\nb\n"
}

test "other files in the folder aren't taken for copies" {
  append("log.1", "stale\n")
  var follower = follow("")
  append("log.2", "restored from an archive\n")
  append("log", "a\n")
  for name in ["log.1", "log.1.gz", "log2", "log.err", "other.1"] { append("./{name}", "no\n") }
  expect follower.new_lines() == "a\n"
}

test "nor is another service's log that's created just as an empty log is first written" {
  var follower = follow("")
  append("log", "starting\n")
  append("./{each("log-2", "log_6380", "log-10.0.0.12")}", "ready\n")
  expect follower.new_lines() == "starting\n"
}

test "a log that's rewritten with the same bytes is read again" {
  var follower = follow("up\n")
  for has_copy in [false, true, false] {
    _ = tasks.sleep(1s)
    if has_copy { copy_and_truncate("log", "log.1") } else { truncate("log") }
    append("log", "up\n")
    expect follower.new_lines() == "up\n"
  }
}

test "a log that's only touched isn't read again" {
  var follower = follow("up\n")
  _ = tasks.sleep(1s)
  touch("log")
  expect follower.new_lines() == ""
}

test "nor is one that's touched after a write that was reported late" {
  var follower = follow("")
  append("log", "up\n")
  expect follower.new_lines() == "up\n"
  Watch.after(0s, :written, "log")
  expect follower.new_lines() == ""
  _ = tasks.sleep(1s)
  touch("log")
  expect follower.new_lines() == ""
}

test "an append that's caught halfway isn't taken for a rewrite" {
  var follower = follow("up\n")
  _ = tasks.sleep(1s)
  touch("log")
  Watch.after(0s, :written, "log")
  (lines, _) = tasks.all(
    () => follower.new_lines(),
    () => {
      _ = tasks.sleep(5ms)
      append("log", "a\n")
    },
  )

  expect lines == "a\n"
}

test "a log that grew while it was away isn't taken for a rewrite when it's back" {
  var follower = follow("up\n")
  _ = tasks.sleep(1s)
  rename("log", "away")
  append("away", "a\n")
  append("log", "b\n")
  expect follower.new_lines() == "a\nb\n"
  rename("away", "log")
  expect follower.new_lines() == ""
}

test "a link's target is followed through its rotations, and so is the link when it's changed" {
  io.make_folders("real")
  append("real/a", "old\n")
  file_details.make_symlink("real/a", "log")
  var follower = follow_path("log")
  for number in 1..=2 {
    rename("real/a", "real/a.{number}")
    append("real/a", "{number}\n")
  }

  expect follower.new_lines() == "1\n2\n"
  append("b", "3\n")
  file_details.make_symlink("b", "next")
  rename("next", "log")
  expect follower.new_lines() == "3\n"
}

test "a copy that can't be read is reported, and the log is still followed" {
  var follower = follow("old\n")
  append("log", "lost\n")
  copy_and_truncate("log", "log.1")
  Fs.denied = ["log.1"]
  append("log", "a\n")
  expect follower.new_lines() == "a\n"
  expect Log.lines[0].contains("couldn't open a copy of the log")
}

test "a line is found behind many empty logs" {
  var follower = follow("")
  for number in 0..100 {
    rename("log", "./log.{number}")
    append("log", "")
  }

  append("log", "a\n")
  expect follower.new_lines() == "a\n"
}

test "a rotated file isn't closed while it waits to be read" {
  var follower = follow(""), written = "{"x".repeat(8 * chunk_size)}\n"
  append("log", written)
  for number in 0..max_open_files + 10 {
    rename("log", "./log.{number}")
    append("log", "{number}\n")
    written += "{number}\n"
  }

  expect follower.new_lines() == written
}

test "a stray file with a copy's name isn't read when a real copy is" {
  var follower = follow("")
  append("log.2", "restored from an archive\n")
  append("log", "a\n")
  copy_and_truncate("log", "log.1")
  expect follower.new_lines() == "a\n"
}

// Rotates the log, and returns the lines that are then read. `change` breaks in on that reading,
// at each point where it could.
fn read_interrupted(change: concurrent fn() fails io.Error) -> Text {
  var follower = follow("")
  rename("log", "log.1")
  append("log", "a\n")
  turns = each(0..30)
  (lines, _) = tasks.all(
    () => follower.new_lines(),
    () => {
      for _ in 0..turns { _ = tasks.sleep(0s) }
      change()
    },
  )

  lines + follower.new_lines()
}

test "a log that's rotated just as it's opened isn't mistaken for the next" {
  lines = read_interrupted(() => {
    rename("log", "log.2")
    append("log", "b\n")
  })

  expect lines == "a\nb\n"
}

test "nor is one that's rotated between the last report and the opening" {
  var follower = follow("")
  rename("log", "log.1")
  append("log", "a\n")
  follower.wait()

  // The next read finds nothing, as if this rotation came just after it.
  rename("log", "log.2")
  append("log", "b\n")
  Watch.read.answer_next(:timed_out)
  expect follower.new_lines() == "a\nb\n"
}

test "a log that's removed just after it's opened is still read" {
  lines = read_interrupted(() => {
    if Fs.open_count() == 2 { io.remove("log", durable: false) }
  })

  expect lines == "a\n"
}

test "each log that's replaced before it can be opened is reported" {
  var follower = follow("")
  for number in 1..=2 {
    rename("log", "./log.{number}")
    append("log", "lost\n")
    append("next", "a\n")
    rename("next", "log")
    expect follower.new_lines() == "a\n"
    expect Log.lines.count(line => line.starts_with("warn: lines may have been missed")) == number
  }
}

test "once events are lost, the name that a log last had isn't trusted" {
  var follower = follow("")
  rename("log", "log.1")
  append("log", "")
  rename("log", "away")
  Fs.denied = ["away"]
  expect follower.new_lines() == ""

  Fs.denied = []
  Watch.read.answer_next(:ok([unix.Change { id: -1, kind: :events_lost }]))
  Fs.files["away"] = copy "another service's line\n".bytes
  expect follower.new_lines() == ""
}

test "a link in another folder is followed through quick rotations" {
  for folder in ["links", "real"] { io.make_folders("./{folder}") }
  append("real/a", "")
  target = each("../real/a", "{io.real_path(".")}/real/a")
  file_details.make_symlink(system.any_path(target), "links/log")
  var follower = follow_path("links/log")
  for number in 1..=2 {
    rename("real/a", "real/a.{number}")
    append("real/a", "{number}\n")
  }

  expect follower.new_lines() == "1\n2\n"
}

test "a link to another folder that's made during a wait is followed at once" {
  for folder in ["links", "real"] { io.make_folders("./{folder}") }
  var follower = follow_path("links/log")
  append("real/a", "a\n")
  file_details.make_symlink(system.any_path(each("../real/a", "/here/real/a")), "links/log")
  follower.wait()
  expect follower.new_lines() == "a\n"
  expect Log.lines.is_empty()
}

test "skipping to the end drops the copies that were being read" {
  var follower = follow("")
  for number in 1..=2 {
    append("log", "{number}\n")
    copy_and_truncate("log", "./log.{number}")
  }

  expect follower.look().lines == "1\n"
  follower.skip_to_end("log")
  expect follower.new_lines() == ""

  // The next copy still counts.
  append("log", "3\n")
  copy_and_truncate("log", "log.3")
  expect follower.new_lines() == "3\n"
}

test "skipping to the end also skips a rewrite with the same bytes" {
  var follower = follow("")
  append("log", "up\n")
  expect follower.new_lines() == "up\n"
  _ = tasks.sleep(1s)
  truncate("log")
  append("log", "up\n")
  follower.skip_to_end("log")
  expect follower.new_lines() == ""
}

// Over 4 KB of lines, of which the first would end a wait.
fn long_log() -> Text { List.filled_by(1000, number => "ready {number}\n").join("") }

test "a long rotated file isn't read again when the log is copied over it" {
  start = long_log()
  var follower = follow("{start}{each("old\n", "server stopped\nold\n", start)}")
  rename("log", "log.1")
  append("log", "{start}server ready\n")
  expect follower.new_lines() == "{start}server ready\n"

  // The file is never seen empty, and its first 4 KB stay the same, so this looks like a cut.
  truncate("log.1")
  append("log.1", "{start}server ready\n")
  expect follower.new_lines() == ""
  append("log.1", "later\n")
  expect follower.new_lines() == ""
  expect Log.lines.size == 1 and Log.lines[0].contains("no longer followed")
}

test "a long log that's only truncated partway isn't read again" {
  var follower = follow(long_log())
  io.open_to_write("log").resize(each(4096, 5000, long_log().size - 1))
  expect follower.new_lines() == ""
  append("log", "a\n")
  expect follower.new_lines() == "a\n"
}

test "nor is one whose last line is overwritten by a service that doesn't append" {
  var follower = follow("{long_log()}marker\n")
  io.open_to_write("log").write_at(long_log().size, "the service's line\n")
  expect follower.new_lines() == "the service's line\n"
}

type CutSize = Int where 1 <= it <= 6000
type CutLines = Int where 1 <= it <= 100

// What may happen to a long log without emptying it.
type Edit =
  | write_line
  | write_half_line
  | cut(CutSize)
  | cut_lines_and_write(CutLines)  // The reader doesn't get a turn between the two.
  | set_time                       // As by `touch -m`, which is reported as a write.
  | back_up

// The size of the log without its last `count` lines, or fewer if under 4 KB would be left.
fn size_without_lines(count: Int) -> Int {
  contents = io.read("log")
  var size = contents.size
  for _ in 0..count {
    newline = contents[..size - 1].find_last('\n') else break
    if newline < 4096 or newline < contents.size - 4000 { break }
    size = newline + 1
  }

  size
}

test "however a long log is changed in place, just its new lines are read" (edits: List<Edit>) {
  var follower = follow(long_log()), half_line = ""
  for number, change in edits {
    _ = tasks.sleep(1s)
    file = io.open_to_write("log", durable: false)
    size = match change {
      :cut(bytes) => max(file.size() - bytes, 4096)
      :cut_lines_and_write(count) => size_without_lines(count)
      else => file.size()
    }

    removed = io.read_text("log").last_bytes(file.size() - size)
    if not removed.is_empty() { file.resize(size) }

    var expected = ""
    match change {
      :write_line | :cut_lines_and_write(_) => {
        line = "<{number}>\n"
        file.add(line)

        // A cut whose bytes are put straight back leaves the same file as an append does.
        expected = if line.strip_prefix(removed) is some(rest) { half_line + rest } else { line }
        half_line = ""
      }
      :write_half_line => {
        file.add("[{number}]")
        half_line += "[{number}]"
      }
      :set_time => {
        touch("log")
        Watch.after(0s, :written, "log")
      }
      :back_up => append("./log.{number}", io.read_text("log"))
      :cut(_) => if not removed.is_empty() { half_line = "" }
    }

    expect follower.new_lines() == expected
  }
}

test "a long log that's cut far back and written at once repeats nothing, and has a warning" {
  var follower = follow(long_log())
  io.open_to_write("log").resize(4096)
  append("log", "lost\n")
  expect follower.new_lines() == ""
  expect Log.lines.size == 1 and Log.lines[0].contains("lines may have been missed")
}

test "the lines that a cut took are read from its copy" {
  var follower = follow(long_log())
  append("log", "a\n")
  append("log.1", io.read_text("log"))
  io.open_to_write("log").resize(5000)
  expect follower.new_lines() == "a\n"
}

test "a long log that's emptied is read from its start, if its first 4 KB differ at all" {
  var follower = follow(long_log())
  refill = "{long_log()[..each(0, 1, 4095)]}!\n{long_log()}"
  truncate("log")
  append("log", refill)
  expect follower.new_lines() == refill
}

test "so is one that has a hole each time" {
  var follower = follow("")
  for size in [6000, 5000] {
    truncate("log")
    io.open_to_write("log").write_at(size, "a\n")
    expect follower.new_lines() == "a\n"
  }
}

test "a log that grew long while it was watched isn't read again after a cut" {
  var follower = follow(each("", "old\n"))
  append("log", long_log())
  expect follower.new_lines() == long_log()
  io.open_to_write("log").resize(5000)
  expect follower.new_lines() == ""
}

test "a cut that comes just after the log's size was taken repeats nothing" {
  append("log", long_log())
  var source = Source.from_start(io.open("log"))
  source.skip_to_end()
  stat = source.stat()
  io.open_to_write("log").resize(7000)
  for each_stat in [stat, source.stat(), source.stat()] {
    expect source.accept(source.peek(each_stat)).is_empty()
  }
}

type ShortEdit = write_line | rewrite | touch | rename_and_back

test "a short log is only read again when it's rewritten, however late its writes are reported" (
  edits: List<(ShortEdit, Bool)>,
) {
  var follower = follow("old\n")
  for number, (change, is_reported_late) in edits.first_items(500) {
    _ = tasks.sleep(1s)
    var expected = ""
    match change {
      :write_line => expected = "<{number}>\n"
      :rewrite => {
        expected = io.read_text("log")
        truncate("log")
      }
      :touch => touch("log")
      :rename_and_back => {
        rename("log", "away")
        rename("away", "log")
      }
    }

    if not expected.is_empty() { append("log", expected) }
    expect follower.new_lines() == expected
    if is_reported_late and not expected.is_empty() {
      Watch.after(0s, :written, "log")
      expect follower.new_lines() == ""
    }
  }
}

test "a line behind a long hole is found in the copy" {
  var follower = follow("")
  hole = 2 * chunk_size
  io.open_to_write("log").write_at(hole, "a\n")
  if each(false, true) { expect follower.look().lines.is_empty() }
  copy_and_truncate("log", "log.1")
  io.open_to_write("log").write_at(hole + 2, "b\n")
  expect follower.new_lines() == "a\nb\n"
}

// What a service that doesn't append, its rotation and the reader each do in one go.
type Move = write_line | copy_some | rotate | back_up | look
type Moves = List<Move> where it.size <= 16

// A service that keeps its offset, so that each truncation leaves a longer hole.
data HoleWriter { offset: Size, written: Text = "", copy_count: Size = 0 }

fn HoleWriter.play(edit self, move: Move, edit follower: Follower, edit seen: List<u8>) {
  match move {
    :write_line => {
      line = "<{@offset}>\n"
      io.open_to_write("log", durable: false).write_at(@offset, line)
      @offset += line.size
      @written += line
    }
    :copy_some | :rotate | :back_up => {
      // A copy that's begun on an empty log can't be told from another service's new log.
      contents = io.read("log")
      if move is :copy_some and contents.is_empty() { return }

      file = io.open_to_write("./log.{@copy_count}", durable: false)
      end = if move is :copy_some { (file.size() + contents.size) / 2 } else { contents.size }
      file.add(contents[file.size()..end])
      if move is not :copy_some { @copy_count += 1 }
      if move is :rotate { truncate("log") }
    }
    :look => seen.extend(follower.look().lines)
  }
}

test "each line of a service that keeps its offset is read once, however long the hole" (
  moves: Moves,
  is_long: Bool,
) {
  set_time_limit(120s)
  var follower = follow(""), seen = List<u8>()
  var writer = HoleWriter { offset: if is_long { chunk_size + 10 } else { 100 } }
  for move in moves { writer.play(move, edit follower, edit seen) }
  expect seen.utf8_lossy() + follower.new_lines() == writer.written
}
