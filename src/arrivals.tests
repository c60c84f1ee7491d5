// Which files a log's lines may come from, as seen through a follower.
import file_details
import io
import sim
import system { Disks, FakeDisk, FakeLog }
import tasks
import unix { FakeWatch }
import ./follower { Follower }
import ./service { append, copy_and_truncate, rename, truncate }

with Fs, Disk, Disks, FileInfo, FileControl = FakeDisk.new(),
  Watch = FakeWatch.new(),
  Log = FakeLog.new()

fn follow(log: Path) -> Follower {
  sim.set_max_delay(0ms)
  var follower = Follower.start(log)
  expect new_lines(edit follower) == ""
  follower
}

fn new_lines(edit follower: Follower) -> Text {
  var lines = List<u8>()
  loop {
    look = follower.look()
    lines.extend(look.lines)
    if look.progress is :idle { return lines.utf8_lossy() }
  }
}

table Mark   | text: Str {
  dot        | "."
  dash       | "-"
  underscore | "_"
}

type Month = Int where 1 <= it <= 12

// What a rotation puts after the log's name.
type CopySuffix =
  | old_copy
  | backup
  | numbered(Size)
  | dated(Mark, separator: Mark?, month: Month, precision: Precision)

type Precision = month | day | second

fn CopySuffix.spelling(self) -> Text {
  match self {
    :old_copy => ".old"
    :backup => ".bak"
    :numbered(number) => ".{number}"
    :dated(mark, separator, month, precision) => {
      gap = separator?.text else ""
      rest = match precision {
        :month => ""
        :day => "{gap}07"
        :second => "{gap}07T14:00:59Z"
      }

      "{mark.text}2027{gap}{month.zero_pad(2)}{rest}"
    }
  }
}

// What sets a neighbor's name apart from the log's.
type OtherSuffix =
  | instance(u16, has_dash: Bool)
  | unmarked(Size)
  | version(Mark, u8, u8)
  | address(Mark, u8, u16)
  | compressed(CopySuffix)

fn OtherSuffix.spelling(self) -> Text {
  match self {
    :instance(number, has_dash) => "{if has_dash { "-" } else { "_" }}{number}"
    :unmarked(number) => "{number}"
    :version(mark, major, minor) => "{mark.text}{major}.{minor}"
    :address(mark, host, port_number) => "{mark.text}10.0.0.{host}:{port_number}"
    :compressed(suffix) => "{suffix.spelling()}.gz"
  }
}

test "unread lines are taken from a copy, whichever of a copy's names it has" (suffix: CopySuffix) {
  append("node", each("", "old\n"))
  var follower = follow("node")
  append("node", "ready\n")
  copy_and_truncate("node", "./node{suffix.spelling()}")
  expect new_lines(edit follower) == "ready\n"
}

test "a file with any other name isn't read, even if it starts as the log does" (
  suffix: OtherSuffix,
) {
  start = each("", "old\n")
  append("node", start)
  var follower = follow("node")
  append("node", "starting\n")
  append("./node{suffix.spelling()}", "{start}ready\n")
  is_truncated = each(false, true)
  if is_truncated { truncate("node") }
  expect new_lines(edit follower) == if is_truncated { "" } else { "starting\n" }
}

test "a log that's renamed is followed under any name" (suffix: OtherSuffix) {
  var follower = follow("node")
  append("node", "starting\n")
  rename("node", "./node{suffix.spelling()}")
  append("./node{suffix.spelling()}", "ready\n")
  expect new_lines(edit follower) == "starting\nready\n"
}

test "a name is a copy's only if it has all of a number, or the start of a date" {
  for suffix in [".0", ".1234567", "-123456", "_1234_56", ".1234.567", "-123456.-_:TZ"] {
    expect is_rotated_name("node{suffix}", "node")
  }

  short = ["", ".", "-", "-12345", "-1234-", "-1234-5", "-1234-5-6", "-123-45", "-123.456"]
  misspelled = [".1.2", ".1Z", "-12345-67", "-1234:56", "-1234--56", ":123456", "-123456a", "-old"]
  for suffix in short[..] + misspelled { expect not is_rotated_name("node{suffix}", "node") }
}

// Takes in the reports that have come, as a step does between two looks.
fn wait_for_change(edit follower: Follower) { tasks.limit_waits(20ms, () => follower.wait()) }

test "a link with a copy's name doesn't make a copy of the file that it leads to" {
  append("node", "")
  append("node-2", "ready\n")
  var follower = follow("node")
  append("node", "starting\n")
  file_details.make_symlink("node-2", "node.1")
  expect new_lines(edit follower) == "starting\n"
  expect Log.lines.is_empty()
}

test "a new file isn't the log because a link used to lead to its name" {
  io.make_folders("links")
  link = system.any_path(each("node", "links/node"))
  file_details.make_symlink("/here/a", link)
  var follower = follow(link)
  io.remove(link)
  file_details.make_symlink("/here/b", link)
  append("a", "ready\n")
  append("b", "starting\n")
  wait_for_change(edit follower)
  expect new_lines(edit follower) == "starting\n"
}

test "nor is it when that link has become a loop" {
  file_details.make_symlink("a", "node")
  var follower = follow("node")
  io.remove("node")
  file_details.make_symlink("node", "node")
  append("a", "ready\n")
  expect new_lines(edit follower) == ""
}

test "nor is one that's reached through a link that used to be on the way" {
  io.make_folders("links")
  file_details.make_symlink("/here/a", "links/node")
  var follower = follow("links/node")
  file_details.make_symlink("b", "a")
  wait_for_change(edit follower)
  io.remove("links/node")
  append("b", "ready\n")
  expect new_lines(edit follower) == ""
}

test "a link's target counts if it's reported before a change to a link in its folder" {
  file_details.make_symlink("a", "node")
  var follower = follow("node")
  append("a", "ready\n")
  if each(false, true) { rename("a", "away") }
  io.remove("node")
  file_details.make_symlink("b", "node")
  wait_for_change(edit follower)
  expect new_lines(edit follower) == "ready\n"
}

test "a file isn't the log because it once had the name that a link now leads to" {
  var follower = follow("node")
  append("b", "ready\n")
  rename("b", "away")
  file_details.make_symlink("b", "node")
  append("b", "starting\n")
  expect new_lines(edit follower) == "starting\n"
}

test "a renamed log isn't looked for in a folder that has replaced its own" {
  for folder in ["logs", "next"] { io.make_folders("./{folder}") }
  append("next/away", "ready\n")
  var follower = follow("logs/node")
  append("logs/node", "")
  rename("logs/node", "logs/away")
  wait_for_change(edit follower)
  rename("logs", "previous")
  if each(false, true) {
    rename("next", "logs")
  } else {
    // Its own folder comes back, but what happened there meanwhile wasn't reported.
    rename("next/away", "previous/away")
    rename("previous", "logs")
  }

  expect new_lines(edit follower) == ""
}

table Name | text: Str {
  log      | "node"
  rotated  | "node.1"
  first    | "a"
  second   | "b"
}

fn Name.path(self) -> Path { "logs/{@text}" }

// What may happen in the log's folder, and what the reader does in between.
type Move =
  | write(Name)
  | rename(Name, Name)
  | remove(Name)
  | link(at: Name, target: Name)
  | link_from_outside(target: Name)
  | swap_folder
  | wait
  | look

type Moves = List<Move> where it.size <= 40

// Each line holds the inode of its file. The files are kept open, so that no inode is used twice.
data Witness { files: List<io.File> = [], trusted: Set<Text> = Set(), seen: Text = "" }

fn Witness.play(edit self, move: Move, edit follower: Follower) {
  match move {
    :write(name) => {
      file = io.open_to_write(name.path(), durable: false)
      file.add("{file.stat().inode}\n")
      @files.push(file)
    }
    :rename(from, to) => rename(from.path(), to.path())
    :remove(name) => io.remove(name.path(), durable: false)
    :link(at, target) => {
      file_details.make_symlink(system.any_path(target.text), "logs/new-link")
      rename("logs/new-link", at.path())
    }
    :link_from_outside(target) => {
      file_details.make_symlink(system.any_path("logs/{target.text}"), "new-link")
      rename("new-link", "outside")
    }
    :swap_folder => {
      rename("logs", "aside")
      rename("spare", "logs")
      rename("aside", "spare")
    }
    :wait => wait_for_change(edit follower)
    :look => @seen += follower.look().lines.utf8_lossy()
  }
}

fn Witness.note_names(edit self, log: Path) {
  current = io.stat(log) catch _ { none }
  for file in [current, io.stat_no_follow(Name.rotated.path())] {
    if file is some(stat) { @trusted.add("{stat.inode}") }
  }
}

test "every line that's read is from a file that was the log, or had a copy's name" (
  history: Moves,
  moves: Moves,
) {
  set_time_limit(120s)
  for folder in ["logs", "spare"] { io.make_folders("./{folder}") }
  file_details.make_symlink("logs/node", "outside")
  log = system.any_path(each("logs/node", "outside"))
  var follower = follow(log), witness = Witness {}
  for move in history + [:wait, :look] + moves + [:wait, :look, :look] {
    // A move may not be possible, such as renaming a file that isn't there.
    witness.play(move, edit follower) catch _ {}
    witness.note_names(log)
  }

  for line in witness.seen.lines() { expect witness.trusted.has(line) }
}
