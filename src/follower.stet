// Follows a log by its name, and gives each new line once.
import file_details
import io
import logging
import ./arrivals { Arrival, Arrivals }
import ./cursor { chunk_size }
import ./lines { are_finished }
import ./source { Source }

// A service may keep writing to a log that was rotated away, so those files stay open. Beyond this
// many, the one that has been quiet longest is closed, or the descriptors would run out.
const max_open_files = 128

pub type Follower {
  pub readonly path: Path,
  arrivals: Arrivals,
  files: List<LogFile> = [],  // In the order that they had the log's name.
  look_count: Size = 0,
  writes_read: Size = 0,  // The arrivals' `write_count` when the newest file was last caught up.
}

type LogFile {
  source: Source,
  last_active_look: Size,
  last_written_look: Size = 0,
  is_retired: Bool = false,  // It has been read since a newer file took the log's name.
}

pub data Look { lines: List<u8> = [], progress: Progress = :idle }

pub type Progress =
  | behind     // There may be unread lines that were written before the look began.
  | caught_up  // There are none, but the log is active, so look again without waiting.
  | idle

// Skips the lines that the log already has. It needn't exist yet. Its folder is watched from the
// first `look` on.
pub fn Follower.start(path: Path) -> Follower {
  var follower = Follower { path, arrivals: Arrivals.new(path) }
  follower.skip_to_end(path)
  follower
}

// Skips the lines that have been finished so far. Unlike a new follower, this one still has the
// rotated files, which the service may go on writing to, or which may get the log's name back.
// `path` may be another spelling of the log's name.
pub fn Follower.skip_to_end(edit self, path: Path) {
  @path = path
  @arrivals = Arrivals.new(@path)
  @writes_read = 0
  @add_file(file_details.open_regular_file(@path)) catch io.Error { reason: :missing, .. } {}
  for edit file in @files { file.source.skip_to_end() }
}

// Returns the next finished lines, a few chunks at most.
pub fn Follower.look(edit self) -> Look {
  // They're all the lines that its files gave, and half of one is never joined to another file's.
  claim if succeeds {
    are_finished(result.lines) and result.lines == accepted_lines()
  }

  @look_count += 1
  for arrival in take @arrivals.open(@files.last()?.source.identity) {
    Arrival { file, role } = take arrival
    match role {
      :log => @add_file(file)
      :new_copy(write_count) => @add_copy(file, is_ahead: write_count > @writes_read)
      :changed_copy => @add_copy(file, is_ahead: false)
    }
  }

  var look = @read_files()
  if look.progress is not :behind { @close_quiet_files() }
  if @arrivals.is_behind() { look.progress = :behind }
  look
}

spec fn accepted_lines() -> [u8] { Source.accept.calls.flat_map(call => call.result else []) }

// Waits until the log may have changed, or the task is canceled or runs out of time. Not every
// change ends the wait, so give it a time limit.
pub fn Follower.wait(edit self) {
  claim @path == old @path

  @arrivals.wait()
}

// A file that's already being read keeps its position, so a rename there and back repeats nothing.
fn Follower.add_file(edit self, take file: io.File) {
  var source = Source.from_start(file)
  if @position_of(source.identity) is some(at) {
    source = @files.remove(at).source
    source.forget_rest()
  }

  @files.push(LogFile { source, last_active_look: @look_count })
}

fn Follower.position_of(self, file: io.Stat) -> Size? {
  @files.find_where(each => each.source.identity.is_same_file(file))
}

fn Follower.add_copy(edit self, take file: io.File, is_ahead: Bool) {
  if @files.is_empty() or @position_of(file.stat()) is not none { return }
  @files[@files.size - 1].source.add_copy(file, is_ahead)
}

fn Follower.read_files(edit self) -> Look {
  claim if succeeds {
    are_finished(result.lines) and result.lines == accepted_lines()
  }

  write_count = @arrivals.write_count

  // The sizes are taken newest first, and the files are read oldest first. So if a writer moves on
  // to a new file meanwhile, its last lines in the old one still come first.
  var stats = List<io.Stat>()
  for _, file in reverse @files { stats.push(file.source.stat()) }
  stats.reverse()

  var look = Look {}
  for at, stat in stats {
    is_newest = at == stats.size - 1
    if is_newest { @files[at].source.check_for_rewrite(stat, write_count) }
    reading = @files[at].source.peek(stat)

    // A copy that has just been made may have lines that come before this reading.
    if is_newest and @arrivals.is_copy_pending() { return Look { ..look, progress: :behind } }

    if reading is :truncated | :cut(_) {
      if @files[at].is_retired {
        // It's being reused, perhaps for a copy of lines that have been examined.
        @warn("a rotated file was truncated, so it's no longer followed")
        _ = @files.remove(at)
        return Look { ..look, progress: :behind }
      }

      if reading is :truncated {
        logging.info("log was truncated", [("log", "{@path}")])
      } else {
        @warn("log was changed without being emptied, so lines may have been missed")
      }
    }

    edit file = @files[at]
    look.lines.append(file.source.accept(reading))
    :appended(bytes) = reading else return Look { ..look, progress: :behind }

    file.is_retired = not is_newest
    if is_newest and file.source.has_read_all(stat) { @writes_read = write_count }
    if not bytes.is_empty() {
      file.last_active_look = @look_count
      file.last_written_look = @look_count
      look.progress = :caught_up
    }

    if not file.source.has_read_all(stat) or look.lines.size > chunk_size {
      return Look { ..look, progress: :behind }
    }
  }

  // A write that was reported during this look won't end a wait.
  if @arrivals.write_count > write_count { look.progress = :caught_up }
  look
}

fn Follower.close_quiet_files(edit self) {
  while @files.size > max_open_files {
    // A service that never reopens its log has the file that was last written, or else the first.
    in_use = @files.find_min_by(file => -file.last_written_look)
    closable = List.filled_by(@files.size - 1, at => at).filter(at => at != in_use)
    quietest = closable.min_by(at => @files[at].last_active_look)
    _ = @files.remove(quietest else panic("there are rotated files"))
  }
}

fn Follower.warn(self, message: LogLine) { logging.warn(message, [("log", "{@path}")]) }
