// One open file that is or was a watched log. Having it open is what follows it through a rename.
import io
import system
import tasks
import ./cursor { Cursor }
import ./lines { are_finished }

// An append changes a file's time a moment before its size, so a rewrite isn't believed at once.
const rewrite_confirmation = 20ms

pub type Source {
  file: io.File,
  pub readonly identity: io.Stat,
  cursor: Cursor,
  // If the file is truncated, these may have the lines that we hadn't read yet. Oldest first.
  copies: List<LogCopy> = [],
  // A copy has been passed, so the truncation ahead is a rotation and the writer carries on.
  was_copied: Bool = false,
  rest: Rest? = none,
  was_rewritten: Bool = false,
}

// The file's time when it stopped growing, and the writes reported while it still had that time.
type Rest { modified: system.FileTime, write_count: Size }

type LogCopy {
  file: io.File,
  identity: io.Stat,
  // The log was written and then copied since we last read it. So the copy can only be ahead of the
  // cursor, and counts even if it has nothing in common with what we've read.
  is_ahead: Bool,
}

// What to do next. Finding this out changes nothing, so the caller may ignore it and ask again.
pub type Reading =
  | appended(List<u8>)   // The file still has what was read, and then these bytes, if any.
  | recovered(List<u8>)  // The file has lost these bytes, and the first copy has them.
  | copy_used_up
  | cut(Cursor)  // The file has changed without being emptied, and this is where to go on.
  | truncated

pub fn Source.from_start(take file: io.File) -> Source {
  Source { identity: file.stat(), cursor: Cursor.at_start(), file }
}

// Skips the lines that the file has, and those in its copies.
pub fn Source.skip_to_end(edit self) {
  // If it's at the end already, the cursor may hold half a line that was copied out of the file.
  is_at_end = @cursor.peek(@file, @file.size()) is some([])
  if not is_at_end { @cursor = Cursor.after_last_line(@file) }
  @copies.clear()
  @was_copied = false
  @rest = none
  @was_rewritten = false
}

pub fn Source.stat(self) -> io.Stat { @file.stat() }

pub fn Source.has_read_all(self, stat: io.Stat) -> Bool { @cursor.offset >= stat.size }

pub fn Source.add_copy(edit self, take file: io.File, is_ahead: Bool) {
  identity = file.stat()
  if @copies.any(known => known.identity.is_same_file(identity)) { return }
  @copies.push(LogCopy { file, identity, is_ahead })
}

// Notices a file that was truncated and given the same bytes again, as by a second `echo up > log`.
// The only sign is a write that changes its time and not its size. `write_count` is how many writes
// had been reported before `stat` was taken.
pub fn Source.check_for_rewrite(edit self, stat: io.Stat, write_count: Size) {
  if stat.size == 0 or stat.size != @cursor.offset {
    @rest = none
    return
  }

  // A write that's reported after it has been read mustn't be blamed for a later change of time.
  rest = @rest else Rest { modified: stat.modified, write_count }
  if stat.modified == rest.modified {
    @rest = Rest { ..rest, write_count }
    return
  }

  if @was_rewritten or write_count == rest.write_count { return }
  _ = tasks.sleep(rewrite_confirmation)
  @was_rewritten = @file.size() == stat.size
}

// For a file that has the log's name again. The writes that were reported meanwhile weren't its
// own.
pub fn Source.forget_rest(edit self) { @rest = none }

// Reads no further than the size in `stat`.
pub fn Source.peek(self, stat: io.Stat) -> Reading {
  // The copies are looked at second, since the file may be copied and truncated just as it's read.
  if not @was_rewritten
      and @cursor.peek(@file, stat.size) is some(bytes)
      and not @must_read_copy() {
    return :appended(bytes)
  }

  first = @copies.first() else return @cut_or_truncated(stat)
  if @cursor.offset == 0 and not first.is_ahead { return :copy_used_up }
  match @cursor.peek(first.file, first.file.size()) {
    some(bytes) => if bytes.is_empty() { :copy_used_up } else { :recovered(bytes) }
    // A copy that's ahead and doesn't fit was made after the truncation.
    none => if first.is_ahead { @cut_or_truncated(stat) } else { :copy_used_up }
  }
}

// At the start of the file, or among the zeros of a hole, there's nothing to compare, so a
// truncation wouldn't show.
fn Source.must_read_copy(self) -> Bool {
  @cursor.is_in_hole and @copies.any(each => each.is_ahead and ends_in_text(each.file))
}

// A copy that's being made may only have got as far as the hole.
fn ends_in_text(file: io.File) -> Bool {
  size = file.size()
  size > 0 and file.read_exact(size - 1, 1) is some([last]) and last != 0
}

fn Source.cut_or_truncated(self, stat: io.Stat) -> Reading {
  if @cursor.after_cut(@file, stat.size) is some(cursor) { :cut(cursor) } else { :truncated }
}

// Acts on what `peek` returned, and returns the lines that this finishes. Every copy that was made
// before that call has to have been added, or its lines could later be read a second time.
pub fn Source.accept(edit self, reading: Reading) -> List<u8> {
  claim are_finished(result)

  // The cursor moves past the bytes just once, and none of its lines is lost.
  claim if reading is :appended(bytes) | :recovered(bytes) {
    Cursor.advance.calls.size == 1 and Cursor.advance(bytes: bytes) returned result
  } else {
    Cursor.advance never called and result.is_empty()
  }

  match reading {
    :appended(bytes) => {
      lines = @cursor.advance(bytes)
      @was_copied = false

      // The file is whole, so the copies are all of what it has now, and the latest has the most.
      // But more zeros don't show that.
      is_whole = bytes.is_empty() or not @cursor.is_in_hole
      if is_whole and @copies.pop() is some(latest) {
        @copies = [LogCopy { ..latest, is_ahead: false }]
      }

      return lines
    }
    :recovered(bytes) => return @cursor.advance(bytes)
    :copy_used_up => {
      _ = @copies.remove(0)
      @was_copied = true
    }
    :cut(cursor) => {
      @cursor = cursor
      @rest = none
      @was_rewritten = false
      @was_copied = false
    }
    :truncated => {
      @cursor.restart(keeps_unfinished_line: @was_copied)
      @was_rewritten = false
      @was_copied = false
    }
  }

  []
}
