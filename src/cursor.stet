// A position in a log file, which can tell whether the file still has what was read from it.
import io
import ./lines { LineBuffer, are_finished }

pub const chunk_size = 1 << 20
const tail_size = 4096

// A file that still starts with this many of the same bytes is taken not to have been emptied. With
// fewer, it may well be a restarted service that has written the same first lines.
const head_size = 4096

pub type Cursor {
  pub readonly offset: Size = 0,
  head: List<u8> = [],  // The first bytes of the file, as far as `offset`.
  // The bytes just before `offset`. A size can't show that a file was truncated if it has grown
  // back since, so each read starts by reading these again.
  tail: List<u8> = [],
  // A writer that doesn't append keeps its offset after a truncation, which leaves a hole of zeros
  // at the start of the file. This is true until the first other byte.
  pub readonly is_in_hole: Bool = true,
  lines: LineBuffer = LineBuffer.new(),
}
  claim @head.size == min(@offset, head_size)
  claim @tail.size <= @offset and @tail.is_empty() == (@offset == 0)

// A file with these contents still has the last bytes that the cursor passed.
spec fn Cursor.fits(self, contents: [u8]) -> Bool {
  @offset <= contents.size and contents[@offset - @tail.size..@offset] == @tail
}

pub fn Cursor.at_start() -> Cursor { Cursor {} }

// Starts after the file's last newline, so that a line that's half written is later seen whole.
pub fn Cursor.after_last_line(file: io.File) -> Cursor {
  claim never uses files except [files.read]
  claim every contents: List<u8> {
    if succeeds and io.holds(file.name, contents) {
      result.fits(contents)
        and are_finished(contents[..result.offset])
        and not contents[result.offset..].has('\n')
    }
  }

  claim if succeeds { result.lines.unfinished.is_empty() }

  var end = file.size()
  while end > 0 {
    invariant every contents: List<u8> {
      if io.holds(file.name, contents) {
        0 <= end <= contents.size and not contents[end..].has('\n')
      }
    }

    start = max(end - chunk_size, 0)

    // If the file has just been truncated, all that's in it is new.
    block = file.read_exact(start, end - start) else break
    if block.find_last('\n') is some(newline) {
      tail = copy block[..newline + 1].last_items(tail_size)
      offset = start + newline + 1
      head = file.read_exact(0, min(offset, head_size)) else break
      return Cursor { offset, head, tail, is_in_hole: false }
    }

    end = start
  }

  Cursor.at_start()
}

// Returns up to a chunk of what follows the cursor in a file of `size` bytes, without moving.
// Returns none if the file doesn't have the bytes that came before the cursor.
pub fn Cursor.peek(self, file: io.File, size: Int) -> List<u8>? {
  claim never uses files except [files.read]
  claim every contents: List<u8> {
    if succeeds and io.holds(file.name, contents) and size <= contents.size {
      if @fits(contents) and size >= @offset {
        result == contents[@offset..min(size, @offset + chunk_size)]
      } else {
        result is none
      }
    }
  }

  if size < @offset { return none }
  window = try file.read_exact(@offset - @tail.size, @tail.size + min(size - @offset, chunk_size))
  copy try window.strip_prefix(@tail)
}

// Returns where to go on in a file of `size` bytes that was cut back or overwritten, which is where
// it first differs from the tail. Returns none if the file may have been emptied.
pub fn Cursor.after_cut(self, file: io.File, size: Int) -> Cursor? {
  // It skips nothing that's unread, and goes back no further than the tail or the file's end.
  claim if succeeds and result is some(next) {
    min(size, @offset - @tail.size) <= next.offset <= @offset
  }

  // Every hole looks the same, so its zeros show nothing.
  if size < head_size or @head.size < head_size or @head.has(0) { return none }
  if file.read_exact(0, head_size) != @head { return none }

  // If a read falls short, the file has just been cut again. Staying put leads to another try.
  end = min(size, @offset)
  start = min(end, @offset - @tail.size)
  now = file.read_exact(start, end - start) else return self
  kept = now.common_prefix(@tail)
  if start + kept.size == @offset { return self }

  // A new line may begin as the one that it replaced did, so it's read from its start.
  var offset = start + kept.size
  if offset < size and kept.find_last('\n') is some(newline) { offset = start + newline + 1 }

  tail_start = max(offset - tail_size, 0)
  tail = file.read_exact(tail_start, offset - tail_start) else return self
  Cursor { offset, head: copy @head.first_items(offset), tail, is_in_hole: false }
}

// Moves past bytes that `peek` returned, and returns the lines that they finish.
pub fn Cursor.advance(edit self, bytes: [u8]) -> List<u8> {
  claim every contents: List<u8> {
    if (old self).fits(contents) and appears_at(contents, bytes, old @offset) { @fits(contents) }
  }

  claim @offset == old @offset + bytes.size
  claim @tail.size == min(old @tail.size + bytes.size, tail_size)

  // Each byte is passed on or held back, apart from the zeros of a hole.
  spec hole_size = if old @is_in_hole {
    bytes.find_where(byte => byte != 0) else bytes.size
  } else {
    0
  }

  claim result + @lines.unfinished == old @lines.unfinished + bytes[hole_size..]
  claim @is_in_hole == (old @is_in_hole and hole_size == bytes.size)
  claim are_finished(result)

  @offset += bytes.size
  @head.extend(bytes.first_items(head_size - @head.size))
  @tail.extend(bytes.last_items(tail_size))
  @tail = copy @tail.last_items(tail_size)
  if not @is_in_hole { return @lines.add(bytes) }

  hole_end = bytes.find_where(byte => byte != 0) else return []
  @is_in_hole = false
  @lines.add(bytes[hole_end..])
}

// Goes back to the start of a truncated file. An unfinished line is dropped, unless the same writer
// is thought to be carrying on with it.
pub fn Cursor.restart(edit self, keeps_unfinished_line: Bool) {
  claim @offset == 0
  claim @lines.unfinished == if keeps_unfinished_line { old @lines.unfinished } else { [] }

  @offset = 0
  @head.clear()
  @tail.clear()
  @is_in_hole = true
  if not keeps_unfinished_line { @lines = LineBuffer.new() }
}
