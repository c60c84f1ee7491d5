// One open file that is or was a watched log. Having it open is what follows it through a rename.
import io
import ./cursor { Cursor }

pub type Source { file: io.File, pub readonly identity: io.Stat, cursor: Cursor }

// What to do next. Finding this out changes nothing, so the caller may ignore it and ask again.
pub type Reading =
  | appended(List<u8>)  // The file still has what was read, and then these bytes, if any.
  | truncated

// For a file whose lines are all new.
pub fn Source.from_start(take file: io.File) -> Source {
  Source { identity: file.stat(), cursor: Cursor.at_start(), file }
}

// For a file whose finished lines were written before the watch began.
pub fn Source.from_end(take file: io.File) -> Source {
  Source { identity: file.stat(), cursor: Cursor.after_last_line(file), file }
}

pub fn Source.stat(self) -> io.Stat { @file.stat() }

pub fn Source.has_read_all(self, stat: io.Stat) -> Bool { @cursor.offset >= stat.size }

// Reads no further than the size in `stat`.
pub fn Source.peek(self, stat: io.Stat) -> Reading {
  bytes = @cursor.peek(@file, stat.size) else return :truncated
  :appended(bytes)
}

// Acts on what `peek` returned, and returns the lines that this finishes.
pub fn Source.accept(edit self, reading: Reading) -> List<u8> {
  match reading {
    :appended(bytes) => @cursor.advance(bytes)
    :truncated => {
      @cursor.restart(keeps_unfinished_line: false)
      []
    }
  }
}
