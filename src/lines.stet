// Holds back the unfinished line at the end of a stream, and passes on the finished ones.

pub type LineBuffer { pub readonly unfinished: List<u8> = [] }
  claim not @unfinished.has('\n')

pub fn LineBuffer.new() -> LineBuffer { LineBuffer {} }

// Returns the lines that `bytes` finishes, each with its newline.
pub fn LineBuffer.add(edit self, bytes: [u8]) -> List<u8> {
  // No byte is lost, repeated or moved.
  claim result + @unfinished == old @unfinished + bytes
  claim are_finished(result)

  last_newline = bytes.find_last('\n') else {
    @unfinished.extend(bytes)
    return []
  }

  var finished = replace(edit @unfinished, copy bytes[last_newline + 1..])
  finished.extend(bytes[..last_newline + 1])
  finished
}

// The finished lines in `bytes`, without their newlines.
pub spec fn lines_in(bytes: [u8]) -> [[u8]] {
  parts = bytes.parts('\n')
  parts[..parts.size - 1]
}

pub spec fn are_finished(lines: [u8]) -> Bool { lines.is_empty() or lines.last() == '\n' }
