// Matches one log's lines against the steps that wait on it. The steps take turns, so each line is
// examined once, for the first step that hasn't matched yet. A step's line is remembered even if
// the step hasn't begun, which saves keeping all the other lines until it does.

pub type Waits {
  pub readonly expected: List<Text>,
  pub readonly matches: List<List<u8>> = [],  // The line that ended each wait so far.
}
  claim @matches.size <= @expected.size
  claim every turn, line in @matches { line.contains(@expected[turn]) }

pub fn Waits.new(take expected: List<Text>) -> Waits {
  claim result.expected == expected and result.matches.is_empty()

  Waits { expected }
}

pub fn Waits.is_done(self) -> Bool { @matches.size == @expected.size }

// Examines finished lines, each with its newline.
pub fn Waits.examine_all(edit self, lines: [u8]) {
  claim @expected == old @expected
  claim @matches.size <= (old @matches).size + lines.count(byte => byte == '\n')

  var start = 0
  while lines[start..].find('\n') is some(size) {
    invariant @expected == old @expected

    @examine(lines[start..start + size])
    start += size + 1
  }
}

fn Waits.examine(edit self, line: [u8]) {
  spec turn = old @matches.size
  spec is_awaited = turn < old @expected.size and line.contains(old @expected[turn])
  claim @matches == if is_awaited { old @matches + [line] } else { old @matches }
  claim @expected == old @expected

  if not @is_done() and line.contains(@expected[@matches.size]) { @matches.push(line) }
}
