// Matches one log's lines against the steps that wait on it. The steps take turns, so each line is
// examined once, for the first step that hasn't matched yet. A step's line is remembered even if
// the step hasn't begun, which saves keeping all the other lines until it does.
import ./lines { lines_in }

pub type Waits {
  pub readonly expected: List<Text>,
  pub readonly matches: List<List<u8>> = [],  // The line that ended each wait so far.
  pub readonly examined: ProofOnly<List<List<u8>>> = proof_only([]),
}
  claim @matches == ending_lines(@expected, @examined)
  claim @matches.size <= @expected.size
  claim every turn, line in @matches { line.contains(@expected[turn]) }

// The first line that contains the first text, then the first after it that contains the second,
// and so on, as far as the lines go.
pub spec fn ending_lines(texts: [Text], lines: [[u8]]) -> [[u8]] {
  text = texts.first() else return []
  at = lines.find_where(line => line.contains(text)) else return []
  [lines[at]] + ending_lines(texts[1..], lines[at + 1..])
}

proof fn one_more_line(texts: [Text], lines: [[u8]], line: [u8]) {
  spec ended = ending_lines(texts, lines)
  spec is_awaited = ended.size < texts.size and line.contains(texts[ended.size])
  claim ending_lines(texts, lines + [line]) == if is_awaited { ended + [line] } else { ended }

  if texts.first() is some(text) and lines.find_where(each => each.contains(text)) is some(at) {
    one_more_line(texts[1..], lines[at + 1..], line)
  }
}

pub fn Waits.new(take expected: List<Text>) -> Waits {
  claim result.expected == expected and result.matches.is_empty()
  claim result.examined.is_empty()

  Waits { expected }
}

pub fn Waits.is_done(self) -> Bool { @matches.size == @expected.size }

// Examines finished lines, each with its newline.
pub fn Waits.examine_all(edit self, lines: [u8]) {
  // Each line is examined once, in order.
  claim @examined == old @examined + lines_in(lines)
  claim @expected == old @expected
  claim (old @matches).is_prefix_of(@matches)
  claim @matches.size <= (old @matches).size + lines.count(byte => byte == '\n')

  var start = 0
  while lines[start..].find('\n') is some(size) {
    invariant @examined + lines_in(lines[start..]) == old @examined + lines_in(lines)

    @examine(lines[start..start + size])
    start += size + 1
  }
}

fn Waits.examine(edit self, line: [u8]) {
  spec turn = old @matches.size
  spec is_awaited = turn < old @expected.size and line.contains(old @expected[turn])
  claim @matches == if is_awaited { old @matches + [line] } else { old @matches }
  claim @expected == old @expected
  claim @examined == old @examined + [line]

  proof one_more_line(@expected, @examined, line)
  if not @is_done() and line.contains(@expected[@matches.size]) { @matches.push(line) }
  @examined = proof_only(@examined + [line])
}
