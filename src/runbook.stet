// Reads the text of a runbook. README.md describes the format.
import system
import time

pub data Step {
  name: Text,
  command: Text,
  log: Text,
  expected: Text,
  timeout: Duration,
  is_fresh: Bool = false,  // The step ignores the lines that were written before it began.
}

// The runbook is the operator's own, and may run any command anyway.
pub fn Step.log_path(self) -> Path { system.any_path(@log) }

pub data Invalid { line_number: Int, problem: Problem }

pub type Problem =
  | unknown_keyword(Text)
  | outside_step(Keyword)
  | needs_value(Keyword)
  | takes_no_value(Keyword)
  | repeated(Keyword)
  | missing(Keyword)
  | bad_timeout
  | has_nul
  | no_steps

pub type Keyword = step | run | watch | expected | timeout | fresh

table spelling(keyword: Keyword) -> Literal {
  :step     => "step"
  :run      => "run"
  :watch    => "watch"
  :expected => "expect"
  :timeout  => "timeout"
  :fresh    => "fresh"
}

Invalid is Shown {
  fn text(self) -> LogLine {
    reason: LogLine = match @problem {
      :unknown_keyword(word) => "unknown keyword {word}"
      :outside_step(keyword) => "`{spelling(keyword)}` comes before the first `step`"
      :needs_value(keyword) => "`{spelling(keyword)}` needs a value"
      :takes_no_value(keyword) => "`{spelling(keyword)}` takes no value"
      :repeated(keyword) => "this step already has `{spelling(keyword)}`"
      :missing(keyword) => "this step has no `{spelling(keyword)}`"
      :bad_timeout => "expected a time above zero, such as 500ms, 30s or 5m"
      :has_nul => "the line has a NUL character"
      :no_steps => "the runbook has no steps"
    }

    "line {@line_number}: {reason}"
  }
}

// A line that isn't blank or a comment.
type Entry { line_number: Int, keyword: Keyword, value: Text }

const blanks = ascii_set(" \t")

pub fn parse(text: Str) -> List<Step> {
  var groups = List<List<Entry>>()
  for index, line in text.trim_prefix("\u{feff}").lines() {
    entry = parse_line(line.trim(), index + 1) else continue
    if entry.keyword is :step { groups.push([]) }
    if groups.is_empty() { fail entry.invalid(:outside_step(entry.keyword)) }

    edit group = groups[groups.size - 1]
    if find(group, entry.keyword) is not none { fail entry.invalid(:repeated(entry.keyword)) }
    group.push(entry)
  }

  if groups.is_empty() { fail Invalid { line_number: 1, problem: :no_steps } }
  groups.map(group => parse_step(group))
}

fn parse_line(line: Str, line_number: Int) -> Entry? {
  if line.is_empty() or line.starts_with("#") { return none }
  if line.has(0) { fail Invalid { line_number, problem: :has_nul } }

  word_end = line.find_in(blanks) else line.size
  word = line[..word_end]
  keyword = Keyword.all.first_where(each => spelling(each) == word)
    else fail Invalid { line_number, problem: :unknown_keyword(word) }

  entry = Entry { line_number, keyword, value: line[word_end..].trim() }
  if keyword is :fresh {
    if not entry.value.is_empty() { fail entry.invalid(:takes_no_value(keyword)) }
  } else if entry.value.is_empty() {
    fail entry.invalid(:needs_value(keyword))
  }

  entry
}

// `entries` begins with the step's own line.
fn parse_step(entries: [Entry]) -> Step {
  Step {
    name: entries[0].value,
    command: required(entries, :run).value,
    log: required(entries, :watch).value,
    expected: required(entries, :expected).value,
    timeout: parse_timeout(required(entries, :timeout)),
    is_fresh: find(entries, :fresh) is not none,
  }
}

fn parse_timeout(entry: Entry) -> Duration {
  timeout = time.parse_duration(entry.value) else fail entry.invalid(:bad_timeout)
  if timeout <= 0s { fail entry.invalid(:bad_timeout) }
  timeout
}

fn find(entries: [Entry], keyword: Keyword) -> read Entry? {
  entries.first_where(entry => entry.keyword == keyword)
}

fn required(entries: [Entry], keyword: Keyword) -> read Entry {
  find(entries, keyword) else fail entries[0].invalid(:missing(keyword))
}

fn Entry.invalid(self, take problem: Problem) -> Invalid {
  Invalid { line_number: @line_number, problem }
}
