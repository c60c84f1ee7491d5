// How a step ended, and the line that reports it.
import io
import printf
import ./commands { Status }
import ./runbook { Step }

const max_shown_bytes = 200

pub type Outcome =
  | matched(line: List<u8>, Timing)
  | timed_out
  | command_failed(Status)
  | cannot_start(LogLine)
  | unreadable_log(io.Error)
  | interrupted
  | skipped

// When a step's line was read. One that came before the command may be left over from an earlier
// step.
pub type Timing = before_command | after(Duration)

pub fn Outcome.describe(self, step: Step) -> Text {
  description = match self {
    :matched(line, :before_command) => "ok: {step.name} (before its command): {shown(line)}"
    :matched(line, :after(time)) =>
      "ok: {step.name} ({time.float_seconds().to_fixed(1)}s): {shown(line)}"
    :timed_out =>
      "timed out: {step.name}: no \"{step.expected}\" in {step.log} after {step.timeout}"
    :command_failed(status) => "failed: {step.name}: the command {status}"
    :cannot_start(reason) => "failed: {step.name}: can't start the command: {reason}"
    :unreadable_log(cause) => "failed: {step.name}: can't read {cause.unquoted()}"
    :interrupted => "interrupted: {step.name}"
    :skipped => "skipped: {step.name}"
  }

  // Anyone who can get text into a log could otherwise control the operator's terminal.
  printf.replace_control_chars(description.replace("\t", " "))
}

fn shown(line: [u8]) -> Text {
  trimmed = line.trim()
  if trimmed.size <= max_shown_bytes { return trimmed.utf8_lossy() }
  "{trimmed[..max_shown_bytes].trim_partial_char().utf8_lossy()}..."
}
