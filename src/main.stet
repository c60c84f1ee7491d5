// runbook FILE
//
// Exits with 0 if every step passed, 1 if one didn't, and 2 if none could be started.
import cli
import io
import sockets
import ./checklist
import ./commands
import ./runbook

// So the claims of checklist.run cover every command.
claim never uses programs except [checklist.run]

// Runs a checklist. Each step starts a command, and then waits for a line in a log.
data Options {
  file: cli.File,  // the runbook
}

Options is cli.Cli { file as "FILE" }

fn main() -> u8 {
  options = cli.read<Options>("runbook") catch e { return cli.report(e) }
  text = io.read_text(options.file.path()) catch e { return io.report(2, "runbook: {e}") }
  steps = runbook.parse(text) catch e { return io.report(2, "runbook: {options.file}: {e}") }

  // A signal cancels the step, which then needs long enough to stop its command.
  (exit_code, received) = sockets.until_signal([:int, :term, :hup], commands.stop_grace * 3, () => {
    has_passed = checklist.run(steps) catch e { return io.report(2, "runbook: {e}") }
    if has_passed { 0 } else { 1 }
  })

  if received is some(signal) { Signals.exit_with_signal(signal) }
  exit_code
}
