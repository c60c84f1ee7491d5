// runbook FILE
//
// Exits with 0 if every step passed, 1 if one didn't, and 2 if none could be started.
import cli
import io
import sockets
import unix { ProcessControl }
import ./checklist
import ./commands
import ./cursor
import ./follower
import ./logs
import ./runbook
import ./source
import ./waits

// So the claims of checklist.run cover every command.
claim never uses programs except [checklist.run]
claim never uses Exec.spawn except [commands.Commands.start]
claim never uses Exec.signal except [commands.Commands.stop]
claim never uses ProcessControl except [commands.Commands.stop]

// So those of Logs.examine cover every line that's read, and every line that's examined.
claim never uses follower.Follower.look except [logs.Logs.examine]
claim never uses waits.Waits.examine_all except [logs.Logs.examine]

// Nothing else skips lines.
claim never uses follower.Follower.skip_to_end except [logs.Logs.begin_step]
claim never uses cursor.Cursor.advance except [source.Source.accept]

// Runs a checklist. Each step starts a command, and then waits for a line in a log.
data Options {
  file: cli.File,  // the runbook
}

Options is cli.Cli { file as "FILE" }

fn main() -> u8 {
  claim before checklist.run(steps) {
    checklist.run never called and last runbook.parse returned parsed and parsed == steps
  }

  claim (result == 0) == (checklist.run returned true)

  // A runbook that's refused runs no command.
  claim if result == 2 { commands.Commands.start never called }

  options = cli.read<Options>("runbook") catch e { return cli.report(e) }
  text = io.read_text(options.file.path()) catch e { return io.report(2, "runbook: {e}") }
  steps = runbook.parse(text) catch e { return io.report(2, "runbook: {options.file}: {e}") }

  // A signal cancels the step, which then needs long enough to stop its command.
  (exit_code, received) = sockets.until_signal([:int, :term, :hup], commands.stop_grace * 3, () => {
    has_passed = checklist.run(steps) catch e { return io.report(2, "runbook: {e}") }
    if has_passed { 0 } else { 1 }
  })

  if received is some(signal) { Signals.exit_with_signal(signal) }
  exit_code
}
