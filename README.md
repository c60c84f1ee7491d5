# runbook
Runs a checklist from a text file. Each step starts a command, and then waits for a line in a log. It keeps reading while the log is rotated, truncated or renamed. If a step times out, the rest are skipped. It's for Linux.

Build it with `stet build`, which writes tmp/main, or `stet release -o out/runbook`. Then save this as demo.txt:

    # A stand-in for a node that rotates its log as it starts.
    step Restart the node
      run echo starting >> node.log; mv node.log node.log.1; sleep 1; echo node is ready >> node.log
      watch node.log
      expect is ready
      timeout 30s

    step Catch up
      run echo replica is behind >> node.log
      watch node.log
      expect replica caught up
      timeout 2s

    step Put it back in service
      run echo serving >> node.log
      watch node.log
      expect serving
      timeout 1m

`tmp/main demo.txt` prints a result for each step:

    [1/3] ok: Restart the node (1.0s): node is ready
    [2/3] timed out: Catch up: no "replica caught up" in node.log after 2s
    [3/3] skipped: Put it back in service

Standard error has the commands' own output, and a log of each start, match, timeout and exit status. The exit code is 0 if every step passed, 1 if one didn't, and 2 if the runbook is unreadable or has a mistake, in which case nothing is run.

## Steps
| Line | Meaning |
|-|-|
| `step NAME` | Begins a step. It needs each of the next four lines, in any order. |
| `run COMMAND` | A line for `sh`. It has no input and no terminal, so it can't ask for a password. |
| `watch FILE` | The log, which needn't exist yet. A relative path starts from the working folder. |
| `expect TEXT` | Plain text to find in a line. Case matters, and `ready` is also found in "already". |
| `timeout TIME` | How long to wait, such as `500ms`, `30s` or `1m30s`. |
| `fresh` | Optional. Ignores the lines that were written before this step. |

A value is the rest of its line, without the spaces around it. Blank lines, and those that begin with `#`, are ignored.

**Which lines count.** A log is watched from just before the command of the first step that names it. A later step on that log carries on from the line after the previous match, even if that was written before the step began. Use `fresh` where a leftover line could be mistaken for a new one, as when you restart a service twice.

**Commands.** A step also fails if its command fails before the line comes, or within a second after. Add `|| true` to leave it to the wait. A command that's still running after that second is left running, even when the checklist ends, so it may be the service itself. Only the command of a step that fails or is interrupted gets SIGTERM, and SIGKILL 5 s later.

## Rotation
- **Renamed or removed.** The old file is still read, since the service may not have reopened its log yet. Each file that then takes the name is read from its start, even if it's been renamed again by then.
- **Copied and truncated.** Unread lines are taken from the copy, if that's a new file in the same folder with a name like node.log.1, node.log-20270107, node.log.old or node.log.bak. A copy over an existing file is only used if it continues what was last read.
- **Truncated.** The log is read again from its start.

Changes are read as soon as they're reported, but Linux doesn't make a writer wait for a reader, or say that a change was a truncation. So these cases are out of reach:
- A line is missed if it's destroyed before it can be read, by a truncation with no usable copy, or because a new log is removed or leaves the folder before it's opened. The second is logged as a warning.
- If a log is truncated and refilled with the same bytes *and more* before it's next read, only the extra lines are seen. The same bytes alone, as from a second `echo ready > node.log`, are seen as new. `touch -m` looks just like that, and so makes the log be read again. A plain `touch` doesn't.

## What's proved
- A step's command starts only after the previous step's wait has matched, and none starts once a wait has timed out. No command starts twice, and success is reported only if every wait matched.
- Splitting the bytes that were read into lines loses and repeats nothing, and holds back a line until its newline.
- A log's waits take turns. A line that's examined ends the current one exactly when it contains that wait's text, and never ends two.

The rest is only tested. That includes reading each byte once through rotations, passing every finished line to the waits, giving each step its own log and text, the timing of timeouts, the runbook's format, and signals. src/exactly_once.tests compares what's read with what was written, under generated rotations. The scripts in test/ use real files, processes and signals.
