# runbook
Runs a checklist from a text file. Each step starts a command, and then waits for a line in a log. It keeps reading while the log is rotated, truncated or renamed. If a step times out, the rest are skipped. It's for Linux.

Build it with `stet build`, which writes tmp/main, or `stet release -o out/runbook`. Then save this as demo.txt:

    # A stand-in for a node that rotates its log as it starts.
    step Restart the node
      run echo starting >> node.log; mv node.log node.log.1; sleep 1; echo node is ready >> node.log
      watch node.log
      expect is ready
      timeout 30s

    step Catch up
      run echo replica is behind >> node.log
      watch node.log
      expect replica caught up
      timeout 2s

    step Put it back in service
      run echo serving >> node.log
      watch node.log
      expect serving
      timeout 1m

`tmp/main demo.txt` prints a result for each step:

    [1/3] ok: Restart the node (1.0s): node is ready
    [2/3] timed out: Catch up: no "replica caught up" in node.log after 2s
    [3/3] skipped: Put it back in service

Standard error has the commands' own output, and a log of each start, match, timeout and exit status. The exit code is 0 if every step passed, 1 if one didn't, and 2 if the runbook is unreadable, has a mistake or has two paths to one log, in which case nothing is run.

## Steps
| Line | Meaning |
|-|-|
| `step NAME` | Begins a step. It needs each of the next four lines, in any order. |
| `run COMMAND` | A line for `sh`. It has no input and no terminal, so it can't ask for a password. |
| `watch FILE` | The log, which needn't exist yet. A relative path starts from the working folder. |
| `expect TEXT` | Plain text to find in a line. Case matters, and `ready` is also found in "already". |
| `timeout TIME` | How long to wait, such as `500ms`, `30s` or `1m30s`. |
| `fresh` | Optional. Ignores the lines that were written before this step. |

A value is the rest of its line, without the spaces around it. Blank lines, and those that begin with `#`, are ignored.

**Which lines count.** A log is watched from just before the command of the first step that names it. A later step on that log carries on from the line after the previous match, even if that was written before the step began. If the line had already been read when the step's command started, the result has `(before its command)` in place of the time. The command still runs, and the step passes or fails as usual. Use `fresh` where a leftover line could be mistaken for a new one, as when you restart a service twice.

**One path for each log.** Steps are on the same log if their paths are the same apart from `.`, doubled slashes and the working folder. If two other paths lead to one file when the checklist starts, by a symbolic link, a hard link or `..`, the runbook is refused, and the message gives both. That includes a log that doesn't exist yet, if its folder does. A link that's made during the run isn't noticed, and nor is a path through a folder that's missing or can't be entered at the start. One line can then end two waits.

**Commands.** A step also fails if its command fails before the line comes, or within a second after. Add `|| true` to leave it to the wait. A command that's still running after that second is left running, even when the checklist ends, so it may be the service itself. Only the command of a step that fails or is interrupted is stopped, and only if its `sh` is still running, so what `restart &` left in the background carries on. Its whole process group gets SIGTERM, and what's left of that gets SIGKILL 5 s later.

## Rotation
- **Renamed or removed.** The old file is still read, under any name, since the service may not have reopened its log yet. Each file that then takes the name is read from its start, even if it's been renamed again by then.
- **Copied and truncated.** Unread lines are taken from the copy, if that's a new file in the same folder with a copy's name. A copy over an existing file is only used if it continues what was last read. A copy's name is the log's, followed by one of these:
  - `.old` or `.bak`.
  - A dot and then only digits, as in node.log.1.
  - `.`, `-` or `_`, and then a date, as in node.log-20270107 or node.log.2027-01-07T14:00. A date begins with six digits, or with four digits, one of those three marks and two more digits. The rest may have digits and `.-_:TZ`.
- **Truncated.** The log is read again from its start.
- **Cut partway,** as by `truncate -s 1M`. If its first 4 KB are unchanged, the log is taken not to have been emptied. Reading goes on from the cut, with a warning.

Changes are read as soon as they're reported, but Linux doesn't make a writer wait for a reader, or say that a change was a truncation or a copy. So some cases can't be told from others.

**A line can be missed,** and its step then times out:
- If it's destroyed before it can be read, by a truncation with no usable copy, or because a new log is removed or leaves the folder before it's opened. The second is logged as a warning. While nothing has been read from a log, a copy is only usable if it was created after the line was written.
- If a log is truncated and refilled with the same bytes *and more*, within about 20 ms or before it's next read. Only the extra lines are seen. The same bytes alone, as from a second `echo ready > node.log`, are seen as new.
- If a log is refilled with the same first 4 KB before it's seen to be empty, or loses over 4 KB in a partial cut and is written before it's next read. Both are logged as a warning.
- If the log is a symbolic link, and the line is in a file that was only its target between two reads. Linux doesn't say where a link used to lead.
- If it's written to a rotated file that's been quiet for 128 rotations, other than the one that was last written.

**An old line, or another file's, can count,** and so end a wait wrongly:
- If a copy of the log is given the log's name, as by `sed -i`.
- If the log is copied over a file that was rotated by a rename during this run. That file has to have been empty, or hold just what the log starts with, or not have been read since the rename.
- If the log is trimmed in place, as by `tail -n 1000 log > t; cat t > log`, or changed by `fallocate`.
- If the log is cut to under 4 KB, or is under 4 KB and gets a `touch -m`, or bytes that were already read are overwritten. A plain `touch` is harmless.
- If an unrelated file with a copy's name is created just as an empty log is first written, or just as a log is truncated. So `node.2` can be mistaken for a copy of `node`, though `node-2` can't.

Have services append to their logs, with `>>` and not `>`. One that doesn't leaves a hole of zeros after each truncation, and that takes a second or two per GB to read past.

## What's proved
**Commands** (src/checklist.stet, src/commands.stet and src/main.stet)
- A step's command starts only after the previous step's wait has matched at that step's own line. If it's the first on its log, or `fresh`, the watch begins before it. No command starts twice or in place of another, and nothing else starts a program.
- None starts once a wait has timed out, or once a signal or the failure of a step's command has been noticed during that step, even after its line. Both are checked again after the line has matched, and a signal once more just before the next command.
- The exit code is 0 only if every wait matched and no such failure or signal was noticed.
- If the exit code is 2, no command was started.
- A step that passed never has its command stopped. Stopping a command doesn't finish until its whole process group has gone, or has been sent SIGKILL.

These say what never happens. That a step does pass when its line comes is only tested. So is noticing an exit or a signal, that a failed step's command does get stopped, and how long each wait lasts.

**Which line ends a wait** (src/checklist.stet, src/groups.stet, src/logs.stet and src/waits.stet)
- The steps on one log take turns in the runbook's order, and a `fresh` one starts the turns again. Each ends at the first line after the previous one's that contains its text, out of the lines that were read for them. So no line that's read once ends two waits.
- A wait finds its line to be before its command just when the line had been read by the time that command started. Showing that in the result is only tested.
- Every line that's read from a log is examined once, in order, and only for that log's steps. A step that carries on skips nothing, and a log isn't closed while a step still needs it.

No command starts until the logs' paths have been compared, and the comparison finds two logs with one destination whenever there are any. Working out which paths count as one log, and where each leads, is only tested.

**Reading** (src/lines.stet, src/cursor.stet and src/follower.stet)
- Splitting the bytes that were read into lines loses and repeats nothing, apart from the zeros at the start of a file, and holds back a line until its newline. Every line that's finished is passed on, unless an error fails the step.
- Finding the end of a file's last whole line is right, and so is reading the bytes that follow a position, if the file doesn't change during that call.

Choosing which file to read, and from where, is only tested. That's all of the handling of rotation, truncation and renames, and the skipping of old lines at a log's first step or a `fresh` one. So "exactly once" is proved from the read onward, and tested up to there.

## What's tested
The runbook's format and the printed results are only tested too.
- src/exactly_once.tests compares what's read with what was written, under generated rotations. The log may be missing, or have half a line, when the watch begins, and is replaced fewer than 128 times.
- src/follower.tests does the same for logs that are cut partway, touched, or written by a service that doesn't append.
- src/arrivals.tests tries generated names for a log's copies, and for the other files in its folder. It also checks where each line came from, under generated renames, links and changes of folder.
- src/whole_checklist.tests runs generated checklists, with two rotating logs, `fresh` steps, timeouts and failures, and compares the results and the commands with a model's.
- src/same_file.tests runs generated runbooks whose paths go through links and `..`.
- src/main.tests tries the edges of the time limits, and a signal in each part of a step.
- The scripts in test/ use real files, processes and signals.
