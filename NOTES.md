# Notes

## Open questions
1. **Is it right to miss a line when a link's history can't be known?** If the log is a link to another folder, and both a new file at its target and a change to the link come between two reads, Linux doesn't say which was first. Reading that file could break rule 7, and leaving it could break rule 1. We leave it, since a wrong pass is the worse result.

## Rules that must always hold
1. No line that's written to a watched log is missed, whether the log is rotated, truncated or renamed.
2. No line counts twice, so one line never ends two waits.
3. A line doesn't count until its newline has been written.
4. A step's command starts only after the previous step's wait has matched.
5. Once a wait has timed out, no other command starts.
6. A wait ends only at a line that contains its text, and never at one that was finished before the log was first watched.
7. A line in a file that never was the log, and never had a copy's name, doesn't end a wait.
8. A runbook that's refused runs no command.
9. A result never says "before its command" of a line that was written after that command started.

README.md ("One path for each log" and "Rotation") lists the cases in which rules 1, 2 and 6 aren't kept.

## Other rules
- A line that's half written when the watch begins counts, whole, once it's finished. If its start was truncated away before the log was first watched, only the rest is seen.
- Half a line is never joined to the start of another file. After a truncation it's dropped, unless the log was copied first, in which case the writer is taken to be carrying on. If it had died, the half is joined to the next writer's first line.
- After a partial cut, what's left of a line that was cut in two is dropped, unless more was written before the cut was noticed.
- A symbolic link is never a copy, whatever its name.
- A different file that takes the log's name is all new, whatever it holds. That includes the new target of a symbolic link, and the result of `sed -i`.
- A `fresh` step only skips lines. It still follows the files that were rotated during earlier steps.
- A symbolic link is checked every 20 ms, so a target that it has for less time may be missed. So may a log that's rotated within that time in a folder that's new, or can't be watched.
- Up to 128 files stay open for each log, and then the rotated file that has been quiet longest is closed without a warning, but never the one that was last written. A rotated file that's truncated, cut or overwritten after a new log has appeared is no longer followed.
- A log that exists but can't be read, or isn't a regular file, fails its first step before the command starts. One that turns up unreadable later is tried again until the timeout, with a warning.
- If there's a backlog when the time is up, reading goes on for up to a second more, and a line that's found then counts.
- A result shows at most 200 bytes of the matched line, with control characters replaced. A line may be any length, and is held in memory until its newline.
- A stopped command's result is printed once its process group has gone or been killed, which can take 5 s. Meanwhile the group gets SIGCONT.
- SIGINT, SIGTERM and SIGHUP interrupt the current step, skip the rest, and then end the program by that signal.
