# Notes

## Open questions
1. **May a line that was written before a step's command started end that step's wait?** SPEC.md says that every line is examined exactly once, so when several steps watch one log, each carries on from the line after the previous match, even if that line came early. That's right for "ready" followed at once by "replica caught up". It's wrong if a leftover "ready" could pass for a later restart's, so a step can say `fresh` to ignore all that came before it. Should `fresh` be the default?
2. **Does a command that fails stop the checklist?** SPEC.md only names a timeout. We stop, since going on after a failed restart is the greater harm. `|| true` leaves the decision to the wait.
3. **What happens to a command that's still running at the end?** It may be the service itself, so it's left running. Only the command of the step that stopped the checklist is ended.

## Rules that must always hold
1. No line that's written to a watched log is missed, whether the log is rotated, truncated or renamed.
2. No line counts twice, so one line never ends two waits.
3. A line doesn't count until its newline has been written.
4. A step's command starts only after the previous step's wait has matched.
5. Once a wait has timed out, no other command starts.
6. A wait ends only at a line that contains its text, and never at one that was finished before the log was first watched.
