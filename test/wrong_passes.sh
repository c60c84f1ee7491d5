#!/bin/sh
# Runs the built program where a step could pass on a line that isn't its own.
set -eu
top=$PWD

# Begins a case in an empty folder.
begin() { echo "$1"; cd "$(mktemp -d -p "$top")"; }

# step NAME COMMAND LOG TEXT [TIMEOUT]
step() { printf 'step %s\nrun %s\nwatch %s\nexpect %s\ntimeout %s\n' "$1" "$2" "$3" "$4" "${5:-30s}"; }

# Wraps a command so that the program can't read until it's over.
stalled() { echo "kill -STOP \$PPID; $1; kill -CONT \$PPID"; }

# run CODE: runs ./steps, and checks its exit code and that its results are those on standard input.
run() {
  code=0
  "$PROGRAM" steps > results 2> errors < /dev/null || code=$?
  sed 's/ ([0-9.]*s)/ (time)/' results > untimed
  diff - untimed
  test "$code" = "$1"
}

begin "Another service's log isn't taken for a copy."
: > node
others='echo ready >> node-2; echo ready >> node_6380; echo ready >> node-10.0.0.12'
{
  step Start "echo starting >> node; $others" node ready 500ms
  step Serve 'echo serving >> node' node serving
} > steps
run 1 <<'END'
[1/2] timed out: Start: no "ready" in node after 500ms
[2/2] skipped: Serve
END

begin "A copy with a date or a number is."
echo old > log
{
  step Dated "$(stalled 'echo one up >> log; cp log log.2027-01-07T14:00; : > log')" log 'one up'
  step Monthly "$(stalled 'echo two up >> log; cp log log-202701; : > log')" log 'two up'
  step Numbered "$(stalled 'echo three up >> log; cp log log.12; : > log')" log 'three up'
} > steps
run 0 <<'END'
[1/3] ok: Dated (time): one up
[2/3] ok: Monthly (time): two up
[3/3] ok: Numbered (time): three up
END

begin "So is one that ends in .old."
echo old > log
step Restart "$(stalled 'echo ready >> log; cp log log.old; : > log')" log ready > steps
run 0 <<'END'
[1/1] ok: Restart (time): ready
END

# Three steps, of which the last two would both end at one "ready" if $1 led to node.log.
restart_twice() {
  step Stop 'echo stopped >> node.log' node.log stopped
  step Start 'echo ready >> node.log' "$1" ready
  step 'Start again' true node.log ready
}

begin "Two paths to a log that doesn't exist yet are refused."
mkdir conf
restart_twice conf/../node.log > steps
run 2 < /dev/null
grep -qF ' node.log and conf/../node.log ' errors
test ! -e node.log

begin "Two spellings of one path aren't, but a link is once it's there."
: > node.log
{
  step Link 'ln -s node.log current.log; echo linked >> node.log' ./node.log linked
  step Note 'echo noted >> node.log' node.log noted
} > steps
run 0 <<'END'
[1/2] ok: Link (time): linked
[2/2] ok: Note (time): noted
END
restart_twice current.log > steps
run 2 < /dev/null
grep -qF ' node.log and current.log ' errors
if grep -q stopped node.log; then exit 1; fi

begin "A leftover line shows in the result."
{
  step Restart 'printf "plugin ready\nserver ready\n" >> db.log' db.log ready
  step 'Restart again' true db.log ready
  step 'Restart once more' 'echo now ready >> db.log' db.log ready
} > steps
run 0 <<'END'
[1/3] ok: Restart (time): plugin ready
[2/3] ok: Restart again (before its command): server ready
[3/3] ok: Restart once more (time): now ready
END

begin "A rotated file that's overwritten is dropped, even if its first 4 KB stay the same."
seq -f 'setting %g is on' 0 299 > banner
{ cat banner; echo 'an old line'; } > log
{
  step Restart 'mv log log.1; cat banner > log; echo server ready >> log' log ready
  step 'Back up' "$(stalled 'cp log log.1')" log ready 500ms
} > steps
run 1 <<'END'
[1/2] ok: Restart (time): server ready
[2/2] timed out: Back up: no "ready" in log after 500ms
END
