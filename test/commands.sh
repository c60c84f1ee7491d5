#!/bin/sh
# Runs the built program with real commands and signals.
set -eu
trap 'for file in *.pid; do kill -KILL "$(cat "$file")" 2> /dev/null || true; done' EXIT

# step NAME COMMAND TEXT TIMEOUT
step() { printf 'step %s\nrun %s\nwatch log\nexpect %s\ntimeout %s\n' "$@"; }

# run CODE: runs ./steps, and checks its exit code and that its results are those on standard input.
run() {
  code=0
  "$PROGRAM" steps > results 2> errors < /dev/null || code=$?
  sed 's/ ([0-9.]*s)//' results > untimed
  diff - untimed
  test "$code" = "$1"
}

wait_for_file() {
  for _ in $(seq 300); do
    if test -s "$1"; then return; fi
    sleep 0.1
  done
  echo "$1 never came"
  exit 1
}

# A service that answers a signal shows that it's alive, which a zombie wouldn't.
cat > service <<'END'
trap 'echo alive; echo alive > $1.alive; exit' USR1
trap 'sleep 0.3; echo cleaned > $1.cleaned; exit' TERM
echo $$ > $1.pid
echo "$1 up" >> log
for _ in $(seq 600); do sleep 0.1; done
END

expect_alive() { kill -USR1 "$(cat "$1.pid")"; wait_for_file "$1.alive"; }

echo "Services outlive the checklist, and their output stays out of the results."
{
  step front 'echo chatter; sh service front' 'front up' 30s
  step back 'sh service back &' 'back up' 30s
} > steps
run 0 <<'END'
[1/2] ok: front: front up
[2/2] ok: back: back up
END
grep -q chatter errors
expect_alive front
expect_alive back

echo "Neither an old line nor an unfinished one matches, and a timeout stops the checklist."
{
  step stuck 'printf "front up" >> log; sleep 60' 'front up' 500ms
  step later 'touch later' anything 30s
} > steps
run 1 <<'END'
[1/2] timed out: stuck: no "front up" in log after 500ms
[2/2] skipped: later
END
test ! -e later
grep -q 'command was killed by signal 15' errors

echo "A command that fails stops the checklist."
{ step typo no-such-command up 30s; step later 'touch later' anything 30s; } > steps
run 1 <<'END'
[1/2] failed: typo: the command exited with code 127
[2/2] skipped: later
END
test ! -e later

echo "A command that ignores SIGTERM is killed, though its shell ends at once."
cat > stubborn <<'END'
trap '' TERM
echo $$ > stubborn.pid
for _ in $(seq 300); do echo beat >> beats; sleep 0.1; done
END
step stubborn 'sh stubborn; true' never 1s > steps
run 1 <<'END'
[1/1] timed out: stubborn: no "never" in log after 1s
END
sleep 0.5
rm beats
sleep 0.5
test ! -e beats
rm stubborn.pid

echo "A signal stops the current command, which may clean up, and spares the earlier ones."
{
  step first 'sh service first' 'first up' 30s
  step second 'sh service second; true' never 60s
  step later 'touch later' anything 30s
} > steps
"$PROGRAM" steps > results 2> errors &
runbook=$!
wait_for_file second.pid
kill -TERM $runbook
code=0
wait $runbook || code=$?
test $code = 143
grep -q 'interrupted: second' results
test ! -e later
wait_for_file second.cleaned
expect_alive first
