#!/bin/sh
# Runs the built program while real logs are rotated. Every step waits for "tick", so the results
# list the lines that were examined, and one that's dropped or counted twice shows.
set -eu

# check NAME COUNT: the script on standard input has to write "tick 1" to "tick COUNT", in order.
check() {
  echo "$1"
  mkdir "$1"
  cd "$1"
  echo 'tick from before' > log
  {
    echo 'set -e; n=0; runbook=$1'
    echo 'tick() { n=$((n + 1)); echo "tick $n"; }'
    echo 'shift_logs() { for i in $(seq $n -1 1); do [ ! -e log.$i ] || mv log.$i log.$((i + 1)); done; }'
    echo 'stall() { trap "kill -CONT $runbook" EXIT; kill -STOP $runbook; }'
    cat
  } > writer

  command='sh writer $PPID'
  for _ in $(seq "$2"); do
    printf 'step s\nrun %s\nwatch log\nexpect tick\ntimeout 60s\n' "$command"
    command=true
  done > steps

  "$PROGRAM" steps > results 2> errors || { cat errors; exit 1; }
  sed 's/.* tick //' results > seen
  seq "$2" | diff - seen
  cd ..
}

mixed='
for _ in $(seq 10); do
  tick >> log; shift_logs; mv log log.1; tick >> log.1
  tick >> log; shift_logs; cp log log.1; : > log
  printf "$n ti" >> log; shift_logs; cp log log.1; : > log; tick > line; cut -c 3- line >> log
  mv log away; tick >> away; mv away log
done'
echo "$mixed" | check mixed 50
echo "stall; $mixed" | check mixed-while-stalled 50

check more-rotations-than-descriptors 20 <<'END'
stall
for i in $(seq 2000); do
  mv log old-$i
  if [ $((i % 100)) = 0 ]; then tick; else echo filler; fi > log
done
END

check writer-that-keeps-its-offset 3 <<'END'
exec > log
tick; cp log log.1; : > log
tick; cp log log.2; : > log
tick
END

check writer-that-keeps-a-large-offset 3 <<'END'
exec > log
seq 500000; tick; sleep 0.3
stall
cp log log.1; : > log
tick; cp log log.2; : > log
tick
END

check large 3 <<'END'
yes 'an ordinary line of a busy log' | head -n 5000000 >> log
tick >> log
mv log log.1
head -c 50000000 /dev/zero | tr '\0' x >> log
echo >> log
tick >> log
cp log log.2; : > log
tick >> log
END
rm -r large

echo "fresh-after-rename"
: > log
{
  printf 'step s\nrun mv log away; echo ready 1 >> away\nwatch log\nexpect ready\ntimeout 30s\n'
  printf 'step s\nrun echo ready 2 >> away\nwatch log\nexpect ready\ntimeout 30s\nfresh\n'
  printf 'step s\nrun mv away log; echo ready 3 >> log\nwatch log\nexpect ready\ntimeout 30s\nfresh\n'
} > steps
"$PROGRAM" steps > results 2> errors
sed 's/.* ready //' results > seen
seq 3 | diff - seen

echo "same-bytes-again"
echo ready > log
for _ in 1 2 3; do printf 'step s\nrun echo ready > log\nwatch log\nexpect ready\ntimeout 30s\n'; done > steps
printf 'step s\nrun touch log\nwatch log\nexpect ready\ntimeout 300ms\n' >> steps
if "$PROGRAM" steps > results 2> errors; then exit 1; fi
test "$(grep -c '] ok: ' results)" = 3

check changed-in-place 4 <<'END'
tick >> log; seq 5000 >> log; sleep 0.3
truncate -s 10000 log; sleep 1
tick >> log; printf torn >> log; sleep 0.3
truncate -s -4 log; tick >> log; sleep 0.3
touch -m log; sleep 0.3
tick >> log
END
