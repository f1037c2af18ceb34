#!/bin/sh
# Tries the built program, $PROGRAM, with real processes and signals. It runs in an empty folder.
set -eu

fail() { echo "$*"; exit 1; }

expect_exit() {
  expected=$1
  shift
  code=0
  "$@" > out 2> err || code=$?
  [ "$code" = "$expected" ] || fail "$*: expected exit code $expected, but got $code: $(cat out err)"
}

expect_text() { grep -qF -- "$2" "$1" || fail "expected '$2' in $1, but got: $(cat "$1")"; }

eventually() {
  for _ in $(seq 300); do
    if "$@"; then return; fi
    sleep 0.1
  done
  fail "this never came true: $*"
}

# A zombie has ended too, though nobody may be there to collect it.
has_ended() { ! grep -qs '^State:[[:space:]]*[^Z[:space:]]' "/proc/$(cat "$1")/status"; }

# Each seed does what the file seed-N says, and then prints its value.
cat > sim <<'END'
#!/bin/sh
if [ -e "seed-$1" ]; then . "./seed-$1"; fi
echo "A1 125 $(($1 % 2))"
END
chmod +x sim
printf 'min-runs 3\nA1 125 5\n' > plan

# Runs until it's stopped, with a helper that has left its process group and ignores SIGTERM.
hang='echo $$ > sim.pid; setsid sh -c "trap \"\" TERM; echo \$\$ > helper.pid; exec sleep 100" & wait'

echo "a run that crashes, or leaves a process behind, fails"
echo 'echo "A1 125 1000"; kill -SEGV $$' > seed-1
echo 'echo "no mesh" >&2; exit 3' > seed-2
echo 'sleep 100 & echo $! > left.pid' > seed-3
echo 'head -c 50000000 /dev/zero; echo; head -c 5000000 /dev/zero >&2' > seed-4
expect_exit 0 "$PROGRAM" run --plan plan --journal crashes ./sim '{seed}'
expect_text out 'seed 1: killed by signal 11'
expect_text out 'seed 2: exit code 3 (no mesh)'
expect_text out 'seed 3: left a process running'
expect_text out 'Runs: 3 counted, 3 failed.'
expect_text out 'could bias the answer'
has_ended left.pid || fail "a leftover process is still running"
rm seed-* ./*.pid

echo "each failed run is listed with its own reason, and what it printed is left out"
printf 'min-runs 2\nA 125 5\n' > two-runs.plan
cat > faulty.sh <<'END'
case $1 in
1) echo A 125 9; echo A 125 9;;
2) echo A 125 9; kill -9 $$;;
3) echo A 125 9; echo tracing >&2; echo no mesh >&2; exit 3;;
4) echo A 125 1.0;;
5) echo A 125 1.2;;
esac
END
expect_exit 0 "$PROGRAM" run --plan two-runs.plan --journal reasons sh faulty.sh '{seed}'
diff - out <<'END'
Seat  Band  Mean   +/-  Tolerance  Runs needed  Interval  Possible bias
A     125   1.10  1.27          5            2  ok        0.0600

Failed runs:
  seed 1: more than one value for A 125
  seed 2: killed by signal 9
  seed 3: exit code 3 (no mesh)

Warning: failed runs could bias the answer.
  3 of 5 runs failed (60.0%), and the intervals only describe the others.
  Possible bias is how far a mean would move if the failed runs had all given the most
  extreme value seen so far. Their real values could be further out still.

Runs: 2 counted, 3 failed.
Most work: A 125.
Precise: every interval is within its tolerance at 95% confidence, but failed runs may bias it.
END

echo "a time limit stops all that a run started"
echo "$hang" > seed-1
expect_exit 1 "$PROGRAM" run --plan plan --journal slow --timeout 2s --max-runs 1 ./sim '{seed}'
expect_text out 'seed 1: ran out of time'
eventually has_ended sim.pid
eventually has_ended helper.pid
rm seed-* ./*.pid

echo "a seed that ran out of time can be retried"
expect_exit 1 "$PROGRAM" run --plan plan --journal slow --retry timed-out --max-runs 1 ./sim '{seed}'
expect_text out 'Runs: 1 counted, 0 failed.'
expect_text out 'Recovered: seed 1.'

echo "a time limit is kept while other runs are failing"
expect_exit 1 "$PROGRAM" run --plan plan --journal busy --jobs 64 --max-runs 64 --timeout 1s \
  sh -c '[ "$0" = 1 ] || exit 1; sleep 3; touch overran; echo "A1 125 1"' '{seed}'
expect_text out 'seed 1: ran out of time'
expect_text out 'Runs: 0 counted, 64 failed.'
[ ! -e overran ] || fail "the slow run wasn't stopped"

# Starts a study in the background, and waits until its third run hangs.
start_hanging() {
  echo "$hang" > seed-3
  "$PROGRAM" run --plan plan --journal "$1" ./sim '{seed}' > first 2> first-errors &
  study=$!
  eventually test -s helper.pid
}

# Checks that the study ended with this code, left nothing running, and resumes with no failure.
expect_resumes() {
  code=0
  wait "$study" || code=$?
  [ "$code" = "$2" ] || fail "expected exit code $2, but got $code: $(cat first first-errors)"
  eventually has_ended sim.pid
  eventually has_ended helper.pid
  rm seed-* ./*.pid
  expect_exit 0 "$PROGRAM" run --plan plan --journal "$1" ./sim '{seed}'
  expect_text out 'Runs: 3 counted, 0 failed.'
}

echo "a running study can be read, but not run twice, and SIGTERM ends it with its table"
start_hanging stopped
expect_exit 2 "$PROGRAM" run --plan plan --journal stopped ./sim '{seed}'
expect_text err 'another process is running this study'
expect_exit 1 "$PROGRAM" report --plan plan --journal stopped
expect_text out 'Runs: 2 counted, 0 failed.'
kill -TERM "$study"
expect_resumes stopped 143
expect_text first 'Runs: 2 counted, 0 failed.'

echo "SIGKILL leaves no process and no lock"
start_hanging killed
kill -KILL "$study"
expect_resumes killed 137

echo "a shutdown that reaches the simulator first isn't a failed run"
start_hanging shut-down
kill -TERM "$(cat sim.pid)" "$study"
expect_resumes shut-down 143

echo "a run that's held up while the program is suspended doesn't run out of time"
echo 'touch begun; while [ ! -e go ]; do sleep 0.05; done; seq 200000' > seed-1
"$PROGRAM" run --plan plan --journal suspended --timeout 4s ./sim '{seed}' > out 2> err &
study=$!
eventually test -e begun
kill -STOP "$study"
touch go
sleep 5
kill -CONT "$study"
wait "$study"
expect_text out 'Runs: 3 counted, 0 failed.'

echo "--csv keeps its values and its exit code when standard error is full, closed or unread"
printf 'seat,band,mean,margin,tolerance,runs_needed,interval\nA1,125,0.67,1.43,5,3,ok\n' > expected.csv
mkfifo unread
exec 3<> unread 4> unread 3<&-
for errors in '2> /dev/full' '2>&-' '2>&4'; do
  expect_exit 0 sh -c "\"\$0\" report --plan plan --journal suspended --csv $errors" "$PROGRAM"
  cmp out expected.csv
  expect_exit 0 sh -c "\"\$0\" run --plan plan --journal suspended --csv ./sim {seed} $errors" "$PROGRAM"
  cmp out expected.csv
done
exec 4>&-

echo "a table that can't be written exits with 2 in either form"
for option in '' --csv; do
  expect_exit 2 sh -c "\"\$0\" report --plan plan --journal suspended $option > /dev/full" "$PROGRAM"
done
