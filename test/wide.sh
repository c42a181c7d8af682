#!/bin/sh
# One timeout has to stop 300 running branches before the failure step starts.
set -eu

count=300
{
  echo parallel
  for i in $(seq $count); do
    printf ' branch\n  step s%s\n   run echo $$ >> pids; exec sleep 100\n' "$i"
  done
  cat <<END
 branch
  wait until all-started
  step late
   run sleep 100
   timeout 100ms
condition all-started
 run [ "\$(wc -l < pids)" -eq $count ]
failure step undo
 run for pid in \$(cat pids); do if kill -0 \$pid; then exit 1; fi; done
END
} > wide.chart

code=0
"$PROGRAM" run wide.chart --out wide > out < /dev/null || code=$?
[ $code = 1 ]
grep -q 'undo succeeded' out
grep -q 'run failed: late timed out' out
[ "$(grep -c '"outcome":"stopped"' wide/trace.jsonl)" = $count ]
"$PROGRAM" replay wide/trace.jsonl > /dev/null

# A split stops launching its 1,000 branches once its first has failed, or has aborted the run.
cut_short() {
  name=$1 first_command=$2 expected_code=$3
  {
    printf 'parallel\n branch\n  step first\n   run %s\n' "$first_command"
    for i in $(seq 999); do printf ' branch\n  step s%s\n   run exec sleep 20\n' "$i"; done
  } > "$name.chart"

  code=0
  sh -c 'export RUNNER=$$; exec "$@"' sh "$PROGRAM" run "$name.chart" --out "$name" \
    > out < /dev/null || code=$?
  [ $code = "$expected_code" ]
  [ "$(grep -c '"event":"started"' "$name/trace.jsonl")" -lt 1000 ]
  "$PROGRAM" replay "$name/trace.jsonl" > /dev/null
}

cut_short failed 'exit 1' 1
cut_short aborted 'kill -TERM $RUNNER; exec sleep 20' 3

# No line goes on to its next command, though the one before it dies of the SIGTERM at once.
# `timeout` has a process group of its own, so it isn't signaled together with the shell.
goes_no_further() {
  name=$1 grace=$2 line=$3
  : > ready
  {
    echo parallel
    for i in $(seq 200); do printf ' branch\n  step s%s\n   run %s\n' "$i" "$line"; done
    printf ' branch\n  step break\n   run %s\n' \
      'until [ "$(wc -l < ready)" -eq 200 ]; do sleep 0.1; done; false'
  } > "$name.chart"

  "$PROGRAM" run "$name.chart" --out "$name" --grace "$grace" > out < /dev/null || true
  grep -q 'run failed: break failed' out
  [ ! -e went-on ] || { echo "$name: $(wc -l < went-on) of 200 lines went on"; exit 1; }
}

echo 'echo >> ready; exec sleep 100' > work
goes_no_further short 5s 'timeout 100 sh work; echo >> went-on'
