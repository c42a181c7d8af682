#!/bin/sh
# One timeout has to stop 300 running branches before the failure step starts.
set -eu

count=300
{
  echo parallel
  for i in $(seq $count); do
    printf ' branch\n  step s%s\n   run echo $$ >> pids; exec sleep 100\n' "$i"
  done
  cat <<END
 branch
  wait until all-started
  step late
   run sleep 100
   timeout 100ms
condition all-started
 run [ "\$(wc -l < pids)" -eq $count ]
failure step undo
 run for pid in \$(cat pids); do if kill -0 \$pid; then exit 1; fi; done
END
} > wide.chart

code=0
"$PROGRAM" run wide.chart --out wide > out < /dev/null || code=$?
[ $code = 1 ]
grep -q 'undo succeeded' out
grep -q 'run failed: late timed out' out
[ "$(grep -c '"outcome":"stopped"' wide/trace.jsonl)" = $count ]
"$PROGRAM" replay wide/trace.jsonl > /dev/null

# A split stops launching its 1,000 branches once its first has failed, or has aborted the run.
cut_short() {
  name=$1 first_command=$2 expected_code=$3
  {
    printf 'parallel\n branch\n  step first\n   run %s\n' "$first_command"
    for i in $(seq 999); do printf ' branch\n  step s%s\n   run exec sleep 20\n' "$i"; done
  } > "$name.chart"

  code=0
  sh -c 'export RUNNER=$$; exec "$@"' sh "$PROGRAM" run "$name.chart" --out "$name" \
    > out < /dev/null || code=$?
  [ $code = "$expected_code" ]
  [ "$(grep -c '"event":"started"' "$name/trace.jsonl")" -lt 1000 ]
  "$PROGRAM" replay "$name/trace.jsonl" > /dev/null
}

cut_short failed 'exit 1' 1
cut_short aborted 'kill -TERM $RUNNER; exec sleep 20' 3
