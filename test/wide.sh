#!/bin/sh
# One timeout has to stop 300 running branches before the failure step starts.
set -eu

count=300
{
  echo parallel
  for i in $(seq $count); do
    printf ' branch\n  step s%s\n   run echo $$ >> pids; exec sleep 100\n' "$i"
  done
  cat <<END
 branch
  wait until all-started
  step late
   run sleep 100
   timeout 100ms
condition all-started
 run [ "\$(wc -l < pids)" -eq $count ]
failure step undo
 run for pid in \$(cat pids); do if kill -0 \$pid; then exit 1; fi; done
END
} > wide.chart

code=0
"$PROGRAM" run wide.chart --out wide > out < /dev/null || code=$?
[ $code = 1 ]
grep -q 'undo succeeded' out
grep -q 'run failed: late timed out' out
[ "$(grep -c '"outcome":"stopped"' wide/trace.jsonl)" = $count ]
"$PROGRAM" replay wide/trace.jsonl > /dev/null
