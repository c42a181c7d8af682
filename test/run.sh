#!/bin/sh
# Runs the built program, $PROGRAM, with real commands. It starts in an empty folder.
set -eu

# Runs a command, saves what it prints in the files out and err, and checks its exit code.
expect_exit() {
  expected_code=$1
  shift
  code=0
  "$@" > out 2> err || code=$?
  if [ "$code" != "$expected_code" ]; then
    echo "$*: expected exit code $expected_code, but got $code: $(cat out err)"
    exit 1
  fi
}

expect_text() {
  grep -qF -- "$2" "$1" || { echo "expected '$2' in $1, but got: $(cat "$1")"; exit 1; }
}

echo 'step a' > bad.chart
expect_exit 2 "$PROGRAM" check bad.chart
expect_text err 'bad.chart:1: `a` needs a `run` line'

# A timeout ends all that the step started, even in another session, before the failure step starts.
# But a step that ends by itself may leave a process running.
cat > timeout.chart <<'END'
step serve
  run sleep 60 & echo $! > server.pid
step hang
  run trap '' TERM; setsid sleep 60 & echo $! > hang.pid; echo said; echo complained >&2; wait
  timeout 2s
failure step undo
  run ! kill -0 "$(cat hang.pid)"
END
expect_exit 1 "$PROGRAM" run timeout.chart --out timeout --grace 200ms
kill "$(cat server.pid)"
expect_text out 'hang timed out (signal 9)'
expect_text out 'undo succeeded'
expect_exit 0 "$PROGRAM" replay timeout/trace.jsonl
printf 'said\ncomplained\n' | diff - timeout/hang.log

# The failure step waits for the cleanup of a sibling in a nested split. Its trace isn't overwritten.
cat > plant.chart <<'END'
parallel
  branch
    step heat
      run exec sleep 30
      timeout 1s
  branch
    parallel
      branch
        step stir
          run trap 'sleep 0.5; echo parked >> did; exit' TERM; sleep 30 & wait
      branch
        step dose
          run echo dose >> did
step empty
  run echo empty >> did
failure step drain
  run echo drain >> did
END
expect_exit 1 "$PROGRAM" run plant.chart --out plant
expect_exit 2 "$PROGRAM" run plant.chart --out plant
expect_text err exists
[ ! -s out ]
printf 'dose\nparked\ndrain\n' | diff - did

# The runner's own SIGKILL, at the end of the grace, doesn't rule out another try.
cat > push.chart <<'END'
step push
  run echo try >> tries; test $(wc -l < tries) -eq 2 || { trap '' TERM; exec sleep 30; }
  timeout 1s
  retry 1
END
expect_exit 0 "$PROGRAM" run push.chart --out push --grace 300ms
printf 'try\ntry\n' | diff - tries

# A step that cleans the run's folder away doesn't keep the next from running, or lose the trace.
cat > clean.chart <<'END'
step clean
  run rm -r cleaned
step build
  run echo built
END
expect_exit 0 "$PROGRAM" run clean.chart --out cleaned
expect_text out built
[ "$(grep -c '"event":"\(started\|ended\)"' cleaned/trace.jsonl)" = 4 ]

# If another run has taken the folder over meanwhile, neither trace is lost.
printf 'step other\n run true\n' > other.chart
printf 'step clean\n run rm -r taken; "$PROGRAM" run other.chart --out taken\n' > first.chart
expect_exit 4 "$PROGRAM" run first.chart --out taken
expect_text taken/trace.jsonl '"name":"other"'
expect_text err '"name":"clean"'

# Each branch waits for the other's file, so they can only finish if they run at the same time.
cat > parallel.chart <<'END'
parallel
  branch
    step left
      run touch left; until [ -e right ]; do sleep 0.05; done; sleep 0.3; touch slow
      timeout 30s
  branch
    step right
      run touch right; until [ -e left ]; do sleep 0.05; done
      timeout 30s
step after
  run test -e slow
END
expect_exit 0 "$PROGRAM" run parallel.chart --out parallel

# With no file named temp, nobody knows the temperature, so neither branch is taken.
cat > oven.chart <<'END'
select
  when hot
    step cool
      run touch cooled
  otherwise
    step heat
      run touch heated
condition hot
  run [ "$(cat temp)" -gt 80 ]
failure step drain
  run touch drained
END
expect_exit 1 "$PROGRAM" run oven.chart --out oven
expect_text out 'hot failed (exit code 2)'
expect_exit 0 sh -c 'test -e drained && test ! -e cooled && test ! -e heated'
expect_exit 0 "$PROGRAM" replay oven/trace.jsonl

# README.md's first chart.
example="$(dirname "$0")/../examples/short.chart"
expect_exit 0 "$PROGRAM" check "$example"
expect_exit 0 "$PROGRAM" run "$example" --out good
expect_text good/ship.log shipped
expect_exit 1 env PACK_SECONDS=30 "$PROGRAM" run "$example" --out overdue
expect_text out 'run failed: pack timed out'
expect_exit 0 "$PROGRAM" continue "$example" --out overdue --plan
printf 'line 5: step test\nline 8: step pack\n' | diff - out
expect_exit 0 "$PROGRAM" continue "$example" --out overdue --force

# Its longer one, both ways.
example="$(dirname "$0")/../examples/release.chart"
expect_exit 0 "$PROGRAM" run "$example" --out release
expect_text out 'ship-canary succeeded'
expect_exit 1 env PACK_SECONDS=30 "$PROGRAM" run "$example" --out late
expect_text out 'roll-back succeeded'
expect_exit 0 "$PROGRAM" replay late/trace.jsonl
expect_exit 0 "$PROGRAM" continue "$example" --out late --plan
printf 'line 7: step test\nline 11: step pack\n' | diff - out
expect_text err 'the failure step `roll-back` has started'
expect_exit 0 "$PROGRAM" continue "$example" --out late --force
expect_text out 'ship-canary succeeded'
echo compiling | diff - late/build.log
expect_exit 0 "$PROGRAM" replay late/trace.jsonl
