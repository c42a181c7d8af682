#!/bin/sh
# A program gets all of a grace period of over a minute, though its shell ends at the SIGTERM.
# This takes 65 s. Run it in an empty folder, with the built program's path in $PROGRAM.
set -eu

cat > cool-down <<'END'
trap 'trap "" TERM; sleep 63; touch cooled; exit' TERM
sleep 300 & wait
END
cat > grace.chart <<'END'
step heat
  run sh cool-down; true
  timeout 2s
failure step undo
  run test -e cooled
END
"$PROGRAM" run grace.chart --out grace --grace 2m > out < /dev/null || true
grep -q 'undo succeeded' out || { cat out; exit 1; }
