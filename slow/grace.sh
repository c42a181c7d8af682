#!/bin/sh
# A cleanup of over a minute gets its time, though the shell that ran it ends at the SIGTERM.
# This takes 75 s. Run it in an empty folder, with the built program's path in $PROGRAM.
set -eu

python3 "$(dirname "$0")/../test/stop.py" 70 &
every_form=$!

cat > cool-down <<'END'
trap 'sleep 70 && touch cooled; exit' TERM
sleep 300 & wait
END
cat > grace.chart <<'END'
step heat
  run sh cool-down; true
  timeout 2s
failure step undo
  run test -e cooled
END
"$PROGRAM" run grace.chart --out grace --grace 2m > out < /dev/null || true
wait $every_form
grep -q ' 72\..s  undo succeeded' out || { cat out; exit 1; }
