# A pretend release. Try it with PACK_SECONDS=30 to see a timeout.
step build
  run echo compiling; sleep 1

parallel
  branch
    step test
      run sleep 5; exit 3
      allow 3
  branch
    step pack
      run sleep "${PACK_SECONDS:-0.2}"
      timeout 4s

select
  when test succeeded
    step ship
      run echo to everyone
  when test exited 3
    step ship-canary
      run echo to one server

wait until healthy
  every 2s
  timeout 1m

condition healthy
  run true

failure step roll-back
  run echo rolling back
