step build
  run sleep 1
parallel
  branch
    step test
      run sleep 5
  branch
    step pack
      run sleep "${PACK_SECONDS:-0.2}"
      timeout 4s
step ship
  run echo shipped
failure step roll-back
  run echo rolling back
