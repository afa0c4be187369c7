#!/bin/sh
# A panic in a function that runs with a stripe locked ends the process, and any other doesn't.
set -eu
stet build test/programs/panics.stet --dev -o tmp/panics >/dev/null 2>&1

for call in update check sweep; do
  status=0
  output=$(tmp/panics "$call" 2>&1) || status=$?
  if [ "$status" -ne 101 ] || ! echo "$output" | grep -q "^stopped: Panic .*the caller's bug"; then
    echo "a panic in $call should end the process, but it exited with $status: $output"
    exit 1
  fi
done

[ "$(tmp/panics elsewhere 2>/dev/null)" = survived ]
