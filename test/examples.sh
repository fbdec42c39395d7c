#!/bin/sh
# Each example gets the verdict that its comment gives.
set -e
. "$(dirname "$0")/helpers.sh"

examine 0 "$examples/counter.exercise" "$examples/flock.sh"
says 'PASSED: tried 200 schedules'

# fails PROGRAM HEADLINE: it also fails with the same story when its schedule is replayed.
fails() {
  examine 1 "$examples/counter.exercise" "$examples/$1"
  says "FAILED: $2"
  grep -v '^Tried' out > found
  steps=$(sed -n 's/.*--replay "\(.*\)"$/\1/p' out)
  examine 1 --replay "$steps" "$examples/counter.exercise" "$examples/$1"
  grep -v '^Tried' out | diff found -
}

fails no-lock.sh 'counter should hold'
fails late-flush.py 'counter should hold'
fails lock-folder.sh stuck
fails two-locks.sh deadlock
