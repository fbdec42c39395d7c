#!/bin/sh
# Each example gets the verdict that its comment gives.
set -e
. "$(dirname "$0")/helpers.sh"

# On a busy machine, a slow start mustn't count as a turn.
exercise "$(cat "$examples/counter.exercise")" 'patience 30s'

examine 0 exercise "$examples/flock.sh"
says 'PASSED: tried 200 schedules'

# fails PROGRAM SCHEDULE HEADLINE: replaying the schedule also tells the same story.
fails() {
  examine 1 exercise "$examples/$1"
  says "--replay \"$2\""
  says "FAILED: $3"
  grep -v '^Tried' out > found
  examine 1 --replay "$2" exercise "$examples/$1"
  grep -v '^Tried' out | diff found -
}

fails no-lock.sh 'A B B A' 'counter should hold 2, but is "1".'
fails late-flush.py 'A A B B B A' 'counter should hold 2, but is "1".'
fails lock-folder.sh 'A kill-A B B B' stuck
fails two-locks.sh 'A B B A A B' deadlock
