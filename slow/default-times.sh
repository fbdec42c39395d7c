#!/bin/sh
# With the default times, wrong programs that retry get their whole report within two minutes.
set -e
. "$(dirname "$0")/../test/helpers.sh"

fails_in_time() {
  examine 1 --time-limit 120s exercise "$1"
  ! grep -q 'time limit' out || fail "it took too long"
}

counting 'copies 3' 'kills 1'
for length in 0.4 0.5 3 5; do
  counter sleeping "until mkdir lock; do checkpoint busy; sleep $length; done" 'rmdir lock'
  fails_in_time sleeping
  says 'FAILED: stuck'
  says '--replay "A kill-A B B B"'
done

counting
for wait in '2 4; do echo retry >> log; sleep 0.5' '2 4; do date +%N > log; sleep 0.5' \
    '2 4; do mktemp -p .; sleep 0.5' '1 4; do echo retry >> log; sleep 1' '1 4; do echo retry >> log'; do
  crossed_wait noting "until flock -w $wait; done"
  fails_in_time noting
  says_standstill
  says '--replay "A B B A A B"'
done
