#!/bin/sh
# With the default times, wrong programs that retry get their whole report within two minutes.
set -e
. "$(dirname "$0")/../test/helpers.sh"

fails_in_time() {
  examine 1 --time-limit 120s exercise "$1"
  ! grep -q 'time limit' out || fail "it took too long"
}

exercise 'copies 3' 'kills 1' 'file counter 0' 'promise count counter'
for length in 0.4 0.5 3 5; do
  counter sleeping "until mkdir lock; do checkpoint busy; sleep $length; done" 'rmdir lock'
  fails_in_time sleeping
  says 'FAILED: stuck'
  says '--replay "A kill-A B B B"'
done
