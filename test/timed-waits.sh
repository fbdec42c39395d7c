#!/bin/sh
# Copies whose waits for a lock time out, and are tried again.
set -e
. "$(dirname "$0")/helpers.sh"

counting 'patience 5s' 'turns 10'
crossed_wait slow 'until flock -w 1 4; do sleep 1; done'
examine 1 --time-limit 200s exercise slow
says_standstill
says 'Tried 3 schedules.'

# A wait may be shorter than the timeout or as long, and so may the sleep, if there is one.
counting 'patience 5s' 'turns 10' 'timeout 600ms'
for times in '0.05 0.05' '0.2 0.2' '0.1 0' '0.6 0.6' '0.1 2'; do
  set -- $times
  crossed_wait retrying "until flock -w $1 4; do sleep $2; done"
  stands_still 'A B B A A B' retrying
done

# Only the copy that has the last of the last chances retries.
crossed_wait one-sided 'until flock -w $([ $EXAMINER_COPY = A ] && echo 60 || echo 0.1) 4; do sleep 0.1; done'
stands_still 'A B B A A B' one-sided

# One process tries again and again, with no sleep between.
{ echo '#!/usr/bin/env python3'; cat "$examples/checkpoint.py" -; } > ticking.py <<'END'
import fcntl, signal
first, second = (open(name, "w") for name in ("ab" if os.environ["EXAMINER_COPY"] == "A" else "ba"))
fcntl.flock(first, fcntl.LOCK_EX)
checkpoint("has one")
signal.signal(signal.SIGALRM, lambda *_: None)
signal.setitimer(signal.ITIMER_REAL, 0.05, 0.05)
fcntl.flock(second, fcntl.LOCK_EX)
END
chmod +x ticking.py
stands_still 'A B B A A B' ticking.py

# A copy that settles down to wait is deadlocked, but not one that has stopped waiting.
counting 'patience 5s' 'turns 10' 'timeout 1s'
crossed_wait settling 'flock -w 0.05 4 || flock 4'
stands_still 'A B B A A B' settling
says 'FAILED: deadlock'
crossed_wait dozing 'if [ $EXAMINER_COPY = A ]; then flock -w 1.5 4 || sleep 60; else flock 4; fi'
stands_still 'A B B A A B' dozing
says 'FAILED: stuck'

# A's wait runs out during B's last chance, and it takes a while to back off.
sed 's/sleep 60/{ sleep 0.7; flock -u 3; flock 4; flock 3; }/' dozing > backing-off
examine 0 --replay 'A B B A A B' --with sh exercise backing-off
