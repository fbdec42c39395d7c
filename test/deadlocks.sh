#!/bin/sh
# Waits that never end, though nobody is killed: the copies sleep on each other's locks, or hang.
set -e
. "$(dirname "$0")/helpers.sh"

# A copy that waits for itself is deadlocked.
exercise 'copies 1' 'timeout 200ms' 'promise gone nothing'
counter twice 'exec 3> lock 4> lock; flock 3; flock 4' ''
examine 1 exercise twice
says 'FAILED: deadlock'

# A copy that settles down to wait is deadlocked, but not one that has stopped waiting.
counting 'patience 5s' 'turns 10' 'timeout 1s'
crossed_wait settling 'flock -w 0.05 4 || flock 4'
stands_still 'A B B A A B' settling
says 'FAILED: deadlock'
crossed_wait dozing 'if [ $EXAMINER_COPY = A ]; then flock -w 1.5 4 || sleep 60; else flock 4; fi'
stands_still 'A B B A A B' dozing
says 'FAILED: stuck'

# A holder that hangs is stuck, even if it writes to a log during the waiter's last chance.
exercise 'timeout 300ms' 'turns 20' 'promise gone nothing'
counter hanging 'exec 9> lock; flock 9; while sleep 0.01; do echo working >> log; done' ''
examine 1 --replay "A B" exercise hanging
says 'FAILED: stuck'

# A stops waiting during B's last chance, and is then slow. The copies run together, and it has
# gone on if it removes a file meanwhile, but not if it only makes or writes one.
counting 'patience 5s' 'timeout 1s' 'turns 20' 'file claim'
crossed_wait slow 'if [ $EXAMINER_COPY = B ]; then flock 4
elif ! flock -w 1.5 4; then sleep 1; eval "$1"; sleep 2; flock -u 3; flock 4; flock 3; fi'
examine 0 --replay 'A B B A A B' exercise slow 'rm claim'
examine 1 --replay 'A B B A A B' exercise slow 'echo soon > claim; mkdir new'
says 'FAILED: stuck'
