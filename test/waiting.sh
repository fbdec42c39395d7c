#!/bin/sh
# However a copy waits for a paused copy's lock, it isn't called deadlocked or stuck.
set -e
. "$(dirname "$0")/helpers.sh"

counting 'patience 200ms' 'timeout 30s' 'schedules 12'
counter silent 'until mkdir lock; do sleep 0.01; done' 'rmdir lock'
counter spinning 'set -C; until true > lock; do :; done; set +C' 'rm lock'
counter circling 'until checkpoint try; ln -s $$ lock; do checkpoint busy; done' 'rm lock'
counter logging 'until mkdir lock; do echo busy >> log; checkpoint busy; done' 'rmdir lock'
counter polling 'exec 9> lock; until flock -n 9; do checkpoint busy; done' ''
counter slow 'exec 9> lock; flock 9; sleep 0.3' ''
for program in silent spinning circling logging polling slow; do
  examine 0 exercise $program
done

# A last chance leaves time to break a stale lock.
counting 'kills 1' 'timeout 30s'
counter breaking 'n=0; until mkdir lock; do checkpoint busy; n=$((n + 1)); [ $n -lt 30 ] || rmdir lock; done' 'rmdir lock'
examine 0 exercise breaking

# Two copies that have waited for a stale lock can both decide to break it.
exercise 'copies 3' 'kills 1' 'patience 30s' 'timeout 30s' 'promise alone read'
counter timed 'end=$(($(date +%s) + 3))
until mkdir lock; do
  checkpoint busy
  sleep 0.01
  [ "$(date +%s)" -lt $end ] || { checkpoint stale; rmdir lock; }
done' 'rmdir lock'
examine 1 --replay "A kill-A C C B B B C B C" exercise timed
says 'two copies are at "read"'

# A's wait runs out during B's last chance, and A is then paused with the lock that B wants.
exercise 'patience 30s' 'timeout 2s' 'promise gone nothing'
student late <<'END'
if [ "$EXAMINER_COPY" = A ]; then exec 3> a 4> b; limit=3; else exec 3> b 4> a; limit=60; fi
flock 3
checkpoint "has one"
flock -w $limit 4 || checkpoint "backs off"
END
examine 0 --replay "A B B A A B" exercise late
says 'reaches "backs off"'

# A ends during B's last chance, and B needs another.
exercise 'patience 200ms' 'timeout 1s' 'promise gone nothing'
student ends-late <<'END'
if [ "$EXAMINER_COPY" = A ]; then sleep 1.9; else sleep 3; fi
END
examine 0 --replay "A B A B" exercise ends-late

# The kernel sees both waiters, so a program that handles EDEADLK gets it.
cat > refused.py <<'END'
import fcntl, os
names = "ab" if os.environ["EXAMINER_COPY"] == "A" else "ba"
first, second = (open(name, "w") for name in names)
fcntl.lockf(first, fcntl.LOCK_EX)
os.write(7, b"has one\n")
os.read(8, 1)
try:
    fcntl.lockf(second, fcntl.LOCK_EX)
except OSError:
    open("refused", "w").close()
END
exercise 'patience 30s' 'timeout 2s' 'promise check test -e refused'
examine 0 --replay "A B" --with python3 exercise refused.py

# A holder that hangs is stuck, even if it writes to a log during the waiter's last chance.
exercise 'timeout 300ms' 'turns 20' 'promise gone nothing'
counter hanging 'exec 9> lock; flock 9; while sleep 0.01; do echo working >> log; done' ''
examine 1 --replay "A B" exercise hanging
says 'FAILED: stuck'

# A copy that waits for itself is deadlocked.
exercise 'copies 1' 'timeout 200ms' 'promise gone nothing'
counter twice 'exec 3> lock 4> lock; flock 3; flock 4' ''
examine 1 exercise twice
says 'FAILED: deadlock'
