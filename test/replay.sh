#!/bin/sh
# Single schedules, on real processes and real locks.
set -e
. "$(dirname "$0")/helpers.sh"

# On a busy machine, a slow start mustn't count as a turn.
exercise "$(cat "$examples/counter.exercise")" 'patience 30s'

# The schedule chooses who gets a freed lock, though the kernel would choose B.
examine 0 --replay "A B C kill-A C" exercise "$examples/flock.sh"
says 'waits for lock, held by A'
grep -q '^4 .*is KILLED.*A unlocks lock' out
grep -q '^5 .*C locks lock' out
says '  counter: "2"'

cp out first
for _ in $(seq 30); do
  examine 0 --replay "A B C kill-A C" exercise "$examples/flock.sh"
  cmp out first
done

# So it does when the waiter is in a process group of its own.
student grouped <<'END'
exec 9> lock
timeout 60 flock 9
checkpoint locked
echo $(($(cat counter) + 1)) > counter
END
examine 0 --replay "A B C A C" exercise grouped
grep -q '^5 .*C locks lock' out

# And when the waiters have had a last chance. Nobody takes the lock during A's last turn.
student polling <<'END'
until mkdir lock; do sleep 0.01; done
if [ "$EXAMINER_COPY" = A ]; then checkpoint working; checkpoint working; fi
checkpoint locked
echo $(($(cat counter) + 1)) > counter
rmdir lock
sleep 0.1
END
printf '%s\n' 'copies 3' 'timeout 1s' 'file counter 0' 'promise count counter' > impatient
examine 0 --replay "A A B C B C A A C" impatient polling
grep -q '^9 .*reaches "locked" *| lock: a folder' out || fail "the lock was taken out of turn"

# The program may be a link.
ln -s "$examples/flock.sh" linked
examine 0 --replay A exercise linked
