#!/bin/sh
# Single schedules, on real processes and real locks.
set -e
. "$(dirname "$0")/helpers.sh"

# On a busy machine, a slow start mustn't count as a turn.
exercise "$(cat "$examples/counter.exercise")" 'patience 30s'

# The schedule chooses who gets a freed lock, though the kernel would choose B.
examine 0 --replay "A B C kill-A C" exercise "$examples/flock.sh"
says 'waits for lock, held by A'
grep -q '^4 .*is KILLED.*A unlocks lock' out
grep -q '^5 .*C locks lock' out
says '  counter: "2"'

cp out first
for _ in $(seq 30); do
  examine 0 --replay "A B C kill-A C" exercise "$examples/flock.sh"
  cmp out first
done

# So it does when the waiter is in a process group of its own.
student grouped <<'END'
exec 9> lock
timeout 60 flock 9
checkpoint locked
echo $(($(cat counter) + 1)) > counter
END
examine 0 --replay "A B C A C" exercise grouped
grep -q '^5 .*C locks lock' out

# The program may be a link.
ln -s "$examples/flock.sh" linked
examine 0 --replay A exercise linked
