#!/bin/sh
# Waits that end. However a copy waits for a live copy's lock, it isn't called deadlocked or stuck.
set -e
. "$(dirname "$0")/helpers.sh"

# passes COUNT PROGRAM: the first COUNT schedules keep every promise.
passes() {
  examine 0 --schedules "$1" exercise "$2"
  printf '%s\n' "PASSED: tried $1 schedules, and every promise was kept." \
    'There are more, which a larger --schedules would try.' | diff - out
}

counting 'patience 200ms' 'timeout 30s' 'schedules 12'
counter silent 'until mkdir lock; do sleep 0.01; done' 'rmdir lock'
counter spinning 'set -C; until true > lock; do :; done; set +C' 'rm lock'
counter circling 'until checkpoint try; ln -s $$ lock; do checkpoint busy; done' 'rm lock'
counter logging 'until mkdir lock; do echo busy >> log; checkpoint busy; done' 'rmdir lock'
counter polling 'exec 9> lock; until flock -n 9; do checkpoint busy; done' ''
counter slow 'exec 9> lock; flock 9; sleep 0.3' ''
for program in silent spinning circling logging polling slow; do
  examine 0 exercise $program
done

# Each copy is held at a checkpoint of its retry, with a lock that the other needs.
counting 'patience 5s' 'timeout 1s'
crossed lets-go 'pause=0.01; [ $EXAMINER_COPY != B ] || pause=0.1
while :; do flock 3; checkpoint "has one"; flock -n 4 && break; flock -u 3; sleep $pause; done'
passes 3 lets-go
guarded looking
passes 4 looking

# B gets the guard once A is let go, and then keeps it for longer than the timeout.
counting 'patience 5s' 'timeout 500ms'
sed 's/rm lock/[ $EXAMINER_COPY = A ] || sleep 1.5; &/' looking > lingering
examine 0 --replay 'B B A B' --with sh exercise lingering

# A's wait runs out during B's last chance, and A is then paused with the lock that B wants.
exercise 'patience 30s' 'timeout 2s' 'promise gone nothing'
student late <<'END'
if [ "$EXAMINER_COPY" = A ]; then exec 3> a 4> b; limit=3; else exec 3> b 4> a; limit=60; fi
flock 3
checkpoint "has one"
flock -w $limit 4 || checkpoint "backs off"
END
examine 0 --replay "A B B A A B" exercise late
says 'reaches "backs off"'

# A ends during B's last chance, and B needs another.
exercise 'patience 200ms' 'timeout 1s' 'promise gone nothing'
student ends-late <<'END'
if [ "$EXAMINER_COPY" = A ]; then sleep 1.9; else sleep 3; fi
END
examine 0 --replay "A B A B" exercise ends-late

# The kernel sees both waiters, so a program that handles EDEADLK gets it.
cat > refused.py <<'END'
import fcntl, os
names = "ab" if os.environ["EXAMINER_COPY"] == "A" else "ba"
first, second = (open(name, "w") for name in names)
fcntl.lockf(first, fcntl.LOCK_EX)
os.write(7, b"has one\n")
os.read(8, 1)
try:
    fcntl.lockf(second, fcntl.LOCK_EX)
except OSError:
    open("refused", "w").close()
END
exercise 'patience 30s' 'timeout 2s' 'promise check test -e refused'
examine 0 --replay "A B" --with python3 exercise refused.py

# A's wait runs out during B's last chance, and it takes a while to back off.
counting 'patience 5s' 'turns 10' 'timeout 1s'
crossed_wait backing-off 'if [ $EXAMINER_COPY = B ]; then flock 4
else flock -w 1.5 4 || { sleep 0.7; flock -u 3; flock 4; flock 3; }; fi'
examine 0 --replay 'A B B A A B' exercise backing-off

# A copy that lets go of its lock has gone on, though it makes a note of that.
counting 'patience 5s' 'turns 10' 'timeout 800ms'
crossed_wait noting 'if [ $EXAMINER_COPY = B ]; then flock 4
elif ! flock -w 1.2 4; then echo "backs off" >> log; flock -u 3; flock 4; flock 3; fi'
examine 0 --replay 'A B B A A B' exercise noting
diff - out <<'END'
PASSED: tried 1 schedule, and every promise was kept.
Its steps were: A B B A A B B A A

turn | copy A                          | copy B                      | files
-----+---------------------------------+-----------------------------+-----------------
     |                                 |                             | counter: "0"
1    | reaches "has one"               |                             | ledger: empty
     |                                 |                             | till: empty
     |                                 |                             | A locks ledger
2    |                                 | reaches "has one"           | B locks till
3    |                                 | waits for ledger, held by A |
4    | waits for till, held by B       |                             |
5    | still waits for till, held by B |                             |
6    |                                 | reaches "read"              | log: "backs off"
     |                                 |                             | A unlocks ledger
     |                                 |                             | B locks ledger
7    |                                 | finishes                    | counter: "1"
     |                                 |                             | B unlocks till
     |                                 |                             | B unlocks ledger
8    | reaches "read"                  |                             | A locks ledger
     |                                 |                             | A locks till
9    | finishes                        |                             | counter: "2"
     |                                 |                             | A unlocks ledger
     |                                 |                             | A unlocks till

Files at the end:
  counter: "2"
  ledger: empty
  log: "backs off"
  till: empty
END
