#!/bin/sh
# Copies that take two locks in opposite orders, and write notes while they wait for the second.
set -e
. "$(dirname "$0")/helpers.sh"

counting 'patience 5s' 'turns 10' 'timeout 800ms'
crossed_wait rewriting 'i=0
until flock -w 0.15 4; do i=$((i + 1)); printf %02000d $$$i 1<> log; sleep 0.05; done'
examine 1 --replay 'A B B A A B' exercise rewriting
diff - out <<END
FAILED: stuck. Every copy that's left was given time to go on, and none did.

turn | copy A                      | copy B                      | files
-----+-----------------------------+-----------------------------+----------------------------------------------
     |                             |                             | counter: "0"
1    | reaches "has one"           |                             | ledger: empty
     |                             |                             | till: empty
     |                             |                             | A locks ledger
2    |                             | reaches "has one"           | B locks till
3    |                             | waits for ledger, held by A |
4    | waits for till, held by B   |                             |
5    | still reaches no checkpoint |                             | log: "000000000000000000…0000"… (2,000 bytes)
6    |                             | still reaches no checkpoint | log: "000000000000000000…0000"… (2,000 bytes)

Files at the end:
  counter: "0"
  ledger: empty
  log: "$(printf %01024d 0)"… (2,000 bytes)
  till: empty

Tried 1 schedule. This one failed again in a fresh folder.
To run it yourself, add: --replay "A B B A A B"
END

for note in 'echo retry >> log; sleep 0.1' 'echo retry >> log' 'mktemp -p .; sleep 0.1'; do
  crossed_wait noting "until flock -w 0.15 4; do $note; done"
  stands_still 'A B B A A B' noting
done

# A note may replace the last one, or be there only during each wait.
crossed_wait rotating 'while :; do rm -f $$.*; mktemp -p . $$.XXXXXX; ! flock -w 0.15 4 || break; done'
stands_still 'A B B A A B' rotating
crossed_wait marking 'until touch $$; flock -w 0.1 4; do rm $$; sleep 0.1; done'
stands_still 'A B B A A B' marking

# A copy that lets go of its lock has gone on, though it makes a note of that.
crossed_wait backing-off 'if [ $EXAMINER_COPY = B ]; then flock 4
elif ! flock -w 1.2 4; then echo "backs off" >> log; flock -u 3; flock 4; flock 3; fi'
examine 0 --replay 'A B B A A B' exercise backing-off
diff - out <<'END'
PASSED: tried 1 schedule, and every promise was kept.
Its steps were: A B B A A B B A A

turn | copy A                          | copy B                      | files
-----+---------------------------------+-----------------------------+-----------------
     |                                 |                             | counter: "0"
1    | reaches "has one"               |                             | ledger: empty
     |                                 |                             | till: empty
     |                                 |                             | A locks ledger
2    |                                 | reaches "has one"           | B locks till
3    |                                 | waits for ledger, held by A |
4    | waits for till, held by B       |                             |
5    | still waits for till, held by B |                             |
6    |                                 | reaches "read"              | log: "backs off"
     |                                 |                             | A unlocks ledger
     |                                 |                             | B locks ledger
7    |                                 | finishes                    | counter: "1"
     |                                 |                             | B unlocks till
     |                                 |                             | B unlocks ledger
8    | reaches "read"                  |                             | A locks ledger
     |                                 |                             | A locks till
9    | finishes                        |                             | counter: "2"
     |                                 |                             | A unlocks ledger
     |                                 |                             | A unlocks till

Files at the end:
  counter: "2"
  ledger: empty
  log: "backs off"
  till: empty
END

# A stops waiting during B's last chance, and is then slow. The copies run together, and it has
# gone on if it removes a file meanwhile, but not if it only makes or writes one.
counting 'patience 5s' 'timeout 1s' 'turns 20' 'file claim'
crossed_wait slow 'if [ $EXAMINER_COPY = B ]; then flock 4
elif ! flock -w 1.5 4; then sleep 1; eval "$1"; sleep 2; flock -u 3; flock 4; flock 3; fi'
examine 0 --replay 'A B B A A B' exercise slow 'rm claim'
examine 1 --replay 'A B B A A B' exercise slow 'echo soon > claim; mkdir new'
says 'FAILED: stuck'
