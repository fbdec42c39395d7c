#!/bin/sh
# Retries that never get through, though nobody is killed: the copies keep asking for each other's
# locks. `turns` is small in some, so that a schedule which never gets its verdict soon runs out.
set -e
. "$(dirname "$0")/helpers.sh"

# Each copy has a checkpoint in its retry.
counting 'patience 5s' 'timeout 500ms'
crossed holds-on 'pause=0.01; [ $EXAMINER_COPY != B ] || pause=0.1
flock 3; while :; do checkpoint "has one"; flock -n 4 && break; sleep $pause; done'
examine 1 --replay 'A B B A A B' exercise holds-on
diff - out <<'END'
FAILED: stuck. Every copy that's left was given time to go on, and none did.

turn | copy A                    | copy B                    | files
-----+---------------------------+---------------------------+---------------
     |                           |                           | counter: "0"
1    | reaches "has one"         |                           | ledger: empty
     |                           |                           | till: empty
     |                           |                           | A locks ledger
2    |                           | reaches "has one"         | B locks till
3    |                           | is back at "has one"      |
4    | is back at "has one"      |                           |
5    | never gets past "has one" |                           |
6    |                           | never gets past "has one" |

Files at the end:
  counter: "0"
  ledger: empty
  till: empty

Tried 1 schedule. This one failed again in a fresh folder.
To run it yourself, add: --replay "A B B A A B"
END

# A wait may be shorter than the timeout or as long, and so may the sleep, if there is one.
counting 'patience 5s' 'turns 10' 'timeout 600ms'
for times in '0.05 0.05' '0.2 0.2' '0.1 0' '0.6 0.6' '0.1 2'; do
  set -- $times
  crossed_wait retrying "until flock -w $1 4; do sleep $2; done"
  stands_still 'A B B A A B' retrying
done

# Only the copy that has the last of the last chances retries.
crossed_wait one-sided 'until flock -w $([ $EXAMINER_COPY = A ] && echo 60 || echo 0.1) 4; do sleep 0.1; done'
stands_still 'A B B A A B' one-sided

# One process tries again and again, with no sleep between.
{ echo '#!/usr/bin/env python3'; cat "$examples/checkpoint.py" -; } > ticking.py <<'END'
import fcntl, signal
first, second = (open(name, "w") for name in ("ab" if os.environ["EXAMINER_COPY"] == "A" else "ba"))
fcntl.flock(first, fcntl.LOCK_EX)
checkpoint("has one")
signal.signal(signal.SIGALRM, lambda *_: None)
signal.setitimer(signal.ITIMER_REAL, 0.05, 0.05)
fcntl.flock(second, fcntl.LOCK_EX)
END
chmod +x ticking.py
stands_still 'A B B A A B' ticking.py

# The copies write notes while they wait.
counting 'patience 5s' 'turns 10' 'timeout 800ms'
crossed_wait rewriting 'i=0
until flock -w 0.15 4; do i=$((i + 1)); printf %02000d $$$i 1<> log; sleep 0.05; done'
examine 1 --replay 'A B B A A B' exercise rewriting
diff - out <<END
FAILED: stuck. Every copy that's left was given time to go on, and none did.

turn | copy A                      | copy B                      | files
-----+-----------------------------+-----------------------------+----------------------------------------------
     |                             |                             | counter: "0"
1    | reaches "has one"           |                             | ledger: empty
     |                             |                             | till: empty
     |                             |                             | A locks ledger
2    |                             | reaches "has one"           | B locks till
3    |                             | waits for ledger, held by A |
4    | waits for till, held by B   |                             |
5    | still reaches no checkpoint |                             | log: "000000000000000000…0000"… (2,000 bytes)
6    |                             | still reaches no checkpoint | log: "000000000000000000…0000"… (2,000 bytes)

Files at the end:
  counter: "0"
  ledger: empty
  log: "$(printf %01024d 0)"… (2,000 bytes)
  till: empty

Tried 1 schedule. This one failed again in a fresh folder.
To run it yourself, add: --replay "A B B A A B"
END

for note in 'echo retry >> log; sleep 0.1' 'echo retry >> log' 'mktemp -p .; sleep 0.1'; do
  crossed_wait noting "until flock -w 0.15 4; do $note; done"
  stands_still 'A B B A A B' noting
done

# A note may replace the last one, or be there only during each wait.
crossed_wait rotating 'while :; do rm -f $$.*; mktemp -p . $$.XXXXXX; ! flock -w 0.15 4 || break; done'
stands_still 'A B B A A B' rotating
crossed_wait marking 'until touch $$; flock -w 0.1 4; do rm $$; sleep 0.1; done'
stands_still 'A B B A A B' marking
