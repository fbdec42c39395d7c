#!/bin/sh
# Copies that retry while another is held at a checkpoint in its own retry.
set -e
. "$(dirname "$0")/helpers.sh"

# passes COUNT PROGRAM: the first COUNT schedules keep every promise.
passes() {
  examine 0 --schedules "$1" exercise "$2"
  printf '%s\n' "PASSED: tried $1 schedules, and every promise was kept." \
    'There are more, which a larger --schedules would try.' | diff - out
}

counting 'patience 5s' 'timeout 1s'
crossed lets-go 'pause=0.01; [ $EXAMINER_COPY != B ] || pause=0.1
while :; do flock 3; checkpoint "has one"; flock -n 4 && break; flock -u 3; sleep $pause; done'
passes 3 lets-go

counter guarded 'exec 9> guard
while :; do flock 9; checkpoint looking; [ -e lock ] || break; flock -u 9; sleep 0.01; done
: > lock; flock -u 9' 'flock 9; rm lock; flock -u 9'
passes 4 guarded

counting 'patience 5s' 'timeout 500ms'
crossed holds-on 'pause=0.01; [ $EXAMINER_COPY != B ] || pause=0.1
flock 3; while :; do checkpoint "has one"; flock -n 4 && break; sleep $pause; done'
examine 1 --replay 'A B B A A B' exercise holds-on
diff - out <<'END'
FAILED: stuck. Every copy that's left was given time to go on, and none did.

turn | copy A                    | copy B                    | files
-----+---------------------------+---------------------------+---------------
     |                           |                           | counter: "0"
1    | reaches "has one"         |                           | ledger: empty
     |                           |                           | till: empty
     |                           |                           | A locks ledger
2    |                           | reaches "has one"         | B locks till
3    |                           | is back at "has one"      |
4    | is back at "has one"      |                           |
5    | never gets past "has one" |                           |
6    |                           | never gets past "has one" |

Files at the end:
  counter: "0"
  ledger: empty
  till: empty

Tried 1 schedule. This one failed again in a fresh folder.
To run it yourself, add: --replay "A B B A A B"
END

# Copies that get nowhere are stuck, though a guard changes hands or files come and go meanwhile.
counting 'patience 5s' 'copies 4' 'kills 1' 'timeout 500ms'
examine 1 --replay 'A A kill-A B C D' exercise guarded
says 'FAILED: stuck'
counter linking 'while :; do mine=$(mktemp -p .); ln $mine lock && break; rm $mine; checkpoint busy; done' 'rm lock'
examine 1 --replay 'A kill-A B C D' exercise linking
says 'FAILED: stuck'

# So they are if there's never a moment at which all those files are gone.
counting 'patience 5s' 'copies 8' 'kills 1' 'timeout 500ms' 'turns 30'
sed -i 's/rm $mine/sleep 0.05; &/' linking
examine 1 --replay 'A kill-A B C D E F G H' exercise linking
says 'FAILED: stuck'

# B gets the guard once A is let go, and then keeps it for longer than the timeout.
counting 'patience 5s' 'timeout 500ms'
sed 's/rm lock/[ $EXAMINER_COPY = A ] || sleep 1.5; &/' guarded > lingering
examine 0 --replay 'B B A B' --with sh exercise lingering
