#!/bin/sh
# Waits for a lock that a killed copy has left behind.
set -e
. "$(dirname "$0")/helpers.sh"

# A last chance leaves time to break a stale lock.
counting 'kills 1' 'timeout 30s'
counter breaking 'n=0; until mkdir lock; do checkpoint busy; n=$((n + 1)); [ $n -lt 30 ] || rmdir lock; done' 'rmdir lock'
examine 0 exercise breaking

# Two copies that have waited for a stale lock can both decide to break it.
exercise 'copies 3' 'kills 1' 'patience 30s' 'timeout 30s' 'promise alone read'
counter timed 'end=$(($(date +%s) + 3))
until mkdir lock; do
  checkpoint busy
  sleep 0.01
  [ "$(date +%s)" -lt $end ] || { checkpoint stale; rmdir lock; }
done' 'rmdir lock'
examine 1 --replay "A kill-A C C B B B C B C" exercise timed
says 'two copies are at "read"'

# Copies that get nowhere are stuck, though a guard changes hands or files come and go meanwhile.
counting 'patience 5s' 'copies 4' 'kills 1' 'timeout 500ms'
guarded looking
examine 1 --replay 'A A kill-A B C D' exercise looking
says 'FAILED: stuck'
counter linking 'while :; do mine=$(mktemp -p .); ln $mine lock && break; rm $mine; checkpoint busy; done' 'rm lock'
examine 1 --replay 'A kill-A B C D' exercise linking
says 'FAILED: stuck'

# So they are if there's never a moment at which all those files are gone.
counting 'patience 5s' 'copies 8' 'kills 1' 'timeout 500ms' 'turns 30'
sed -i 's/rm $mine/sleep 0.05; &/' linking
examine 1 --replay 'A kill-A B C D E F G H' exercise linking
says 'FAILED: stuck'

# The waiters sleep through their last chances, and C is back at its checkpoint during B's.
counting 'copies 3' 'kills 1' 'patience 5s' 'turns 20' 'timeout 300ms'
folder_lock sleeping 'checkpoint busy; sleep 0.45'
examine 1 --replay 'A kill-A B B C C C B' exercise sleeping
diff - out <<'END'
FAILED: stuck. Every copy that's left was given time to go on, and none did.

turn | copy A         | copy B                      | copy C                      | files
-----+----------------+-----------------------------+-----------------------------+---------------
     |                |                             |                             | counter: "0"
1    | reaches "read" |                             |                             | lock: a folder
2    | is KILLED      |                             |                             |
3    |                | reaches "busy"              |                             |
4    |                | is back at "busy"           |                             |
5    |                |                             | reaches "busy"              |
6    |                |                             | is back at "busy"           |
7    |                |                             | still reaches no checkpoint |
8    |                | still reaches no checkpoint |                             |

Files at the end:
  counter: "0"
  lock: a folder

Tried 1 schedule. This one failed again in a fresh folder.
To run it yourself, add: --replay "A kill-A B B C C C B"
END

# A copy that ends then has gone on.
counting 'copies 3' 'kills 1' 'patience 5s' 'turns 20' 'timeout 600ms' 'give-up 75'
folder_lock giving-up 'i=$((i + 1)); [ $i -lt 3 ] || exit 75; checkpoint busy; sleep 0.9'
examine 0 --replay 'A kill-A B B C C C B' exercise giving-up
diff - out <<'END'
PASSED: tried 1 schedule, and every promise was kept.
Its steps were: A kill-A B B C C C B C B

turn | copy A         | copy B                      | copy C                      | files
-----+----------------+-----------------------------+-----------------------------+---------------
     |                |                             |                             | counter: "0"
1    | reaches "read" |                             |                             | lock: a folder
2    | is KILLED      |                             |                             |
3    |                | reaches "busy"              |                             |
4    |                | is back at "busy"           |                             |
5    |                |                             | reaches "busy"              |
6    |                |                             | is back at "busy"           |
7    |                |                             | still reaches no checkpoint |
8    |                | still reaches no checkpoint |                             |
9    |                |                             | gives up                    |
10   |                | gives up                    |                             |

Files at the end:
  counter: "0"
  lock: a folder
END

# So has one that reaches another checkpoint, or that has changed a file on its way back.
sed 's/exit 75/{ checkpoint tired; &; }/' giving-up > tiring
examine 0 --replay 'A kill-A B B C C C B' --with sh exercise tiring
says 'reaches "tired"'
folder_lock noting 'i=$((i + 1)); [ $i -lt 3 ] || echo $i >> log; checkpoint busy; sleep 0.9'
counting 'copies 3' 'kills 1' 'patience 5s' 'timeout 600ms' 'turns 10'
examine 3 --replay 'A kill-A B B C C C B' exercise noting
says 'still going after 10 turns'
