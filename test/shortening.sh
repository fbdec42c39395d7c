#!/bin/sh
# The story that's shown, when the short last chances of shortening's drafts could mislead or delay it.
set -e
. "$(dirname "$0")/helpers.sh"

# B waits for A's work, so it's stuck if A is killed. Without A it's stuck too, which shows nothing.
student relay <<'END'
[ "$EXAMINER_COPY" != A ] || { checkpoint working; touch done; }
until [ -e done ]; do checkpoint waiting; done
END
exercise 'patience 30s' 'timeout 500ms' 'kills 1' 'promise gone lock'
examine 1 exercise relay
says '--replay "A kill-A B B B"'

# The story has the kill even if A's work is slow, so that B seems stuck in a hurried run with A there.
counting 'kills 1' 'patience 400ms' 'timeout 700ms'
counter slow-relay 'if [ $EXAMINER_COPY = A ]; then checkpoint preparing; [ -e started ] && sleep 0.7; : > ready
else : > started; until [ -e ready ]; do checkpoint waiting; sleep 0.01; done; fi
exec 9> lock; flock 9' ''
examine 1 exercise slow-relay
diff - out <<'END'
FAILED: stuck. Every copy that's left was given time to go on, and none did.

turn | copy A              | copy B                    | files
-----+---------------------+---------------------------+---------------
     |                     |                           | counter: "0"
1    | reaches "preparing" |                           |
2    | is KILLED           |                           |
3    |                     | reaches "waiting"         | started: empty
4    |                     | is back at "waiting"      |
5    |                     | never gets past "waiting" |

Files at the end:
  counter: "0"
  started: empty

Tried 4 schedules. This one failed again in a fresh folder.
To run it yourself, add: --replay "A kill-A B B B"
END
