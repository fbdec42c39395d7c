#!/bin/sh
# The story that's shown, when the short last chances of the drafts that shorten it could mislead.
set -e
. "$(dirname "$0")/helpers.sh"

# B waits for A's work, so it's stuck if A is killed. Without A it's stuck too, which shows nothing.
student relay <<'END'
[ "$EXAMINER_COPY" != A ] || { checkpoint working; touch done; }
until [ -e done ]; do checkpoint waiting; done
END
exercise 'patience 30s' 'timeout 500ms' 'kills 1' 'promise gone lock'
examine 1 exercise relay
says '--replay "A kill-A B B B"'

# The story has the kill even if A's work is slow, so that B seems stuck in a hurried run with A there.
counting 'kills 1' 'patience 400ms' 'timeout 700ms'
counter slow-relay 'if [ $EXAMINER_COPY = A ]; then checkpoint preparing; [ -e started ] && sleep 0.7; : > ready
else : > started; until [ -e ready ]; do checkpoint waiting; sleep 0.01; done; fi
exec 9> lock; flock 9' ''
examine 1 exercise slow-relay
diff - out <<'END'
FAILED: stuck. Every copy that's left was given time to go on, and none did.

turn | copy A              | copy B                    | files
-----+---------------------+---------------------------+---------------
     |                     |                           | counter: "0"
1    | reaches "preparing" |                           |
2    | is KILLED           |                           |
3    |                     | reaches "waiting"         | started: empty
4    |                     | is back at "waiting"      |
5    |                     | never gets past "waiting" |

Files at the end:
  counter: "0"
  started: empty

Tried 4 schedules. This one failed again in a fresh folder.
To run it yourself, add: --replay "A kill-A B B B"
END

# These sleeps outlast only the short last chances of the drafts that shorten the story.
counting 'copies 3' 'kills 1' 'patience 5s' 'timeout 300ms'
folder_lock napping 'checkpoint busy; sleep 0.045'
examine 1 --time-limit 60s exercise napping
diff - out <<'END'
FAILED: stuck. Every copy that's left was given time to go on, and none did.

turn | copy A         | copy B                 | files
-----+----------------+------------------------+---------------
     |                |                        | counter: "0"
1    | reaches "read" |                        | lock: a folder
2    | is KILLED      |                        |
3    |                | reaches "busy"         |
4    |                | is back at "busy"      |
5    |                | never gets past "busy" |

Files at the end:
  counter: "0"
  lock: a folder

Tried 6 schedules. This one failed again in a fresh folder.
To run it yourself, add: --replay "A kill-A B B B"
END

# These waits for a lock time out and begin again, in drafts and in full runs of the default timeout.
counting 'patience 5s' 'turns 10'
crossed_wait slow 'until flock -w 1 4; do sleep 1; done'
examine 1 --time-limit 200s exercise slow
says_standstill
says 'Tried 3 schedules.'
