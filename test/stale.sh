#!/bin/sh
# Copies that wait for a killed copy's lock, and sleep through their last chances.
set -e
. "$(dirname "$0")/helpers.sh"

# These sleeps outlast only the short last chances of the drafts that shorten the story.
counting 'copies 3' 'kills 1' 'patience 5s' 'timeout 300ms'
folder_lock napping 'checkpoint busy; sleep 0.045'
examine 1 --time-limit 60s exercise napping
diff - out <<'END'
FAILED: stuck. Every copy that's left was given time to go on, and none did.

turn | copy A         | copy B                 | files
-----+----------------+------------------------+---------------
     |                |                        | counter: "0"
1    | reaches "read" |                        | lock: a folder
2    | is KILLED      |                        |
3    |                | reaches "busy"         |
4    |                | is back at "busy"      |
5    |                | never gets past "busy" |

Files at the end:
  counter: "0"
  lock: a folder

Tried 6 schedules. This one failed again in a fresh folder.
To run it yourself, add: --replay "A kill-A B B B"
END

# C is back at its checkpoint during B's last chance.
counting 'copies 3' 'kills 1' 'patience 5s' 'turns 20' 'timeout 300ms'
folder_lock sleeping 'checkpoint busy; sleep 0.45'
examine 1 --replay 'A kill-A B B C C C B' exercise sleeping
diff - out <<'END'
FAILED: stuck. Every copy that's left was given time to go on, and none did.

turn | copy A         | copy B                      | copy C                      | files
-----+----------------+-----------------------------+-----------------------------+---------------
     |                |                             |                             | counter: "0"
1    | reaches "read" |                             |                             | lock: a folder
2    | is KILLED      |                             |                             |
3    |                | reaches "busy"              |                             |
4    |                | is back at "busy"           |                             |
5    |                |                             | reaches "busy"              |
6    |                |                             | is back at "busy"           |
7    |                |                             | still reaches no checkpoint |
8    |                | still reaches no checkpoint |                             |

Files at the end:
  counter: "0"
  lock: a folder

Tried 1 schedule. This one failed again in a fresh folder.
To run it yourself, add: --replay "A kill-A B B C C C B"
END

# A copy that ends then has gone on.
counting 'copies 3' 'kills 1' 'patience 5s' 'turns 20' 'timeout 600ms' 'give-up 75'
folder_lock giving-up 'i=$((i + 1)); [ $i -lt 3 ] || exit 75; checkpoint busy; sleep 0.9'
examine 0 --replay 'A kill-A B B C C C B' exercise giving-up
diff - out <<'END'
PASSED: tried 1 schedule, and every promise was kept.
Its steps were: A kill-A B B C C C B C B

turn | copy A         | copy B                      | copy C                      | files
-----+----------------+-----------------------------+-----------------------------+---------------
     |                |                             |                             | counter: "0"
1    | reaches "read" |                             |                             | lock: a folder
2    | is KILLED      |                             |                             |
3    |                | reaches "busy"              |                             |
4    |                | is back at "busy"           |                             |
5    |                |                             | reaches "busy"              |
6    |                |                             | is back at "busy"           |
7    |                |                             | still reaches no checkpoint |
8    |                | still reaches no checkpoint |                             |
9    |                |                             | gives up                    |
10   |                | gives up                    |                             |

Files at the end:
  counter: "0"
  lock: a folder
END

# So has one that reaches another checkpoint, or that has changed a file on its way back.
sed 's/exit 75/{ checkpoint tired; &; }/' giving-up > tiring
examine 0 --replay 'A kill-A B B C C C B' --with sh exercise tiring
says 'reaches "tired"'
folder_lock noting 'i=$((i + 1)); [ $i -lt 3 ] || echo $i >> log; checkpoint busy; sleep 0.9'
counting 'copies 3' 'kills 1' 'patience 5s' 'timeout 600ms' 'turns 10'
examine 3 --replay 'A kill-A B B C C C B' exercise noting
says 'still going after 10 turns'
