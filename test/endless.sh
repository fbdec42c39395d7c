#!/bin/sh
# Programs that retry forever on a lock that a killed copy left, and note each retry.
set -e
. "$(dirname "$0")/helpers.sh"

# limits LINE...: writes an exercise about a counter, for two copies and a kill.
limits() { exercise 'kills 1' 'patience 30s' 'file counter 0' 'promise count counter' "$@"; }

student looks-first <<'END'
i=0
while [ -e lock ]; do i=$((i + 1)); echo $EXAMINER_COPY$i > tries; checkpoint busy; done
checkpoint free
: > lock
read -r n < counter
checkpoint read
echo $((n + 1)) > counter
rm -rf lock
END

# The sixth schedule runs out of turns, and a later one loses an update.
limits
examine 1 exercise looks-first
diff - out <<'END'
FAILED: counter should hold 2, but is "1".

turn | copy A         | copy B         | files
-----+----------------+----------------+--------------
     |                |                | counter: "0"
1    | reaches "free" |                |
2    |                | reaches "free" |
3    |                | reaches "read" | lock: empty
4    | reaches "read" |                |
5    | finishes       |                | counter: "1"
     |                |                | lock: removed
6    |                | finishes       |

Files at the end:
  counter: "1"

Tried 18 schedules. This one failed again in a fresh folder.
To run it yourself, add: --replay "A B B A A B"
END
