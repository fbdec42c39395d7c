#!/bin/sh
# Schedules that run out of turns, as when a program notes each retry on a lock that a killed copy left.
set -e
. "$(dirname "$0")/helpers.sh"

student looks-first <<'END'
i=0
while [ -e lock ]; do i=$((i + 1)); echo $EXAMINER_COPY$i > tries; checkpoint busy; done
checkpoint free
: > lock
read -r n < counter
checkpoint read
echo $((n + 1)) > counter
rm -rf lock
END

# The sixth schedule runs out of turns, and a later one loses an update.
counting 'kills 1' 'patience 30s'
examine 1 exercise looks-first
diff - out <<'END'
FAILED: counter should hold 2, but is "1".

turn | copy A         | copy B         | files
-----+----------------+----------------+--------------
     |                |                | counter: "0"
1    | reaches "free" |                |
2    |                | reaches "free" |
3    |                | reaches "read" | lock: empty
4    | reaches "read" |                |
5    | finishes       |                | counter: "1"
     |                |                | lock: removed
6    |                | finishes       |

Files at the end:
  counter: "1"

Tried 18 schedules. This one failed again in a fresh folder.
To run it yourself, add: --replay "A B B A A B"
END

# The budget is spent before the lost update is reached.
counting 'kills 1' 'patience 30s' 'schedules 7'
examine 3 exercise looks-first
diff - out <<'END'
UNSURE: tried 7 schedules.
This one was still going after 1,000 turns.
Either the program loops forever, or the exercise needs a larger `turns`.

turn | copy A         | copy B         | files
-----+----------------+----------------+-------------
     |                |                | counter: "0"
1    | reaches "free" |                |
2    | reaches "read" |                | lock: empty
3    | is KILLED      |                |
4    |                | reaches "busy" | tries: "B1"
5    |                | reaches "busy" | tries: "B2"
6    |                | reaches "busy" | tries: "B3"
7    |                | reaches "busy" | tries: "B4"
8    |                | reaches "busy" | tries: "B5"
9    |                | reaches "busy" | tries: "B6"

To run it yourself, add: --replay "A A kill-A B"
END

student atomic <<'END'
i=0
until mkdir lock 2> /dev/null; do i=$((i + 1)); echo $EXAMINER_COPY$i > tries; checkpoint busy; done
read -r n < counter
checkpoint read
echo $((n + 1)) > counter
rm -rf lock
END

counting 'kills 1' 'patience 30s'
examine 3 exercise atomic
diff - out <<'END'
UNSURE: tried 32 schedules.
This one was still going after 1,000 turns.
Either the program loops forever, or the exercise needs a larger `turns`.

turn | copy A         | copy B         | files
-----+----------------+----------------+---------------
     |                |                | counter: "0"
1    | reaches "read" |                | lock: a folder
2    | is KILLED      |                |
3    |                | reaches "busy" | tries: "B1"
4    |                | reaches "busy" | tries: "B2"
5    |                | reaches "busy" | tries: "B3"
6    |                | reaches "busy" | tries: "B4"
7    |                | reaches "busy" | tries: "B5"
8    |                | reaches "busy" | tries: "B6"

To run it yourself, add: --replay "A kill-A B"
END

# A replay shows the same, whether it's given those steps or more.
sed 's/tried 32 schedules/tried 1 schedule/' out > replayed
for steps in 'A kill-A B' 'A kill-A B B B'; do
  examine 3 --replay "$steps" exercise atomic
  diff replayed out
done

counting 'kills 1' 'patience 30s' 'turns 3'
examine 3 exercise atomic
diff - out <<'END'
UNSURE: tried 1 schedule.
This one was still going after 3 turns.
Either the program loops forever, or the exercise needs a larger `turns`.

turn | copy A         | copy B         | files
-----+----------------+----------------+---------------
     |                |                | counter: "0"
1    | reaches "read" |                | lock: a folder
2    | finishes       |                | counter: "1"
     |                |                | lock: removed
3    |                | reaches "read" | lock: a folder

To run it yourself, add: --replay "A A B"
END

# A copy needs no lock to go on forever.
exercise 'copies 3' 'patience 30s' 'promise gone lock'
student endless <<'END'
while :; do echo more >> log; checkpoint again; done
END
examine 3 exercise endless
says 'still going after 1,000 turns'
