#!/bin/sh
# What's reported, checked against a diary that the copies keep outside their folder.
set -e
. "$(dirname "$0")/helpers.sh"

# A pass counts the runs exactly, and each has a fresh folder.
student diarist <<'END'
[ "$EXAMINER_COPY" != A ] || { pwd >> "$1"; mkdir used || exit; }
checkpoint one
END
exercise 'copies 3' 'patience 30s' 'promise gone lock'
examine 0 exercise diarist "$PWD/diary"
says 'PASSED: tried 90 schedules'
says 'no others'
[ "$(wc -l < diary)" = 90 ]
[ "$(sort -u diary | wc -l)" = 90 ]
examine 0 --schedules 7 exercise diarist "$PWD/short-diary"
says 'PASSED: tried 7 schedules'
says 'There are more'
[ "$(wc -l < short-diary)" = 7 ]

student once <<'END'
checkpoint one
! mkdir "$1"
END
examine 3 exercise once "$PWD/has-failed"
says UNSURE

# It crashes every time, but never twice in the same way.
student fickle <<'END'
echo >> "$1"
exit "$(wc -l < "$1")"
END
examine 3 --replay A exercise fickle "$PWD/crashes"
says 'came out differently'

student crashing <<'END'
printf 'bad \033[2J luck\n' >&2
kill -SEGV $$
END
examine 1 exercise crashing
says 'FAILED: copy A dies of SIGSEGV.'
says 'bad �[2J luck'

student endless <<'END'
while :; do echo more >> log; checkpoint again; done
END
examine 3 exercise endless
says 'still going after 1,000 turns'

# A lock file that's tested and then made, and one that's made in a single step.
exercise 'patience 30s' 'give-up 75' 'promise alone inside' 'promise gone lock'
student two-steps <<'END'
[ ! -e lock ] || exit 75
checkpoint "saw no lock"
echo "$EXAMINER_COPY" > lock
checkpoint inside
rm lock
END
examine 1 exercise two-steps
says 'two copies are at "inside" at the same time'
# A comes round to "inside" again during its last chance, while B is held there.
student laps <<'END'
for _ in 1 2; do
  [ "$EXAMINER_COPY" = B ] || checkpoint outside
  checkpoint inside
done
END
examine 1 --replay "A A A B B A" exercise laps
says 'two copies are at "inside" at the same time'
student one-step <<'END'
(set -C; echo "$EXAMINER_COPY" > lock) || exit 75
checkpoint inside
rm lock
END
examine 0 exercise one-step

echo 'echo "$FINISHED finished, $KILLED killed"; [ "$KILLED" = 0 ]' > check.sh
exercise 'patience 30s' 'give-up 75' 'kills 1' 'promise check sh "$EXERCISE_FOLDER/check.sh"'
examine 1 exercise one-step
says '0 finished, 1 killed'

# B waits for A's work, so it's stuck if A is killed. Without A it's stuck too, which shows nothing.
student relay <<'END'
[ "$EXAMINER_COPY" != A ] || { checkpoint working; touch done; }
until [ -e done ]; do checkpoint waiting; done
END
exercise 'patience 30s' 'timeout 500ms' 'kills 1' 'promise gone lock'
examine 1 exercise relay
says '--replay "A kill-A B B B"'

# The story has the kill even if A's work is slow, so that B seems stuck in a hurried run with A there.
counting 'kills 1' 'patience 400ms' 'timeout 700ms'
counter slow-relay 'if [ $EXAMINER_COPY = A ]; then checkpoint preparing; [ -e started ] && sleep 0.7; : > ready
else : > started; until [ -e ready ]; do checkpoint waiting; sleep 0.01; done; fi
exec 9> lock; flock 9' ''
examine 1 exercise slow-relay
diff - out <<'END'
FAILED: stuck. Every copy that's left was given time to go on, and none did.

turn | copy A              | copy B                    | files
-----+---------------------+---------------------------+---------------
     |                     |                           | counter: "0"
1    | reaches "preparing" |                           |
2    | is KILLED           |                           |
3    |                     | reaches "waiting"         | started: empty
4    |                     | is back at "waiting"      |
5    |                     | never gets past "waiting" |

Files at the end:
  counter: "0"
  started: empty

Tried 4 schedules. This one failed again in a fresh folder.
To run it yourself, add: --replay "A kill-A B B B"
END

# A check that ran and said no is a verdict, even if its code is that of a syntax error.
for check in false 'exit 2' 'grep -q done no-such-file'; do
  exercise "promise check $check"
  examine 1 exercise one-step
  says "FAILED: this check didn't pass"
done

# None of these is a verdict on the student's locking.
for check in no-such-command / 'test -s log |' 'if true' 'echo "open' '[ $(cat log = 1 ]' 'true; done'; do
  exercise "promise check $check"
  examine 2 exercise one-step
  says "check can't run"
done
exercise 'copies 99'
examine 2 exercise one-step
says 'line 1: expected a number of copies'
exercise 'promise gone lock'
examine 2 exercise missing
examine 2 exercise check.sh
says 'make it executable'
examine 2 --replay "A C" exercise one-step
student hasty <<'END'
printf 'one\ntwo\n' >&7
END
examine 2 exercise hasty
says 'without waiting for permission'
