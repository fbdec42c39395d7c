#!/bin/sh
# What's reported for each kind of failure, and when checkpoints are missing.
set -e
. "$(dirname "$0")/helpers.sh"

# A deadlock.
exercise 'patience 5s' 'timeout 500ms' 'promise gone lock'
student crossing <<'END'
if [ "$EXAMINER_COPY" = A ]; then exec 3> ledger 4> till; else exec 3> till 4> ledger; fi
flock 3
checkpoint "has one"
flock 4
END
examine 1 exercise crossing
diff - out <<'END'
FAILED: deadlock. Every copy that's left is waiting for a lock that one of them holds.

turn | copy A                          | copy B                            | files
-----+---------------------------------+-----------------------------------+---------------
1    | reaches "has one"               |                                   | ledger: empty
     |                                 |                                   | till: empty
     |                                 |                                   | A locks ledger
2    |                                 | reaches "has one"                 | B locks till
3    |                                 | waits for ledger, held by A       |
4    | waits for till, held by B       |                                   |
5    | still waits for till, held by B |                                   |
6    |                                 | still waits for ledger, held by A |

Files at the end:
  ledger: empty
  till: empty

Tried 3 schedules. This one failed again in a fresh folder.
To run it yourself, add: --replay "A B B A A B"
END

# A file that's left behind.
exercise 'patience 5s' 'kills 1' 'give-up 75' 'promise gone lock'
student giving-up <<'END'
mkdir lock 2> /dev/null || exit 75
checkpoint inside
rmdir lock
END
examine 1 exercise giving-up
diff - out <<'END'
FAILED: lock should be gone at the end.

turn | copy A           | files
-----+------------------+---------------
1    | reaches "inside" | lock: a folder
2    | is KILLED        |

Files at the end:
  lock: a folder

Tried 4 schedules. This one failed again in a fresh folder.
To run it yourself, add: --replay "A kill-A"
END

# A check's output.
exercise 'patience 5s' 'promise check echo "$FINISHED finished, $KILLED killed"; [ $(wc -l < log) = $FINISHED ]'
student overwriting <<'END'
checkpoint ready
echo "$EXAMINER_COPY" > log
END
examine 1 exercise overwriting
diff - out <<'END'
FAILED: this check didn't pass: echo "$FINISHED finished, $KILLED killed"; [ $(wc -l < log) = $FINISHED ]

turn | copy A          | copy B          | files
-----+-----------------+-----------------+---------
1    | reaches "ready" |                 |
2    | finishes        |                 | log: "A"
3    |                 | reaches "ready" |
4    |                 | finishes        | log: "B"

Files at the end:
  log: "B"

The check printed:
  2 finished, 0 killed

Tried 1 schedule. This one failed again in a fresh folder.
To run it yourself, add: --replay "A A B B"
END

# A crash's output.
exercise 'patience 5s' 'promise gone lock'
student crashing <<'END'
mkdir lock 2> /dev/null || { echo "looked once"; echo "the lock is taken" >&2; kill -KILL $$; }
checkpoint inside
rmdir lock
END
examine 1 exercise crashing
diff - out <<'END'
FAILED: copy B dies of SIGKILL.

turn | copy A           | copy B          | files
-----+------------------+-----------------+---------------
1    | reaches "inside" |                 | lock: a folder
2    |                  | dies of SIGKILL |

Files at the end:
  lock: a folder

The copy's output ended with:
  looked once
  the lock is taken

Tried 3 schedules. This one failed again in a fresh folder.
To run it yourself, add: --replay "A B"
END

# A shared lock.
exercise 'patience 5s' 'promise alone inside'
student sharing <<'END'
exec 9> lock
flock -s 9
checkpoint inside
END
examine 1 exercise sharing
diff - out <<'END'
FAILED: two copies are at "inside" at the same time.

turn | copy A           | copy B           | files
-----+------------------+------------------+----------------------
1    | reaches "inside" |                  | lock: empty
     |                  |                  | A locks lock (shared)
2    |                  | reaches "inside" | B locks lock (shared)

Files at the end:
  lock: empty

Tried 3 schedules. This one failed again in a fresh folder.
To run it yourself, add: --replay "A B"
END

# Control characters in a copy's output are replaced.
exercise 'copies 3' 'patience 30s' 'promise gone lock'
student crashing <<'END'
printf 'bad \033[2J luck\n' >&2
kill -SEGV $$
END
examine 1 exercise crashing
says 'FAILED: copy A dies of SIGSEGV.'
says 'bad �[2J luck'

# A lock file that's tested and then made, and one that's made in a single step.
exercise 'patience 30s' 'give-up 75' 'promise alone inside' 'promise gone lock'
student two-steps <<'END'
[ ! -e lock ] || exit 75
checkpoint "saw no lock"
echo "$EXAMINER_COPY" > lock
checkpoint inside
rm lock
END
examine 1 exercise two-steps
says 'two copies are at "inside" at the same time'
# A comes round to "inside" again during its last chance, while B is held there.
student laps <<'END'
for _ in 1 2; do
  [ "$EXAMINER_COPY" = B ] || checkpoint outside
  checkpoint inside
done
END
examine 1 --replay "A A A B B A" exercise laps
says 'two copies are at "inside" at the same time'
student one-step <<'END'
(set -C; echo "$EXAMINER_COPY" > lock) || exit 75
checkpoint inside
rm lock
END
examine 0 exercise one-step

echo 'echo "$FINISHED finished, $KILLED killed"; [ "$KILLED" = 0 ]' > check.sh
exercise 'patience 30s' 'give-up 75' 'kills 1' 'promise check sh "$EXERCISE_FOLDER/check.sh"'
examine 1 exercise one-step
says '0 finished, 1 killed'

# A check that ran and said no is a verdict, even if its code is that of a syntax error.
for check in false 'exit 2' 'grep -q done no-such-file'; do
  exercise "promise check $check"
  examine 1 exercise one-step
  says "FAILED: this check didn't pass"
done

# No checkpoints.
counting 'patience 5s'
student unannounced <<'END'
read -r n < counter
echo $((n + 1)) > counter
END
examine 3 exercise unannounced
diff - out <<'END'
UNSURE: tried 2 schedules.
The program announced no checkpoint, so its copies couldn't be made to collide.
END

# A promised checkpoint that's missing.
exercise 'patience 5s' 'promise alone read, written'
student misnaming <<'END'
exec 9> lock
flock 9
checkpoint read
checkpoint wrote
END
examine 3 exercise misnaming
diff - out <<'END'
UNSURE: tried 6 schedules.
The exercise has a promise about "written", which no copy announced.
END
