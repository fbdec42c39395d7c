#!/bin/sh
# Waits that run their course while the lock's holder is paused.
set -e
. "$(dirname "$0")/helpers.sh"

# This is the README's example.
examine 1 "$examples/slow-holder.exercise" "$examples/takes-over.sh"
diff - out <<'END'
FAILED: counter should hold 2, but is "1".

turn | copy A         | copy B                            | files
-----+----------------+-----------------------------------+---------------
     |                |                                   | counter: "0"
1    | reaches "read" |                                   | lock: a folder
2    |                | reaches "busy"                    |
3    |                | is back at "busy"                 |
4    |                | after a long wait, reaches "read" |
5    |                | finishes                          | counter: "1"
     |                |                                   | lock: removed
6    | finishes       |                                   |

Files at the end:
  counter: "1"

Tried 32 schedules. This one failed again in a fresh folder.
To run it yourself, add: --replay "A B B wait-B B A"
END

counting 'patience 30s' 'long-waits 0'
examine 0 exercise "$examples/takes-over.sh"
diff - out <<'END'
PASSED: tried 6 schedules, and every promise was kept.
The examiner has no others to try.
END

counting 'patience 30s' 'long-waits 1' 'schedules 3'
examine 0 exercise "$examples/takes-over.sh"
diff - out <<'END'
PASSED: tried 3 schedules, and every promise was kept.
Long waits were tried in 0 of them.
There are more, which a larger --schedules would try.
END

counting 'patience 30s' 'long-waits 1' 'promise alone read'
counter carries-on 'exec 9> lock; flock -w 0.5 9' ''
examine 1 exercise carries-on
diff - out <<'END'
FAILED: two copies are at "read" at the same time.

turn | copy A         | copy B                            | files
-----+----------------+-----------------------------------+-------------
     |                |                                   | counter: "0"
1    | reaches "read" |                                   | lock: empty
     |                |                                   | A locks lock
2    |                | waits for lock, held by A         |
3    |                | after a long wait, reaches "read" |

Files at the end:
  counter: "0"
  lock: empty

Tried 5 schedules. This one failed again in a fresh folder.
To run it yourself, add: --replay "A B wait-B"
END

counting 'patience 30s' 'kills 1' 'long-waits 1' 'timeout 300ms'
counter patient 'exec 9> lock; flock 9' ''
examine 0 exercise patient
diff - out <<'END'
PASSED: tried 18 schedules, and every promise was kept.
Long waits were tried in 6 of them.
The examiner has no others to try.
END

counting 'patience 30s' 'copies 3' 'long-waits 2' 'schedules 60' 'give-up 75'
counter gives-up 'i=0; until mkdir lock; do i=$((i + 1)); [ $i -lt 30 ] || exit 75; checkpoint busy; done' 'rmdir lock'
examine 0 exercise gives-up
diff - out <<'END'
PASSED: tried 60 schedules, and every promise was kept.
Long waits were tried in 15 of them.
There are more, which a larger --schedules would try.
END

# The first long wait comes too soon, and the third is one too many.
counting 'patience 30s' 'kills 1' 'long-waits 1' 'timeout 300ms'
counter retrying 'until mkdir lock; do checkpoint busy; done' 'rmdir lock'
examine 1 --replay 'A wait-B B B wait-B wait-B kill-A' exercise retrying
diff - out <<'END'
FAILED: stuck. Every copy that's left was given time to go on, and none did.

turn | copy A         | copy B                         | files
-----+----------------+--------------------------------+---------------
     |                |                                | counter: "0"
1    | reaches "read" |                                | lock: a folder
2    |                | reaches "busy"                 |
3    |                | is back at "busy"              |
4    |                | after a long wait, still waits |
5    | is KILLED      |                                |
6    |                | is back at "busy"              |
7    |                | never gets past "busy"         |

Files at the end:
  counter: "0"
  lock: a folder

Tried 1 schedule. This one failed again in a fresh folder.
To run it yourself, add: --replay "A B B wait-B kill-A B B"
END

counting 'long-waits 1' 'patience 500ms'
counter crashing 'i=0; until mkdir lock 2> /dev/null; do i=$((i + 1)); [ $i -lt 15 ] || exit 1; sleep 0.1; done' 'rmdir lock'
examine 1 --replay 'A B wait-B' exercise crashing
diff - out <<'END'
FAILED: copy B exits with code 1.

turn | copy A         | copy B                               | files
-----+----------------+--------------------------------------+---------------
     |                |                                      | counter: "0"
1    | reaches "read" |                                      | lock: a folder
2    |                | reaches no checkpoint yet            |
3    |                | after a long wait, exits with code 1 |

Files at the end:
  counter: "0"
  lock: a folder

Tried 1 schedule. This one failed again in a fresh folder.
To run it yourself, add: --replay "A B wait-B"
END

# However a patient copy waits, long waits don't fail it, and each run goes as planned.
counting 'long-waits 2' 'patience 500ms' 'timeout 500ms'
counter silent 'until mkdir lock; do sleep 0.01; done' 'rmdir lock'
counter polling 'exec 9> lock; until flock -n 9; do checkpoint busy; sleep 0.03; done' ''
counter two-stops 'until mkdir lock; do checkpoint busy; sleep 0.01; checkpoint again; done' 'rmdir lock'
for program in silent polling two-stops; do
  examine 0 exercise $program
  says 'Long waits were tried in 4 of them.'
  says 'no others'
done

# C would write to the log at any moment, if it ran during B's long wait.
counting 'copies 3' 'long-waits 1' 'patience 500ms' 'timeout 500ms'
counter logging 'until mkdir lock; do [ $EXAMINER_COPY = B ] || echo >> log; sleep 0.01; done' 'rmdir lock'
examine 0 --replay 'A C B wait-B' exercise logging
grep -q '^4 .*after a long wait, still waits *| *|$' out || fail "something changed in a long wait"

# A late lap doesn't get a second timeout, in which B would rob A.
counting 'long-waits 1' 'patience 500ms' 'timeout 2s'
counter slowing 'mkdir lock || for pause in 0 1.5 1.5; do checkpoint busy; sleep $pause; done' 'rm -rf lock'
examine 0 --replay 'A B B wait-B' exercise slowing
says 'after a long wait, still waits'

# backing_off NAME SECONDS...: makes a program that sleeps for each in turn, while the lock is taken.
backing_off() {
  name=$1
  shift
  folder_lock "$name" "[ \$# != 0 ] || set -- $*"'; checkpoint busy; sleep $1; [ $# = 1 ] || shift'
}

# A copy's sleeps may grow during a long wait.
counting 'patience 500ms' 'long-waits 1' 'timeout 1s'
backing_off growing 0 0.1 3.8
examine 0 --replay 'A B B wait-B A B B' exercise growing
diff - out <<'END'
PASSED: tried 1 schedule, and every promise was kept.
Its steps were: A B B wait-B A B B B

turn | copy A         | copy B                         | files
-----+----------------+--------------------------------+---------------
     |                |                                | counter: "0"
1    | reaches "read" |                                | lock: a folder
2    |                | reaches "busy"                 |
3    |                | is back at "busy"              |
4    |                | after a long wait, still waits |
5    | finishes       |                                | counter: "1"
     |                |                                | lock: removed
6    |                | reaches no checkpoint yet      |
7    |                | reaches "read"                 | lock: a folder
8    |                | finishes                       | counter: "2"
     |                |                                | lock: removed

Files at the end:
  counter: "2"
END

counting 'patience 500ms' 'long-waits 1' 'timeout 400ms'
backing_off oversleeping 0 0.1 30
examine 1 --replay 'A B B wait-B A B B' exercise oversleeping
diff - out <<'END'
FAILED: stuck. Every copy that's left was given time to go on, and none did.

turn | copy A         | copy B                         | files
-----+----------------+--------------------------------+---------------
     |                |                                | counter: "0"
1    | reaches "read" |                                | lock: a folder
2    |                | reaches "busy"                 |
3    |                | is back at "busy"              |
4    |                | after a long wait, still waits |
5    | finishes       |                                | counter: "1"
     |                |                                | lock: removed
6    |                | reaches no checkpoint yet      |
7    |                | still reaches no checkpoint    |

Files at the end:
  counter: "1"

Tried 1 schedule. This one failed again in a fresh folder.
To run it yourself, add: --replay "A B B wait-B A B B"
END

counting 'patience 500ms' 'long-waits 2' 'timeout 1s'
backing_off doubling 0.15 0.3 0.6 1.2 2.4 4.8
examine 0 --replay 'A B B wait-B wait-B A' exercise doubling

counting 'patience 30s' 'long-waits -1'
examine 2 exercise patient
says 'line 4: expected a number of long waits, 0 or more'
