#!/bin/sh
# Copies that end while they're held at a checkpoint.
set -e
. "$(dirname "$0")/helpers.sh"

counting 'give-up 75' 'patience 5s'

# alarmed NAME CODE: makes a program whose wait for the lock ends with that code.
alarmed() {
  counter "$1" "trap 'exit $2' ALRM"'
until mkdir lock 2> /dev/null; do (sleep 0.7; kill -ALRM $$) & checkpoint busy; done' 'sleep 1.5; rm -rf lock'
}

alarmed giving-up 75
examine 0 --replay 'A B A B' exercise giving-up
diff - out <<'END'
PASSED: tried 1 schedule, and every promise was kept.
Its steps were: A B A B

turn | copy A         | copy B         | files
-----+----------------+----------------+---------------
     |                |                | counter: "0"
1    | reaches "read" |                | lock: a folder
2    |                | reaches "busy" |
3    | finishes       |                | counter: "1"
     |                |                | lock: removed
4    |                | gives up       |

Files at the end:
  counter: "1"
END

alarmed crashing 1
examine 1 --replay 'A B A B' exercise crashing
diff - out <<'END'
FAILED: copy B exits with code 1.

turn | copy A         | copy B            | files
-----+----------------+-------------------+---------------
     |                |                   | counter: "0"
1    | reaches "read" |                   | lock: a folder
2    |                | reaches "busy"    |
3    | finishes       |                   | counter: "1"
     |                |                   | lock: removed
4    |                | exits with code 1 |

Files at the end:
  counter: "1"

Tried 1 schedule. This one failed again in a fresh folder.
To run it yourself, add: --replay "A B A B"
END

# Each way to end, before each kind of turn. A rings B's alarm, and the argument says what B then does.
exercise 'kills 1' 'long-waits 1' 'give-up 75' 'patience 5s' 'promise check [ $KILLED = 0 ]'
student rung <<'END'
if [ $EXAMINER_COPY = B ]; then
  trap "$1" ALRM
  echo $$ > pid
  while :; do checkpoint busy; done
fi
checkpoint ready
kill -ALRM "$(cat pid)"
sleep 0.3
checkpoint rang
END
for steps in 'A B A B' 'A B A kill-B' 'A B B A wait-B'; do
  examine 0 --replay "$steps" exercise rung 'exit 75'
  says "Its steps were: $steps A"
  says 'gives up'
  examine 1 --replay "$steps" exercise rung 'echo too slow; exit 3'
  says 'FAILED: copy B exits with code 3.'
  says '  too slow'
  examine 1 --replay "$steps" exercise rung -
  says 'FAILED: copy B dies of SIGALRM.'
done

for steps in 'A B A B' 'A B B A wait-B'; do
  for reaction in 'exit 0' 'checkpoint late' 'echo late >&7; exit 75'; do
    examine 2 --replay "$steps" exercise rung "$reaction"
    says 'copy B went past a checkpoint without waiting for permission'
  done
done

# A has given up, and so let go of the lock, by the time that B gets it.
exercise 'give-up 75' 'patience 5s' 'promise alone inside'
student leaving <<'END'
trap 'exit 75' ALRM
[ ! -e pid ] || { kill -ALRM "$(cat pid)"; sleep 0.3; }
echo $$ > pid
exec 9> lock
flock 9
checkpoint inside
END
examine 0 --replay 'A B' exercise leaving
says 'gives up'
