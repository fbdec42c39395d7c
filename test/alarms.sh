#!/bin/sh
# Copies that end while they're held at a checkpoint.
set -e
. "$(dirname "$0")/helpers.sh"

exercise 'give-up 75' 'patience 5s' 'file counter 0' 'promise count counter'

# alarmed NAME CODE: makes a program whose wait for the lock ends with that code.
alarmed() {
  counter "$1" "trap 'exit $2' ALRM"'
until mkdir lock 2> /dev/null; do (sleep 0.7; kill -ALRM $$) & checkpoint busy; done' 'sleep 1.5; rm -rf lock'
}

alarmed giving-up 75
examine 0 --replay 'A B A B' exercise giving-up
diff - out <<'END'
PASSED: tried 1 schedule, and every promise was kept.
Its steps were: A B A B

turn | copy A         | copy B         | files
-----+----------------+----------------+---------------
     |                |                | counter: "0"
1    | reaches "read" |                | lock: a folder
2    |                | reaches "busy" |
3    | finishes       |                | counter: "1"
     |                |                | lock: removed
4    |                | gives up       |

Files at the end:
  counter: "1"
END

alarmed crashing 1
examine 1 --replay 'A B A B' exercise crashing
diff - out <<'END'
FAILED: copy B exits with code 1.

turn | copy A         | copy B            | files
-----+----------------+-------------------+---------------
     |                |                   | counter: "0"
1    | reaches "read" |                   | lock: a folder
2    |                | reaches "busy"    |
3    | finishes       |                   | counter: "1"
     |                |                   | lock: removed
4    |                | exits with code 1 |

Files at the end:
  counter: "1"

Tried 1 schedule. This one failed again in a fresh folder.
To run it yourself, add: --replay "A B A B"
END
