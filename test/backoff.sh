#!/bin/sh
# Copies whose sleeps grow during a long wait.
set -e
. "$(dirname "$0")/helpers.sh"

# backing_off NAME SECONDS...: makes a program that sleeps for each in turn, while the lock is taken.
backing_off() {
  name=$1
  shift
  folder_lock "$name" "[ \$# != 0 ] || set -- $*"'; checkpoint busy; sleep $1; [ $# = 1 ] || shift'
}

counting 'patience 500ms' 'long-waits 1' 'timeout 1s'
backing_off growing 0 0.1 3.8
examine 0 --replay 'A B B wait-B A B B' exercise growing
diff - out <<'END'
PASSED: tried 1 schedule, and every promise was kept.
Its steps were: A B B wait-B A B B B

turn | copy A         | copy B                         | files
-----+----------------+--------------------------------+---------------
     |                |                                | counter: "0"
1    | reaches "read" |                                | lock: a folder
2    |                | reaches "busy"                 |
3    |                | is back at "busy"              |
4    |                | after a long wait, still waits |
5    | finishes       |                                | counter: "1"
     |                |                                | lock: removed
6    |                | reaches no checkpoint yet      |
7    |                | reaches "read"                 | lock: a folder
8    |                | finishes                       | counter: "2"
     |                |                                | lock: removed

Files at the end:
  counter: "2"
END

counting 'patience 500ms' 'long-waits 1' 'timeout 400ms'
backing_off oversleeping 0 0.1 30
examine 1 --replay 'A B B wait-B A B B' exercise oversleeping
diff - out <<'END'
FAILED: stuck. Every copy that's left was given time to go on, and none did.

turn | copy A         | copy B                         | files
-----+----------------+--------------------------------+---------------
     |                |                                | counter: "0"
1    | reaches "read" |                                | lock: a folder
2    |                | reaches "busy"                 |
3    |                | is back at "busy"              |
4    |                | after a long wait, still waits |
5    | finishes       |                                | counter: "1"
     |                |                                | lock: removed
6    |                | reaches no checkpoint yet      |
7    |                | still reaches no checkpoint    |

Files at the end:
  counter: "1"

Tried 1 schedule. This one failed again in a fresh folder.
To run it yourself, add: --replay "A B B wait-B A B B"
END

counting 'patience 500ms' 'long-waits 2' 'timeout 1s'
backing_off doubling 0.15 0.3 0.6 1.2 2.4 4.8
examine 0 --replay 'A B B wait-B wait-B A' exercise doubling
