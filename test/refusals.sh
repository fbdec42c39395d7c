#!/bin/sh
# When the examiner can't do its job, it says why, and gives no verdict on the student's locking.
set -e
. "$(dirname "$0")/helpers.sh"

# Comments and blank lines count in a line's number, and nothing goes to standard output.
exercise '# The file has to come first.' '' 'promise count counter' 'file counter 0'
echo 'checkpoint read' | student reading
examine 2 exercise reading
says 'line 3'
[ -z "$("$PROGRAM" exercise reading 2> /dev/null)" ] || fail "a report was printed"
