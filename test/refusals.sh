#!/bin/sh
# When the examiner can't do its job, it says why, and gives no verdict on the student's locking.
set -e
. "$(dirname "$0")/helpers.sh"

# Comments and blank lines count in a line's number, and nothing goes to standard output.
exercise '# The file has to come first.' '' 'promise count counter' 'file counter 0'
echo 'checkpoint read' | student reading
examine 2 exercise reading
says 'line 3'
[ -z "$("$PROGRAM" exercise reading 2> /dev/null)" ] || fail "a report was printed"

for check in no-such-command / 'test -s log |' 'if true' 'echo "open' '[ $(cat log = 1 ]' 'true; done'; do
  exercise "promise check $check"
  examine 2 exercise reading
  says "check can't run"
done

exercise 'copies 99'
examine 2 exercise reading
says 'line 1: expected a number of copies'
exercise 'promise gone lock'
examine 2 exercise missing
echo true > unmarked
examine 2 exercise unmarked
says 'make it executable'
examine 2 --replay "A C" exercise reading

student hasty <<'END'
printf 'one\ntwo\n' >&7
END
examine 2 exercise hasty
says 'without waiting for permission'
