#!/bin/sh
# A folder that's too big or too deep is refused, and removed, without a long wait.
set -e
. "$(dirname "$0")/helpers.sh"

exercise 'copies 1' 'patience 30s' 'file counter 0' 'promise count counter'

# making COMMAND: writes a program that runs the command in its first turn, and then counts.
making() {
  student maker <<END
$1
checkpoint made
echo 1 > counter
END
}

# refuses COMMAND REASON LIMIT: there's no report, and one line of error.
refuses() {
  making "$1"
  status=0
  timeout -s KILL 30 "$PROGRAM" exercise maker > report 2> out || status=$?
  [ $status = 2 ] || fail "exit status $status, not 2: $1"
  [ ! -s report ] && [ "$(wc -l < out)" = 1 ] || fail "more than one line was printed: $1"
  says "$2"
  says " $3 "
  [ -z "$(ls -A scratch)" ] || fail "a scratch folder was left: $1"
}

nesting() { echo "python3 -c 'import os
for _ in range($1): os.mkdir(\"d\"); os.chdir(\"d\")'"; }

refuses 'truncate -s 100G big' 'too big' 1,000,000,000
refuses "$(nesting 3000)" 'too deep' 100
refuses "$(nesting 101)" 'too deep' 100
making "$(nesting 100)"
examine 0 exercise maker
printf '%s\n' 'PASSED: tried 1 schedule, and every promise was kept.' \
  'The examiner has no others to try.' | diff - out
