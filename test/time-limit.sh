#!/bin/sh
# What's reported when the time limit comes, and when it doesn't.
set -e
. "$(dirname "$0")/helpers.sh"

# ends_early LINE...: the report has these lines, and then the one about the limit.
ends_early() { printf '%s\n' "$@" 'The time limit was reached.' | diff - out; }

# is_unchanged STATUS ARGUMENT...: a limit that isn't reached makes no difference.
is_unchanged() {
  examine "$@"
  mv out unlimited
  shift
  for limit in 2m 100y; do
    examine "$expected" --time-limit $limit "$@"
    diff unlimited out
  done
}

counter patient 'exec 9> lock; flock 9' ''
counting 'patience 60s' 'long-waits 1' 'timeout 300ms'
is_unchanged 0 exercise patient
says 'Long waits were tried in 2 of them.'
counting 'patience 60s' 'long-waits 1' 'timeout 3s'
is_unchanged 1 --replay 'A B B wait-B B A' exercise "$examples/takes-over.sh"
counting 'patience 60s' 'timeout 60s' 'turns 3'
is_unchanged 3 exercise patient
counting 'patience 60s' 'timeout 300ms' 'promise check sleep 30'
is_unchanged 2 exercise patient

# Time is up in a long wait, in a turn, in a check, and before anything has started.
counting 'patience 60s' 'timeout 60s' 'kills 1' 'long-waits 1'
examine 0 --time-limit 4s exercise patient
ends_early 'PASSED: tried 9 schedules, and every promise was kept.' 'Long waits were tried in 0 of them.'
examine 3 --time-limit 1s --replay 'A B wait-B' exercise patient
ends_early 'UNSURE: tried 0 schedules.'

counting 'patience 60s' 'timeout 60s'
counter slow 'exec 9> lock; flock 9' 'sleep 30'
examine 3 --time-limit 500ms exercise slow
ends_early 'UNSURE: tried 0 schedules.'

counting 'patience 60s' 'timeout 60s' 'kills 1' 'promise check [ $KILLED = 0 ] || sleep 30'
examine 0 --time-limit 3s exercise patient
ends_early 'PASSED: tried 3 schedules, and every promise was kept.'

counter noting 'touch "$1"' ''
examine 3 --time-limit 1us exercise noting "$PWD/started"
ends_early 'UNSURE: tried 0 schedules.'
[ ! -e started ] || fail "a copy was started after the limit"

# This program hangs from a given run on. The third fails, and the fourth repeats it.
counting 'patience 60s' 'timeout 60s'
counter tiring '[ $EXAMINER_COPY != A ] || echo >> "$1"; [ $(wc -l < "$1") -lt $2 ] || sleep 30' ''
touch repeating shortening replaying whole
examine 3 --time-limit 3s exercise tiring "$PWD/repeating" 4
ends_early 'UNSURE: tried 3 schedules.'
examine 3 --time-limit 2s --replay 'A B' exercise tiring "$PWD/replaying" 2
ends_early 'UNSURE: tried 1 schedule.'
examine 1 exercise tiring "$PWD/whole" 1000
mv out unlimited
examine 1 --time-limit 3s exercise tiring "$PWD/shortening" 5
ends_early "$(cat unlimited)"

# Wherever the limit falls, a right program isn't blamed, and only the runs that ended are counted.
counting 'patience 60s' 'timeout 60s' 'copies 3' 'kills 1' 'schedules 100000' 'promise check echo >> "$EXERCISE_FOLDER/checked"'
for limit in $(seq 1 3 200); do
  : > checked
  status=0
  "$PROGRAM" --time-limit ${limit}ms exercise patient > out 2>&1 || status=$?
  [ -z "$(ls -A scratch)" ] || fail "a scratch folder was left at ${limit}ms"
  tried=$(sed -n '1s/.* tried \([0-9]*\) .*/\1/p' out)
  case $status:$tried in
    3:0) ends_early 'UNSURE: tried 0 schedules.' ;;
    0:1) ends_early 'PASSED: tried 1 schedule, and every promise was kept.' ;;
    0:[1-9]*) ends_early "PASSED: tried $tried schedules, and every promise was kept." ;;
    *) fail "exit status $status at ${limit}ms" ;;
  esac

  # The last check may have written its line, and been cut off before it ended.
  uncounted=$(($(wc -l < checked) - tried))
  [ $uncounted = 0 ] || [ $uncounted = 1 ] || fail "the count is out by $uncounted at ${limit}ms"
done

for limit in 0s 0 30 -1s soon '' 1ns; do
  examine 2 --time-limit "$limit" exercise patient
  says --time-limit
done
examine 0 --help
says '--time-limit TIME'
