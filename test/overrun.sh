#!/bin/sh
# Nothing runs for more than a second past the time limit, whatever it and the examiner are doing.
set -e
. "$(dirname "$0")/helpers.sh"
. "$(dirname "$0")/heart.sh"

# A check that ignores SIGTERM would have a second's grace, but for the limit.
echo 'checkpoint one' | student quick
for check in "$heart" "setsid $heart & sleep 30"; do
  exercise 'timeout 60s' "promise check $check"
  stops_at 1000 quick
done

# It has no time to tidy up at the limit, but still does at its own timeout.
tidying="promise check trap 'sleep 0.2; touch \"$PWD/tidied\"' TERM; sleep 30 & wait"
exercise 'timeout 60s' "$tidying"
examine 3 --time-limit 1s exercise quick
[ ! -e tidied ] || fail "a check ran on past the limit"
exercise 'timeout 500ms' "$tidying"
examine 2 --time-limit 1m exercise quick
[ -e tidied ] || fail "a check that timed out had no grace"

# Copies run on together in their last chances, and a helper may have left the process group.
exercise 'copies 4' 'patience 100ms' 'timeout 1s' 'promise gone lock'
echo "setsid $heart & $heart" | student waiting
stops_at 3000 waiting

# So they do after those, if they retry at a checkpoint.
exercise 'timeout 1s' 'promise gone lock'
echo "$heart & while :; do checkpoint busy; sleep 0.01; done" | student retrying
stops_at 2500 retrying

# A helper runs on while the examiner reads the folder, or keeps filling it.
exercise 'patience 60s' 'promise gone lock'
laps='while :; do i=$((i + 1)); checkpoint $i; done'
echo "$heart & truncate -s 1000000000 big; $laps" | student large
stops_at 1000 large
echo "$heart & setsid sh -c 'while :; do i=\$((i + 1)); : > \$i; done' & wait" | student filling
stops_at 1000 filling
