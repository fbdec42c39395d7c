#!/bin/sh
# Counts and repeats, checked against a diary that the copies keep outside their folder.
set -e
. "$(dirname "$0")/helpers.sh"

# A pass counts the runs exactly, and each has a fresh folder.
student diarist <<'END'
[ "$EXAMINER_COPY" != A ] || { pwd >> "$1"; mkdir used || exit; }
checkpoint one
END
exercise 'copies 3' 'patience 30s' 'promise gone lock'
examine 0 exercise diarist "$PWD/diary"
says 'PASSED: tried 90 schedules'
says 'no others'
[ "$(wc -l < diary)" = 90 ]
[ "$(sort -u diary | wc -l)" = 90 ]
examine 0 --schedules 7 exercise diarist "$PWD/short-diary"
says 'PASSED: tried 7 schedules'
says 'There are more'
[ "$(wc -l < short-diary)" = 7 ]

student once <<'END'
checkpoint one
! mkdir "$1"
END
examine 3 exercise once "$PWD/has-failed"
says UNSURE

# It crashes every time, but never twice in the same way.
student fickle <<'END'
echo >> "$1"
exit "$(wc -l < "$1")"
END
examine 3 --replay A exercise fickle "$PWD/crashes"
says 'came out differently'
