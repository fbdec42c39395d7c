#!/bin/sh
# Wrong: copy B takes the two locks in the other order.
. "$(dirname "$0")/checkpoint.sh"

if [ "${EXAMINER_COPY:-}" = B ]; then exec 3> till 4> ledger; else exec 3> ledger 4> till; fi
flock 3
checkpoint "has one"
flock 4
read -r number < counter
echo $((number + 1)) > counter
