#!/bin/sh
# Wrong: two copies can read the same number.
. "$(dirname "$0")/checkpoint.sh"

read -r number < counter
checkpoint read
echo $((number + 1)) > counter
