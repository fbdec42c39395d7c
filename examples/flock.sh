#!/bin/sh
# Right: the kernel frees the lock when its holder dies, and a rename is all or nothing.
. "$(dirname "$0")/checkpoint.sh"

exec 9> lock
flock 9
read -r number < counter
checkpoint read
echo $((number + 1)) > counter.new
checkpoint written
mv counter.new counter
