#!/bin/sh
# Right until a copy is killed, since nobody then removes its lock.
. "$(dirname "$0")/checkpoint.sh"

until mkdir lock 2> /dev/null; do
  checkpoint busy
  sleep 0.01
done
read -r number < counter
checkpoint read
echo $((number + 1)) > counter
rmdir lock
