#!/bin/sh
# Wrong: after 30 tries it takes the lock to be stale, though its holder may only be slow.
. "$(dirname "$0")/checkpoint.sh"

tries=0
until mkdir lock 2> /dev/null; do
  tries=$((tries + 1))
  [ $tries -lt 30 ] || break
  checkpoint busy
done
read -r number < counter
checkpoint read
echo $((number + 1)) > counter
rm -rf lock
