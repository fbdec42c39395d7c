#!/bin/sh
# A killed copy does nothing more, however many processes it has.
set -e
. "$(dirname "$0")/helpers.sh"

counting 'copies 1' 'kills 1' 'patience 30s'

# If the helper outlived the copy, it would see its input end, and wipe the counter.
student piped <<'END'
{ until [ -e ready ]; do :; done; checkpoint read; echo 1; } |
  timeout 60 sh -c ': > ready; read -r number; echo "$number" > counter'
END
for _ in $(seq 30); do
  examine 0 --replay "A kill-A" exercise piped
done
