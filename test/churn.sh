#!/bin/sh
# The folder can change while the examiner reads it.
set -e
. "$(dirname "$0")/helpers.sh"

# A copy that's stuck on a stale lock goes on rewriting its own file after its last chance.
cat > retrying.py <<'END'
import os
with open("mine", "w") as mine:
    while os.path.exists("lock"):
        mine.truncate(1_000_000)
        mine.truncate(0)
END
exercise 'file lock' 'patience 100ms' 'timeout 100ms' 'promise gone lock'
for _ in 1 2 3 4 5; do
  examine 1 --replay A --with python3 exercise retrying.py
  says 'FAILED: stuck'
done
