#!/bin/sh
# The folder can change while the examiner reads it.
set -e
. "$(dirname "$0")/helpers.sh"

# A paused copy's helper draws changes of every kind, and each name keeps becoming something else.
cat > restless.py <<'END'
import os, random
changes = [
    lambda name: os.truncate(name, random.choice([0, 100_000])),
    lambda name: os.symlink("nowhere", name),
    lambda name: os.rename(name, random.choice("ab")),
    os.mknod, os.mkdir, os.mkfifo, os.remove, os.rmdir,
]
if os.fork() == 0:
    while True:
        try:
            random.choice(changes)(random.choice(["a", "b", "a/c"]))
        except OSError:
            pass
for turn in range(2000):
    os.write(7, f"turn {turn}\n".encode())
    os.read(8, 1)
END
exercise 'turns 3000' 'patience 30s' 'promise gone lock'
examine 0 --replay A --with python3 exercise restless.py

# A copy that's stuck on a stale lock goes on rewriting its own file after its last chance.
cat > retrying.py <<'END'
import os
with open("mine", "w") as mine:
    while os.path.exists("lock"):
        mine.truncate(1_000_000)
        mine.truncate(0)
END
exercise 'file lock' 'patience 100ms' 'timeout 100ms' 'promise gone lock'
for _ in 1 2 3 4 5; do
  examine 1 --replay A --with python3 exercise retrying.py
  says 'FAILED: stuck'
done
