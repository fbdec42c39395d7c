#!/usr/bin/env python3
# Wrong: the new number is still in Python's buffer when the lock is given back.
import fcntl

from checkpoint import checkpoint

with open("counter", "r+") as counter:
    fcntl.lockf(counter, fcntl.LOCK_EX)
    number = int(counter.read())
    checkpoint("read")
    counter.seek(0)
    counter.write(f"{number + 1}\n")
    fcntl.lockf(counter, fcntl.LOCK_UN)
    checkpoint("unlocked")
