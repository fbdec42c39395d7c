# Reviews
Bugs 1 to 5 have been fixed since. Each review says what the program did at the time.

## 2027-01-08, at 446a261
Three bugs, in each of which a right program is blamed. I found no panic, and no PASSED that the documents
rule out.

**Tried,** on the built program: the 24 given cases, which match. Locks by `flock`, `mkdir`, a link with a
process id, a shared lock, a removed lock file, and 26 copies. Retries that back off, let go of a lock or
time out. Odd exercises and lengths of time, odd file names, links, pipes, and a folder that's removed.
SIGKILL and `nohup`. The time limit held, to within 0.2 s, with a 990 MB file, detached helpers, 3,000
processes, 5,000 threads, floods of output, and a check that ignores SIGTERM. Not tried: ARM64, and any
user but root.

Each exercise below has the lines `file counter 0` and `promise count counter`, and any others that are
named. Each program begins by loading examples/checkpoint.sh or examples/checkpoint.py.

### Bug 1 (fixed): a copy is called stuck for waiting on a lock that the examiner's held copy has
This is the usual cure for examples/two-locks.sh: if the second lock is taken, let go of the first and retry.

```sh
if [ "$EXAMINER_COPY" = B ]; then exec 3> till 4> ledger; else exec 3> ledger 4> till; fi
while :; do
  flock 3
  checkpoint "has one"
  flock -n 4 && break
  flock -u 3
  sleep 0.0$(shuf -i 1-9 -n 1)
done
read -r n < counter; checkpoint read; echo $((n + 1)) > counter
```

- **It did:** `FAILED: stuck. Every copy that's left was given time to go on, and none did.`, with code 1,
  after 3 schedules. The steps are `A B B A A B`. All through each copy's last chance, the other is held
  at "has one" with the lock that it needs.
- **Right:** anything but FAILED. SPEC.md says that a copy waiting for a lock that the examiner's paused
  copy holds is never called deadlocked, and this is the same charge under another name. Run freely, four
  copies finished with the right count in 100 tries of 100, as they did with the next program.

The same happens to a lock file that's guarded by `flock`:

```sh
exec 9> guard
while :; do flock 9; checkpoint looking; [ -e lock ] || break; flock -u 9; sleep 0.01; done
: > lock; flock -u 9
read -r n < counter; checkpoint read; echo $((n + 1)) > counter
flock 9; rm lock; flock -u 9
```

Its story ends with B's `still waits for guard, held by A`, while A is held at "looking". A lets go of
`guard` on every lap, but B is stopped then. README.md's advice of a checkpoint in the retry doesn't help.
With one before the `sleep`, this program still gets FAILED, and the first gets UNSURE for running out.

### Bug 2 (fixed): a long wait fails a program that waits as long as it takes
The exercise has `long-waits 1`.

```python
import os, time
delay = 0.2
while True:
    try:
        os.mkdir("lock")
        break
    except FileExistsError:
        checkpoint("busy")
        time.sleep(delay)
        delay *= 3
n = int(open("counter").read())
checkpoint("read")
with open("counter", "w") as f: f.write(f"{n + 1}\n")
os.rmdir("lock")
```

- **It did:** `FAILED: stuck.`, with code 1 and the steps `A B B wait-B A B B`. The lock is free by then,
  and B is still in the sleep that it began in its long wait. A delay that doubles from 0.09 s fails too,
  with `long-waits 2`. It depends on the delays: doubling passed in every try with `long-waits 1`.
- **Right:** PASSED, as it is without `long-waits`. Rule 10 in NOTES.md says that a long wait never makes
  such a program fail.

### Bug 3 (fixed): a wait with its own time limit is accused of skipping a checkpoint, and gets no verdict
The exercise has `copies 3`, `kills 1` and `give-up 75`.

```python
import os, signal, sys, time
signal.signal(signal.SIGALRM, lambda *_: sys.exit(75))
signal.alarm(2)
while True:
    try:
        os.mkdir("lock")
        break
    except FileExistsError:
        checkpoint("busy")
        time.sleep(0.05)
signal.alarm(0)
n = int(open("counter").read())
checkpoint("read")
with open("counter", "w") as f: f.write(f"{n + 1}\n")
os.rmdir("lock")
```

- **It did:** `examiner: copy B went past a checkpoint without waiting for permission`, with code 2 and no
  report. So it does with `long-waits 1` in place of `kills 1`, and for a shell retry loop that's run as
  `timeout 2 sh -c '…' || exit 75`.
- **Right:** PASSED, or at least a verdict. The copy did wait, until its alarm rang, and then it gave up with
  the exercise's code. README.md allows for that: a paused copy's clock runs on, and it "may find that its
  own time limit has passed". The message sends the student to mend a `checkpoint` that's right.

### For the owner to decide
I saw each of these. They look deliberate, or no document rules them out, but they could hurt a user.
1. **`give-up` hides a lock that's never released.** `mkdir lock || exit 75`, with no `rmdir`, passes with
   "no others to try", as later copies may give up even when nobody is left to hold the lock.
2. **A paused copy's helpers run on,** even in another's long wait, though README.md says that "B alone
   then runs". A file that A's background job wrote is shown in B's turn.
3. **A lock that leaks to a background job passes,** as in `flock 9; sleep 600 &`, since helpers die with
   their copy. Outside the examiner, the next copy would wait ten minutes.
4. **A slow copy can be called deadlocked.** If one of its processes works for 5 s with the lock while
   another waits for it, the verdict is "deadlock", though the copy would finish.
5. **A short time limit passes a wrong program,** with code 0. examples/lock-folder.sh on
   examples/counter.exercise gets PASSED with `--time-limit 1s`. With `3s` it gets UNSURE, and no word of the
   failure that was seen, which is NOTES.md's open question.
6. **The default of 200 schedules misses a well-known race,** in which two waiters both remove a killed
   holder's lock, with `copies 3` and `kills 1`. The pass does say that there are more to try. It's
   found at the 272nd.
7. **Memory has no bound.** `--schedules 1000000 --time-limit 20s` took 1.7 GB, for three copies of 300
   checkpoints and one kill. A check's whole output is kept too: one that ran `yes` took 2.9 GB in 2 s.
8. **An exercise from a pipe,** as in `<(cat x.exercise)`, is refused with "no such file or folder".

## 2027-01-08, at 46bb69d
Four more bugs, in places where the first review didn't look. Its three are still open. I found no panic,
and no PASSED that the documents rule out.

**Tried,** on the built program: students' programs in C, Go, Perl and bash, with threads, byte ranges,
`mmap`, SQLite, an upgraded shared lock, and locks on a folder, on the script and on descriptors 0 and 1.
Retries around a timed `flock`. Shortening with 10 copies, with 300 increments and with slow copies. Checks
that are mistyped, read their input or leave a helper. What a copy inherits, odd arguments, odd `TMPDIR`s,
closed descriptors, an ignored SIGCHLD, 1,212 schedules on 64 descriptors, and 40,000 turns. A program
that's removed meanwhile, the examiner inside a copy, and 40 examinations at once, whose verdicts were all
right. Not tried: ARM64, and any user but root.

The exercises and programs begin as in the first review. They're numbered on from it.

### Bug 4 (fixed): a plain deadlock got no report in 25 minutes
This is examples/two-locks.sh with a wait that times out and tries again.

```sh
if [ "$EXAMINER_COPY" = B ]; then exec 3> till 4> ledger; else exec 3> ledger 4> till; fi
flock 3
checkpoint "has one"
until flock -w 1 4; do sleep 1; done
read -r n < counter; echo $((n + 1)) > counter
```

- **It did:** print nothing until I stopped it, once after 400 s and once after 1,500 s. With `turns 20` it
  took 66 s to say UNSURE, and that "the program loops forever, or the exercise needs a larger `turns`".
  In that story the copies go on having turns after their last chances, now as `waits for till` and now
  as `still reaches no checkpoint`. It depends on timing. With 0.1 for both of the 1s, one search was
  stopped after 400 s, and another said FAILED after 347 s.
- **Right:** FAILED, as stuck or a deadlock, in about half a minute. That's what `flock -n 4` with
  `sleep 0.1` gets, in 29 s. README.md says that each waiting copy gets `timeout` once no other can move,
  and that they're stuck if none goes on. Here none ends, reaches a checkpoint or changes a file.

### Bug 5 (fixed): the shortened story shows a failure that the exercise can't have, and hides the real one
The exercise has `kills 1`. A waits for B's work, so it's stuck if B is killed at "preparing".

```sh
if [ "$EXAMINER_COPY" = B ]; then checkpoint preparing; sleep 2; : > ready
else until [ -e ready ]; do checkpoint waiting; sleep 0.01; done; fi
exec 9> lock; flock 9
read -r n < counter; checkpoint read; echo $((n + 1)) > counter
```

- **It did:** `FAILED: stuck.`, with the steps `A A A`. The story has no copy B and no kill, so A seems to
  hang with nothing done to it. With B there, those steps pass: add `promise check true`, which keeps every
  copy, and `--replay "A A A"` says PASSED.
- **Right:** FAILED, with a story in which B is killed. NOTES.md and README.md say that a story leaves a
  copy out only if its steps also fail with that copy there.

### Bug 6: a right bash program fails if it has job control on
Scripts use `set -m` to give a background job its own process group. Run this one by bash.

```sh
set -m
exec 9> lock; flock 9 || exit 1
read -r n < counter; checkpoint read; echo $((n + 1)) > counter
```

- **It did:** `FAILED: copy B exits with code 1.`, with the steps `A B A B`, just after B `waits for lock,
  held by A`. With `set -em` and a bare `flock 9`, the code is 147, which is 128 plus SIGSTOP.
- **Right:** PASSED, as it is without `set -m`. B only waited for a paused copy's lock, and the one signal
  that it could have got was the examiner's. Run freely, four copies finished with the right count in 100
  tries of 100.

### Bug 7: a check that succeeds is said not to have finished, at random
The program is examples/flock.sh, and the exercise has `copies 3` and this line:

    promise check bash -c 'read -r n < <(cat counter); [ $n = $FINISHED ]'

- **It did:** pass in 5 examinations of 10. The other 5 had no report, only `examiner: the exercise's check
  didn't finish: "sh": its output may be truncated`. A check that leaves a job running gets that line and
  code 2 at once, even `sleep 100 >/dev/null 2>&1 & true`.
- **Right:** PASSED each time. README.md promises that the "shell command succeeds", and it did, long
  before `timeout`.

### For the owner to decide
I saw each of these too.

9. **A wait can time out on a paused holder without `long-waits`,** though README.md says in bold that it
   isn't made to. That holds for a retry that has a checkpoint and changes nothing. A takeover after 30
   tries fails at once if its loop has `sleep 0.01` in place of the checkpoint. So does a loop that logs
   each try and exits with code 1 at the 15th. Students with the same locking get different verdicts.
10. **A teacher's typo can fail every student.** With `promise check python3 "$EXERCISE_FOLDER/verfy.py"`
    and no such file, a right program gets FAILED and code 1. So it does with `sh` for `python3`. The same
    mistake with no interpreter gets code 2, as NOTES.md says of a check that can't run. Likewise a
    program that's removed during the examination gets FAILED if it's run by `--with`, and code 2 if not.
11. **Output that's still on its way is lost when a copy ends,** since its helpers are killed. A bash
    program that ends with `exec > >(tee -a log); echo done` failed a check that counts the log's lines.
12. **A lock outside the scratch folder outlives its schedule.** examples/lock-folder.sh, with an absolute
    path for its lock and `kills 1`, gets a story of B stuck by itself "in a fresh folder", with no kill.
13. **Two messages mislead.** A lock on the scratch folder itself, by `exec 9< .; flock 9`, is shown as on
    "a file not in the folder". A script with Windows line endings is refused with "no such file or
    folder", after the name of a file that's there.
