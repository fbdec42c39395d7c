#!/bin/sh
# A folder that's too big or too deep is refused, and removed, without a long wait.
set -e
. "$(dirname "$0")/helpers.sh"

counting 'copies 1' 'patience 30s'

# making COMMAND: writes a program that runs the command in its first turn, and then counts.
making() {
  student maker <<END
$1
checkpoint made
echo 1 > counter
END
}

# refuses COMMAND REASON LIMIT: there's no report, and one line of error.
refuses() {
  making "$1"
  status=0
  timeout -s KILL 30 "$PROGRAM" exercise maker > report 2> out || status=$?
  [ $status = 2 ] || fail "exit status $status, not 2: $1"
  [ ! -s report ] && [ "$(wc -l < out)" = 1 ] || fail "more than one line was printed: $1"
  says "$2"
  says " $3 "
  [ -z "$(ls -A scratch)" ] || fail "a scratch folder was left: $1"
}

nesting() { echo "python3 -c 'import os
for _ in range($1): os.mkdir(\"d\"); os.chdir(\"d\")'"; }

refuses 'truncate -s 100G big' 'too big' 1,000,000,000
refuses "$(nesting 3000)" 'too deep' 100
refuses "$(nesting 101)" 'too deep' 100
making "$(nesting 100)"
examine 0 exercise maker
printf '%s\n' 'PASSED: tried 1 schedule, and every promise was kept.' \
  'The examiner has no others to try.' | diff - out

# Only the total and the depth count: not how the bytes are spread, what's deepest, or when it's made.
cat > drawn.py <<'END'
import os, random, sys
seed, total, depth = map(int, sys.argv[1:])
random.seed(seed)
total -= len("1\n")
cuts = sorted(random.randint(0, total) for _ in range(random.randrange(20)))
sizes = [end - start for start, end in zip([0] + cuts, cuts + [total])]
levels = [random.randrange(min(depth, 100)) for _ in sizes]
name = random.choice(["d", ".hidden", "long" * 60])
with open("counter", "w") as counter: counter.write("1\n")
def checkpoint(name): os.write(7, name + b"\n"); os.read(8, 1)
if random.randrange(2): checkpoint(b"before")
for level in range(depth):
    if level > 0: os.mkdir(name); os.chdir(name)
    for number, size in enumerate(sizes):
        if levels[number] == level:
            with open(str(number), "w") as file: file.truncate(size)
random.choice([os.mkdir, os.mknod, os.mkfifo, lambda link: os.symlink("/", link)])("last")
if random.randrange(2): checkpoint(b"after")
END
for seed in $(seq 12); do
  refuses "exec python3 '$PWD/drawn.py' $seed 1000000001 $((seed * 8))" 'too big' 1,000,000,000
  refuses "exec python3 '$PWD/drawn.py' $seed 100000 $((100 + seed * seed))" 'too deep' 100
  examine 0 --replay A --with python3 exercise drawn.py $seed 100000 100
done
examine 0 --replay A --with python3 exercise drawn.py 1 1000000000 100

# A file may grow between being listed and being read.
cat > swelling.py <<'END'
import os
if os.fork() == 0:
    with open("big", "w") as big:
        while True:
            big.truncate(10**12)
            big.truncate(0)
for turn in range(900):
    os.write(7, f"turn {turn}\n".encode())
    os.read(8, 1)
END
for _ in $(seq 20); do refuses "exec python3 '$PWD/swelling.py'" 'too big' 1,000,000,000; done
