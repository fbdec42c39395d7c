# Shared by the test scripts, each of which starts in an empty folder.
examples=$(cd "$(dirname "$0")/../examples" && pwd)
mkdir scratch
export TMPDIR="$PWD/scratch"

fail() { echo "$1"; cat out; exit 1; }

# examine STATUS ARGUMENT...: the examiner exits with STATUS, and leaves no scratch folder.
examine() {
  expected=$1
  shift
  status=0
  "$PROGRAM" "$@" > out 2>&1 || status=$?
  [ "$status" = "$expected" ] || fail "exit status $status, not $expected: $*"
  [ -z "$(ls -A scratch)" ] || fail "a scratch folder was left: $*"
}

says() { grep -qF -- "$1" out || fail "the report doesn't say: $1"; }

# student NAME: makes a shell program, which can call `checkpoint`, from standard input.
student() {
  { echo '#!/bin/sh'; cat "$examples/checkpoint.sh" -; } > "$1"
  chmod +x "$1"
}

# counter NAME LOCK UNLOCK: makes a program that counts between those two commands.
counter() {
  student "$1" <<END
$2
read -r number < counter
checkpoint read
echo \$((number + 1)) > counter
$3
END
}

# exercise LINE...: writes the file `exercise`.
exercise() { printf '%s\n' "$@" > exercise; }

# counting LINE...: writes an exercise about the counter, with those further lines.
counting() { exercise 'file counter 0' 'promise count counter' "$@"; }

# folder_lock NAME RETRY: makes a counter whose lock is a folder. It does RETRY whenever that's taken.
folder_lock() { counter "$1" "until mkdir lock 2> /dev/null; do $2; done" 'rmdir lock'; }

# guarded NAME: makes a counter whose lock is a file, which it looks for under a flock.
guarded() {
  counter "$1" 'exec 9> guard
while :; do flock 9; checkpoint looking; [ -e lock ] || break; flock -u 9; sleep 0.01; done
: > lock; flock -u 9' 'flock 9; rm lock; flock -u 9'
}

# crossed NAME LOCK: makes a counter in which B's descriptors 3 and 4 are the others' 4 and 3.
crossed() {
  counter "$1" 'if [ $EXAMINER_COPY = B ]; then exec 3> till 4> ledger; else exec 3> ledger 4> till; fi
'"$2" ''
}

# crossed_wait NAME WAIT: the same, with lock 3 taken before a checkpoint, and WAIT to take lock 4.
crossed_wait() { crossed "$1" "flock 3; checkpoint 'has one'; $2"; }

says_standstill() { grep -qE '^FAILED: (stuck|deadlock)' out || fail "it's neither stuck nor a deadlock"; }

# stands_still STEPS PROGRAM: the first run and its repeat end alike, with no more turns.
stands_still() {
  examine 1 --replay "$1" exercise "$2"
  says_standstill
  says "--replay \"$1\""
}
