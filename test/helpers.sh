# Shared by the test scripts, each of which starts in an empty folder.
examples=$(cd "$(dirname "$0")/../examples" && pwd)
mkdir scratch
export TMPDIR="$PWD/scratch"

fail() { echo "$1"; cat out; exit 1; }

# examine STATUS ARGUMENT...: the examiner exits with STATUS, and leaves no scratch folder.
examine() {
  expected=$1
  shift
  status=0
  "$PROGRAM" "$@" > out 2>&1 || status=$?
  [ "$status" = "$expected" ] || fail "exit status $status, not $expected: $*"
  [ -z "$(ls -A scratch)" ] || fail "a scratch folder was left: $*"
}

says() { grep -qF -- "$1" out || fail "the report doesn't say: $1"; }

# student NAME: makes a shell program, which can call `checkpoint`, from standard input.
student() {
  { echo '#!/bin/sh'; cat "$examples/checkpoint.sh" -; } > "$1"
  chmod +x "$1"
}

# counter NAME LOCK UNLOCK: makes a program that counts between those two commands.
counter() {
  student "$1" <<END
$2
read -r number < counter
checkpoint read
echo \$((number + 1)) > counter
$3
END
}

# exercise LINE...: writes the file `exercise`.
exercise() { printf '%s\n' "$@" > exercise; }

# crossed NAME WAIT: makes a program whose copies take two locks in opposite orders.
crossed() {
  counter "$1" 'if [ $EXAMINER_COPY = B ]; then exec 3> till 4> ledger; else exec 3> ledger 4> till; fi
flock 3; checkpoint "has one"
'"$2" ''
}

says_standstill() { grep -qE '^FAILED: (stuck|deadlock)' out || fail "it's neither stuck nor a deadlock"; }

# stands_still STEPS PROGRAM: the first run and its repeat end alike, with no more turns.
stands_still() {
  examine 1 --replay "$1" exercise "$2"
  says_standstill
  says "--replay \"$1\""
}
