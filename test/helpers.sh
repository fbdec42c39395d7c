# Shared by the test scripts, each of which starts in an empty folder.
examples=$(cd "$(dirname "$0")/../examples" && pwd)
mkdir scratch
export TMPDIR="$PWD/scratch"

fail() { echo "$1"; cat out; exit 1; }

# examine STATUS ARGUMENT...: the examiner exits with STATUS, and leaves no scratch folder.
examine() {
  expected=$1
  shift
  status=0
  "$PROGRAM" "$@" > out 2>&1 || status=$?
  [ "$status" = "$expected" ] || fail "exit status $status, not $expected: $*"
  [ -z "$(ls -A scratch)" ] || fail "a scratch folder was left: $*"
}

says() { grep -qF -- "$1" out || fail "the report doesn't say: $1"; }

# student NAME: makes a shell program, which can call `checkpoint`, from standard input.
student() {
  { echo '#!/bin/sh'; cat "$examples/checkpoint.sh" -; } > "$1"
  chmod +x "$1"
}

# counter NAME LOCK UNLOCK: makes a program that counts between those two commands.
counter() {
  student "$1" <<END
$2
read -r number < counter
checkpoint read
echo \$((number + 1)) > counter
$3
END
}

# exercise LINE...: writes the file `exercise`.
exercise() { printf '%s\n' "$@" > exercise; }
