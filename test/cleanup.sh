#!/bin/sh
# No process or folder is left, whatever the copies do and however the examiner ends.
set -e

# Root can remove a folder whatever its mode, so the script does without that right if it can.
obeying_modes='setpriv --bounding-set=-dac_override,-dac_read_search'
if [ $# = 0 ] && [ "$(id -u)" = 0 ] && $obeying_modes true 2> /dev/null; then
  exec $obeying_modes sh "$0" again
fi

. "$(dirname "$0")/helpers.sh"

are_all_gone() {
  for pid in $(cat pids); do
    ! grep -qs '^State:.[^ZX]' "/proc/$pid/status" || return 1
  done
}

eventually() {
  for _ in $(seq 200); do
    if "$@"; then return; fi
    sleep 0.1
  done
  fail "never true: $*"
}

student untidy <<'END'
setsid sleep 60 &
echo $$ $! >> "$1"
mkdir -p "$EXAMINER_COPY/closed"
cd "$EXAMINER_COPY"
mkfifo pipe
ln -s "$1" link
head -c 3000000 /dev/zero | tee closed/large
chmod 0 closed/large closed
checkpoint inside
END
exercise 'patience 30s' 'promise alone inside'
examine 1 exercise untidy "$PWD/pids"
are_all_gone

# A copy may close the scratch folder itself.
student closing <<'END'
touch lock
chmod 500 .
checkpoint inside
END
examine 0 --replay A exercise closing

# A folder that's refused is removed too, however deep its closed folders go.
cat > burrowing.py <<'END'
import os
for level in range(10_000):
    os.mkdir("d")
    if level % 10 == 0: os.makedirs("e/f"); os.chmod("e", 0)
    above = os.open(".", os.O_RDONLY)
    os.chdir("d")
    os.fchmod(above, 0o500)
    os.close(above)
os.chmod(".", 0)
END
status=0
(ulimit -n 1024; timeout -s KILL 30 "$PROGRAM" --with python3 exercise burrowing.py) > out 2>&1 || status=$?
[ $status = 2 ] && [ -z "$(ls -A scratch)" ] || fail "a deep folder wasn't refused and removed"
says 'too deep'

# The signals that the examiner catches still reach a copy.
student alarmed <<'END'
kill -ALRM $$
END
examine 1 exercise alarmed
says 'dies of SIGALRM'

# Copy A is frozen, and copy B is running, when the signal comes.
student sleepy <<'END'
sleep 60 &
echo $$ $! >> "$1"
wait
END
have_both_started() { [ "$(wc -l < pids)" = 2 ]; }
exercise 'timeout 60s' 'promise gone lock'
ulimit -c 0
for signal in TERM INT HUP QUIT XCPU USR1 ALRM RTMIN KILL; do
  : > pids
  # A shell starts a background job with some signals ignored.
  env --default-signal "$PROGRAM" exercise sleepy "$PWD/pids" > out 2>&1 &
  examiner=$!
  eventually have_both_started
  kill -$signal $examiner
  if wait $examiner; then fail "an interrupted examination passed"; fi
  eventually are_all_gone
  [ $signal = KILL ] || [ -z "$(ls -A scratch)" ] || fail "SIG$signal left a scratch folder"
done
