# Shared by the scripts that time the end of an examination. It needs helpers.sh.

# This notes the time, in milliseconds, until it gets SIGKILL.
cat > heart <<END
trap '' TERM
while :; do date +%s%3N >> "$PWD/beats"; sleep 0.05; done
END
heart="sh '$PWD/heart'"

# stops_at MILLISECONDS PROGRAM: with that limit, no schedule ends, and no heart beats a second later.
stops_at() {
  : > beats
  latest=$(($(date +%s%3N) + $1 + 1000))
  examine 3 --time-limit "$1ms" exercise "$2"
  printf '%s\n' 'UNSURE: tried 0 schedules.' 'The time limit was reached.' | diff - out
  sleep 0.3
  [ -s beats ] || fail "$2 never ran"
  [ "$(sort -n beats | tail -n 1)" -le $latest ] || fail "$2 ran on: $(cat exercise)"
}
