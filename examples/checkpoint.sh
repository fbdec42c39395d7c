# checkpoint NAME: tells the examiner where this copy is, and waits for permission to go on.
# It does nothing when the program runs by itself.
checkpoint() {
  if [ -n "${EXAMINER_COPY:-}" ]; then
    echo "$1" >&7
    read -r _ <&8
  fi
}
