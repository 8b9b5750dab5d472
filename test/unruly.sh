#!/bin/sh
# Checks on the real runtime that hooks which never yield don't stop the rest from draining.
set -e
work=$(mktemp -d)
trap 'rm -rf "$work"' EXIT
stet build test_programs/unruly.stet -o "$work/unruly"

# Runs the program in the mode $1, sends it SIGTERM, and compares its output with standard input.
check() {
  : > "$work/out"
  # The signal goes straight to the program, since `timeout` may not be ready to pass it on.
  timeout -s KILL 60 sh -c 'echo $$ > "$0"; exec "$@"' "$work/pid" \
    "$work/unruly" "$1" > "$work/out" &
  pid=$!
  until grep -q ready "$work/out"; do kill -0 $pid; sleep 0.1; done
  kill -TERM "$(cat "$work/pid")"
  wait $pid
  diff - "$work/out"
}

check until_signal <<'END'
ready
spins abandoned: it overran its budget
beside finished
deaf abandoned: it overran its budget
panics abandoned: it panicked or ran out of memory
last finished
in time
END

check wait_for_term <<'END'
ready
spins abandoned: the runtime stopped it, as it may after SIGTERM
last finished
in time
END

check one_after_another <<'END'
ready
flush 0 finished
flush 1 finished
flush 2 finished
flush 3 finished
flush 4 finished
flush 5 finished
in time
END

check abort <<'END'
ready
aborts abandoned: it panicked or ran out of memory
in time
END
