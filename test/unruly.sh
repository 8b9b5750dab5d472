#!/bin/sh
# Checks on the real runtime that hooks which never yield don't stop the rest from draining.
set -e
. test/support/run.sh
stet build test_programs/unruly.stet -o "$work/unruly"

# Runs the program in the mode $1, sends it SIGTERM, and compares its output with standard input.
check() {
  run_until_sigterm ready 0 "$work/unruly" "$1"
  diff - "$work/out"
}

check until_signal <<'END'
ready
spins abandoned: it overran its budget
beside finished
deaf abandoned: it overran its budget
panics abandoned: it panicked or ran out of memory
last finished
in time
END

check wait_for_term <<'END'
ready
spins abandoned: the runtime stopped it, as it may after SIGTERM
last finished
in time
END

check one_after_another <<'END'
ready
flush 0 finished
flush 1 finished
flush 2 finished
flush 3 finished
flush 4 finished
flush 5 finished
in time
END

check abort <<'END'
ready
aborts abandoned: it panicked or ran out of memory
in time
END
