#!/bin/sh
# Checks on the real clock how long a hook's uncanceled work gets, in an app that imports the package.
set -e
. test/support/app.sh
build_in_app tests/shielded.stet shielded

# Runs the program $1 in the mode $2, and compares what it prints and saves with standard input.
check() {
  rm -f work.txt
  timeout -s KILL 60 "$work/$1" "$2" > "$work/out"
  if test -f work.txt; then echo saved; else echo lost; fi >> "$work/out"
  diff - "$work/out"
}

check shielded inside_limit <<'END'
at 8 s of 25: finished
the scope ended at 8 s
saved
END

check shielded rollback <<'END'
at 1 s of 1: abandoned: it overran its budget
the scope ended at 8 s
saved
END
