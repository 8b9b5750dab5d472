#!/bin/sh
# Checks on the real clock how long a hook's uncanceled work gets, in an importing app.
set -e
. test/support/app.sh
build_in_app test_programs/shielded.stet restricted
trust_package
build_in_app test_programs/shielded.stet trusted

# Runs the program $1 in the mode $2, and compares what it prints and saves with standard input.
check() {
  rm -f work.txt
  timeout -s KILL 60 "$work/$1" "$2" > "$work/out"
  if test -f work.txt; then echo saved; else echo lost; fi >> "$work/out"
  diff - "$work/out"
}

# README.md's hook saves its job.
check_readme_shows test_programs/shielded.stet take_jobs
check restricted outside_limit <<'END'
at 8 s of 25: finished
the scope ended at 8 s
saved
END

# This is the limit that README.md gives: 5 s after the hook's own time limit, or its deadline.
check restricted inside_limit <<'END'
at 6 s of 25: finished
the scope ended at 6 s
lost
END

check restricted rollback <<'END'
at 1 s of 1: abandoned: it overran its budget
the scope ended at 6 s
lost
END

# A trusted package has no such limit.
check trusted inside_limit <<'END'
at 8 s of 25: finished
the scope ended at 8 s
saved
END

check trusted rollback <<'END'
at 1 s of 1: abandoned: it overran its budget
the scope ended at 8 s
saved
END
