#!/bin/sh
# Checks on the real runtime how far rule 3 of NOTES.md holds for a cleanup that computes.
set -e
. test/support/run.sh
stet build test_programs/cleanups.stet -o "$work/cleanups"

# Runs the program with the arguments $1 and $2. It has to end, and to count the outcomes as $3.
check() {
  timeout -s KILL 60 "$work/cleanups" "$1" "$2" > "$work/out"
  printf 'a abandoned: it overran its budget\n%s\n' "$3" | diff - "$work/out"
}

# Outside a cleanup, a hook is stopped at its deadline. A cleanup that yields takes no share either.
check no_cleanup one_share_left '1 finished, 1 abandoned'
check yields one_share_left '1 finished, 1 abandoned'

# A cleanup that doesn't yield is stopped, and the others drain in what's left.
check as_cleanup many_shares_left '39 finished, 1 abandoned'
check uncanceled many_shares_left '39 finished, 1 abandoned'
check value many_shares_left '39 finished, 1 abandoned'

# This is the limit: it takes a second share first, which may be the last. The report says so.
check as_cleanup one_share_left '0 finished, 2 abandoned'
