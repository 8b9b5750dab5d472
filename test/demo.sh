#!/bin/sh
# Checks the order in which the demo drains, after a real SIGTERM and after its server has failed.
set -e
. test/support/run.sh
stet build demo/main.stet -o "$work/demo"

check_drained() {
  sed -E 's/ \([0-9]+ of [0-9]+ ms\)//; s/up to [0-9.]+m?s/up to TIME/' "$work/out" > "$work/actual"
  diff - "$work/actual" <<'END'
Serving. Press Ctrl-C to stop.
web: the last request is answered
jobs: waiting up to TIME for a stuck job
database: closed
wave 1: web finished
wave 2: jobs abandoned: it overran its budget
wave 3: database finished
END
}

run_until_sigterm Serving 1 "$work/demo"
check_drained

status=0
timeout -s KILL 60 "$work/demo" fail > "$work/out" 2> "$work/log" || status=$?
test $status = 1
check_drained
grep -q 'the listener broke' "$work/log"
