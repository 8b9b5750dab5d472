#!/bin/sh
# Checks the order in which the demo drains, after a real SIGTERM and after its server has failed.
set -e
work=$(mktemp -d)
trap 'rm -rf "$work"' EXIT
stet build demo/main.stet -o "$work/demo"

check_drained() {
  sed -E 's/ \([0-9]+ of [0-9]+ ms\)//; s/up to [0-9.]+m?s/up to TIME/' "$work/out" > "$work/actual"
  diff - "$work/actual" <<'END'
Serving. Press Ctrl-C to stop.
web: the last request is answered
jobs: waiting up to TIME for a stuck job
database: closed
wave 1: web finished
wave 2: jobs abandoned: it overran its budget
wave 3: database finished
END
  test $status = 1
}

: > "$work/out"
# The signal goes straight to the program, since `timeout` may not be ready to pass it on.
timeout -s KILL 60 sh -c 'echo $$ > "$0"; exec "$@"' "$work/pid" "$work/demo" > "$work/out" &
pid=$!
until grep -q Serving "$work/out"; do kill -0 $pid; sleep 0.1; done
kill -TERM "$(cat "$work/pid")"
status=0
wait $pid || status=$?
check_drained

status=0
timeout -s KILL 60 "$work/demo" fail > "$work/out" 2> "$work/log" || status=$?
check_drained
grep -q 'the listener broke' "$work/log"
