#!/bin/sh
# Checks README.md's layout for a server, in an app that imports the package.
set -e
. test/support/app.sh
check_readme_shows demo/layout.stet serve_and_drain
copy_in demo/layout.stet
build_in_app test_programs/failing_server.stet server

check_output() {
  sed -E 's/ \([0-9]+ of [0-9]+ ms\)//' "$work/out" > "$work/actual"
  diff - "$work/actual"
}

status=0
timeout -s KILL 60 "$work/server" fail > "$work/out" 2>&1 || status=$?
test $status = 1
check_output <<'END'
the server failed: Broken
web has 83 tenths of a second
web closes the server
wave 1: web finished
wave 2: db finished
wave 3: log finished
END

: > "$work/out"
# The signal goes straight to the program, since `timeout` may not be ready to pass it on.
timeout -s KILL 60 sh -c 'echo $$ > "$0"; exec "$@"' "$work/pid" "$work/server" > "$work/out" 2>&1 &
pid=$!
until grep -q ready "$work/out"; do kill -0 $pid; sleep 0.1; done
kill -TERM "$(cat "$work/pid")"
wait $pid
check_output <<'END'
ready
web has 83 tenths of a second
web closes the server
the server woke
wave 1: web finished
wave 2: db finished
wave 3: log finished
END
