#!/bin/sh
# Checks README.md's layout for a server, in an app that imports the package.
set -e
. test/support/app.sh
check_readme_shows demo/layout.stet serve_and_drain
copy_in demo/layout.stet
build_in_app test_programs/failing_server.stet server

check_output() {
  sed -E 's/ \([0-9]+ of [0-9]+ ms\)//' "$work/out" > "$work/actual"
  diff - "$work/actual"
}

status=0
timeout -s KILL 60 "$work/server" fail > "$work/out" 2>&1 || status=$?
test $status = 1
check_output <<'END'
the server failed: Broken
web has 83 tenths of a second
web closes the server
wave 1: web finished
wave 2: db finished
wave 3: log finished
END

run_until_sigterm ready 0 "$work/server" 2>> "$work/out"
check_output <<'END'
ready
web has 83 tenths of a second
web closes the server
the server woke
wave 1: web finished
wave 2: db finished
wave 3: log finished
END
