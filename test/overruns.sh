#!/bin/sh
# Checks on the real clock that an overrun leaves the later hooks their minimums, in an app that
# imports the package.
set -e
. test/support/app.sh
build_in_app test_programs/overruns.stet overruns

timeout -s KILL 200 "$work/overruns"
test "$(cat cleanup.txt)" = saved
test "$(cat slow.txt)" = saved
