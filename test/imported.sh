#!/bin/sh
# Runs the tests in tests/ from an app that has added the package.
set -e
. test/support/app.sh

for file in "$package"/tests/*.tests; do copy_in "tests/${file##*/}"; done
stet test
