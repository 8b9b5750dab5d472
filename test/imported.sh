#!/bin/sh
# Runs the tests in tests/ from an app that has added the package.
set -e
. test/support/app.sh

for file in "$package"/tests/*.tests; do copy_in "tests/${file##*/}"; done
cp tests/uncanceled_work.tests "$work/unrestricted"
sed 's/^const is_restricted = false/const is_restricted = true/' "$work/unrestricted" \
  > tests/uncanceled_work.tests
stet test

trust_package
cp "$work/unrestricted" tests/uncanceled_work.tests
stet test tests/uncanceled_work.tests
