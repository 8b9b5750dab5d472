#!/bin/sh
# Runs the tests in tests/ from an app that has added the package, as a user's has. The runtime
# gives a package fewer rights than it gives this project's own code.
set -e
package=$PWD
work=$(mktemp -d)
trap 'rm -rf "$work"' EXIT

stet new "$work/app" tool empty
cd "$work/app"
stet add "$package" acme/shutdown
echo '  may use Clock, tasks' >> package.stet
mkdir tests
for file in "$package"/tests/*.tests; do
  sed 's|^import shutdown|import acme/shutdown|' "$file" > "tests/${file##*/}"
done

stet test
