#!/bin/sh
# Checks that README.md's first example runs as it's shown, in an app that imports the package.
set -e
. test/support/app.sh

# Prints the first block of README.md that opens with the line $1, after the line that matches $2.
block_after() {
  sed -n "/$2/,\$p" "$package/README.md" | sed -n "/^$1\$/,/^\`\`\`\$/p" | sed '1d; /^```$/,$d'
}

block_after '```stet' '^## Getting started' > src/main.stet
stet build -o tmp/main
run_until_sigterm 'wave 4' 0 tmp/main

block_after '```' 'It prints its plan' > "$work/expected"
cat >> "$work/expected" <<'END'
no more requests
the jobs have TIME to finish
the pool is closed
log flushed
wave 1: web finished
wave 2: jobs finished
wave 3: database finished
wave 4: log finished
END

sed -E 's/ \([0-9]+ of [0-9]+ ms\)//; s/have [0-9.]+s/have TIME/' "$work/out" |
  diff "$work/expected" -
