# For scripts that run a built program. Sourcing this makes the folder $work, which is removed when
# the script ends.
work=$(mktemp -d)
trap 'rm -rf "$work"' EXIT

# Runs the command that follows $1 and $2, and sends it SIGTERM once it has printed $1. It has to
# exit with the code $2. What it prints is left in $work/out.
run_until_sigterm() {
  ready=$1
  expected_status=$2
  shift 2
  : > "$work/out"

  # The signal goes straight to the program, since `timeout` may not be ready to pass it on.
  timeout -s KILL 60 sh -c 'echo $$ > "$0"; exec "$@"' "$work/pid" "$@" >> "$work/out" &
  pid=$!
  until grep -q "$ready" "$work/out"; do kill -0 $pid; sleep 0.1; done
  kill -TERM "$(cat "$work/pid")"
  status=0
  wait $pid || status=$?
  test $status = "$expected_status"
}
