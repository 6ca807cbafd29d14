#!/bin/sh
# Runs graphs whose commands fail through the built program.
set -eu

fail() { echo "$1"; cat job err; exit 1; }
expect_line() { grep -qxE -- "$1" err || fail "expected '$1'"; }

# Runs the graph on standard input, and checks its exit code and its output.
run() {
  cat > job
  code=0
  timeout 20 "$PROGRAM" job > out 2> err || code=$?
  [ "$code" = "$1" ] || fail "expected exit code $1, but got $code"
  [ "$(cat out)" = "$2" ] || fail "expected the output '$2', but got '$(cat out)'"
}

# An exit code can be allowed, but a signal can't.
run 1 '' <<'END'
allow find 1
allow killed 9 137
node find: grep x
node killed: kill -9 $$
END
expect_line 'node find: exit 1, allowed'
expect_line 'node killed: killed by signal 9'
