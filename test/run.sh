#!/bin/sh
# Runs the built program, $PROGRAM, in an empty folder.
set -eu

# Runs the graph on standard input, and checks the exit code. What it prints goes in out and err.
run() {
  cat > job
  code=0
  timeout 60 "$PROGRAM" job > out 2> err || code=$?
  [ "$code" = "$1" ] || { echo "expected exit code $1, but got $code:"; cat job err; exit 1; }
}

expect_line() {
  grep -qxE -- "$2" "$1" || { echo "expected '$2' in $1, but got:"; cat "$1"; exit 1; }
}

run 2 <<'END'
node a: touch started
edge a -> b
END
expect_line err "pipegraph: line 2: there's no node named b"
[ ! -e started ]

run 2 <<'END'
node a: touch started
node b: cat
node c: cat
edge a -> b
edge b -> c
edge c -> b
END
expect_line err 'pipegraph: the graph has a cycle: b -> c -> b'
[ ! -e started ]
