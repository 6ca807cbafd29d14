#!/bin/sh
# Runs the built program, $PROGRAM, in an empty folder.
set -eu

# Runs the graph on standard input, and checks the exit code. What it prints goes in out and err.
run() {
  cat > job
  code=0
  timeout 60 "$PROGRAM" job > out 2> err || code=$?
  [ "$code" = "$1" ] || { echo "expected exit code $1, but got $code:"; cat job err; exit 1; }
}

expect_line() {
  grep -qxE -- "$2" "$1" || { echo "expected '$2' in $1, but got:"; cat "$1"; exit 1; }
}

run 2 <<'END'
node a: touch started
edge a -> b
END
expect_line err "pipegraph: line 2: there's no node named b"
[ ! -e started ]

run 2 <<'END'
node a: touch started
node b: cat
node c: cat
edge a -> b
edge b -> c
edge c -> b
END
expect_line err 'pipegraph: the graph has a cycle: b -> c -> b'
[ ! -e started ]

# A split gives each consumer everything.
seq 200000 > numbers
run 0 <<'END'
node numbers: cat numbers
node fast: cat > fast
node slow: sleep 0.2; cat
edge numbers -> fast
edge numbers -> slow buffer 100
END
cmp numbers fast
cmp numbers out

# A concat merge goes by the order of the edges, whichever producer is first.
run 0 <<'END'
node body: cat numbers
node header: sleep 0.2; echo header
node all: cat
edge header -> all
edge body -> all
merge all concat
END
{ echo header; cat numbers; } | cmp - out

# An endless producer ends once nothing reads it.
run 0 <<'END'
node endless: yes
node middle: cat
node first: head -n 1
edge endless -> middle
edge middle -> first
END
echo y | cmp - out
