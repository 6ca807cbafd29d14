#!/bin/sh
# Runs ordinary graphs, and some with mistakes, through the built program.
. "$(dirname "$0")/helpers.sh"

run 2 <<'END'
node a: touch started
edge a -> b
END
expect_line "pipegraph: line 2: there's no node named b"
[ ! -e started ]

run 2 '' <<'END'
node a: echo started
node b: cat
node c: cat
edge b -> c
edge c -> b
END
expect_line 'pipegraph: the graph has a cycle: b -> c -> b'

run 2 <<'END'
node a: touch started
node b: cat
node c: cat
edge a -> b
edge b -> c
edge c -> b
END
expect_line 'pipegraph: the graph has a cycle: b -> c -> b'
[ ! -e started ]

# A split gives each consumer everything.
seq 200000 > numbers
run 0 <<'END'
node numbers: cat numbers
node fast: cat > fast
node slow: sleep 0.2; cat
edge numbers -> fast
edge numbers -> slow buffer 100
END
cmp numbers fast
cmp numbers out
diff - err <<'END'
node numbers: exit 0
node fast: exit 0
node slow: exit 0
edge numbers -> fast: 1288895 bytes
edge numbers -> slow: 1288895 bytes
END

# A concat merge goes by the order of the edges, whichever producer is first.
run 0 <<'END'
node body: cat numbers
node header: sleep 0.2; echo header
node all: cat
edge header -> all
edge body -> all
merge all concat
END
{ echo header; cat numbers; } | cmp - out

# It adds nothing between its inputs.
run 0 "n=$(seq 3)" <<'END'
node body: seq 3
node header: sleep 0.3; printf 'n='
node all: cat
edge header -> all
edge body -> all buffer 1
merge all concat
END
expect_line 'edge header -> all: 2 bytes'
expect_line 'edge body -> all: 6 bytes'

# A line merge keeps a line whole though it's longer than its buffer, and ends a last line.
run 0 <<'END'
buffer 4
node slow: printf abcdefgh; sleep 0.5; printf ijkl
node quick: sleep 0.2; printf 'one\ntwo'
node all: LC_ALL=C sort
edge slow -> all
edge quick -> all
merge all lines
END
printf 'abcdefghijkl\none\ntwo\n' | cmp - out
expect_line 'edge slow -> all: 12 bytes'
expect_line 'edge quick -> all: 7 bytes'

# An endless producer ends once nothing reads it.
run 0 <<'END'
node endless: exec yes
node first: head -n 2
edge endless -> first
END
printf 'y\ny\n' | cmp - out
expect_line 'node endless: killed by signal 13, after its consumers exited'
expect_line 'node first: exit 0'

run 0 <<'END'
node endless: yes
node middle: cat
node first: head -n 1
edge endless -> middle
edge middle -> first
END
echo y | cmp - out
expect_line 'node endless: (killed by signal 13|exit 141), after its consumers exited'
expect_line 'edge endless -> middle: [0-9]+ bytes, cut'

# One consumer's exit doesn't disturb another.
run 0 <<'END'
node numbers: cat numbers
node first: head -n 1 > first
node all: cat
edge numbers -> first
edge numbers -> all
END
cmp numbers out
expect_line 'edge numbers -> first: [0-9]+ bytes, cut'
expect_line 'edge numbers -> all: 1288895 bytes'

# Bytes that fit in the consumer's pipe haven't arrived unless it reads them.
run 0 <<'END'
node greeting: echo hello
node deaf: sleep 1
edge greeting -> deaf
END
expect_line 'edge greeting -> deaf: 6 bytes, cut'

run 1 <<'END'
node missing: no-such-program
node killed: kill -9 $$
END
expect_line 'node missing: exit 127'
expect_line 'node killed: killed by signal 9'

# A diamond with a slow branch, whose lines meet again whole and in order.
run 0 <<'END'
buffer 1000
node numbers: cat numbers
node slow: sleep 0.3; sed 's/^/slow /'
node fast: sed 's/^/fast /'
node both: cat
edge numbers -> slow
edge numbers -> fast
edge slow -> both
edge fast -> both
merge both lines
END
sed -n 's/^slow //p' out | cmp - numbers
sed -n 's/^fast //p' out | cmp - numbers
[ "$(wc -l < out)" = 400000 ]
expect_line 'edge fast -> both: 2288895 bytes'

# The last interval is logged, however much of it is left.
printf 'node rows: seq 1000\nnode count: wc -l\nedge rows -> count\n' > job
run_job 0 --progress 1h
echo 1000 | cmp - out
expect_line '.*"edge":"rows -> count","bytes":3893,.*'

# A command shares the runner's standard error and environment, and doesn't get its input.
echo 'node curious: cat; echo "$GREETING" >&2' > job
export GREETING=hello
run_job 0 < numbers
[ ! -s out ]
expect_line hello

# A command keeps a space at the end of its line.
printf 'node rows: echo "ann 42"\nnode ages: cut -f2 -d\\ \nedge rows -> ages\n' | run 0 42
printf 'node rows: echo a,b\r\nnode spaced: tr , \\ \r\nedge rows -> spaced\r\n' | run 0 'a b'
