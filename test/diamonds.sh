#!/bin/sh
# Runs diamonds that no buffer of a fixed size could hold, through the built program.
. "$(dirname "$0")/helpers.sh"
time_limit=100

mkdir spills
export TMPDIR="$PWD/spills"

# The merge needs all of one branch before any of the other.
seq 3000000 > numbers
run 0 <<'END'
node numbers: cat numbers
node count: wc -l
node body: cat
node all: cat
edge numbers -> count
edge numbers -> body
edge count -> all
edge body -> all
merge all concat
END
{ echo 3000000; cat numbers; } | cmp - out
expect_line 'edge body -> all: 22888896 bytes, [0-9]+ spilled to disk'
[ "$(grep -c spilled err)" = 1 ] || fail "only one edge has to spill"

# Three branches send lines of 1 MB, one of them twice as many. No file may grow past 20 MB, so the
# spills have to stay near the size of a line, and not of the stream.
{ head -c 1000000 /dev/zero | tr '\0' x; echo; } > line
(
  ulimit -f 40000
  run 0 <<'END'
node lines: for i in $(seq 60); do cat line; done
node a: tr x a
node b: tr x b
node c: tr x c | sed p
node all: awk '{ whole = ($0 ~ /^(a+|b+|c+)$/); print substr($0, 1, 1), length($0), whole }' | sort | uniq -c
edge lines -> a
edge lines -> b
edge lines -> c
edge a -> all
edge b -> all
edge c -> all
merge all lines
END
)
printf '%7d %s 1000000 1\n' 60 a 60 b 120 c | diff - out

# A branch that's only slow holds the producer back, and nothing spills.
run 0 <<'END'
node numbers: cat numbers; touch produced
node slow: sleep 1; if [ -e produced ]; then exit 1; fi; cat
node fast: cat
node all: wc -l
edge numbers -> slow
edge numbers -> fast
edge slow -> all
edge fast -> all
merge all lines
END
echo 6000000 | diff - out
if grep -q spilled err; then fail "a slow branch spilled"; fi

# This circle ends once `header` has its megabyte. From then on the merge is only slow, so the other
# 22 MB have to wait for it, and not on disk.
run 0 <<'END'
node numbers: cat numbers
node header: head -c 1000000 | wc -c
node body: cat
node all: read -r size; echo "$size"; sleep 1; cat
edge numbers -> header
edge numbers -> body
edge header -> all
edge body -> all
merge all concat
END
{ echo 1000000; cat numbers; } | cmp - out
spilled=$(sed -n 's/^edge body -> all: 22888896 bytes, \([0-9]*\) spilled to disk$/\1/p' err)
[ "$spilled" -lt 1500000 ] || fail "the spill grew after its circle had ended"

[ -z "$(ls -A spills)" ] || fail "a temporary file was left behind"
