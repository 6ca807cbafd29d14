#!/bin/sh
# Runs a long stream, a wide graph and a deep one through the built program.
set -eu

run() { timeout 120 "$PROGRAM" job > out 2> err || { tail err; exit 1; }; }

# The merged stream is over 4 GiB.
cat > job <<'END'
node source: yes 012345678901234567890123456789012345678 | head -c 2200000000
node left: cat
node right: cat
node count: wc -lc
edge source -> left
edge source -> right
edge left -> count
edge right -> count
merge count lines
END
run
read -r lines bytes < out
[ "$lines $bytes" = "110000000 4400000000" ] || { cat out; exit 1; }
grep -qx 'edge right -> count: 2200000000 bytes' err

seq 50000 > numbers

{
  echo 'node source: cat numbers'
  echo 'node all: cksum'
  echo 'merge all concat'
  for i in $(seq 150); do
    printf 'node n%d: cat\nedge source -> n%d\nedge n%d -> all\n' "$i" "$i" "$i"
  done
} > job
run
for _ in $(seq 150); do cat numbers; done | cksum | diff - out

{
  echo 'node n0: cat numbers'
  for i in $(seq 150); do printf 'node n%d: cat\nedge n%d -> n%d\n' "$i" "$((i - 1))" "$i"; done
} > job
run
cmp numbers out

# With 40,000 edges, one round of the runner's loop takes longer than this interval.
for i in $(seq 200); do
  printf 'node p%d: echo hello\nnode c%d: wc -l\nmerge c%d lines\n' "$i" "$i" "$i"
  for j in $(seq 200); do echo "edge p$i -> c$j"; done
done > job
timeout 60 "$PROGRAM" --progress 1ms job > out 2> /dev/null || { echo "the run failed"; exit 1; }
yes 200 | head -n 200 | diff - out

# Every producer of that graph fails, and no consumer sees its input end.
{ echo 'on-failure stop-downstream'; sed 's/echo hello/&; exit 4/' job; } > failing
code=0
timeout 60 "$PROGRAM" failing > out 2> err || code=$?
[ "$code" = 1 ] && [ ! -s out ] || { tail out err; exit 1; }
[ "$(grep -c '^node c[0-9]*: stopped because p[0-9]* failed$' err)" = 200 ]

# If they're all optional, the job carries on without them, even under stop-all.
{
  sed 's/stop-downstream/stop-all/' failing
  for i in $(seq 200); do printf 'optional p%d\noptional c%d\n' "$i" "$i"; done
  echo 'node load: sleep 2; echo loaded'
} > job
run
echo loaded | diff - out
[ "$(grep -c '^node p[0-9]*: exit 4, optional$' err)" = 200 ]
[ "$(grep -c '^node c[0-9]*: stopped because p[0-9]* failed$' err)" = 200 ]
