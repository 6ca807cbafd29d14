#!/bin/sh
# Runs a long stream, a wide graph and a deep one through the built program.
. "$(dirname "$0")/helpers.sh"
time_limit=120

# The merged stream is over 4 GiB.
run 0 <<'END'
node source: yes 012345678901234567890123456789012345678 | head -c 2200000000
node left: cat
node right: cat
node count: wc -lc
edge source -> left
edge source -> right
edge left -> count
edge right -> count
merge count lines
END
read -r lines bytes < out
[ "$lines $bytes" = "110000000 4400000000" ] || fail "got $lines lines and $bytes bytes"
expect_line 'edge right -> count: 2200000000 bytes'

seq 50000 > numbers

{
  echo 'node source: cat numbers'
  echo 'node all: cksum'
  echo 'merge all concat'
  for i in $(seq 150); do
    printf 'node n%d: cat\nedge source -> n%d\nedge n%d -> all\n' "$i" "$i" "$i"
  done
} > job
run_job 0
for _ in $(seq 150); do cat numbers; done | cksum | diff - out

{
  echo 'node n0: cat numbers'
  for i in $(seq 150); do printf 'node n%d: cat\nedge n%d -> n%d\n' "$i" "$((i - 1))" "$i"; done
} > job
run_job 0
cmp numbers out

# With 40,000 edges, one round of the runner's loop takes longer than this interval.
for i in $(seq 200); do
  printf 'node p%d: echo hello\nnode c%d: wc -l\nmerge c%d lines\n' "$i" "$i" "$i"
  for j in $(seq 200); do echo "edge p$i -> c$j"; done
done > job
(time_limit=60; run_job 0 --progress 1ms)
yes 200 | head -n 200 | diff - out

# Every producer of that graph fails, and no consumer sees its input end.
{ echo 'on-failure stop-downstream'; sed 's/echo hello/&; exit 4/' job; } > failing
(time_limit=60; run 1 < failing)
[ ! -s out ] || fail "a consumer saw its input end"
[ "$(grep -c '^node c[0-9]*: stopped because p[0-9]* failed$' err)" = 200 ]

# If they're all optional, the job carries on without them, even under stop-all.
{
  sed 's/stop-downstream/stop-all/' failing
  for i in $(seq 200); do printf 'optional p%d\noptional c%d\n' "$i" "$i"; done
  echo 'node load: sleep 2; echo loaded'
} > job
run_job 0
echo loaded | diff - out
[ "$(grep -c '^node p[0-9]*: exit 4, optional$' err)" = 200 ]
[ "$(grep -c '^node c[0-9]*: stopped because p[0-9]* failed$' err)" = 200 ]
