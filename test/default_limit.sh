#!/bin/sh
# A graph that would spill forever gives up at 8G, if it sets no limit of its own.
. "$(dirname "$0")/helpers.sh"
time_limit=600
export TMPDIR="$PWD"

if [ "$(df -Pk . | awk 'NR == 2 { print $4 }')" -lt $((16 << 20)) ]; then
  echo "it needs 16 GiB of free disk, to fill half" > "$SKIP_FILE"
  exit 0
fi

# `yes` never reads, so the count never comes.
cat > job <<'END'
node src: seq 100000
node count: wc -l
node noisy: yes
node first: head -n 1
edge src -> count
edge src -> noisy
edge count -> first
edge noisy -> first
merge first concat
END

# The system refuses a file of over 8G, so a runner that passes its limit can't fill the disk.
ulimit -f $(((8 << 30) / 512))
run_job 3
expected='pipegraph: edge noisy -> first needs more than the spill limit of 8589934592 bytes'
[ "$(tail -n 1 err)" = "$expected" ] || fail "expected '$expected'"
[ ! -s out ] || fail "the merge passed over the count"

# It gave up only when the next read, of at most 64K, didn't fit.
spilled=$(sed -n 's/^edge noisy -> first: 0 bytes, \([0-9]*\) spilled to disk, cut$/\1/p' err)
[ "$spilled" -gt $(((8 << 30) - 65536)) ] || fail "the run gave up early"
