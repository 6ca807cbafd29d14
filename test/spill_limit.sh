#!/bin/sh
# Runs graphs that set a spill limit through the built program.
. "$(dirname "$0")/helpers.sh"

mkdir spills
export TMPDIR="$PWD/spills"

# Usage: expect_over_limit EDGE LIMIT
expect_over_limit() {
  expected="pipegraph: edge $1 needs more than the spill limit of $2 bytes"
  tail -n 1 err | grep -qxE -- "$expected" || fail "expected '$expected' last"
}

# `yes` never reads, so the count never comes. The system refuses a file of over 1M here.
(
  ulimit -f 2048
  run 3 '' <<'END'
spill 1M
node src: seq 100000
node count: wc -l
node noisy: yes
node first: head -n 1
edge src -> count
edge src -> noisy
edge count -> first
edge noisy -> first
merge first concat
END
)
expect_over_limit 'noisy -> first' 1048576
expect_line 'node noisy: stopped by the runner'

# This has to spill all but 100 of its 3,893 bytes.
diamond='buffer 100
node src: seq 1000
node copy: cat
node total: wc -l
edge src -> copy
edge copy -> total
edge src -> total
merge total concat'

run 0 2000 <<END
$diamond
spill 3793
END
expect_line 'edge src -> total: 3893 bytes, 3793 spilled to disk'

for limit in 3792 0; do
  run 3 '' <<END
$diamond
spill $limit
END
  expect_over_limit 'src -> total' "$limit"
done

# Two edges share the limit.
run 3 '' <<END
$diamond
node again: wc -l
edge copy -> again
edge src -> again
merge again concat
spill 7585
END
expect_over_limit 'src -> (total|again)' 7585

# The first spill has emptied by the time that `sort` writes, so the second can have its space.
run 0 2000 <<'END'
buffer 100
node src: seq 1000
node copy: cat
node unique: sort -n -u
node recopy: cat
node total: wc -l
edge src -> copy
edge copy -> unique
edge src -> unique
merge unique concat
edge unique -> recopy
edge recopy -> total
edge unique -> total
merge total concat
spill 3793
END
expect_line 'edge src -> unique: 3893 bytes, 3793 spilled to disk'
expect_line 'edge unique -> total: 3893 bytes, 3793 spilled to disk'

# A consumer that's only slow holds its producer back.
run 0 100000 <<'END'
spill 0
buffer 1K
node src: seq 100000
node slow: sleep 1; wc -l
edge src -> slow
END
expect_line 'edge src -> slow: 588895 bytes'

run 2 '' <<'END'
node a: echo started
spill 1G
spill 2G
END
expect_line 'pipegraph: line 3: the spill limit is already set'
