#!/bin/sh
# Stops many loaders that use `timeout`, on a busy machine. None may save part of its input.
. "$(dirname "$0")/helpers.sh"

# Usage: check COMMAND
check() {
  cat > job <<END
on-failure stop-downstream
node rows: seq 1000; sleep 0.1; exit 4
node load: $1
edge rows -> load
END
  rm -rf run*
  seq 200 | xargs -P 16 -I N sh -c 'mkdir runN; cd runN; "$PROGRAM" ../job 2> err; [ $? = 1 ]'
  saved=$(find run* -name totals -size +0 | wc -l)
  [ "$saved" = 0 ] || { echo "$saved of 200 runs saved part of their input: $1"; exit 1; }
}

check 'timeout 60 cat | wc -l > totals'
check 'timeout 60 cat > part; echo loaded > totals'
