#!/bin/sh
# However a node's processes are spread over groups and sessions, a stop reaches them all at once.
# None of them acts on another's end, and each gets one SIGTERM and its time to clean up.
. "$(dirname "$0")/helpers.sh"

# Usage: sh ready NAME PROGRAM ARGUMENTS
cat > ready <<'END'
: > "$1.ready"; shift; exec "$@"
END

# The sleepers draw out a stop that signals one process after another.
cat > crowd <<'END'
for _ in 1 2 3 4 5 6 7 8; do setsid sleep 60 & done
exec "$@"
END

# Usage: sh fragile NAME. It cleans up, but a second SIGTERM would cut that short.
cat > fragile <<'END'
trap 'trap - TERM; sleep 0.3; : > "$1.cleaned"; exit 1' TERM
: > "$1.ready"
while :; do sleep 0.1; done
END

# `timeout` sends SIGTERM on to its own group, so this one ignores a second as it cleans up.
cat > tidy <<'END'
trap 'trap "" TERM; sleep 0.3; : > "$1.cleaned"; exit 1' TERM
: > "$1.ready"
while :; do sleep 0.1; done
END

count=0
add() {
  count=$((count + 1))
  echo "node n$count: n=n$count; $1"
  if [ "$source" = cat ]; then echo "edge rows -> n$count"; fi
}

# A node with no edge in can still save part of what it reads for itself.
for source in cat 'sleep 60'; do
  for first in env 'timeout 60' 'setsid -w'; do
    writer="$first sh ready \$n-writer $source"
    add "$writer > /dev/null; echo loaded > \$n.saved"
    add "export n; $first sh -c '$source | sh crowd sh ready \$n wc -l > \$n.saved'; true"
    for second in env 'timeout 60' 'setsid -w'; do
      add "$first $source | sh crowd $second sh ready \$n wc -l > \$n.saved"
    done
  done

  add 'sh fragile $n-tidy; true'
  add 'setsid -w sh fragile $n-tidy; true'
  add '(setsid sh fragile $n-tidy &); sleep 60'
  add 'timeout 60 sh tidy $n-tidy; true'
  add 'timeout 60 timeout 60 sh tidy $n-tidy; true'
done > nodes

await="until [ \$(ls | grep -cF .ready) = $count ]; do sleep 0.1; done"

# Usage: check EXIT_CODE RULE ENDING
check() {
  rm -f ./*.ready ./*.cleaned
  { echo "on-failure $2"; echo "node rows: seq 1000; $await; $3"; cat nodes; } > job
  run_job "$1"

  saved=$(find . -name '*.saved' -size +0)
  [ -z "$saved" ] || fail "these saved part of their input: $(echo $saved)"
  for ready in ./*-tidy.ready; do
    [ -e "${ready%.ready}.cleaned" ] || fail "${ready%.ready} couldn't clean up"
  done
}

for _ in 1 2 3; do
  check 1 stop-all 'exit 4'
  check 143 continue 'kill -TERM $RUNNER; sleep 60'
done
