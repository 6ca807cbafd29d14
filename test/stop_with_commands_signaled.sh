#!/bin/sh
# Sends SIGTERM to the runner and to its commands too, as a service manager or an outer graph does.
. "$(dirname "$0")/helpers.sh"

descendants() {
  for child in $(cat /proc/"$1"/task/*/children 2> /dev/null); do
    echo "$child"
    descendants "$child"
  done
}

# Runs ../job until it makes the file `ready`, and then stops it in one of these ways.
#   manager: the runner is signaled, and straight afterward all of its descendants.
#   late: the same, but the runner doesn't get to run until they have acted on it.
#   nested: it's a node of an outer graph, which stops it for a failure.
run_and_stop() {
  if [ "$1" = nested ]; then
    "$PROGRAM" ../outer 2> err || true
    return
  fi

  "$PROGRAM" ../job 2> err &
  runner=$!
  until [ -e ready ]; do sleep 0.05; done
  sleep 0.1
  others=$(descendants "$runner")
  if [ "$1" = late ]; then kill -STOP "$runner"; fi
  kill -TERM "$runner" $others 2> /dev/null || true
  if [ "$1" = late ]; then sleep 0.2; kill -CONT "$runner"; fi
  wait "$runner" 2> /dev/null || true
}

cat > outer <<'END'
on-failure stop-all
node job: "$PROGRAM" ../job
node bad: until [ -e ready ]; do sleep 0.05; done; sleep 0.1; exit 4
END

repeats=12

# Usage: check WAYS CONDITION HARM. Stops the graph on standard input several times in each way. The
# condition has to hold afterward, in each run's folder.
check() {
  cat > job
  rm -rf run-*
  for way in $1; do
    for i in $(seq "$repeats"); do
      (mkdir "run-$way-$i"; cd "run-$way-$i"; run_and_stop "$way") &
    done
  done

  wait
  harmed=
  for run in run-*; do
    if ! (cd "$run"; grep -q 'the run was interrupted' err && eval "$2"); then
      harmed="$harmed $run"
    fi
  done

  [ -z "$harmed" ] || { echo "$3:$harmed"; cat job "${harmed##* }/err"; exit 1; }
}

check 'manager late' '[ ! -s saved ]' 'these saved part of their input' <<'END'
node rows: seq 1000; sleep 30; seq 1000
node load: trap '' TERM; : > ready; wc -l > saved
edge rows -> load
END

# This loader ends itself before the outer graph's 2 seconds run out and the runner is killed.
echo 'until [ -e sent ]; do sleep 0.05; done; sleep 0.5; kill -9 0' > quit.sh
check nested '[ ! -s saved ]' 'these saved part of their input' <<'END'
node rows: seq 1000; sleep 30; seq 1000
node load: trap '' TERM; sh ../quit.sh & wc -l > saved
node watch: trap ': > sent' TERM; : > ready; sleep 30 & wait
edge rows -> load
END

cat > clean.sh <<'END'
trap 'sleep 0.5; rm -f lock; exit 1' TERM
touch lock ready; sleep 30 & wait
END

check 'manager late nested' '[ ! -e lock ]' "these couldn't clean up" <<'END'
node work: sh ../clean.sh
END

# This group gets a SIGHUP if it's paused as its shell dies.
check 'manager nested' '[ ! -e lock ]' "these couldn't clean up" <<'END'
node work: timeout 60 sh ../clean.sh
END

# The rest is for each way to start a process, whether the signal kills the shell or makes it exit.
repeats=2

# Prints a graph that runs this script in each of those ways, between a producer and a consumer.
graph_for() {
  echo 'node rows: seq 1000; sleep 60'
  count=$(launchers | wc -l)
  echo "node watch: until [ \$(ls | grep -c pid\$) = $count ]; do sleep 0.05; done; : > ready"
  echo 'node sink: cat > /dev/null'
  echo 'merge sink lines'
  launchers | while read -r name command; do
    echo "node $name: work='sh ../$1 $name'; $command"
    echo "edge rows -> $name"
    echo "edge $name -> sink"
  done
}

# Each process gets its time, and can still write though its consumer is gone.
cat > tidy.sh <<'END'
trap 'trap "" TERM; sleep 0.5; [ "$1" = piped ] || echo bye; rm "$1.pid"; exit 1' TERM
echo $$ > "$1.pid"
while :; do sleep 0.1; done
END

is_tidy() { ! ls | grep 'pid$'; }
graph_for tidy.sh | check 'manager late nested' is_tidy "these couldn't clean up"

# One that takes too long is killed, and never sees its input end.
cat > stubborn.sh <<'END'
trap '' TERM
echo $$ > "$1.pid"
while read -r line; do :; done
: > "$1.saved"
END

are_gone() {
  for pid in $(cat ./*.pid); do
    if is_running "$pid"; then return 1; fi
  done

  ! ls | grep 'saved$'
}

graph_for stubborn.sh | check 'manager late' are_gone 'these ran on, or saw their input end'
