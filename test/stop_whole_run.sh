#!/bin/sh
# Signals the runner alone, or makes it give up, and checks how the run ends and what it reports.
. "$(dirname "$0")/helpers.sh"

# The runner is always busy here. Its consumer ignores SIGTERM, and would commit if its input ended.
cat > job <<'END'
node endless: yes
node loader: (trap '' TERM; head -c 1000000; touch ready; cat; touch committed) > /dev/null; true
node stubborn: trap '' TERM; echo $$ > pid; exec sleep 60
edge endless -> loader
END
timeout 60 "$PROGRAM" job 2> err &
runner=$!
for _ in $(seq 300); do
  if [ -e ready ] && [ -s pid ]; then break; fi
  sleep 0.1
done

kill -TERM "$runner"
code=0
wait "$runner" 2> /dev/null || code=$?
[ "$code" = 143 ] || fail "expected exit code 143, but got $code"
expect_line 'node endless: stopped by the runner'
expect_line 'node stubborn: stopped by the runner'
expect_line 'edge endless -> loader: [0-9]+ bytes, cut'
expect_line 'pipegraph: the run was interrupted'
if kill -0 "$(cat pid)" 2> /dev/null; then fail "a command is still running"; fi

# `timeout` moves its command to another process group, where it has to be stopped too.
cat > job <<'END'
node numbers: seq 1000; sleep 60
node loader: timeout 60 sh -c 'read -r line; touch wrapped; cat; touch committed' > /dev/null; true
edge numbers -> loader
END
timeout 60 "$PROGRAM" job 2> err &
runner=$!
for _ in $(seq 300); do
  if [ -e wrapped ]; then break; fi
  sleep 0.1
done

kill -TERM "$runner"
wait "$runner" 2> /dev/null || true
expect_line 'node loader: stopped by the runner'
sleep 0.3
[ ! -e committed ] || fail "a consumer under timeout took partial input for the whole"

# Each of the other signals ends the runner too, after the report. A shell's `&` would have it
# ignore SIGINT, so here a command sends the signal.
for pair in INT:130 HUP:129; do
  printf 'node sender: kill -%s $RUNNER; sleep 60\n' "${pair%:*}" > job
  run_job "${pair#*:}"
  expect_line 'node sender: stopped by the runner'
done

# This signal usually comes while the commands are still being started. The report knows of each one
# that did start.
{
  echo 'node sender: kill -TERM $RUNNER; sleep 60'
  for i in $(seq 100); do echo "node n$i: echo n$i >> started; exec sleep 60"; done
} > job
: > started
run_job 143
while read -r name; do expect_line "node $name: stopped by the runner"; done < started

# This diamond has to spill, and has nowhere to do it.
cat > job <<'END'
node numbers: seq 1000000
node first: cat
node second: cat
node loader: cat > /dev/null; touch committed
edge numbers -> first
edge numbers -> second
edge first -> loader
edge second -> loader
merge loader concat
END
(export TMPDIR="$PWD/missing"; run_job 3)
expect_line "pipegraph: couldn't spill to disk: .*"

sleep 0.3
[ ! -e committed ] || fail "a consumer took partial input for the whole"

# What a command left in the background before the signal sees its input end, and isn't stopped.
cat > job <<'END'
node rows: sleep 60
node early: exec 3<&0; (cat <&3; : > released; until [ -e over ]; do sleep 0.1; done; : > alive) &
node sender: until [ -e released ]; do sleep 0.1; done; kill -TERM $RUNNER; sleep 60
edge rows -> early
END
run_job 143
: > over
expect_line 'node early: exit 0'
expect_line 'node sender: stopped by the runner'
timeout 20 sh -c 'until [ -e alive ]; do sleep 0.1; done' || fail "a background process was stopped"
