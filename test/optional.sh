#!/bin/sh
# Runs graphs with optional commands through the built program.
. "$(dirname "$0")/helpers.sh"
time_limit=20

run 2 '' <<'END'
node tap: echo started
optional top
END
expect_line "pipegraph: line 2: there's no node named top"

run 2 '' <<'END'
optional tap
node tap: echo started
optional tap
END
expect_line 'pipegraph: line 3: tap already has an `optional` line'

# A side branch can fail by an exit code or a signal.
run 0 300000 <<'END'
node rows: seq 300000
node tap: no-such-dashboard-client
node load: wc -l
edge rows -> tap
edge rows -> load
optional tap  # The dashboard may be down.
END
expect_line 'node tap: exit 127, optional'

run 0 300000 <<'END'
on-failure stop-downstream
node rows: seq 300000
node count: wc -l
node tap: cat > /dev/null; kill -KILL $$
optional tap
node load: tail -n 1
edge rows -> count
edge count -> tap
edge rows -> load
END
expect_line 'node tap: killed by signal 9, optional'

# The word is left out for a command that succeeds, or that's stopped.
run 0 1000 <<'END'
on-failure stop-all
optional tap
allow tap 1
optional load
node rows: seq 1000
node tap: grep ERROR
node load: sleep 0.5; wc -l
edge rows -> tap
edge rows -> load
END
expect_line 'node tap: exit 1, allowed'
expect_line 'node load: exit 0'

run 1 '' <<'END'
on-failure stop-all
optional tap
node rows: seq 1000
node tap: sleep 8; echo sent
node load: cat > /dev/null; exit 4
edge rows -> tap
edge rows -> load
END
expect_line 'node tap: stopped because load failed'
expect_line 'node load: exit 4'

run 143 '' <<'END'
optional tap
node tap: trap 'exit 7' TERM; kill -TERM $RUNNER; sleep 30 & wait
END
expect_line 'node tap: stopped by the runner'

# Even under stop-all, the rest of the job gets all of its input.
run 0 300000 <<'END'
on-failure stop-all
optional tap
node rows: seq 300000
node tap: head -n 1 > /dev/null; exit 7
node load: sleep 0.5; wc -l
edge rows -> tap
edge rows -> load
END
expect_line 'node tap: exit 7, optional'

# A later failure still stops everything.
run 1 '' <<'END'
on-failure stop-all
optional tap
node rows: seq 1000; sleep 1; exit 3
node tap: exit 7
node load: wc -l
edge rows -> tap
edge rows -> load
END
expect_line 'node rows: exit 3'
expect_line 'node tap: exit 7, optional'
expect_line 'node load: stopped because rows failed'

branch='optional tap
node rows: seq 300000
node tap: head -n 1; exit 7
node copy: cat
node send: cat > /dev/null && touch sent
node load: sleep 0.5; wc -l
edge rows -> tap
edge tap -> copy
edge copy -> send
edge rows -> load'

# Under a stop rule, what a failed optional command feeds never takes part of its input for the
# whole. It's stopped, which fails the job unless all of it is optional too.
for rule in stop-downstream stop-all; do
  for case in '1:' '0:optional send'; do
    run "${case%:*}" 300000 <<END
on-failure $rule
optional copy
${case#*:}
$branch
END
    expect_line 'node tap: exit 7, optional'
    expect_line 'node copy: stopped because tap failed'
    expect_line 'node send: stopped because tap failed'
    [ ! -e sent ] || fail "a consumer took partial input for the whole"
  done
done

# With no stop rule it sees its input end, as after any failure.
run 0 300000 <<END
$branch
END
[ -e sent ] || fail "a consumer didn't see its input end"

# A filter that's left with no consumer runs to its end.
run 0 300000 <<'END'
on-failure stop-all
optional tap
node rows: seq 300000
node filter: cat
node tap: exit 7
node load: wc -l
edge rows -> filter
edge filter -> tap
edge rows -> load
END
expect_line 'node filter: exit 0'

# What feeds a failed optional command runs on, under every rule.
for rule in continue stop-downstream stop-all; do
  run 0 '' <<END
on-failure $rule
optional tap
node rows: seq 500000
node keep: tee kept
node tap: exit 7
edge rows -> keep
edge keep -> tap
END
  seq 500000 | cmp - kept || fail "a producer was cut short"
  expect_line 'node rows: exit 0'
  expect_line 'node keep: exit 0'
  expect_line 'node tap: exit 7, optional'
  expect_line 'edge rows -> keep: 3388895 bytes'
  expect_line 'edge keep -> tap: [0-9]+ bytes, cut'
done

# This filter would fail on a closed output, as a Python one does, and so stop the load.
run 0 500000 <<'END'
on-failure stop-all
optional tap
node rows: seq 500000
node pick: trap '' PIPE; grep 7
node tap: exit 7
node load: wc -l
edge rows -> pick
edge pick -> tap
edge rows -> load
END
expect_line 'node pick: exit 0'
expect_line 'node load: exit 0'

# The bytes that the edge no longer carries aren't counted, and need no room.
run 0 1 <<'END'
spill 0
optional format
optional tap
node keep: sleep 1; seq 500000
node format: cat
node tap: kill -KILL $$
node first: head -n 1
edge keep -> format
edge format -> tap
edge keep -> first
END
expect_line 'node keep: exit 0'
expect_line 'node format: exit 0'
expect_line 'node tap: killed by signal 9, optional'
expect_line 'edge keep -> format: 3388895 bytes'
expect_line 'edge format -> tap: 0 bytes, cut'

# The producer's own failure counts, even if it looks like a SIGPIPE.
for own in 5 141; do
  run 1 '' <<END
on-failure stop-downstream
optional tap
node rows: seq 500000 && exit $own
node tap: exit 7
edge rows -> tap
END
  expect_line "node rows: exit $own"
  expect_line 'node tap: exit 7, optional'
done

# What feeds an optional command that the failure stopped runs on too.
run 0 '' <<'END'
on-failure stop-downstream
optional login
optional tap
node login: exit 7
node keep: sleep 1; seq 500000
node tap: wc -l
edge login -> tap
edge keep -> tap
merge tap concat
END
expect_line 'node keep: exit 0'
expect_line 'node tap: stopped because login failed'

# An early success still ends its producer, and so does a failure that stops a required command.
run 1 1 <<'END'
on-failure stop-all
optional first
optional tap
node ones: yes 1
node first: head -n 1
node twos: yes 2
node tap: exit 7
node load: wc -l
edge ones -> first
edge twos -> tap
edge tap -> load
END
expect_line 'node ones: (killed by signal 13|exit 141), after its consumers exited'
expect_line 'node twos: (killed by signal 13|exit 141), after its consumers exited'
expect_line 'node load: stopped because tap failed'

# The runner waits even for an endless producer, until it's interrupted.
run 143 '' <<'END'
optional tap
node endless: (sleep 1; kill -TERM $RUNNER) & yes
node tap: exit 7
edge endless -> tap
END
expect_line 'node endless: stopped by the runner'

# It waits for the end of the output, as the optional command would have.
for rule in continue stop-downstream stop-all; do
  rm kept
  run 0 '' <<END
on-failure $rule
optional tap
node keep: (sleep 0.5; seq 500000 | tee kept) &
node tap: exit 7
edge keep -> tap
END
  seq 500000 | cmp - kept || fail "a producer's background work was cut short"
done

# It doesn't wait for what's left in the background by a failure that would have stopped the reader.
run 0 '' <<'END'
on-failure stop-downstream
optional rows
optional tap
node rows: yes & sleep 0.3; exit 4
node tap: cat > /dev/null
edge rows -> tap
END
expect_line 'node tap: stopped because rows failed'

run 1 '' <<'END'
on-failure stop-all
optional tap
node rows: yes &
node tap: exit 7
node bad: sleep 0.5; exit 4
edge rows -> tap
END
