#!/bin/sh
# Runs graphs whose commands fail through the built program.
. "$(dirname "$0")/helpers.sh"
time_limit=20

# By default a failure stops nothing.
run 1 1 <<'END'
node rows: printf x; exit 4
node count: wc -c
edge rows -> count
END
expect_line 'node rows: exit 4'
expect_line 'node count: exit 0'
expect_line 'edge rows -> count: 1 byte'

# An exit code can be allowed, but a signal can't.
run 1 '' <<'END'
allow find 1
allow killed 9 137
node find: grep x
node killed: kill -9 $$
END
expect_line 'node find: exit 1, allowed'
expect_line 'node killed: killed by signal 9'

run 2 '' <<'END'
node a: echo started
on-failure stop-all
allow a 1 256
END
expect_line "pipegraph: line 3: 256 isn't an exit code from 1 to 255"

run 1 '' <<'END'
on-failure stop-all
allow bad 1 2
node bad: sleep 0.5; exit 4
node long: sleep 30 && echo done
END
expect_line 'node long: stopped because bad failed'

# Neither an allowed code nor a SIGPIPE for want of consumers stops anything.
run 0 0 <<'END'
on-failure stop-all
allow find 1
node src: yes
node some: head -n 1000
node find: grep n
node count: sleep 0.5; wc -l
edge src -> some
edge some -> find
edge find -> count
END
expect_line 'node find: exit 1, allowed'

# A command that has already succeeded ends the chain.
run 1 1 <<'END'
on-failure stop-downstream
node src: seq 3; sleep 1; exit 4
node first: head -n 1
node save: sleep 2; cat
edge src -> first
edge first -> save
END
expect_line 'node save: exit 0'

# Commands that take 2 seconds to stop hold nothing back meanwhile, and cause no spill.
run 1 100000 <<'END'
on-failure stop-downstream
spill 0
node bad: sleep 0.5; exit 4
node src: sleep 1; seq 100000
node stubborn: trap '' TERM; cat > /dev/null && echo saved
node count: wc -l
node slow: trap '' TERM; cat > /dev/null
edge bad -> slow
edge src -> slow
merge slow lines
edge slow -> stubborn
edge src -> stubborn
merge stubborn concat
edge src -> count
END
expect_line 'node stubborn: stopped because bad failed'
expect_line 'edge src -> slow: 0 bytes, cut'

# A stopped command can write while it cleans up. A producer with no consumer left gets a SIGPIPE.
run 1 '' <<'END'
on-failure stop-downstream
node bad: until [ -e ready ]; do sleep 0.1; done; exit 4
node endless: yes
node tidy: trap 'sleep 0.3; echo bye; : > cleaned; exit 0' TERM; : > ready; sleep 30 & wait
node save: cat
edge endless -> tidy
edge bad -> tidy
merge tidy concat
edge tidy -> save
END
[ -e cleaned ] || fail "a stopped command couldn't clean up"
expect_line 'node tidy: stopped because bad failed'
expect_line 'node endless: (killed by signal 13|exit 141), after its consumers exited'

# A stopped shell gets to clean up, and the pipeline inside it doesn't finish on part of its input.
run 1 cleaned <<'END'
on-failure stop-downstream
node rows: seq 1000; until [ -e loading ]; do sleep 0.1; done; exit 4
node load: trap 'sleep 0.5; echo cleaned; exit 0' TERM; timeout 60 cat | (touch loading; wc -l)
edge rows -> load
END
expect_line 'node rows: exit 4'
expect_line 'node load: stopped because rows failed'

# The SIGKILL comes even while the runner is kept busy. The stream ends only after it.
run 1 '' <<'END'
on-failure stop-downstream
node bad: until [ -s pid ]; do sleep 0.1; done; exit 4
node stubborn: trap '' TERM; echo $$ > pid; exec sleep 30
node endless: yes
node busy: until [ -s pid ] && ! kill -0 "$(cat pid)" 2>&-; do head -c 10000000 > /dev/null; done
edge bad -> stubborn
edge endless -> busy
END
expect_line 'node stubborn: stopped because bad failed'
expect_line 'node busy: exit 0'

# Commands that exit while the runner can't look are each judged by their own exit.
cat > pause <<'END'
sleep 0.5
kill -STOP "$RUNNER"
: > go
until [ -e bad ]; do sleep 0.1; done
sleep 1
kill -CONT "$RUNNER"
END
run 1 '' <<'END'
on-failure stop-all
node before: until [ -e go ]; do sleep 0.1; done; : > before
node bad: until [ -e before ] && [ -e after ]; do sleep 0.1; done; : > bad; exit 4
node after: until [ -e go ]; do sleep 0.1; done; : > after
node pause: sh pause; sleep 30
END
expect_line 'node before: exit 0'
expect_line 'node after: exit 0'
expect_line 'node pause: stopped because bad failed'

# A command that a failure has stopped keeps its line, and gets one SIGTERM, whatever ends the run.
stopped='on-failure stop-downstream
node bad: until [ -e trapped ]; do sleep 0.1; done; exit 4
node stubborn: trap "echo >> terms" TERM; : > trapped; while :; do sleep 0.1; done
edge bad -> stubborn'

run 143 '' <<END
$stopped
node sender: until [ -e terms ]; do sleep 0.1; done; kill -TERM \$RUNNER; sleep 30
END
expect_line 'node stubborn: stopped because bad failed'
expect_line 'node sender: stopped by the runner'
expect_line 'pipegraph: the run was interrupted'
[ "$(wc -l < terms)" = 1 ] || fail "expected one SIGTERM"

rm trapped terms
run 3 '' <<END
$stopped
spill 0
node src: until [ -e terms ]; do sleep 0.1; done; seq 1000000
node copy: cat
node total: wc -l
edge src -> copy
edge copy -> total
edge src -> total
merge total concat
END
expect_line 'node stubborn: stopped because bad failed'
expect_line 'node total: stopped by the runner'

# No input ends before a failure is known, even that of a command whose producer then exits 0.
run 1 100000 <<'END'
on-failure stop-downstream
node src: seq 100000
node bad: head -n 3; sleep 0.5; exit 4
node copy: trap 'exit 0' TERM; cat
node save: wc -l
node other: sleep 1; wc -l
edge src -> bad
edge bad -> copy
edge copy -> save
edge src -> other
END
expect_line 'node copy: stopped because bad failed'
expect_line 'node save: stopped because bad failed'

# Bytes flow after an output has closed, but a concat doesn't go on.
run 1 "$(seq 3)" <<'END'
node early: seq 3; exec >&-; sleep 1; exit 4
node later: echo later
node save: cat && echo saved
edge early -> save
edge later -> save
merge save concat
on-failure stop-downstream
END
expect_line 'node save: stopped because early failed'
expect_line 'edge early -> save: 6 bytes, cut'
expect_line 'edge later -> save: 0 bytes, cut'

# Waiting for a command's exit may take a spill.
run 0 100001 <<'END'
on-failure stop-all
node src: seq 100000
node check: echo header; exec >&-; cat > /dev/null
node total: wc -l
edge src -> check
edge check -> total
edge src -> total
merge total concat
END
expect_line 'edge src -> total: 588895 bytes, [0-9]+ spilled to disk'

# A command that has succeeded may have left its output open.
run 0 2 <<'END'
on-failure stop-all
node src: echo now; (sleep 0.5; echo later) &
node count: wc -l
edge src -> count
END

# One that has failed stops its consumers at once, even so.
run 1 '' <<'END'
on-failure stop-downstream
node src: (while echo more; do sleep 0.1; done) & exit 4
node count: wc -l
edge src -> count
END
expect_line 'node count: stopped because src failed'

# A truncated archive, or a typo in a filter, leaves yesterday's totals alone.
seq 100000 | gzip > whole.gz
head -c 100000 whole.gz > truncated.gz
nightly() {
  echo yesterday > totals
  run "$1" '' <<END
on-failure stop-downstream
allow find 1
node unzip: gzip -dc $2
node find: $3
node save: wc -l > totals.new && mv totals.new totals
edge unzip -> find
edge find -> save
END
  [ "$(cat totals)" = "$4" ] || fail "expected the totals '$4', but got '$(cat totals)'"
}

nightly 0 whole.gz 'grep 7$' 10000
nightly 0 whole.gz 'grep x' 0
nightly 1 truncated.gz 'grep 7$' yesterday
expect_line 'node save: stopped because unzip failed'
nightly 1 whole.gz 'gerp 7$' yesterday
expect_line 'node save: stopped because find failed'
