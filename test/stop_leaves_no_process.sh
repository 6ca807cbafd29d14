#!/bin/sh
# However a command starts a process, and whatever stops the run, that process is gone by the time
# the runner exits, and never saw its input end.
. "$(dirname "$0")/helpers.sh"

# Usage: sh loader NAME obeys|ignores
cat > loader <<'END'
if [ "$2" = ignores ]; then trap '' TERM; fi
echo $$ > "$1.pid"
while read -r line; do :; done
: > "$1.committed"
END

launchers > launchers
names=
while read -r launcher command; do
  for manner in obeys ignores; do
    name=$launcher-$manner
    names="$names $name"
    echo "node $name: work='sh loader $name $manner'; $command"
    echo "edge rows -> $name"
  done
done < launchers > loaders

rows='seq 1000; sleep 60'
await_loaders="for name in $names; do until [ -s \$name.pid ]; do sleep 0.1; done; done"

# Adds the lines on standard input to the graph, and expects the run to stop with this exit code.
# A second argument names the folder for spills, which is otherwise missing.
check_stop() {
  rm -f ./*.pid
  { echo "node rows: $rows"; cat loaders -; } > job
  (export TMPDIR="${2:-$PWD/missing}"; run_job "$1")

  survivors=
  for name in $names; do
    [ -s "$name.pid" ] || fail "$name never started"
    if is_running "$(cat "$name.pid")" || [ -e "$name.committed" ]; then
      survivors="$survivors $name"
    fi
  done

  [ -z "$survivors" ] || fail "these outlived the run, or saw their input end:$survivors"
}

for pair in TERM:143 INT:130 HUP:129; do
  check_stop "${pair#*:}" <<END
node sender: $await_loaders; kill -${pair%:*} \$RUNNER
END
done

diamond="node numbers: $await_loaders; seq 1000000
node body: cat
node all: cat > /dev/null
edge numbers -> body
edge numbers -> all
edge body -> all
merge all concat"

# That diamond has to spill, and has nowhere to do it.
check_stop 3 <<END
$diamond
END

# Here it has somewhere, but reaches its limit.
check_stop 3 "$PWD" <<END
$diamond
spill 1M
END
grep -q 'needs more than the spill limit' err || fail "the run stopped for another reason"

# Here the rows' producer closes its output and fails, under each stop rule.
rows="seq 1000; exec >&-; $await_loaders; exit 4"
for rule in stop-downstream stop-all; do
  check_stop 1 <<END
on-failure $rule
END
done
