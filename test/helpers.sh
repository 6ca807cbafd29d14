# What the scripts in this folder share. Each starts in an empty folder, with the built program's
# path in $PROGRAM. A run's graph is in the file `job`, and what it prints goes in `out` and `err`.
set -eu

# How many seconds a run may take. A script can set its own.
time_limit=60

fail() {
  echo "$1"
  tail -n 200 job err
  exit 1
}

# Usage: run_job EXIT_CODE [OPTION ...]
# Runs `job`, and checks the exit code. A command can signal the runner, whose id is in $RUNNER.
run_job() {
  expected_code=$1
  shift
  code=0
  timeout "$time_limit" sh -c 'RUNNER=$$ exec "$PROGRAM" "$@" job' sh "$@" > out 2> err || code=$?
  [ "$code" = "$expected_code" ] || fail "expected exit code $expected_code, but got $code"
}

# Usage: run EXIT_CODE [OUTPUT]
# Runs the graph on standard input. Checks the exit code, and the output if one is given.
run() {
  cat > job
  run_job "$1"
  [ $# = 1 ] || [ "$(cat out)" = "$2" ] || fail "expected the output '$2', but got '$(cat out)'"
}

# Expects a whole line of `err` to match this extended regular expression.
expect_line() { grep -qxE -- "$1" err || fail "expected '$1'"; }

is_running() { grep -qs '^State:.[^ZX]' "/proc/$1/status"; }

# Each line is a name, and a way for a command to start $work on its own input. In the last two,
# SIGTERM makes the shell exit, and doesn't kill it.
launchers() {
  cat <<'END'
plain $work; true
replaced exec $work
piped $work | cat
background exec 3<&0; $work <&3 & wait
group timeout 60 $work; true
session setsid -w $work; true
orphan exec 3<&0; (setsid $work <&3 &); sleep 60
trapped trap 'exit 1' TERM; exec 3<&0; $work <&3 & wait
trapped-group trap 'exit 0' TERM; exec 3<&0; timeout 60 $work <&3 & wait
END
}
