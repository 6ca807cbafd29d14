#!/bin/sh
# Runs commands that write before they read, close a pipe and keep running, or fail partway.
. "$(dirname "$0")/helpers.sh"

seq 300000 > numbers

# One branch writes 2 MB before it reads, and the merge wants the other branch first.
run 0 <<'END'
node numbers: cat numbers
node plain: cat
node eager: cat numbers; cat
node all: cat
edge numbers -> plain
edge numbers -> eager
edge plain -> all
edge eager -> all
merge all concat
END
cat numbers numbers numbers | cmp - out

# A consumer that closes its input holds the producer back until it exits, and not after.
run 0 <<'END'
node numbers: cat numbers; touch produced
node deaf: exec <&-; sleep 1; [ ! -e produced ]
node all: cat
edge numbers -> deaf
edge numbers -> all
END
cmp numbers out
expect_line 'edge numbers -> deaf: [0-9]+ bytes, cut'

# A command that closes its output ends its consumer's input at once, and still gets all of its own.
run 0 <<'END'
node numbers: cat numbers
node mute: echo hello; exec >&-; until [ -e finished ]; do sleep 0.1; done; cmp - numbers >&2
node last: cat; touch finished
edge numbers -> mute
edge mute -> last
END
echo hello | cmp - out
expect_line 'edge numbers -> mute: 1988895 bytes'

# A branch that fails partway ends its own input to the merge, and the other branch carries on.
run 1 <<'END'
node numbers: cat numbers
node broken: head -c 100000; exit 7
node whole: cat
node all: cat
edge numbers -> broken
edge numbers -> whole
edge broken -> all
edge whole -> all
merge all concat
END
{ head -c 100000 numbers; cat numbers; } | cmp - out
expect_line 'node broken: exit 7'
expect_line 'node all: exit 0'
expect_line 'edge numbers -> broken: [0-9]+ bytes, cut'
expect_line 'edge broken -> all: 100000 bytes'

# A SIGPIPE from inside a command is a failure, even if its consumer later leaves bytes unread.
run 1 <<'END'
node broken: echo hello; exit 141
node deaf: sleep 1
edge broken -> deaf
END
expect_line 'node broken: exit 141'
expect_line 'edge broken -> deaf: 6 bytes, cut'
