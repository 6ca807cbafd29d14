# pipegraph

Runs a graph of commands. It's like a shell pipeline, but one command can feed several others, and
several can feed one. Bytes pass through buffers of a fixed size, so a slow consumer holds its
producer back. Where that would lock up a graph that splits and joins again, the extra bytes wait on
disk, up to a limit.

## Running it

Build it with `stet release -o out/pipegraph`. Then save this as job.graph:

    # Split the numbers two ways, and join them again.
    node numbers: seq 100000
    node sevens: grep '7$'
    node nines: grep '9$'
    node count: wc -l

    edge numbers -> sevens
    edge numbers -> nines buffer 4K
    edge sevens -> count
    edge nines -> count
    merge count lines

`out/pipegraph job.graph` prints 20000, and then this report on standard error:

    node numbers: exit 0
    node sevens: exit 0
    node nines: exit 0
    node count: exit 0
    edge numbers -> sevens: 588895 bytes
    edge numbers -> nines: 588895 bytes
    edge sevens -> count: 58889 bytes
    edge nines -> count: 58889 bytes

An edge is marked `cut` if its consumer exited or was stopped before reading to the end. With
`--progress 5s`, each edge's throughput and stalls are also logged to standard error, as a line of
JSON every five seconds.

The exit code is 0 if every command that isn't optional succeeded, and otherwise 1. It's 2 for a
mistake in the graph, such as a cycle, and then nothing is started. It's 3 if the runner had to give
up, because it couldn't start a command or use the disk, or would have passed the spill limit.

When the runner gives up or is interrupted, each command gets SIGTERM, and SIGKILL after 2 seconds.
No input is closed first, so that no consumer takes part of its input for the whole. All of a node's
processes get the SIGTERM at once, even under `timeout` or `setsid`, so none that it kills acts on
another's end. **But the runner can't hold open a pipe inside a node.** In `gunzip | load`, SIGTERM
ends `gunzip`, so a `load` that survives it may see its input end, and save part of it. To avoid
that, give `load` a node of its own.

A service manager or an outer graph sends the signal to the commands too. So long as they aren't
sent it before the runner, no input ends early, and they still get their 2 seconds. They may get
SIGTERM more than once, so a cleanup should begin with `trap '' TERM`, or be safe to start again.
But if a node's shell traps the signal and exits, a process that it had put in another session, as
by `setsid`, is out of the runner's reach, and may see its input end.

**A runner that's killed outright may still let an input end.** Its commands are killed too, but a
consumer may see the end first, and save part of its input. That includes a graph that runs as a
node of another, when the outer graph's 2 seconds run out.

## The graph file

| Line | Meaning |
|-|-|
| `node NAME: COMMAND` | A command for /bin/sh, which runs to the end of the line, less only the LF or CRLF. With no edge in, it reads nothing. With no edge out, it writes to the runner's standard output. |
| `edge FROM -> TO` | Copies FROM's output to TO's input. Add `buffer SIZE` to set this edge's bound. |
| `merge NAME lines` | NAME gets whole lines from its inputs, as they arrive. |
| `merge NAME concat` | NAME gets each input in full, in the order of the `edge` lines. |
| `buffer SIZE` | The bound of every other edge, in place of 64K. A size is like 100, 4K or 2M, where K is 1,024 bytes. |
| `spill SIZE` | The most that the run's temporary files may hold together, in place of 8G. `spill 0` forbids spilling. |
| `on-failure RULE` | What a failure stops: `continue` (the default), `stop-downstream` or `stop-all`. |
| `allow NAME CODE ...` | Exit codes from 1 to 255 that count as success for NAME, under any rule. Being killed by a signal never does. |
| `optional NAME` | If NAME fails, by any exit code or a signal, the job carries on without it. |

A node with several inputs needs a `merge` line. Lines can be in any order, and `#` begins a comment.

Some graphs can't finish with any fixed buffer, such as a split whose branches meet in a `concat`.
When the commands are waiting for each other in a circle, the bytes that don't fit wait in a
temporary file in $TMPDIR, and the report says how many were `spilled to disk`. A consumer that the
runner is waiting to write to is only slow, and isn't counted as waiting. But the runner can't see
inside a command, so one that has been sent all there is so far counts as waiting, even if it's
busy.

A run's temporary files together are limited to 8G. To raise that, add a line such as `spill 50G`.
An edge's space is given back once its spill has emptied or it's cut, so a long run may spill more
than the limit in all. If a spill would pass the limit, the runner gives up, and its report ends
with a line like this:

    pipegraph: edge noisy -> first needs more than the spill limit of 8589934592 bytes

## Stopping on a failure

By default a command that fails stops nothing, and its consumers see their input end, as in a shell.
This job replaces its totals only if the whole archive was read and filtered:

    on-failure stop-downstream
    allow find 1  # grep exits with 1 when nothing matches.

    node unzip: gzip -dc access.log.gz
    node find: grep ERROR
    node save: wc -l > totals.new && mv totals.new totals

    edge unzip -> find
    edge find -> save

With no errors in the log, it saves 0 and reports `node find: exit 1, allowed`. With a truncated
archive, it leaves `totals` alone and exits with 1, and its report begins:

    node unzip: exit 1
    node find: stopped because unzip failed
    node save: stopped because unzip failed

- `stop-downstream` stops the running commands that the failed one feeds, then those that they feed,
  and so on. A command that has already succeeded, as `head` may have, ends that chain. Everything
  else runs on.
- `stop-all` stops every command that's still running, unless the failed one is optional.

A stop is SIGTERM, and SIGKILL after 2 seconds, with no input closed first. A stopped command is sent
nothing more, and hasn't succeeded even if it then exits 0.

Under both rules, an output counts as ended only once it has closed and its command has succeeded.
Until then its bytes flow as usual, but no consumer's input is closed, a `concat` doesn't go on, and
a line merge adds no missing newline. Like any other wait, that may cause a spill.

**A result that's already saved isn't undone.** That includes a file that a command writes as it
goes, and one that `> totals` empties as the command starts. So write to another name and rename it
at the end, as `save` does above.

**A failure hidden inside a node isn't seen.** `gunzip | sort` exits as `sort` does, so it succeeds
on a truncated archive. Give each a node of its own.

## Optional commands

This job loads its rows and exits with 0, even if the dashboard is down:

    on-failure stop-all
    optional tap

    node rows: cat rows.csv
    node count: wc -l
    node tap: send-to-dashboard
    node load: load-rows

    edge rows -> count
    edge count -> tap
    edge rows -> load

The report still shows the failure, as `node tap: exit 7, optional` or
`node tap: killed by signal 9, optional`. While it runs, an optional command is like any other. It
can hold its producer back, another command's failure can stop it, and the runner waits for it.

That's not the same as `allow`, and a node can have both lines:

| | `allow` | `optional` |
|-|-|-|
| It covers | the exit codes that it lists | any exit code, and a kill |
| The command has | succeeded | failed, but the job hasn't |
| Under a stop rule, its consumers | see their input end | are stopped |

**Under a stop rule, what a failed optional command feeds is still stopped,** so that nothing takes
part of its input for the whole. Both rules then act as `stop-downstream` does. A stopped command
hasn't succeeded, so the job exits with 1 unless those commands are optional too. With `continue`
they see their input end, so the job may exit with 0 on the part that they got.

**What feeds a failed optional command runs on,** under every rule, as if that command had kept
reading. So `count` above finishes its work, as a `tee FILE` would. The same goes for what feeds any
optional commands that the failure stops. The edge is still reported as `cut`, and the bytes that it
no longer carries are thrown away: they aren't counted, never spill and hold nobody back. **The
runner waits for those producers, even endless ones,** and their own failures count. It waits even
if the job has failed for another reason, unless that failure stops them.

There's one exception. If the failure stops a command that isn't optional, the job has failed, and a
producer that's left with no consumer gets a SIGPIPE, as in a shell. It also gets one if its
optional consumer succeeds early, as `head` does.

## What's proved, and what's tested

Proved of the graph and its bytes:
- A graph that's accepted has no cycle.
- Each edge is given its own producer, consumer and bound, and a merge's inputs are in the order of
  the edges.
- What's read from a producer goes to each of its edges that hasn't been cut, and to no other. Each
  edge passes its bytes on in order, with none skipped or repeated. All that's ever added is the
  newline that a last line lacks in a line merge.
- A line merge changes to another input only after a newline, and a concat merge only once the
  earlier inputs have been sent in full.
- The runner closes a running command's input only once its producers' outputs have ended, and all
  their bytes have been written to it. It closes an output only at its end, or once no consumer is
  left.
- Until the runner gives up or is interrupted, an edge is cut only once its consumer has exited, or
  been stopped for a failure. One that's left uncut after that was written in full.

Proved of buffers and the disk:
- A buffer never holds more than its bound. That doesn't count the bytes on disk.
- Unless a command has been stopped, the runner holds its output back only while one of its edges is
  full, and its input only while the merge rule allows nothing to be sent.
- A merge never waits for an edge that has ended or is full.
- Bytes go to disk only on an edge that's already full, and only once the runner has judged its
  producer to be stuck. A producer that's held back by a consumer with bytes still to take is never
  judged so.
- The temporary files together never hold more than the spill limit. An edge whose spill is empty
  counts for nothing.
- A read is refused for the limit just when it would take the files past it. That never happens if
  it would fit along with everything that the run has spilled so far.

Proved of failures:
- An exit is judged a success just if it's 0, an allowed code, or a SIGPIPE (or 141) once the
  command has been marked as having no consumer left. So a command may succeed without finishing its
  work.
- The runner chooses the exit code 0 only if every command that isn't optional has been judged a
  success.
- Under a stop rule, the runner ends an edge only once its producer has been judged a success, and
  closes a running command's input only once all of its producers have.
- A failure that the runner acts on stops nothing with `continue`, and every running command with
  `stop-all`. With `stop-downstream` it stops just the running commands that it feeds, directly or
  through other running ones. An optional command's failure stops just those under `stop-all` too.
- If a command's consumer has failed or been stopped, the runner doesn't close its output before its
  end, unless that command or one that isn't optional has failed or been stopped too.
- A command that's stopped for a failure is sent nothing more, holds no producer back, and causes no
  spill. It stays marked as stopped, however it then exits.
- Once the runner has begun to stop the whole run, it asks for no pipe to be closed.
- The runner passes on the end of an output only if, after seeing it, it has been told that it
  hasn't been sent a signal. So it is with the pipes that it closes for a command's exit, and the
  commands that it stops for a failure.

Where those proofs stop:
- They cover each read, write and close that the runner asks for, and not the processes and pipes
  that carry those out. That a read gives no more than was asked for is checked at run time.
- They don't say what a command does once its output is closed. One that exits with an error in
  place of a SIGPIPE, as a Python script does, has failed.
- They don't say that the system reports a signal as soon as it's sent. That's only tested.
- Once an edge has spilled, they assume that the temporary file gives back what was written to it.
- A file's size is taken to be the bytes that were written to it, until the runner drops it. A write
  that fails partway isn't counted, though it was checked against the limit too, and ends the run.
- They don't say that a run ends, or that it can't panic.

Only tested:
- That runs don't lock up, so that every byte does arrive in the end, even beside a failed optional
  command. That includes noticing each circle of waits, keeping the list of open pipes, and using
  each one that's ready.
- That a command that's stopped for a failure doesn't count as a success, either for the exit code
  or for ending its consumers' input.
- That the runner waits for every command, even an optional one, and that a run that gave up or was
  interrupted never exits with 0.
- That the runner acts on each failure at once, and on nothing else, and which failure a stopped
  command's line names.
- Marking a command as having no consumer left.
- That the runner reads to its end the output of what feeds a failed optional command, and just when
  it closes that instead in a job that has failed.
- That a producer is judged to be stuck only in a circle of waits.
- That the inputs of a line merge take turns.
- That an edge is cut if its consumer left some of its bytes unread in the pipe.
- Starting, watching and stopping real processes, and stopping on a signal, a failure or the spill
  limit. That includes naming the edge that needed the room, that a stop reaches all of a node's
  processes at once, and that they get their 2 seconds.
- Reading the graph file, accepting every graph that has no cycle, the report, the logs, and the
  code that the program really exits with.

The tests run over three thousand random graphs of simulated commands. Some of those commands write
before they read, close their input or output and keep running, or fail partway. At every step the
tests check the order, the merge rules, the backpressure, when pipes close, and that an edge only
grows past its bound in a circle of waits. Under the stop rules, they also check which commands are
stopped and when, with some that linger or then exit 0. Other runs have optional commands, log their
progress, are interrupted, get a signal along with their commands, or have a start or the disk fail.
Those with a small spill limit have to give up just where a disk of that size would fill. Scripts in
test/ run the built program with real commands, on streams of up to 4.4 GB and graphs of up to 400
nodes and 40,000 edges. One fills the default limit of 8G, and is skipped unless the disk has twice
that free.
