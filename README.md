# pipegraph

pipegraph runs a job that's made of ordinary command-line programs. It's like a shell pipeline, but
one command can feed several others, and several can feed one. Bytes pass through buffers of a fixed
size, so a slow consumer holds its producer back. Where that would lock up a job that splits and
joins again, the extra bytes wait on disk.

## Running a job

Build the program on Linux with `stet release -o out/pipegraph`. A job is a graph, in which each
node is a command, and each edge carries one command's output to another's input. Save this one as
job.graph:

    # Split the numbers two ways, and join them again.
    node numbers: seq 100000
    node sevens: grep '7$'
    node nines: grep '9$'
    node count: wc -l

    edge numbers -> sevens
    edge numbers -> nines buffer 4K
    edge sevens -> count
    edge nines -> count
    merge count lines

Then run `out/pipegraph job.graph`. It prints 20000, and then this report on standard error:

    node numbers: exit 0
    node sevens: exit 0
    node nines: exit 0
    node count: exit 0
    edge numbers -> sevens: 588895 bytes
    edge numbers -> nines: 588895 bytes
    edge sevens -> count: 58889 bytes
    edge nines -> count: 58889 bytes

An edge is marked `cut` if its consumer exited or was stopped before reading to the end. With
`--progress 5s`, each edge's throughput and stalls are also logged to standard error, as a line of
JSON every five seconds.

| Exit code | Meaning |
|-|-|
| 0 | Every command that isn't optional succeeded. |
| 1 | One of those commands didn't succeed. |
| 2 | The graph has a mistake, such as a cycle, so nothing was started. |
| 3 | The runner gave up, because it couldn't start a command or use the disk, or would have passed the spill limit. |

## The graph file

| Line | Meaning |
|-|-|
| `node NAME: COMMAND` | /bin/sh runs COMMAND, which is the rest of the line, less only the LF or CRLF. With no edge in, it reads nothing. With no edge out, it writes to the runner's standard output. |
| `edge FROM -> TO` | FROM's output is copied to TO's input. Add `buffer SIZE` to set the size of this edge's buffer. |
| `merge NAME lines` | NAME gets whole lines from its inputs, as they arrive. |
| `merge NAME concat` | NAME gets each input in full, in the order of the `edge` lines. |
| `buffer SIZE` | Every other edge's buffer has this size, in place of 64K. A size is like 100, 4K or 2M, where K is 1,024 bytes. |
| `spill SIZE` | The run's temporary files may hold this much together, in place of 8G. `spill 0` forbids spilling. |
| `on-failure RULE` | RULE says what a failure stops. It's `continue` (the default), `stop-downstream` or `stop-all`. |
| `allow NAME CODE ...` | These exit codes, from 1 to 255, count as success for NAME under any rule. Being killed by a signal is never allowed. |
| `optional NAME` | If NAME fails, by any exit code or a signal, the job carries on without it. |

A node with several inputs needs a `merge` line. Lines can be in any order, and `#` begins a
comment.

## Spilling to disk

Some graphs can't finish with any fixed buffer, such as a split whose branches meet in a `concat`.
When the commands are waiting for each other in a circle, the bytes that don't fit wait in a
temporary file in $TMPDIR, and the report says how many were `spilled to disk`. A consumer that the
runner is waiting to write to is only slow, and causes no spill.

An edge's space is given back once its spill has emptied or it's cut, so a long run may spill more
than the limit in all. If a spill would pass the limit, the runner gives up, and names the edge that
needed the room. To raise the limit, add a line such as `spill 50G`.

## Stopping on a failure

By default a command that fails stops nothing, and its consumers see their input end, as in a shell.
The two stop rules change that:

- `stop-downstream` stops the running commands that the failed one feeds, then those that they feed,
  and so on. A command that has already succeeded, as `head` may have, ends that chain. Everything
  else runs on.
- `stop-all` stops every command that's still running, unless the failed one is optional.

This job replaces its totals only if the whole archive was read and filtered:

    on-failure stop-downstream
    allow find 1  # grep exits with 1 when nothing matches.

    node unzip: gzip -dc access.log.gz
    node find: grep ERROR
    node save: wc -l > totals.new && mv totals.new totals

    edge unzip -> find
    edge find -> save

After `seq 1000 | gzip > access.log.gz`, it saves 0 and reports `node find: exit 1, allowed`. If the
archive is truncated or missing, it leaves `totals` alone and exits with 1, and its report begins:

    node unzip: exit 1
    node find: stopped because unzip failed
    node save: stopped because unzip failed

Under both rules, an output counts as ended only once it has closed and its command has succeeded.
Until then its bytes flow as usual, but no consumer's input is closed, a `concat` doesn't go on, and
a line merge adds no missing newline. Like any other wait, that may cause a spill.

## Optional commands

This job loads its rows and exits with 0, although `tap` fails, as it would if a dashboard were
down:

    on-failure stop-all
    optional tap

    node rows: seq 1000
    node count: wc -l
    node tap: exit 7
    node load: cat > loaded

    edge rows -> count
    edge count -> tap
    edge rows -> load

The report still shows the failure, as `node tap: exit 7, optional`. That differs from `allow`,
which makes an exit code a success. A node can have both lines. While it runs, an optional command
is like any other. It can hold its producer back, another failure can stop it, and the runner waits
for it.

Under either stop rule, a failed optional command stops what it feeds, as `stop-downstream` does.
The job then exits with 1 unless those commands are optional too.

What feeds a failed optional command runs on, under every rule, as if that command had kept reading.
So `count` above finishes its work, and its own failure would count. The same goes for what feeds
any optional commands that the failure stops. The edge is reported as `cut`, and the bytes that it
no longer carries are thrown away. They aren't counted, never spill and hold nobody back.

But if the failure stops a command that isn't optional, the job has failed, and a producer that's
left with no consumer gets a SIGPIPE, as in a shell. It also gets one if its optional consumer
succeeds early, as `head` does.

## How commands are stopped

To interrupt a job, press Ctrl-C once, or **send SIGTERM, SIGINT or SIGHUP to the runner alone.** It
stops every command, prints its report, and then ends by that signal. It also stops every command
and reports when it gives up.

Every stop works in the same way. All of a node's processes get SIGTERM at once, even under
`timeout` or `setsid`, and SIGKILL after 2 seconds. No input is closed first, so that no consumer
takes part of its input for the whole. A stopped command is sent nothing more, and hasn't succeeded
even if it then exits 0.

## Limits

These apply to any job:
- The program needs Linux's /proc.
- A line that's longer than its buffer can make a line merge spill the rest of a stream. A larger
  `buffer` avoids that.
- The runner can't see inside a command. One that has been sent all there is so far counts as
  waiting, even if it's busy, so bytes may spill where waiting would have been enough.
- The runner can't break a lock-up that goes through something outside the graph, such as a named
  pipe.
- The output of several nodes with no edge out isn't merged by any rule, so it may be interleaved.

These apply to failures:
- A result that's already saved isn't undone. That includes a file that a command writes as it goes,
  and one that `> totals` empties as the command starts. So write to another name and rename it at
  the end, as `save` does above.
- A failure inside a node isn't seen. `gunzip | sort` exits as `sort` does, so it succeeds on a
  truncated archive. Give each program a node of its own.
- A command that dies of SIGPIPE because no consumer is left has succeeded, though it may not have
  finished its work. One that exits with an error instead, as a Python script does, has failed.
- Under a stop rule, a failed optional branch that joins the load again stops the load. With
  `continue`, the load sees that input end, so the job may exit with 0 on the part that it got.
- The runner waits for what feeds a failed optional command, even an endless producer. It does so
  even if the job has failed for another reason, unless that failure stops the producer.

These apply to stops and signals:
- Ctrl-\ or a second Ctrl-C skips the commands' cleanup and the report.
- The runner can't hold open a pipe inside a node. In `gunzip | load`, SIGTERM ends `gunzip`, so a
  `load` that survives it may see its input end, and save part of it. Give `load` a node of its own.
- A service manager or an outer graph signals the commands along with the runner. They still get
  their 2 seconds, and no input ends early, but only if they aren't signaled before the runner.
- Those commands may get SIGTERM more than once, so a program that quits at a second SIGTERM loses
  its cleanup. A Python `finally` did in 22 of 24 runs, and in none when the runner alone was
  signaled. So signal the runner alone. If you can't, begin each cleanup with `trap '' TERM`, or
  make it safe to start again.
- If a node's shell traps such a signal and exits, a process that it had put in another session, as
  by `setsid`, is out of the runner's reach, and may see its input end.
- A stop may not reach another user's processes, as under sudo, or those below them, at the same
  moment as the rest.
- If the runner is killed outright, its commands are killed too, but a consumer may see its input
  end first, and save part of it. That includes a graph that runs as a node of another, when the
  outer graph's 2 seconds run out.

## What's proved, and what's only tested

`stet prove` proves these rules for every graph:
- A graph that's accepted has no cycle.
- Each edge passes on its producer's bytes in order, with none skipped or repeated. A running
  command's input is closed only once it has been sent all of them.
- A line merge changes inputs only after a newline, and adds only the newline that a last line
  lacks. A concat merge sends each input in full before the next.
- No buffer holds more than its size, and a producer that hasn't been stopped is held back only
  while one of its buffers is full.
- Bytes go to disk only behind a full buffer, and the temporary files never pass the spill limit. No
  spill is refused while everything spilled so far would fit along with it.
- A failure that the runner acts on stops just the commands that its rule names. Under a stop rule,
  a running command's input is closed only once all of its producers have succeeded.
- The runner chooses the exit code 0 only if every command that isn't optional has succeeded. While
  that's still possible, a consumer's failure never closes a healthy producer's output.
- The runner checks that it hasn't been signaled before it acts on the end of an output or a
  command. It closes no pipe while it stops the whole run.

The proofs cover the reads, writes, closes and stops that the runner asks for, and not the processes
and pipes that carry them out. That a read gives no more than was asked for is checked on every
call. They assume that a temporary file gives back what was written to it, and take its size to be
those bytes. A write that fails partway isn't counted, though it was checked against the limit too,
and ends the run. They don't say that a run ends, or that it can't crash.

Everything else is only tested, by `stet test --scripts`. In particular, only tests show these:
- The runner keeps track of every open pipe and never locks up, so every byte does arrive. Bytes
  spill only in a circle of waits.
- The runner waits for every command, acts at once on each failure and on nothing else, and notices
  when a command has no consumer left. What feeds a failed optional command is read to its end.
- Real processes start and stop as described, and a signal is noticed as soon as it's sent. A run
  that gave up or was interrupted never exits with 0.
- The inputs of a line merge take turns, and an edge is cut if bytes were left unread in its pipe.
- The graph file is read correctly, and the report, the logs and the real exit code are right.

The tests run over three thousand random graphs of simulated commands, with failures, signals and
full disks, and check the rules at every step. Scripts in test/ run the built program with real
commands, on streams of up to 4.4 GB and graphs of up to 400 nodes and 40,000 edges. One fills the
default spill limit of 8G, and is skipped unless the disk has twice that free.
