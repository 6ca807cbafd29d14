# pipegraph

Runs a graph of commands. It's like a shell pipeline, but one command can feed several others, and
several can feed one. Bytes pass through buffers of a fixed size, so a slow consumer holds its
producer back. Where that would lock up a graph that splits and joins again, the extra bytes wait on
disk, up to a limit.

## Running it

Build it with `stet release -o out/pipegraph`. Then save this as job.graph:

    # Split the numbers two ways, and join them again.
    node numbers: seq 100000
    node sevens: grep '7$'
    node nines: grep '9$'
    node count: wc -l

    edge numbers -> sevens
    edge numbers -> nines buffer 4K
    edge sevens -> count
    edge nines -> count
    merge count lines

`out/pipegraph job.graph` prints 20000, and then this report on standard error:

    node numbers: exit 0
    node sevens: exit 0
    node nines: exit 0
    node count: exit 0
    edge numbers -> sevens: 588895 bytes
    edge numbers -> nines: 588895 bytes
    edge sevens -> count: 58889 bytes
    edge nines -> count: 58889 bytes

An edge is marked `cut` if its consumer exited before reading to the end. With `--progress 5s`, each
edge's throughput and stalls are also logged to standard error, as a line of JSON every five seconds.

The exit code is 0 if every command succeeded, and 1 if one failed. It's 2 for a mistake in the
graph, such as a cycle, and then nothing is started. It's 3 if the runner had to give up, because it
couldn't start a command or use the disk, or would have passed the spill limit.

When the runner gives up or is interrupted, each command gets SIGTERM, and SIGKILL after 2 seconds.
No input is closed first, so that no consumer takes part of its input for the whole. **But the
runner can't hold open a pipe inside a node.** In `gunzip | load`, SIGTERM ends `gunzip`, so a
`load` that survives it may see its input end, and save part of it. To avoid that, give `load` a
node of its own.

## The graph file

| Line | Meaning |
|-|-|
| `node NAME: COMMAND` | A command for /bin/sh. With no edge in, it reads nothing. With no edge out, it writes to the runner's standard output. |
| `edge FROM -> TO` | Copies FROM's output to TO's input. Add `buffer SIZE` to set this edge's bound. |
| `merge NAME lines` | NAME gets whole lines from its inputs, as they arrive. |
| `merge NAME concat` | NAME gets each input in full, in the order of the `edge` lines. |
| `buffer SIZE` | The bound of every other edge, in place of 64K. A size is like 100, 4K or 2M, where K is 1,024 bytes. |
| `spill SIZE` | The most that the run's temporary files may hold together, in place of 8G. `spill 0` forbids spilling. |

A node with several inputs needs a `merge` line. Lines can be in any order, and `#` begins a comment.

Some graphs can't finish with any fixed buffer, such as a split whose branches meet in a `concat`.
When the commands are waiting for each other in a circle, the bytes that don't fit wait in a
temporary file in $TMPDIR, and the report says how many were `spilled to disk`. A consumer that the
runner is waiting to write to is only slow, and isn't counted as waiting. But the runner can't see
inside a command, so one that has been sent all there is so far counts as waiting, even if it's
busy.

A run's temporary files together are limited to 8G. To raise that, add a line such as `spill 50G`.
An edge's space is given back once its spill has emptied or it's cut, so a long run may spill more
than the limit in all. If a spill would pass the limit, the runner gives up, and its report ends
with a line like this:

    pipegraph: edge noisy -> first needs more than the spill limit of 8589934592 bytes

## What's proved, and what's tested

Proved:
- A graph that's accepted has no cycle.
- Each edge is given its own producer, consumer and bound, and a merge's inputs are in the order of
  the edges.
- A buffer never holds more than its bound. That doesn't count the bytes on disk.
- What's read from a producer goes to each of its edges that hasn't been cut, and to no other. Each
  edge passes its bytes on in order, with none skipped or repeated. All that's ever added is the
  newline that a last line lacks in a line merge.
- Until a run is stopped, a running command's input is closed only once its producers have ended and
  all their bytes have been written to it. An output is closed only at its end, or once no consumer
  is left.
- Until a run is stopped, an edge is cut only once its consumer has exited. One that's left uncut
  after that exit was written in full.
- A line merge changes to another input only after a newline, and a concat merge only once the
  earlier inputs have been sent in full.
- A merge has bytes ready for its command whenever its rule allows. It never waits for an edge that
  has ended or is full.
- The runner stops watching a producer's open output only while one of its uncut edges is full, and
  a consumer's open input only while there's nothing ready for it.
- Bytes go to disk only on an edge that's already full, and only once the runner has judged its
  producer to be stuck. It never judges so while the consumer of one of that producer's full edges
  has bytes ready for it.
- The temporary files together never hold more than the spill limit. An edge whose spill is empty
  counts for nothing.
- A read is refused for the limit just when it would take the files past it. That never happens if
  it would fit along with everything that the run has spilled so far.
- Stopping a run asks for no pipe to be closed.

Where those proofs stop:
- Once an edge has spilled, they assume that the temporary file gives back what was written to it.
- A file's size is taken to be the bytes that were written to it, until the runner drops it. A write
  that fails partway isn't counted, though it was checked against the limit too, and ends the run.
- They cover each read, write and close that the runner asks for, and not the processes and pipes
  that carry those out. That a read gives no more than was asked for is checked at run time.
- They don't say that a run ends, or that it can't panic.

Only tested:
- That runs don't lock up, so that every byte does arrive in the end. That includes noticing each
  circle of waits, keeping the list of open pipes, and using each one that's ready.
- That a producer is judged to be stuck only in a circle of waits.
- That the inputs of a line merge take turns.
- That an edge is cut if its consumer left some of its bytes unread in the pipe.
- Starting, watching and stopping real processes, and stopping on a signal, a failure or the spill
  limit. That includes naming the edge that needed the room.
- Reading the graph file, accepting every graph that has no cycle, the report, the exit code and the
  logs.

The tests run over two thousand random graphs of simulated commands. Some of those commands write
before they read, close their input or output and keep running, or fail partway. At every step the
tests check the order, the merge rules, the backpressure, when pipes close, and that an edge only
grows past its bound in a circle of waits. Other runs log their progress, are interrupted, or
have a start or the disk fail. Those with a small spill limit have to give up just where a disk of
that size would fill. Scripts in test/ run the built program with real commands, on streams of up to
4.4 GB and graphs of up to 400 nodes and 40,000 edges. One fills the default limit of 8G, and is
skipped unless the disk has twice that free.
