# pipegraph

Runs a graph of commands. It's like a shell pipeline, but one command can feed several others, and
several can feed one. Bytes pass through buffers of a fixed size, so a slow consumer holds its
producer back, and a graph that splits and joins again never locks up.

## Running it

Build it with `stet release -o out/pipegraph`. Then save this as job.graph:

    # Split the numbers two ways, and join them again.
    node numbers: seq 100000
    node sevens: grep '7$'
    node nines: grep '9$'
    node count: wc -l

    edge numbers -> sevens
    edge numbers -> nines buffer 4K
    edge sevens -> count
    edge nines -> count
    merge count lines

`out/pipegraph job.graph` prints 20000, and then this report on standard error:

    node numbers: exit 0
    node sevens: exit 0
    node nines: exit 0
    node count: exit 0
    edge numbers -> sevens: 588895 bytes
    edge numbers -> nines: 588895 bytes
    edge sevens -> count: 58889 bytes
    edge nines -> count: 58889 bytes

An edge is marked `cut` if its consumer exited before reading to the end. With `--progress 5s`, each
edge's throughput and stalls are also logged to standard error, as a line of JSON every five seconds.

The exit code is 0 if every command succeeded, and 1 if one failed. It's 2 for a mistake in the
graph, such as a cycle, and then nothing is started. It's 3 if the runner had to give up, because it
couldn't start a command or use the disk.

## The graph file

| Line | Meaning |
|-|-|
| `node NAME: COMMAND` | A command for /bin/sh. With no edge in, it reads nothing. With no edge out, it writes to the runner's standard output. |
| `edge FROM -> TO` | Copies FROM's output to TO's input. Add `buffer SIZE` to set this edge's bound. |
| `merge NAME lines` | NAME gets whole lines from its inputs, as they arrive. |
| `merge NAME concat` | NAME gets each input in full, in the order of the `edge` lines. |
| `buffer SIZE` | The bound of every other edge, in place of 64K. A size is like 100, 4K or 2M, where K is 1,024 bytes. |

A node with several inputs needs a `merge` line. Lines can be in any order, and `#` begins a comment.

Some graphs can't finish with any fixed buffer, such as a split whose branches meet in a `concat`.
When the commands are waiting for each other in a circle, the bytes that don't fit wait in a
temporary file in $TMPDIR, and the report says how many were `spilled to disk`. A consumer that's
only slow doesn't cause that.

## What's proved, and what's tested

Proved:
- A graph that's accepted has no cycle.
- A buffer never holds more than its bound, and gives back the bytes that it was given, in order.
- The amount that may be read from a producer is zero only when one of its uncut edges has a full
  buffer. Unless the producer has been found stuck in a circle of waits, it fits every such buffer.
- A line merge changes to another input only after a newline, and a concat merge only once the
  earlier inputs have ended. Either offers only an input's oldest bytes, or a missing last newline.

Only tested:
- That runs don't lock up, and that a spill happens only in a circle of waits and keeps its order.
- That bytes arrive complete. That rests on the loop that moves them between the commands and the
  proved parts, and on each edge being connected to the right nodes.
- Reading the graph file, finding the cut edges, the report, the logs and stopping on a signal.

The tests run over a thousand random graphs of simulated commands, and check the bounds, the order,
the merge rules and the backpressure at every step. Scripts in test/ run the built program with
real commands, on streams of up to 4.4 GB and graphs of 150 nodes.
