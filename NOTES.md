# Notes

## Open questions
- **What should happen when no buffer of a fixed size can be enough?** Say that a split feeds two
  branches, and their merge needs all of one before the other, or is in the middle of a line that's
  longer than the buffers. Then the other branch's bytes have to wait somewhere, or the run locks
  up. SPEC.md forbids both a lock-up and a buffer over its bound. So while the commands wait for
  each other in a circle, the bytes that don't fit wait in a temporary file, and the report says how
  many did. If the bound was meant to cover the disk too, such a run would have to fail instead.
- **Is a spill acceptable where waiting would have been enough?** The runner can't tell a command
  that's busy from one that's blocked on a read, so it counts as waiting once it has been sent all
  there is so far. If a merge is waiting for such a command, and the other branch holds their split
  by writing without reading, that branch spills, even if the command would have finished by itself.
  Nothing limits that file's size.
- **Should the spill have a limit, or go to a consumer that isn't reading?** Take a split into `wc
  -l` and `yes`, which meet in a `concat`. Since `yes` never reads, it holds the split, so the count
  never comes, and the output of `yes` spills until the disk is full. A branch such as `cat history
  -` spills all of its history in the same way. Spilling the split's own bytes would end the circle
  sooner, but the runner can't tell such a branch from a slow one, behind which SPEC.md holds the
  producer back. A limit would at least make the run fail before the disk fills.
- **Should a stop skip SIGTERM?** The runner can't hold open a pipe inside a command. In
  `gunzip | load`, SIGTERM ends `gunzip`, so a `load` that survives it sees its input end, and has 2
  seconds to save part of it. SIGKILL at once would prevent that, but no command could clean up.
- **What should a line merge do with a last line that has no newline?** It adds one, since otherwise
  the next input's line would be joined to it. That byte isn't counted on any edge.

## Rules that must always hold
1. A graph with a cycle is rejected before any command starts.
2. A consumer gets all of its producer's bytes, in order, unless it exits first. Then the edge is
   reported as cut.
3. No edge's buffer ever holds more than its bound.
4. A producer is held back only while the buffer of a consumer that's still running is full.
5. A line merge never puts one input's bytes inside another's line.
6. The runner never locks up, whatever the graph's shape and however slow a branch is.
7. An edge's spill grows only while its producer and its consumer are in a circle of waits. One more
   read, of at most 64K, may follow the write that ends the circle.

## Other rules
- An edge's count is the bytes written to its consumer's pipe. If it's cut, some may have gone unread.
  It's also cut if its consumer read every byte, but exited before the runner saw the output end.
- A bound covers the runner's own buffer. The system's pipe at each end of an edge holds more.
- Once all of a command's consumers have exited, its output is closed. If it then dies of SIGPIPE, or
  exits with 141, that isn't a failure. Nor is a cut edge. A SIGPIPE that comes sooner, or after the
  command has ended its own output, is a failure.
- A command that fails doesn't stop the others. Its consumers see their input end, as in a shell.
- A consumer that closes its input but keeps running holds its producer back until it exits.
- On SIGINT, SIGTERM or SIGHUP, or when the runner gives up, each running command and all of the
  processes that it started get SIGTERM, and SIGKILL after 2 seconds. The runner closes no input
  first, so that no consumer takes part of its input for the whole. The report is still printed, and
  a signal then ends the runner.
- If the runner dies in any other way, as by SIGKILL, its commands are killed too, but a consumer
  may see its input end first.
- A command has exited once its shell has. What it left in the background runs on, unless a signal
  killed the shell. A command's parent is a helper process, so `$PPID` isn't the runner.
- Commands share the runner's standard error, folder and environment, apart from variables that
  begin with `STET_`. They get none of its other open files. They have no controlling terminal, so
  they can't prompt for a password.
- The output of several nodes with no edge out isn't merged by any rule, so it may be interleaved.
- The runner can't see a wait outside the graph, as on a named pipe, so it can't break a lock-up
  that goes through one.
- A name has only ASCII letters, digits, `_`, `-` and `.`. A second edge between the same two nodes is
  a mistake, and so is a merge rule for a node with no inputs.
