# Notes

## Rules that must always hold
1. A graph with a cycle is rejected before any command starts.
2. A consumer gets all of its producer's bytes, in order, unless it exits or is stopped first. Then
   the edge is reported as cut.
3. No edge's buffer ever holds more than its bound. That covers memory alone, and the spill limit
   covers the disk.
4. A producer is held back only while the buffer of a consumer that's still running is full.
5. A line merge never puts one input's bytes inside another's line.
6. The runner never locks up, whatever the graph's shape and however slow a branch is.
7. An edge's spill grows only while its producer and its consumer are in a circle of waits. One more
   read, of at most 64K, may follow the write that ends the circle.
8. A run's temporary files together are never larger than its spill limit.
9. A run never gives up for the limit if everything that it has to spill, added together, fits in
   it.
10. When a run gives up for the limit, the runner lets no consumer take part of its input for the
    whole.
11. Under either stop rule, the runner never lets a command see its input end unless every command
    with an edge to it has succeeded.
12. With `stop-downstream`, a command that no failed command feeds, directly or through others, is
    never stopped for a failure, and gets all of its input unless it exits first.
13. Neither a failure nor waiting for a command's exit ever locks the runner up.
14. Once its stop has begun, a command is sent nothing more, holds no producer back, and causes no
    spill. It hasn't succeeded, even if it then exits 0.
15. When an optional side branch fails, its producer's other consumers still get all of their input.
    Under any rule, an optional command's failure stops no command that it doesn't feed, directly or
    through others.
16. An `optional` line never hides the failure of a command that isn't optional.
17. In a job that exits 0, an optional command's failure has cut short nothing that feeds it.
18. A stopped node in which nothing survives SIGTERM never goes on to save part of its input.
19. Once the runner has been sent SIGTERM, it ends no input early, and its commands get their time
    to clean up, even if they're sent it too. The same goes for SIGINT and SIGHUP. README.md gives
    the limits.

## Other rules
- An edge's count is the bytes written to its consumer's pipe. If it's cut, some may have gone unread.
  It's also cut if its consumer read every byte, but exited before the runner saw the output end.
- A bound covers the runner's own buffer. The system's pipe at each end of an edge holds more.
- In a circle of waits, the bytes that don't fit are spilled. That may happen where waiting would
  have been enough, or to a branch that writes without reading. Both count against the limit, and
  may make the run give up.
- Bytes that have been read back from disk may count against the limit until their edge's spill has
  emptied or the edge is cut. So a run can give up with less than the limit still waiting.
- A read that would pass the limit isn't spilled in part, so the report may show less than the
  limit. Of that producer's edges, the first in the file that doesn't fit is named. It needn't be
  the one that has spilled most.
- A line merge adds a newline to a last line that lacks one. That byte isn't counted on any edge.
- Once all of a command's consumers have exited, its output is closed, unless it's to run on for a
  failed optional one. If it then dies of SIGPIPE, or exits with 141, that isn't a failure. Nor is a
  cut edge. Any other SIGPIPE is a failure.
- A producer that runs on is waited for until its output ends, even if that's held by a process that
  it left in the background. Under a stop rule, that wait ends if the producer fails, or if
  `stop-all` stops the job.
- `allow` goes by the shell's exit code. A shell that's killed is never allowed, but one that exits
  with 128 plus the signal that killed its program is, if that code is listed.
- An optional command whose exit couldn't be learned has failed, and is `exit unknown, optional`.
- Under a stop rule, an output that has closed counts as unfinished until its command succeeds. So a
  line merge holds back a last line that lacks its newline, as it does any unfinished line, and an
  edge is cut if its consumer exits meanwhile.
- The runner looks for failures once it has started every command. It takes in all the exits that it
  finds together before it stops anything, so each of those commands keeps its own line.
- To its producers, a command that's stopped for a failure counts as having exited. Its own output
  is neither read nor closed, so it gets no SIGPIPE while it cleans up.
- A failure that comes to light after the runner was interrupted or gave up stops nothing more.
- A consumer that closes its input but keeps running holds its producer back until it exits.
- On SIGINT, SIGTERM or SIGHUP, or when the runner gives up, each running command and all of the
  processes that it started get SIGTERM, and SIGKILL after 2 seconds. The runner closes no input
  first, so that no consumer takes part of its input for the whole. The report is still printed, and
  a signal then ends the runner. A command that a failure had already stopped keeps that line in the
  report, and gets no second SIGTERM.
- A stop always begins with SIGTERM, since commands need to clean up. So a program that survives it,
  behind a pipe inside its own node, may see its input end.
- A stop pauses a node's processes while it sends them SIGTERM, so each gets a SIGCONT too. That
  needs Linux's /proc, and leaves out another user's processes, as under sudo, and all below them.
  The runner waits up to a second for each round of signals to arrive, and relays nothing meanwhile.
- A command that the runner's own signal ends before the runner has stopped it may be reported by
  its exit, as `killed by signal 15`. That stops nothing as a failure would.
- A command has exited once its shell has. What it left in the background runs on. No failure stops
  that, and if it holds the command's input, it sees it end under any rule.
- When the runner is interrupted or gives up, it may find that a shell has just exited, as one that
  traps the same signal does. What that left in its session is stopped after the other commands,
  with 2 seconds of its own.
- If a signal kills a command's shell, whoever sent it, the rest of its processes get SIGTERM one by
  one, and SIGKILL after 2 seconds. The command has exited only once they're gone.
- A command's parent is a helper process, so `$PPID` isn't the runner.
- Commands share the runner's standard error, folder and environment, apart from variables that
  begin with `STET_`. They get none of its other open files. They have no controlling terminal, so
  they can't prompt for a password.
- The output of several nodes with no edge out isn't merged by any rule, so it may be interleaved.
- The runner can't see a wait outside the graph, as on a named pipe, so it can't break a lock-up
  that goes through one.
- A name has only ASCII letters, digits, `_`, `-` and `.`. A second edge between the same two nodes is
  a mistake, and so is a merge rule for a node with no inputs.
