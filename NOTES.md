# Notes

## Rules that must always hold
1. A graph with a cycle is rejected before any command starts.
2. A consumer gets all of its producer's bytes, in order, unless it exits or is stopped first. Then
   the edge is reported as cut.
3. No edge's buffer in memory ever holds more than its bound.
4. A producer is held back only while the buffer of a consumer that's still running is full.
5. A line merge never puts one input's bytes inside another's line.
6. The runner never locks up, whatever the graph's shape, however slow a branch is, and whichever
   command fails or has yet to exit.
7. An edge's spill grows only while its producer and its consumer are in a circle of waits. One more
   read, of at most 64K, may follow the write that ends the circle.
8. A run's temporary files together are never larger than its spill limit. It never gives up for the
   limit if everything that it has to spill, added together, fits.
9. Whatever causes a stop, the runner ends no input early, and commands get their time to clean up,
   even if they're sent the runner's signal too. So a stopped node in which nothing survives SIGTERM
   never goes on to save part of its input. README.md gives the limits.
10. Once its stop has begun, a command is sent nothing more, holds no producer back, and causes no
    spill. It hasn't succeeded, even if it then exits 0.
11. Under either stop rule, the runner never lets a command see its input end unless every command
    with an edge to it has succeeded.
12. A failure under `stop-downstream`, or an optional command's under any rule, stops no command
    that it doesn't feed, directly or through others. Its producer's other consumers still get all
    of their input, as rule 2 says.
13. An `optional` line never hides the failure of a command that isn't optional.
14. In a job that exits 0, an optional command's failure has cut short nothing that feeds it.

## Other rules

### The graph file
- A name has only ASCII letters, digits, `_`, `-` and `.`. A second edge between the same two nodes
  is a mistake, and so is a merge rule for a node with no inputs.

### Edges and spills
- An edge's count is the bytes written to its consumer's pipe. If it's cut, some may have gone
  unread. It's also cut if its consumer read every byte, but exited before the output counted as
  ended.
- A bound covers the runner's own buffer. The system's pipe at each end of an edge holds more.
- A consumer that closes its input but keeps running holds its producer back until it exits.
- A line merge holds back a last line that lacks its newline, as it does any unfinished line, until
  the output counts as ended. It then adds the newline, which isn't counted on any edge.
- A branch that writes without reading can be in a circle of waits, and spill up to the limit.
- Bytes that have been read back from disk may count against the limit until their edge's space is
  given back. So a run can give up with less than the limit still waiting.
- A read that would pass the limit isn't spilled in part, so the report may show less than the
  limit. Of that producer's edges, the first in the file that doesn't fit is named, in the report's
  last line. It needn't be the one that has spilled most.

### Commands and their exits
- Commands share the runner's standard error, folder and environment, apart from variables that
  begin with `STET_`. They get none of its other open files. They have no controlling terminal, so
  they can't prompt for a password. Their parent is a helper process, so `$PPID` isn't the runner.
- A command has exited once its shell has. What it left in the background runs on. No failure stops
  that, and if it holds the command's input, it sees it end under any rule.
- But if a signal kills the shell, whoever sent it, the rest of its processes get SIGTERM one by
  one, and SIGKILL after 2 seconds. The command has exited only once they're gone.
- Once all of a command's consumers have exited or been stopped for a failure, its output is closed,
  unless it's to run on for a failed optional one. An exit with 141 then counts as a SIGPIPE does.
  Any other SIGPIPE is a failure. A cut edge never is.
- `allow` goes by the shell's exit code. So it can list 128 plus the signal that killed the shell's
  program.
- An optional command whose exit couldn't be learned has failed, and is `exit unknown, optional`.
- A producer that runs on is waited for until its output ends, even if that's held by a process that
  it left in the background. Under a stop rule, the wait for that process ends if the producer
  fails, or if `stop-all` stops the job.

### Stops
- The runner looks for failures once it has started every command. It takes in all the exits that it
  finds together before it stops anything, so each of those commands keeps its own line.
- A stop pauses a node's processes while it sends them SIGTERM, so each gets a SIGCONT too. The
  runner waits up to a second for each round of signals to arrive, and relays nothing meanwhile. The
  node's output is neither read nor closed, so it gets no SIGPIPE while it cleans up.
- Once the runner is interrupted or gives up:
  - A failure stops nothing more. A command that one had already stopped keeps that line in the
    report, and isn't stopped again.
  - A command that the runner's own signal ended first may be reported by its exit, as
    `killed by signal 15`.
  - If a shell has just exited, as one that traps the same signal does, what it left in its session
    is stopped after the other commands, with 2 seconds of its own.
