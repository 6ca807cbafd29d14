# Reviews

## 2027-01-07, at 6764a47

I ran the built program on 3,000 random graphs of real commands, with every rule, optional commands
and buffers from 37 bytes, and compared each consumer's bytes, the report and the exit code. I also
tried 1,000 commands in a chain and in a diamond, stopping 1,500, a line of 500 MB, buffers of 1G,
running out of open files, odd graph lines, links and a missing folder for $TMPDIR, `nohup`, and
commands that trap signals. All of that was right. The bugs came from filters that aren't written in
C, and from running one graph inside another.

### Bugs, worst first

**1. An interrupted runner can close a consumer's input, and part of it is saved as the whole.**

    # outer.graph
    on-failure stop-all
    node job: pipegraph inner.graph
    node bad: sleep 0.3; exit 4

    # inner.graph
    node rows: seq 1000; sleep 30; seq 1000
    node load: trap '' TERM; wc -l > saved
    edge rows -> load

Run `pipegraph outer.graph`. `saved` should stay empty. The inner runner gets SIGTERM, README.md says
that then "no input is closed first", and `load` has a node of its own, as it advises.

In 12 of 30 runs, `saved` held 1000. In 12 more runs that I timed, 3 saved it at once, and the inner
report had `node load: stopped by the runner`, `edge rows -> load: 3893 bytes` with no `cut`, and
`the run was interrupted`. One more saved it after 2 seconds, with no inner report. With
`on-failure stop-all` in inner.graph too, 9 of 30 runs saved it, and the two that I timed were of
that later kind (see question 3). Sending SIGTERM to an outer graph that has only `job` does the
same. Sending it to inner.graph's runner by itself was right in all 30 runs.

**2. A failed optional command stops the whole load, if a Python filter feeds it.**

    on-failure stop-all
    optional tap
    node rows: seq 3000000
    node pick: python3 -c 'import sys; sys.stdout.writelines(l for l in sys.stdin if "7" in l)'
    node tap: exit 7
    node load: wc -l
    edge rows -> pick
    edge pick -> tap
    edge rows -> load

It should print 3000000, as it does with `grep 7` for `pick`, or with a `tap` that works. The ticket
says that when an optional side branch fails, its producer's other consumers get all of their input.
NOTES.md's rule 15 agrees, and README.md says that losing an optional consumer "isn't a failure".

It printed nothing and exited 1, with a BrokenPipeError, `node pick: exit 1` and
`node load: stopped because pick failed`. README.md's own example, with its `count` in Python, also
exits 1 when the dashboard is down, so the scheduler would load it all again. Adding `optional pick`
avoids this, but README.md doesn't say so, and it excuses the filter's own failures too.

**3. Commands in an inner graph don't get their 2 seconds to clean up.** Use bug 1's outer.graph, and:

    # inner.graph
    node work: sh clean.sh

    # clean.sh
    trap 'sleep 0.5; rm -f lock; exit 1' TERM
    touch lock; sleep 30 & wait

`lock` should be gone afterward. NOTES.md says that each command "and all of the processes that it
started get SIGTERM, and SIGKILL after 2 seconds". It was left behind in 20 of 30 runs. With no outer
graph, it was left in 23 of 30 when SIGTERM went to the runner and all of its descendants, as a
service manager sends it, and in none when it went to the runner alone.

### Known gaps, for the owner to decide

README.md or NOTES.md names each of these. I tried them, and each can hurt.

1. **Should a job exit 0 when an optional command's failure has killed the load?** This is NOTES.md's
   second open question, and it's the worst loss that I saw. Take `rows -> load -> tap`, where `tap`
   is optional and exits 7, and `load` is `tee rows.new | wc -l && mv rows.new saved`. `load` dies as
   it prints its row count, nothing is saved, and the job exits 0 even under `stop-all`. A
   `tee archive` that feeds only `tap` leaves an empty archive, also with exit 0.
2. **Should an optional branch that joins the load again stop it?** This is the first open question.
   With `rows -> tap -> load` and `rows -> load` under `stop-all`, a failed optional `tap` stops
   `load`, and the job exits 1. The ticket says that the job carries on under all three rules.
3. **Is it acceptable that a killed runner lets part of an input be saved?** After SIGKILL, bug 1's
   `load` saved 1000 in 1 of 20 runs. An outer graph sends that signal after its 2 seconds.
4. **Should a stop rule cover what happens inside a node?** Under `stop-all`:
   - `cat | (trap '' TERM; wc -l > saved)` saved part of its input when its producer failed.
   - `exec 3<&0; wc -l <&3 > saved & sleep 0.3` saved 1,000 of 2,000 rows, and the job exited 0.
   - `gunzip | cat` passed on part of a truncated archive, and the job exited 0.
5. **Should several last commands share standard output by lines?** Two that each printed 300,000
   short lines gave 603 broken ones, with no warning.
6. **Should a lock-up through a named pipe be reported?** A split into `cat > fifo` and `cat fifo -`
   waited silently until I interrupted it.

## 2027-01-07, at 53283e2

I looked where the review above didn't. Its bugs and gaps still stand, since no code has changed.

I ran 1,000 random graphs with buffers from 1 byte, binary data, lines longer than a buffer and
`--progress`, and compared each consumer's bytes with the report and the logs. I also tried 1,000
inputs of 10 MB into one merge, the runner's memory and idle time, Ctrl-C and a hangup on a real
terminal, running under `timeout`, a stop while other edges are busy, closed, full and slow standard
streams, `ulimit -f`, and a graph read through a pipe or a link. All of that was right. The bugs came
from repeating a stop on a busy machine, and from the end of a command's line.

### Bugs, worst first

**1. A stopped node that uses `timeout` can save part of its input as the whole.**

    # job.graph
    on-failure stop-downstream
    node rows: seq 1000; sleep 0.1; exit 4
    node load: timeout 60 cat | wc -l > totals
    edge rows -> load

It takes a busy machine, so run it eight at a time (this one has four cores):

    seq 1000 | xargs -P 8 -I N sh -c 'mkdir runN; cd runN; pipegraph ../job.graph 2> report'
    cat run*/totals

Every `totals` should be empty, since `rows` failed. README.md says that a stop closes no input
first. Its warning about a pipe inside a node is for a program that survives SIGTERM, and `wc` doesn't.

In 41 of 1,000 runs, `totals` held 1000. Each run still exited 1, with
`node load: stopped because rows failed`. With other commands for `load`, in 1,000 runs each:
- `timeout 60 cat > part; echo loaded > totals` has no pipe, and wrote `loaded` 58 times.
- `timeout 60 grep 1 | wc -l > totals.new && mv totals.new totals` saves as README.md advises, and
  twice replaced good totals with 0.
- `timeout 60 cat | gzip > out.gz` left a valid archive 41 times.

Without `timeout`, job.graph and the first two of those never went wrong in 1,000 runs each. Nor did
job.graph with `timeout --foreground`, or in 200 runs one at a time on an idle machine.

**2. A command that ends in an escaped space is changed, and gives a wrong answer without warning.**
The second line here ends with a backslash and then one space, a common way to give `cut` a space:

    node rows: echo "ann 42"
    node ages: cut -f2 -d\ 
    edge rows -> ages

It should print `42`, as the same text does in /bin/sh. README.md says that COMMAND is "a command for
/bin/sh". It printed `ann 42` and exited 0, every time. Likewise `tr , \ ` turns `a,b` into `a\b`.

### Known gaps, for the owner to decide

1. **Should one long line make a line merge spill the whole rest of a stream?** README.md's rule for
   a circle of waits allows it, but its only example is a `concat`.

       spill 20M
       node log: python3 -c 'print("ERROR" + "x" * 100000)'; seq 10000000
       node errors: grep ERROR
       node all: wc -l
       edge log -> errors
       edge errors -> all
       edge log -> all
       merge all lines

   `grep` keeps the end of that line until it has more to print, so the rest of the log goes to disk,
   and the run gives up with exit 3. With `buffer 1M` it finishes and spills nothing. The message
   points only to the spill limit.
2. **Should Ctrl-\ and a second Ctrl-C skip the cleanup and the report?** NOTES.md says so of a runner
   that "dies in any other way", but not of a second SIGINT, here 0.3 seconds after the first. Each
   left a command's lock file behind in 30 of 30 runs. No partial input was saved.
