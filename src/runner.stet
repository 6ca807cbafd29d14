// Starts a plan's commands, and moves bytes between them until they've all exited.
import io
import tasks
import ./commands { Commands, Pipe }
import ./deadlock
import ./drains
import ./fate { Fate }
import ./plan { FailureRule, Plan }
import ./progress { Interval, Progress }
import ./relay { OverLimit, Relay }
import ./spill { Spill }
import ./stops
import ./verdict

// Why a run was given up.
pub type GiveUp =
  | interrupted
  | cannot_start(name: Text, reason: Text)
  | cannot_spill(io.Error)
  | over_spill_limit(edge: Text, limit: Size)

pub type Run {
  pub readonly relay: Relay,
  pub readonly fates: List<Fate>,  // One for each node.
  on_failure: FailureRule,
  progress: Progress?,
  open_pipes: List<Pipe> = [],
  chunk: List<u8> = [],  // The latest read. It's kept to reuse its memory.
}
  // Under a stop rule, a command's output may only end once it has succeeded.
  claim @fates.size == @relay.may_end.size
  claim every node, may_end in @relay.may_end {
    not may_end or @on_failure is :carry_on or @has_succeeded(node)
  }
  // The runner has no more to do with the input of a command that has exited or is stopped.
  claim every pipe in @open_pipes {
    if pipe is :input(node) {
      @fates.get(node) != :not_started
        and @relay.merges.get(node) is some(merge)
        and not merge.is_closed
    }
  }
  claim every method { @on_failure == old @on_failure }
  // A verdict never changes, so a stopped command doesn't succeed by exiting 0.
  claim every method {
    every node, earlier in old @fates { @fates.get(node) is some(now) and now.upholds(earlier) }
  }

pub spec fn Run.has_succeeded(self, node: Int) -> Bool {
  @fates.get(node) is some(:exited(_, judged)) and judged.is_success()
}

spec fn Run.is_stopped_by(self, node: Int, failed: Int) -> Bool {
  @fates.get(node) is some(:stopped_by(cause, _))
    and cause == failed
    and @relay.merges.get(node) is some(merge)
    and merge.is_closed
}

pub fn Run.new(plan: Plan, log_every: Interval? = none) -> Run {
  claim result.on_failure == plan.on_failure

  var run = Run {
    relay: Relay.new(plan),
    fates: List.filled(plan.nodes.size, Fate.not_started),
    on_failure: plan.on_failure,
    progress: log_every.map(interval => Progress.new(plan, interval)),
  }

  run.chunk.reserve(relay.max_read)
  run
}

// Whether or not this fails, no command is running when it returns.
pub fn Run.execute(edit self, plan: Plan) {
  // Bytes only move, and pipes only close, in the functions that have claims about that.
  claim never uses Commands.read except [Run.read_from]
  claim never uses Relay.push_output except [Run.read_from]
  claim never uses Relay.end_output except [Run.read_from]
  claim never uses Commands.write except [Run.write_offer]
  claim never uses Relay.mark_sent except [Run.write_offer]
  claim never uses Relay.drop_consumer except [
    Run.collect_endings,
    Run.stop_whole_run,
    Run.mark_stopped_by,
  ]
  claim never uses Commands.close except [Run.read_from, Run.close_finished_pipes]
  claim never uses Commands.release_exited except [Run.step]
  claim never uses Run.read_from except [Run.step]
  claim never uses Relay.mark_succeeded except [Run.collect_endings]
  claim never uses Commands.stop except [Run.stop_whole_run, Run.close_and_stop]
  claim never uses Run.mark_stopped_by except [Run.close_and_stop]
  claim never uses Commands.stop_leftovers except [Run.stop_whole_run]

  @run_to_end(plan) catch reason {
    tasks.uncanceled(forever, () => @stop_whole_run(plan))
    fail reason
  }
}

fn Run.run_to_end(edit self, plan: Plan) {
  for position, node in plan.nodes { @start(position, node) }
  while not @is_over() {
    if tasks.is_canceled() { fail GiveUp.interrupted }
    @step(plan) catch cause {
      if tasks.is_canceled() { fail GiveUp.interrupted }
      match cause {
        GiveUp(reason) => fail reason
        io.Error(error) => fail GiveUp.cannot_spill(error)
        OverLimit(over) =>
          fail GiveUp.over_spill_limit(plan.edge_name(plan.edges[over.edge]), plan.spill_limit)
      }
    }
  }
}

// An output that's drained may outlast its command, if a process in the background writes to it.
fn Run.is_over(self) -> Bool { @open_pipes.is_empty() and not @awaits_exit() }

fn Run.awaits_exit(self) -> Bool { @fates.any(fate => fate.is_awaited()) }

// Stops every command of a run that's been given up, and waits for them. This closes no pipes,
// since a consumer would take that for the true end of its input, and might save or send a partial
// result.
fn Run.stop_whole_run(edit self, plan: Plan) {
  claim never uses Commands.close

  var running = List<Size>()
  for node in 0..@fates.size {
    if @fates[node].is_running() { running.push(node) }
    if @fates[node] is :not_started { @relay.drop_consumer(node, 0) }
  }

  stop_commands(running)
  while @awaits_exit() {
    _ = Commands.wait([])
    _ = @collect_endings(plan)
  }

  while Commands.stop_leftovers() is :malformed {}
}

// A cancel would cut short the waits that keep the steps of a stop in order.
fn stop_commands(nodes: [Size]) {
  tasks.uncanceled(forever, () => {
    while Commands.stop(nodes) is :malformed {}
  })
}

fn Run.start(edit self, position: Size, node: plan.Node) {
  require @fates[position] is :not_started and not @relay.merges[position].is_closed

  if tasks.is_canceled() { fail GiveUp.interrupted }
  has_input = not @relay.merges[position].inputs.is_empty()
  has_output = not @relay.outputs[position].is_empty()

  // A start that's canceled halfway may still have run its command, which the report would deny.
  answer =
    tasks.uncanceled(forever, () => Commands.start(position, node.command, has_input, has_output))
  match answer {
    :started => {}
    :failed(reason) => fail GiveUp.cannot_start(node.name, reason)
    :timed_out | :canceled | :malformed => fail GiveUp.cannot_start(node.name, "no answer came")
  }

  @fates[position] = :running
  if has_input { @open_pipes.push(:input(position)) }
  if has_output { @open_pipes.push(:output(position)) }
}

spec fn is_quiet_since_endings() -> Bool {
  after Commands.next_ending returned some(_) { Commands.check_signals returned :quiet }
}

fn Run.step(edit self, plan: Plan) {
  // A producer counts as stuck only if it was found to be when this step began.
  claim before Run.read_from(_, node, may_spill) {
    not may_spill or deadlock.stuck_producers(old @relay).get(node) == true
  }

  // Nothing is closed or stopped for an exit, unless no signal had been sent once it was seen.
  claim before Run.close_finished_pipes(_, _) { is_quiet_since_endings() }
  claim before Run.close_and_stop(_, _, _) { is_quiet_since_endings() }
  claim before Commands.release_exited() { is_quiet_since_endings() }

  // The only files that it writes are the relay's spills, which the limit covers.
  claim never uses files except [Spill.push, Spill.pop, files.read]
  claim never uses Spill.push except [Relay.push_output]

  is_stuck = deadlock.stuck_producers(@relay)
  for pipe in @wait(plan, is_stuck) {
    match pipe {
      :output(node) => @read_from(node, is_stuck[node])
      :input(node) => @write_to(node)
    }
  }

  // Every ending is taken in first, since a command that has already succeeded isn't stopped.
  exited = @collect_endings(plan)
  if not exited.is_empty() {
    check_for_interruption()
    Commands.release_exited()
  }

  @close_and_stop(plan, failures: exited.filter(node => @fates[node].has_failed()))
  is_over = @is_over()
  if edit @progress is some(progress) and (progress.time_left() <= 0s or is_over) {
    progress.log(@relay)
  }
}

// This comes between seeing an output or a command end and acting on it. If the runner's signal
// went to that command too, the end may be early.
fn check_for_interruption() {
  claim if succeeds { last Commands.check_signals returned :quiet }

  loop {
    match Commands.check_signals() {
      :quiet => return
      :signaled | :timed_out | :canceled => fail GiveUp.interrupted
      :malformed => {}
    }
  }
}

// Returns the pipes that are worth trying.
fn Run.wait(edit self, plan: Plan, is_stuck: [Bool]) -> List<Pipe> {
  // An open pipe is only left out behind a full buffer, or if there's nothing to write to it.
  claim before Commands.wait(pipes) {
    every pipe in old @open_pipes {
      pipes.has(pipe) or match pipe {
        :output(node) => (old @relay).read_limit(node) == 0
        :input(node) => (old @relay).merges[node].offer() is none
      }
    }
  }

  wanted = @open_pipes.filter(pipe => @can_use(pipe, is_stuck))
  edit progress = @progress else return wait_for(wanted)

  began = Clock.monotonic()
  ready = tasks.limit_waits(progress.time_left(), () => wait_for(wanted))
  progress.add_stalls(plan, @relay, is_stuck, since: began)

  // A wait that ran out of time may not have looked at any pipe, and the next might not either.
  if progress.time_left() <= 0s { wanted } else { ready }
}

fn wait_for(pipes: [Pipe]) -> List<Pipe> {
  if Commands.wait(pipes) is :ready(ready) { ready } else { [] }
}

// A producer is held back just by not being read, since it then blocks once its own pipe is full.
fn Run.can_use(self, pipe: Pipe, is_stuck: [Bool]) -> Bool {
  match pipe {
    :output(node) => @relay.read_limit(node, is_stuck[node]) > 0
    :input(node) => @relay.merges[node].offer() is not none
  }
}

fn Run.read_from(edit self, node: Size, is_stuck: Bool) {
  claim before Commands.read(from, into, max_bytes) {
    from == node and into.is_empty() and max_bytes == (old @relay).read_limit(node, is_stuck)
  }

  // Each open edge from the node gets just what was read, or else learns that there's no more.
  claim if succeeds { Commands.read.calls.size == 1 }
  claim if succeeds {
    every Commands.read(_, into, _) returned outcome {
      match outcome {
        :ok => @relay.has_gained(old @relay, node, into)
        :ended => @relay.has_ended(old @relay, node, :open)
      }
    }
  }

  // Nothing goes to disk, unless the producer is stuck and that edge was already full.
  claim if succeeds {
    every place in @relay.outputs[node] {
      was = (old @relay).at(place)
      not was.spill.is_intact
        or @relay.at(place).spill.size == was.spill.size
        or (is_stuck and was.buffer.size == was.buffer.bound)
    }
  }

  claim before Commands.close(pipe) { pipe == :output(node) and Commands.read returned :ended }

  // An output's end only counts if no signal had been sent once it was seen.
  claim before Relay.end_output(_, _) {
    after Commands.read returned _ { Commands.check_signals returned :quiet }
  }

  @chunk.clear()
  match Commands.read(node, edit @chunk, @relay.read_limit(node, is_stuck)) {
    :ok => @relay.push_output(node, @chunk)
    :ended => {
      check_for_interruption()
      @relay.end_output(node)

      // If this waited for `close_finished_pipes`, the node would count as cut off.
      Commands.close(:output(node))
      @open_pipes.retain(pipe => pipe != :output(node))
    }
  }
}

// Makes up to one write for each input, so that a wide merge doesn't take a round for each.
fn Run.write_to(edit self, node: Size) {
  for _ in 0..@relay.merges[node].inputs.size {
    if not @write_offer(node) { return }
  }
}

// Returns false if nothing was written.
fn Run.write_offer(edit self, node: Size) -> Bool {
  // The node is given what its merge offers, and just the bytes that it took count as sent.
  claim before Commands.write(to, bytes) {
    to == node and (old @relay).merges[node].offer() is some(offer) and bytes == offer.bytes
  }

  claim if (old @relay).merges[node].offer() is some(offer) {
    Commands.write.calls.size == 1
      and every Commands.write returned count {
        if count == 0 {
          identical(@relay, old @relay)
        } else {
          @relay.merges[node].has_sent((old @relay).merges[node], offer.input, count)
            and @relay.keeps_others(old @relay, node)
        }
      }
  } else {
    identical(@relay, old @relay)
  }

  offer = @relay.merges[node].offer() else return false
  count = Commands.write(node, offer.bytes)
  if count == 0 { return false }
  @relay.mark_sent(node, count)
  true
}

// Returns the nodes that have just exited.
fn Run.collect_endings(edit self, plan: Plan) -> List<Size> {
  claim if Commands.next_ending returned some(_) { not result.is_empty() }

  // A merge is closed just when its command has exited.
  claim every Commands.next_ending returned answer {
    if answer is some(ending) {
      @relay.merges.get(ending.node) is some(merge) and merge.is_closed
    }
  }

  claim before Relay.drop_consumer(_, node, unread) {
    last Commands.next_ending returned some(ending)
      and ending.node == node
      and ending.unread == unread
  }

  // A new verdict comes from that command's own exit and its own `allow` line.
  claim every node, earlier in old @fates {
    @fates.get(node) == earlier
      or earlier is :stopped_by(_, _)
      or any Commands.next_ending returned some(ending) {
        ending.node == node
          and plan.nodes.get(node) is some(planned)
          and @fates.get(node) is some(:exited(exit, judged))
          and exit == ending.exit
          and judged == verdict.judge(exit, planned.allowed_codes, earlier is :cut_off)
      }
  }

  var exited = List<Size>()
  while Commands.next_ending() is some(ending) {
    node = ending.node
    @fates[node] = @fates[node].after_exit(ending.exit, plan.nodes[node].allowed_codes)
    @relay.drop_consumer(node, ending.unread)
    @open_pipes.retain(pipe => pipe != :input(node))
    if @fates[node].has_succeeded() { @relay.mark_succeeded(node) }
    exited.push(node)
  }

  exited
}

// Ends a step, by closing the finished pipes and making the stops that these failures call for.
fn Run.close_and_stop(edit self, plan: Plan, failures: [Size]) {
  // Just the commands that the rule chose are stopped.
  claim before Commands.stop(nodes) {
    every node in nodes { is_chosen_to_stop(node) }
  }

  claim before Commands.stop(nodes) { has_all_chosen(nodes) }
  claim after stops.caused_by returned chosen { chosen.is_empty() or Commands.stop called }
  claim never uses Commands.close except [Run.close_finished_pipes]

  var stopped = List<Size>()
  for failed in failures {
    invariant has_all_chosen(stopped)
    invariant every node, earlier in old @fates {
      @fates.get(node) is some(now) and now.upholds(earlier)
    }

    stopped.append(@mark_stopped_by(plan, failed))
  }

  @close_finished_pipes(plan)
  if stopped.is_empty() { return }

  // Signaling takes time, and nothing is relayed meanwhile. So it's done last, in one round.
  began = Clock.monotonic()
  stop_commands(stopped)
  if edit @progress is some(progress) {
    progress.add_stalls(plan, @relay, deadlock.stuck_producers(@relay), since: began)
  }
}

spec fn is_chosen_to_stop(node: Size) -> Bool {
  any stops.caused_by returned chosen { chosen.has(node) }
}

spec fn has_all_chosen(nodes: [Size]) -> Bool {
  every stops.caused_by returned chosen {
    every node in chosen { nodes.has(node) }
  }
}

// Marks the commands that the plan's rule says to stop, now that this one has failed, and returns
// them.
fn Run.mark_stopped_by(edit self, plan: Plan, failed: Size) -> List<Size> {
  // Just those are marked, and none of them is left with an edge in that could take more bytes.
  claim stops.caused_by.calls.size == 1 and every stops.caused_by returned nodes { nodes == result }
  claim every node in result { @is_stopped_by(node, failed) }
  claim before Relay.drop_consumer(_, node, _) {
    last stops.caused_by returned nodes and nodes.has(node)
  }

  claim before stops.caused_by(cause, rule, graph, is_running) {
    cause == failed
      and identical(graph, old @relay)
      and rule == stops.rule_for(old @on_failure, plan.nodes[failed].is_optional)
      and is_running == (old @fates).map(fate => fate is :running | :cut_off)
  }

  // An optional command takes nothing down with it that it doesn't feed.
  claim if plan.nodes[failed].is_optional {
    every stops.caused_by returned nodes { stops.are_fed_by(failed, old @relay, nodes) }
  }

  is_running = @fates.map(fate => fate.is_running())
  rule = stops.rule_for(@on_failure, plan.nodes[failed].is_optional)
  stopped = stops.caused_by(failed, rule, @relay, is_running)
  for node in stopped {
    @fates[node] = :stopped_by(failed, none)

    // Its edges in are cut now. What it leaves unread is only known once it has really exited.
    @relay.drop_consumer(node, 0)

    // Its pipes are left alone. If they were closed, it would take its input for complete, or get a
    // SIGPIPE while it cleans up.
    @open_pipes.retain(pipe => pipe != :input(node) and pipe != :output(node))
  }

  stopped
}

// Closing an input tells its command that there's no more. An output that nobody wants is closed
// unless it's drained, and its command then gets a SIGPIPE at its next write, as in a shell.
fn Run.close_finished_pipes(edit self, plan: Plan) {
  // No command sees its input end early, or loses its output while a consumer wants it.
  claim before Commands.close(pipe) {
    match pipe {
      :output(node) => not (old @relay).wants_output(node)
      :input(node) => (old @relay).merges[node].is_done()
    }
  }

  // While the job can still exit 0, a consumer's failure costs no healthy producer its output.
  claim before Commands.close(pipe) {
    if pipe is :output(node) {
      drains.is_harmless_to_close(node, plan, old @relay, old @fates)
    }
  }

  // Under a stop rule, an input only ends once every command with an edge to it has succeeded.
  claim before Commands.close(pipe) {
    if pipe is :input(node) and old @on_failure is not :carry_on {
      every producer in (old @relay).producers[node] { (old self).has_succeeded(producer) }
    }
  }

  finished = @open_pipes.filter(pipe => @is_finished(plan, pipe))
  for pipe in finished {
    Commands.close(pipe)
    @open_pipes.retain(other => other != pipe)
    if pipe is :output(node) and @fates[node] is :running { @fates[node] = :cut_off }
  }
}

fn Run.is_finished(self, plan: Plan, pipe: Pipe) -> Bool {
  match pipe {
    :output(node) =>
      not @relay.wants_output(node) and not drains.is_drained(node, plan, @relay, @fates)
    :input(node) => @relay.merges[node].is_done()
  }
}
