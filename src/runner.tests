// Runs random graphs of simulated commands. step_checks.tests watches each step, and the tests here
// check how each run ends.
import random
import sim { always }
import system { FakeEnv, FakeLog }
import tasks
import ./commands { Exit }
import ./fake_commands { Crash, FakeCommands, Process, Program }
import ./fake_disk { disk_with_temp_folder }
import ./graph_file
import ./plan { FailureRule }
import ./random_graphs { Cast, Shape, random_commands }
import ./report
import ./slow_commands { Overloaded, SlowToStop, Unhurried }
import ./step_checks { gives_disk_space_back, passes_on_no_signal, traffic, watch }

with Fs, Disk, FileInfo, FileControl = disk_with_temp_folder(),
  Env = FakeEnv.new(),
  Commands = FakeCommands.empty()

// Replaces the fake with a random one. No random run comes near the default limit here.
fn set_up(
  seed: u32,
  shape: Shape,
  cast: Cast,
  on_failure: FailureRule,
  spill_limit: Size = 1 << 20,
) -> Plan {
  Commands.reset_to(random_commands(seed, shape, cast, on_failure, spill_limit))
  Commands.plan
}

// For each node, the exit that the runner has recorded, if any.
fn Run.exits(self) -> List<Exit?> {
  @fates.map(fate => match fate {
    :exited(exit, _) => some(exit)
    :stopped_by(_, exit) => exit
    :not_started | :running | :cut_off => none
  })
}

fn expect_honest_edges(plan: Plan, run: Run) {
  now = traffic()
  for position, edge in plan.edges {
    channel = run.relay.channel(position)
    (producer, consumer) = (now.processes[edge.from], now.processes[edge.to])
    got_everything = producer.is_known_ended
      and now.share_of(edge, consumer.received[..consumer.consumed]).size == producer.written
    expect channel.sent == now.arrived(edge).size
    if channel.state is not :cut { expect got_everything }
    if consumer.has_read_end { expect channel.state is :ended }
  }
}

// Just the commands that a failure stopped say so, and each names the first that reached it.
fn expect_honest_stops(plan: Plan, run: Run) {
  lines = report.text(plan, run).lines().map(line => "{line}")
  for node, process in Commands.processes {
    if process.stop_cause is some(failed) {
      expect lines[node] == "node {node}: stopped because {failed} failed"
    } else {
      expect not lines[node].contains("because")
    }
  }
}

fn expect_finished(plan: Plan, run: Run) {
  expect run.exits() == Commands.processes.map(process => process.exit)
  expect run.exits().all(exit => exit is not none)
  expect not Commands.is_stopping  // Nothing is stopped unless the plan's rule calls for it.
  now = traffic()
  required =
    List.filled_by(plan.nodes.size, node => node).filter(node => not plan.nodes[node].is_optional)
  expect report.is_success(plan, run) == required.all(node => now.has_succeeded(node))
  may_stop_all = plan.on_failure is :stop_all and required.any(node => now.has_failed(node))
  lines = report.text(plan, run).lines().map(line => "{line}")
  for node, process in now.processes {
    if process.is_stopped and not may_stop_all {
      expect plan.on_failure is not :carry_on and now.is_fed_by_failure(node)
    }

    is_optional_failure = plan.nodes[node].is_optional and now.has_failed(node)
    expect lines[node].ends_with(", optional") == is_optional_failure
  }

  // In a job that exits 0, only consumers that succeeded have cut a producer short.
  if report.is_success(plan, run) {
    expect plan.edges.all(edge => {
      not now.processes[edge.from].was_cut_off or now.has_succeeded(edge.to)
    })
  }

  expect_honest_edges(plan, run)
  expect_honest_stops(plan, run)
}

// Whenever a run ends, no command is left, and each that saw its input end had got all of it.
fn expect_clean_stop(plan: Plan, run: Run) {
  expect Commands.processes.all(process => process.is_started == process.is_known_exited)
  expect_honest_edges(plan, run)
  expect_honest_stops(plan, run)
}

fn check_run(seed: u32, shape: Shape, cast: Cast, on_failure: FailureRule = :carry_on) {
  plan = set_up(seed, shape, cast, on_failure)
  var run = Run.new(plan)
  watch(shape, () => run.execute(plan))
  expect_finished(plan, run)
}

test "every rule holds at every step of a run" (seed: u32, shape: Shape, cast: Cast) {
  check_run(seed, shape, cast, each(FailureRule.all))
}

// Generated seeds lean toward a few small numbers, and the knottiest graphs are rare.
test "a thousand different graphs all run to their end" {
  set_time_limit(120s)
  for seed in 0..1000 { check_run(u32(seed), :anything, :filters) }
}

test "graphs run to their end when commands write first, close a pipe early or fail" {
  set_time_limit(120s)
  for seed in 1000..2000 { check_run(u32(seed), :anything, :unruly) }
}

// Returns how many of the runs had a command stopped.
fn check_stop_rule(on_failure: FailureRule, first_seed: u32) -> Int {
  var stopped = 0
  for seed in first_seed..first_seed + 600 {
    check_run(seed, :anything, :unruly, on_failure)
    if Commands.processes.any(process => process.is_stopped) { stopped += 1 }
  }

  stopped
}

test "graphs run to their end when a failure stops what's downstream" {
  set_time_limit(120s)
  expect 50 < check_stop_rule(:stop_downstream, first_seed: 3000) < 550
}

test "graphs run to their end when a failure stops everything" {
  set_time_limit(120s)
  expect 50 < check_stop_rule(:stop_all, first_seed: 4000) < 550
}

test "graphs with optional commands run to their end, under each rule for a failure" {
  set_time_limit(120s)
  on_failure = each(FailureRule.all)
  var carried_on = 0, stopped_by_optional = 0, ran_on = 0
  for seed in 5000..5400 {
    check_run(u32(seed), :anything, :partly_optional, on_failure)
    now = traffic()
    plan = now.plan
    is_success = every at, node in plan.nodes { node.is_optional or now.has_succeeded(at) }
    has_failure = any node in 0..plan.nodes.size { now.has_failed(node) }
    if is_success and has_failure { carried_on += 1 }
    stopped_by_optional += Commands.processes.count(process => {
      process.stop_cause is some(failed) and plan.nodes[failed].is_optional
    })

    ran_on += plan.edges.count(edge => {
      now.processes[edge.to].seems_to_read
        and now.processes[edge.from].produced.size > now.arrived(edge).size + edge.bound
    })
  }

  expect carried_on > 20 and ran_on > 20
  expect on_failure is :carry_on or stopped_by_optional > 20
}

test "if a start or the disk fails, no consumer takes part of its input for the whole" {
  plan = graph_file.parse("""
    buffer 4
    node source: x
    node first: x
    node second: x
    node both: x
    edge source -> first
    edge source -> second
    edge first -> both
    edge second -> both
    merge both concat
    """)
  programs: List<Program> = [:source("xxxxxxx\n".repeat(8)), :cat, :cat, :sort]
  processes = programs.map(program => Process { program, pipe_size: 4, slowness: 1 })
  Commands.reset_to(FakeCommands { plan, processes, rng: random.new(0) })

  var run = Run.new(plan)
  watch(:anything, () => simulate(only: [:error], () => {
    run.execute(plan) catch reason {
      expect reason is not :interrupted
      expect run.exits()[3] == if reason is :cannot_spill(_) { some(:stopped) } else { none }
      return
    }

    expect run.relay.channel(3).spilled > 0 and Commands.processes[3].consumed == 128
  }))

  expect_clean_stop(plan, run)
}

test "a random run stops cleanly whenever a start or the disk fails" (seed: u32, cast: Cast) {
  plan = set_up(seed, :anything, cast, each(FailureRule.all))
  var run = Run.new(plan)
  watch(:anything, () => simulate(only: [:error], () => {
    run.execute(plan) catch reason { expect reason is not :interrupted }
  }))

  expect_clean_stop(plan, run)
}

// Returns how many bytes the run spills in all, if it's allowed to.
fn total_spilled(seed: u32, cast: Cast) -> Int {
  plan = set_up(seed, :anything, cast, :carry_on)
  var run = Run.new(plan)
  run.execute(plan)
  run.relay.merges.sum(merge => merge.inputs.sum(channel => channel.spilled))
}

// Runs with an ample limit, on a disk of this size. Returns the commands as they were left if the
// disk filled, or none if it never did.
fn fill_disk(seed: u32, cast: Cast, on_failure: FailureRule, size: Size) -> List<Process>? {
  plan = set_up(seed, :anything, cast, on_failure)
  var run = Run.new(plan)
  with Fs, Disk, FileInfo, FileControl = disk_with_temp_folder(size) {
    run.execute(plan) catch _ { return Commands.processes }
  }

  none
}

// Returns whether the run finished. Its disk is no larger than its limit, so a write that passed
// the limit would fail with another message.
fn check_limited_run(
  seed: u32,
  cast: Cast,
  limit: Size,
  on_failure: FailureRule = :carry_on,
) -> Bool {
  when_disk_fills = fill_disk(seed, cast, on_failure, limit)
  plan = set_up(seed, :anything, cast, on_failure, limit)
  var run = Run.new(plan)
  with Fs, Disk, FileInfo, FileControl = disk_with_temp_folder(limit) {
    watch(:anything, () => always(gives_disk_space_back, () => run.execute(plan))) catch reason {
      message = report.describe_giving_up(reason)
      expect message.ends_with(" needs more than the spill limit of {limit} bytes")
      expect plan.edges.any(edge => message.starts_with("edge {edge.from} -> {edge.to} "))
      expect when_disk_fills == Commands.processes
      expect_clean_stop(plan, run)
      return false
    }
  }

  expect when_disk_fills is none
  expect_finished(plan, run)
  true
}

test "a run keeps to its spill limit, and gives up just where a disk of that size would fill" {
  set_time_limit(120s)
  var given_up = 0, reused_space = 0
  for seed in 2000..2200 {
    cast: Cast = if seed % 2 == 0 { :filters } else { :unruly }
    total = total_spilled(u32(seed), cast)
    expect check_limited_run(u32(seed), cast, total)
    if total == 0 { continue }
    for limit in [0, total / 2, total - 1] {
      if check_limited_run(u32(seed), cast, limit) { reused_space += 1 } else { given_up += 1 }
    }
  }

  expect given_up > 50 and reused_space > 10
}

test "a run keeps to any spill limit, under each rule for a failure" (
  seed: u32,
  cast: Cast,
  limit: u8,
) {
  _ = check_limited_run(seed, cast, limit, each(FailureRule.all))
}

test "an interruption at any moment stops every command, and ends no input early" {
  set_time_limit(120s)
  on_failure = each(FailureRule.all)
  var interrupted = 0
  for seed in 0..300 {
    plan = set_up(u32(seed), :anything, :unruly, on_failure)
    deadline = Duration.from_ms(10 * (seed % 50) + 5)
    var run = Run.new(plan)
    watch(:anything, () => {
      with Commands = Unhurried {} { _ = tasks.within(deadline, () => run.execute(plan)) }
    }) catch reason {
      expect reason is :interrupted
      interrupted += 1
    }

    expect_clean_stop(plan, run)

    // No start begins after the interruption.
    expect Commands.processes.count(process => process.is_started) <= deadline.ms().ceil_div(10)
  }

  expect interrupted > 100
}

// The runner's task is never canceled here, since nothing limits how late that may be.
test "a signal that reaches the commands too, at any moment, closes no pipe early" {
  set_time_limit(120s)
  on_failure = each(FailureRule.all)
  var interrupted = 0
  for seed in 6000..6300 {
    cast: Cast = if seed % 3 == 0 { :partly_optional } else { :unruly }
    plan = set_up(u32(seed), :anything, cast, on_failure)
    Commands.signal_at = 1 + seed % 100
    var run = Run.new(plan), is_interrupted = false
    watch(:anything, () => always(passes_on_no_signal, () => run.execute(plan))) catch reason {
      expect reason is :interrupted
      is_interrupted = true
    }

    expect is_interrupted == Commands.has_signaled()
    expect_clean_stop(plan, run)
    if is_interrupted { interrupted += 1 }
  }

  expect interrupted > 100
}

test "every rule holds however often progress is logged" (
  seed: u32,
  cast: Cast,
  on_failure: FailureRule,
) {
  plan = set_up(seed, :anything, cast, on_failure)
  var run = Run.new(plan, log_every: each(1ms, 15ms, 1s))
  watch(:anything, () => {
    // A run that's getting nowhere fails as interrupted.
    with Commands = Overloaded {} { _ = tasks.within(20s, () => run.execute(plan)) }
  })

  expect_finished(plan, run)
}

test "the time that a stop takes counts in a full edge's stall" with Log = FakeLog.new() {
  sim.set_max_delay(0ms)  // So nothing but the stop takes any time.
  plan = graph_file.parse("""
    on-failure stop-downstream
    buffer 4
    node source: x
    node deaf: x
    node bad: x
    node load: x
    edge source -> deaf
    edge bad -> load
    """)
  text = "x".repeat(1000)
  programs: List<Program> = [:source(text), :deaf(0, text), :source(text), :cat]
  var processes = programs.map(program => Process { program, pipe_size: 4, slowness: 1 })
  processes[2].crash = Crash { steps: 20, exit: :exited(1) }
  Commands.reset_to(FakeCommands { plan, processes, rng: random.new(0) })

  var run = Run.new(plan, log_every: 1h)
  with Commands = SlowToStop {} { run.execute(plan) }
  stalls = Log.lines.filter(line => line.contains("stall"))
  expect stalls.size == 1
  expect stalls[0].contains("source -> deaf") and stalls[0].contains("held_ms=1000 ")
}
