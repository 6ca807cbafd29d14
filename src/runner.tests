// Runs random graphs of simulated commands, and checks the rules in NOTES.md at every step. The
// checks use only what the commands saw, and none of the runner's own records.
import random
import sim { always }
import system { FakeDisk, FakeEnv }
import ./fake_commands { FakeCommands, Process, Program, writer_of }
import ./graph_file
import ./plan { Edge, MergeRule, Node }

fn disk_with_temp_folder() -> FakeDisk {
  var disk = FakeDisk.new()
  disk.files["/tmp/other"] = []
  disk
}

with Fs, Disk, FileInfo, FileControl = disk_with_temp_folder(),
  Env = FakeEnv.new(),
  Commands = FakeCommands { plan: Plan.new([], []), processes: [], rng: random.new(0) }

// Only the last kind can need a spill. A tree has no diamonds, and short lines fit every buffer.
type Shape = tree | short_lines | anything

fn random_plan(edit rng: random.Rng, shape: Shape) -> Plan {
  node_count = 2 + rng.below(5)
  var edges = List<Edge>()
  for to in 1..node_count {
    neighbor = rng.below(to)
    for from in 0..to {
      bound = if shape is :short_lines { 4 + rng.below(5) } else { 1 + rng.below(8) }
      is_heads = rng.below(2) == 0
      if shape is not :tree {
        if is_heads { edges.push(Edge { from, to, bound }) }
      } else if from == neighbor {
        edges.push(
          if is_heads { Edge { from, to, bound } } else { Edge { from: to, to: from, bound } }
        )
      }
    }
  }

  rng.shuffle(edit edges)
  var nodes = List<Node>()
  for node in 0..node_count {
    rule: MergeRule = if shape is :short_lines or rng.below(2) == 0 { :lines } else { :concat }
    nodes.push(Node { name: "{node}", command: "", rule })
  }

  Plan.new(nodes, edges)
}

// No line is empty, since nothing would show whose it was. merge.tests has those.
fn random_text(edit rng: random.Rng, shape: Shape) -> Text {
  longest = if shape is :short_lines { 3 } else { 30 }
  var text = ""
  for _ in 0..rng.below(90 / longest + 2) { text.add("x".repeat(1 + rng.below(longest)) + "\n") }
  if rng.below(3) == 0 { text.add("x") }
  text
}

fn random_process(edit rng: random.Rng, shape: Shape, is_source: Bool) -> Process {
  program: Program = match rng.below(8) {
    _ if is_source => :source(random_text(edit rng, shape))
    0 => :sort
    1 => :count
    2 => :head(rng.below(40))
    else => :cat
  }

  Process { program, pipe_size: 1 + rng.below(8), slowness: 1 + rng.below(2) * rng.below(10) }
}

fn set_up(seed: u32, shape: Shape) -> Plan {
  var rng = random.new(seed), processes = List<Process>()
  plan = random_plan(edit rng, shape)
  for node in 0..plan.nodes.size {
    processes.push(random_process(edit rng, shape, not plan.edges.any(edge => edge.to == node)))
  }

  Commands.plan = plan
  Commands.processes = processes
  Commands.rng = rng
  plan
}

// The bytes of `stream` that came along this edge, without a newline that a line merge added.
fn share_of(edge: Edge, stream: [u8]) -> List<u8> {
  var share = List<u8>(), writer = -1
  for byte in stream {
    if byte != '\n' { writer = writer_of(byte) }
    if writer == edge.from { share.push(byte) }
  }

  producer = Commands.processes[edge.from]
  may_add_newline = producer.is_known_ended and Commands.plan.nodes[edge.to].rule is :lines
  if may_add_newline and share.size == producer.produced.size + 1 and share.last() == '\n' {
    _ = share.pop()
  }

  share
}

fn arrived(edge: Edge) -> List<u8> { share_of(edge, Commands.processes[edge.to].received) }

// How many bytes the runner has read for a consumer that's still running, and not passed on.
fn in_transit(edge: Edge) -> Int {
  if Commands.processes[edge.to].is_known_exited { return 0 }
  Commands.processes[edge.from].produced.size - arrived(edge).size
}

fn is_in_order() -> Bool {
  Commands.plan.edges.all(edge => Commands.processes[edge.from].produced.starts_with(arrived(edge)))
}

fn is_within_bounds(shape: Shape) -> Bool {
  Commands.plan.edges.all(edge => {
    may_spill = shape is :anything and Commands.plan.edges.count(other => other.to == edge.to) > 1
    may_spill or in_transit(edge) <= edge.bound
  })
}

fn holds_only_behind_full_buffers() -> Bool {
  if Commands.is_stopping { return true }  // A run that has been given up relays nothing more.
  awaited = Commands.awaited else return true
  Commands.plan.edges.all(edge => {
    Commands.processes[edge.from].is_output_closed
      or awaited.has(:output(edge.from))
      or Commands.plan.edges.any(full => full.from == edge.from and in_transit(full) >= full.bound)
  })
}

fn follows_merge_rule(node: Size) -> Bool {
  stream = Commands.processes[node].received
  match Commands.plan.nodes[node].rule {
    :lines =>
      stream.split('\n').all(line => line.all(byte => writer_of(byte) == writer_of(line[0])))
    :concat => {
      inputs = Commands.plan.edges.filter(edge => edge.to == node)
      inputs.flat_map(edge => Commands.processes[edge.from].produced).starts_with(stream)
    }
  }
}

fn follows_merge_rules() -> Bool {
  every node in 0..Commands.processes.size { follows_merge_rule(node) }
}

fn watch<E>(shape: Shape, work: fn() fails E) {
  always(is_in_order, () => always(follows_merge_rules, () => {
    always(() => is_within_bounds(shape), () => always(holds_only_behind_full_buffers, work))
  }))
}

fn expect_honest_edges(plan: Plan, run: Run) {
  for position, edge in plan.edges {
    channel = run.relay.channel(position)
    (producer, consumer) = (Commands.processes[edge.from], Commands.processes[edge.to])
    got_everything = producer.is_known_ended
      and share_of(edge, consumer.received[..consumer.consumed]).size == producer.written
    expect channel.sent == arrived(edge).size
    if channel.state is not :cut { expect got_everything }
    if consumer.has_read_end { expect channel.state is :ended }
  }
}

fn check_run(seed: u32, shape: Shape) {
  plan = set_up(seed, shape)
  var run = Run.new(plan)
  watch(shape, () => run.execute(plan))
  expect run.exits == Commands.processes.map(process => process.exit)
  expect run.exits.all(exit => exit is not none)
  expect_honest_edges(plan, run)
}

test "every rule holds at every step of a run" (seed: u32, shape: Shape) { check_run(seed, shape) }

// Generated seeds lean toward a few small numbers, and the knottiest graphs are rare.
test "a thousand different graphs all run to their end" {
  set_time_limit(120s)
  for seed in 0..1000 { check_run(u32(seed), :anything) }
}

test "if a start or the disk fails, no consumer takes part of its input for the whole" {
  plan = graph_file.parse("""
    buffer 4
    node source: x
    node first: x
    node second: x
    node both: x
    edge source -> first
    edge source -> second
    edge first -> both
    edge second -> both
    merge both concat
    """)
  programs: List<Program> = [:source("xxxxxxx\n".repeat(8)), :cat, :cat, :sort]
  Commands.plan = plan
  Commands.processes = programs.map(program => Process { program, pipe_size: 4, slowness: 1 })

  var run = Run.new(plan)
  watch(:anything, () => simulate(only: [:error], () => {
    run.execute(plan) catch failure {
      expect failure is not :interrupted
      expect run.exits[3] == if failure is :cannot_spill(_) { some(:stopped) } else { none }
      return
    }

    expect run.relay.channel(3).spilled > 0 and Commands.processes[3].consumed == 128
  }))

  expect Commands.processes.all(process => process.is_started == process.is_known_exited)
  expect_honest_edges(plan, run)
}
