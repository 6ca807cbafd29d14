// Makes random graphs of simulated commands. The same arguments always give the same graph.
import random
import ./commands { Exit }
import ./fake_commands { Crash, FakeCommands, Process, Program }
import ./plan { Edge, FailureRule, MergeRule, Node, Plan }

// Only the last kind can need a spill. A tree has no diamonds, and short lines fit every buffer.
pub type Shape = tree | short_lines | anything

// Filters read before they write, keep their pipes open, and succeed. Unruly commands may not. The
// last cast is unruly too, and about half of it is optional.
pub type Cast = filters | unruly | partly_optional

fn random_plan(
  edit rng: random.Rng,
  shape: Shape,
  cast: Cast,
  spill_limit: Size,
  on_failure: FailureRule,
) -> Plan {
  node_count = 2 + rng.below(5)
  var edges = List<Edge>()
  for to in 1..node_count {
    neighbor = rng.below(to)
    for from in 0..to {
      bound = if shape is :short_lines { 4 + rng.below(5) } else { 1 + rng.below(8) }
      is_heads = rng.below(2) == 0
      if shape is not :tree {
        if is_heads { edges.push(Edge { from, to, bound }) }
      } else if from == neighbor {
        edges.push(
          if is_heads { Edge { from, to, bound } } else { Edge { from: to, to: from, bound } }
        )
      }
    }
  }

  rng.shuffle(edit edges)
  var nodes = List<Node>()
  for node in 0..node_count {
    rule: MergeRule = if shape is :short_lines or rng.below(2) == 0 { :lines } else { :concat }
    allowed_codes: List<plan.AllowedCode> = if node % 3 == 2 { [1, 9] } else { [] }
    is_optional = cast is :partly_optional and rng.below(2) == 0
    nodes.push(Node { name: "{node}", command: "", rule, allowed_codes, is_optional })
  }

  Plan.new(nodes, edges, spill_limit, on_failure)
}

// No line is empty, since nothing would show whose it was. merge.tests has those.
fn random_text(edit rng: random.Rng, shape: Shape) -> Text {
  longest = if shape is :short_lines { 3 } else { 30 }
  var text = ""
  for _ in 0..rng.below(90 / longest + 2) { text.add("x".repeat(1 + rng.below(longest)) + "\n") }
  if rng.below(3) == 0 { text.add("x") }
  text
}

fn random_program(edit rng: random.Rng, shape: Shape, cast: Cast) -> Program {
  if cast is not :filters {
    match rng.below(6) {
      // An unfinished last line would run into the first line that's copied, and make a long one.
      0 | 1 if shape is :short_lines => return :banner("xx\n".repeat(rng.below(20)))
      0 | 1 => return :banner(random_text(edit rng, shape))
      2 => return :deaf(rng.below(20), random_text(edit rng, shape))
      3 => return :mute(rng.below(20))
      else => {}
    }
  }

  match rng.below(8) {
    0 => :sort
    1 => :count
    2 => :head(rng.below(40))
    else => :cat
  }
}

fn random_crash(edit rng: random.Rng, cast: Cast) -> Crash? {
  if cast is :filters or rng.below(5) > 0 { return none }
  exits: List<Exit> = [:exited(1), :exited(141), :killed(9), :killed(13)]
  Crash { steps: rng.below(30), exit: exits[rng.below(exits.size)] }
}

fn random_process(edit rng: random.Rng, shape: Shape, cast: Cast, is_source: Bool) -> Process {
  program: Program = if is_source {
    :source(random_text(edit rng, shape))
  } else {
    random_program(edit rng, shape, cast)
  }

  Process {
    program,
    pipe_size: 1 + rng.below(8),
    slowness: 1 + rng.below(2) * rng.below(10),
    crash: random_crash(edit rng, cast),
  }
}

pub fn random_commands(
  seed: u32,
  shape: Shape,
  cast: Cast,
  on_failure: FailureRule,
  spill_limit: Size,
) -> FakeCommands {
  var rng = random.new(seed), processes = List<Process>()
  plan = random_plan(edit rng, shape, cast, spill_limit, on_failure)
  for node in 0..plan.nodes.size {
    is_source = not plan.edges.any(edge => edge.to == node)
    processes.push(random_process(edit rng, shape, cast, is_source))
  }

  if on_failure is not :carry_on {
    for edit process in processes { process.grace = rng.below(2) * rng.below(30) }
  }

  FakeCommands { plan, processes, rng }
}
