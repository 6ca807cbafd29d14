// What the runner says at the end: how each command exited, and what passed along each edge.
import ./channel { Channel }
import ./commands { Exit }
import ./plan { Plan }
import ./runner { Failure, Run }

const sigpipe = 13

// A shell exits with this plus the number of the signal that killed its command.
const shell_signal_base = 128

pub fn text(plan: Plan, run: Run) -> Text {
  var lines = List<Text>()
  for position, node in plan.nodes {
    lines.push("node {node.name}: {describe_node(run, position)}")
  }

  for position, edge in plan.edges {
    lines.push("edge {plan.edge_name(edge)}: {describe_edge(run.relay.channel(position))}")
  }

  lines.join("\n")
}

pub fn describe_failure(failure: Failure) -> Text {
  match failure {
    :interrupted => "the run was interrupted"
    :cannot_start(name, reason) => "couldn't start {name}: {reason}"
    :cannot_spill(cause) => "couldn't spill to disk: {cause}"
    :over_spill_limit(edge, limit) => "edge {edge} needs more than the spill limit of {limit} bytes"
  }
}

pub fn is_success(run: Run) -> Bool {
  every node in 0..run.exits.size { run.exits[node] is some(:exited(0)) or is_excused(run, node) }
}

// Whether the node ended only because all of its consumers had exited, as `yes` does in
// `yes | head`.
fn is_excused(run: Run, node: Size) -> Bool {
  run.was_cut_off[node] and run.exits[node] is some(exit) and is_sigpipe(exit)
}

fn is_sigpipe(exit: Exit) -> Bool {
  exit == :killed(sigpipe) or exit == :exited(shell_signal_base + sigpipe)
}

fn describe_node(run: Run, node: Size) -> Text {
  exit = run.exits[node] else return "not started"
  ending = match exit {
    :exited(code) => "exit {code}"
    :killed(signal) => "killed by signal {signal}"
    :stopped => "stopped by the runner"
    :unknown => "exit unknown"
  }

  if is_excused(run, node) { "{ending}, after its consumers exited" } else { ending }
}

fn describe_edge(channel: Channel) -> Text {
  var description = if channel.sent == 1 { "1 byte" } else { "{channel.sent} bytes" }
  if channel.spilled > 0 { description.add(", {channel.spilled} spilled to disk") }
  if channel.state is :cut { description.add(", cut") }
  description
}
