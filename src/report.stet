// What the runner says at the end: how each command exited, and what passed along each edge.
import ./channel { Channel }
import ./commands { Exit }
import ./plan { Plan }
import ./runner { GiveUp, Run }
import ./verdict { Verdict }

pub fn text(plan: Plan, run: Run) -> Text {
  var lines = List<Text>()
  for position, node in plan.nodes {
    lines.push("node {node.name}: {describe_node(plan, run, position)}")
  }

  for position, edge in plan.edges {
    lines.push("edge {plan.edge_name(edge)}: {describe_edge(run.relay.channel(position))}")
  }

  lines.join("\n")
}

pub fn describe_giving_up(give_up: GiveUp) -> Text {
  match give_up {
    :interrupted => "the run was interrupted"
    :cannot_start(name, reason) => "couldn't start {name}: {reason}"
    :cannot_spill(cause) => "couldn't spill to disk: {cause}"
    :over_spill_limit(edge, limit) => "edge {edge} needs more than the spill limit of {limit} bytes"
  }
}

pub fn is_success(plan: Plan, run: Run) -> Bool {
  claim result == not any position, node in plan.nodes {
    not node.is_optional and not run.has_succeeded(position)
  }

  every position, node in plan.nodes { node.is_optional or run.fates[position].has_succeeded() }
}

fn describe_node(plan: Plan, run: Run, node: Size) -> Text {
  match run.fates[node] {
    :not_started => "not started"
    :running | :cut_off => panic("a run leaves no command running")
    :exited(exit, verdict) => describe_exit(exit, verdict, plan.nodes[node].is_optional)
    :stopped_by(failed, _) => "stopped because {plan.nodes[failed].name} failed"
  }
}

fn describe_exit(exit: Exit, verdict: Verdict, is_optional: Bool) -> Text {
  ending = match exit {
    :exited(code) => "exit {code}"
    :killed(signal) => "killed by signal {signal}"
    :stopped => "stopped by the runner"
    :unknown => "exit unknown"
  }

  match verdict {
    :failed if is_optional => "{ending}, optional"
    :succeeded | :failed | :stopped => ending
    :allowed => "{ending}, allowed"
    :excused => "{ending}, after its consumers exited"
  }
}

fn describe_edge(channel: Channel) -> Text {
  var description = if channel.sent == 1 { "1 byte" } else { "{channel.sent} bytes" }
  if channel.spilled > 0 { description.add(", {channel.spilled} spilled to disk") }
  if channel.state is :cut { description.add(", cut") }
  description
}
