// Decides which commands a failure stops.
import ./fate { Fate }
import ./plan { FailureRule, Plan }
import ./relay { Relay }

spec fn feeds(relay: Relay, producer: Int, consumer: Int) -> Bool {
  relay.outputs.get(producer) is some(places) and any place in places { place.consumer == consumer }
}

// Whether each of these nodes is fed by the failed one, or by one that comes earlier in the list.
pub spec fn are_fed_by(failed: Int, relay: Relay, nodes: [Size]) -> Bool {
  every at, node in nodes {
    feeds(relay, failed, node) or any earlier in 0..at { feeds(relay, nodes[earlier], node) }
  }
}

// Whether these nodes include each running one that the producer has an edge to.
spec fn cover(producer: Int, relay: Relay, is_running: [Bool], nodes: [Size]) -> Bool {
  relay.outputs.get(producer) is some(places) and every place in places {
    is_running.get(place.consumer) == false or nodes.has(place.consumer)
  }
}

// The rule to follow when one command fails. Under `stop-all`, the job carries on without an
// optional one. What it feeds is still stopped, since that may never see its input end.
pub fn rule_for(on_failure: FailureRule, is_optional: Bool) -> FailureRule {
  claim if is_optional and on_failure is not :carry_on {
    result is :stop_downstream
  } else {
    result == on_failure
  }

  if is_optional and on_failure is :stop_all { :stop_downstream } else { on_failure }
}

// Whether one of the failures so far would have stopped a command that was reading this producer.
pub fn would_stop_reader(producer: Size, plan: Plan, fates: [Fate]) -> Bool {
  if rule_followed(producer, plan, fates) is not :carry_on { return true }

  // This is asked at every step of a run, so the search is skipped where it can't find anything.
  plan.on_failure is :stop_all
    and any node in 0..fates.size { rule_followed(node, plan, fates) is :stop_all }
}

// The rule that the run has followed on this node's account.
fn rule_followed(node: Size, plan: Plan, fates: [Fate]) -> FailureRule {
  if not fates[node].has_failed() { return :carry_on }
  rule_for(plan.on_failure, plan.nodes[node].is_optional)
}

// `is_running` has a flag for each node, which is clear once it has exited or its stop has begun.
pub fn caused_by(failed: Size, rule: FailureRule, relay: Relay, is_running: [Bool]) -> List<Size> {
  claim every node in result { is_running.get(node) == true }
  claim match rule {
    :carry_on => result.is_empty()
    :stop_all => every node in 0..is_running.size { not is_running[node] or result.has(node) }
    :stop_downstream => are_fed_by(failed, relay, result)
      and cover(failed, relay, is_running, result)
      and every node in result { cover(node, relay, is_running, result) }
  }

  match rule {
    :carry_on => []
    :stop_downstream => running_downstream(failed, relay, is_running)
    :stop_all => {
      var nodes = List<Size>()
      for node in 0..is_running.size {
        if is_running[node] { nodes.push(node) }
      }

      nodes
    }
  }
}

// A command that isn't running ends a chain. Either it succeeded, or its consumers are stopped on
// its own account.
fn running_downstream(failed: Size, relay: Relay, is_running: [Bool]) -> List<Size> {
  claim every node in result { is_running.get(node) == true }
  claim are_fed_by(failed, relay, result) and cover(failed, relay, is_running, result)
  claim every node in result { cover(node, relay, is_running, result) }

  var reached = List<Size>(), next: Size = 0, producer = failed
  loop {
    invariant next <= reached.size
      and producer == if next == 0 { failed } else { reached[next - 1] }

    // Each node was reached by an edge from the failed one, or from one before it.
    invariant are_fed_by(failed, relay, reached)
    invariant next == 0 or cover(failed, relay, is_running, reached)
    invariant every at in 0..next - 1 { cover(reached[at], relay, is_running, reached) }

    spec before = reached
    for done, place in relay.outputs[producer] {
      invariant before.is_prefix_of(reached)
      invariant every earlier in relay.outputs[producer][..done] {
        is_running.get(earlier.consumer) == false or reached.has(earlier.consumer)
      }

      if is_running[place.consumer] { reached.push_unique(place.consumer) }
    }

    producer = reached.get(next) else return reached
    next += 1
  }
}
