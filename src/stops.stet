// Decides which commands a failure stops.
import ./plan { FailureRule }
import ./relay { Relay }

// `is_running` has a flag for each node, which is clear once it has exited or its stop has begun.
pub fn caused_by(failed: Size, rule: FailureRule, relay: Relay, is_running: [Bool]) -> List<Size> {
  require not is_running[failed]

  match rule {
    :carry_on => []
    :stop_downstream => running_downstream(failed, relay, is_running)
    :stop_all => {
      var nodes = List<Size>()
      for node in 0..is_running.size {
        if is_running[node] { nodes.push(node) }
      }

      nodes
    }
  }
}

// A command that isn't running ends a chain. Either it succeeded, or its consumers are stopped on
// its own account.
fn running_downstream(failed: Size, relay: Relay, is_running: [Bool]) -> List<Size> {
  var reached: List<Size> = [failed], next: Size = 0
  while next < reached.size {
    for place in relay.outputs[reached[next]] {
      if is_running[place.consumer] { reached.push_unique(place.consumer) }
    }

    next += 1
  }

  reached[1..]
}
