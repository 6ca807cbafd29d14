// Decides whose output is still read, and thrown away, after its consumers have gone. That lets
// what feeds a failed optional command run on, as if that command had kept reading.
import ./fate { Fate }
import ./plan { Plan }
import ./relay { Relay }
import ./stops

// Whether the command has failed, or been stopped.
spec fn is_lost(node: Int, fates: [Fate]) -> Bool {
  fates.get(node) is some(:stopped_by(_, _))
    or (fates.get(node) is some(:exited(_, verdict)) and not verdict.is_success())
}

spec fn has_job_failed(plan: Plan, fates: [Fate]) -> Bool {
  any node, planned in plan.nodes { not planned.is_optional and is_lost(node, fates) }
}

// Whether closing the output can't be a consumer's failure cutting short a job that then exits 0.
pub spec fn is_harmless_to_close(node: Int, plan: Plan, relay: Relay, fates: [Fate]) -> Bool {
  is_lost(node, fates)
    or has_job_failed(plan, fates)
    or (relay.outputs.get(node) is some(places)
      and every place in places { not is_lost(place.consumer, fates) })
}

pub fn is_drained(node: Size, plan: Plan, relay: Relay, fates: [Fate]) -> Bool {
  claim result or is_harmless_to_close(node, plan, relay, fates)

  // A drain lasts only as long as a reader would. Otherwise the runner would wait for any process
  // that a failed command left in the background with the output open.
  relay.outputs[node].any(place => can_do_without(place.consumer, plan, fates))
    and not stops.would_stop_reader(node, plan, fates)
}

// Whether the command was lost to a failure that cost the job only optional commands.
fn can_do_without(node: Size, plan: Plan, fates: [Fate]) -> Bool {
  claim result or not is_lost(node, fates) or has_job_failed(plan, fates)

  cause = failure_behind(node, fates) else return false
  every other, planned in plan.nodes {
    planned.is_optional or failure_behind(other, fates) != cause
  }
}

// The node itself if it failed, or else the one whose failure stopped it, if any.
fn failure_behind(node: Size, fates: [Fate]) -> Size? {
  match fates[node] {
    :exited(_, verdict) => if verdict.is_success() { none } else { node }
    :stopped_by(failed, _) => failed
    :not_started | :running | :cut_off => none
  }
}
