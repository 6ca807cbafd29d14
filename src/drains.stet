// Decides whose output is still read, and thrown away, after its consumers have gone. That lets
// what feeds a failed optional command run on, as if that command had kept reading.
import ./plan { Plan }
import ./relay { Relay }
import ./verdict { Verdict }

// Whether the command has failed, or been stopped for a failure.
spec fn is_lost(node: Int, verdicts: [Verdict?]) -> Bool {
  verdicts.get(node) is some(some(known)) and not known.is_success()
}

spec fn has_job_failed(plan: Plan, verdicts: [Verdict?]) -> Bool {
  any node, planned in plan.nodes { not planned.is_optional and is_lost(node, verdicts) }
}

// Whether closing the output can't be a consumer's failure cutting short a job that then exits 0.
pub spec fn is_harmless_to_close(
  node: Int,
  plan: Plan,
  relay: Relay,
  verdicts: [Verdict?],
) -> Bool {
  is_lost(node, verdicts)
    or has_job_failed(plan, verdicts)
    or (relay.outputs.get(node) is some(places)
      and every place in places { not is_lost(place.consumer, verdicts) })
}

pub fn is_drained(node: Size, plan: Plan, relay: Relay, verdicts: [Verdict?]) -> Bool {
  claim result or is_harmless_to_close(node, plan, relay, verdicts)

  relay.outputs[node].any(place => can_do_without(place.consumer, plan, verdicts))
    and not would_stop_reader(node, plan, verdicts)
}

// Whether the command was lost to a failure that cost the job only optional commands.
fn can_do_without(node: Size, plan: Plan, verdicts: [Verdict?]) -> Bool {
  claim result or not is_lost(node, verdicts) or has_job_failed(plan, verdicts)

  cause = failure_behind(node, verdicts) else return false
  every other, planned in plan.nodes {
    planned.is_optional or failure_behind(other, verdicts) != cause
  }
}

// The node itself if it failed, or else the one whose failure stopped it, if any.
fn failure_behind(node: Size, verdicts: [Verdict?]) -> Size? {
  match try verdicts[node] {
    :failed => node
    :stopped_by(failed) => failed
    :succeeded | :allowed | :excused => none
  }
}

// Whether a command that was reading this one would have been stopped by now. Without this, the
// runner would wait for any process that was left in the background with the output open.
fn would_stop_reader(node: Size, plan: Plan, verdicts: [Verdict?]) -> Bool {
  match plan.on_failure {
    :carry_on => false
    :stop_downstream => verdicts[node] == :failed
    :stop_all => verdicts[node] == :failed
      or any other, planned in plan.nodes { not planned.is_optional and verdicts[other] == :failed }
  }
}
