// What has become of one command so far.
import ./commands { Exit }
import ./plan { AllowedCode }
import ./verdict { Verdict }

pub type Fate =
  | not_started
  | running
  | cut_off  // It's running, but its output has been closed because no consumer is left.
  | exited(Exit, Verdict)
  | stopped_by(failed: Size, exit: Exit?)  // That node's failure stopped it, however it then exits.

// Whether it has started, and has neither exited nor been stopped for a failure.
pub fn Fate.is_running(self) -> Bool { self is :running | :cut_off }

// Whether the runner still has to wait for its exit.
pub fn Fate.is_awaited(self) -> Bool { self is :running | :cut_off | :stopped_by(_, none) }

pub fn Fate.has_succeeded(self) -> Bool { self is :exited(_, judged) and judged.is_success() }

// A command that was stopped has neither succeeded nor failed.
pub fn Fate.has_failed(self) -> Bool { self is :exited(_, :failed) }

pub fn Fate.after_exit(self, exit: Exit, allowed_codes: [AllowedCode]) -> Fate {
  require @is_awaited()

  if self is :stopped_by(failed, _) { return :stopped_by(failed, exit) }
  :exited(exit, verdict.judge(exit, allowed_codes, was_cut_off: self is :cut_off))
}

// Whether all that was settled in `earlier` still stands.
pub spec fn Fate.upholds(self, earlier: Fate) -> Bool {
  match earlier {
    :not_started | :running | :cut_off => true
    :exited(_, _) => self == earlier
    :stopped_by(failed, _) => self is :stopped_by(cause, _) and cause == failed
  }
}
