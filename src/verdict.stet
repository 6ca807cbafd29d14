// Decides whether a command has succeeded.
import ./commands { Exit }
import ./plan { AllowedCode }

const sigpipe = 13

// A shell exits with this plus the number of the signal that killed its command.
const shell_signal_base = 128

pub type Verdict =
  | succeeded
  | allowed  // Its `allow` line lists its exit code.
  | excused  // It ended only because all of its consumers had exited, as in `yes | head`.
  | failed
  | stopped  // The runner stopped it, along with the whole run.

pub fn Verdict.is_success(self) -> Bool { self is :succeeded | :allowed | :excused }

// `was_cut_off` says whether its output was closed under it, because no consumer was left.
pub fn judge(exit: Exit, allowed_codes: [AllowedCode], was_cut_off: Bool) -> Verdict {
  // A signal is never allowed, and a SIGPIPE is only excused once the consumers are gone.
  claim result.is_success() == match exit {
    :exited(code) => code == 0
      or (was_cut_off and code == 141)
      or any allowed in allowed_codes { allowed == code }
    :killed(signal) => was_cut_off and signal == 13
    :stopped | :unknown => false
  }

  match exit {
    :exited(0) => :succeeded
    :exited(code) if allowed_codes.any(allowed => allowed == code) => :allowed
    _ if was_cut_off and is_sigpipe(exit) => :excused
    :stopped => :stopped
    else => :failed
  }
}

fn is_sigpipe(exit: Exit) -> Bool {
  exit == :killed(sigpipe) or exit == :exited(shell_signal_base + sigpipe)
}

expect judge(:exited(2), [1, 2], was_cut_off: false) == :allowed
expect judge(:exited(3), [1, 2], was_cut_off: true) == :failed
expect judge(:killed(9), [9, 137], was_cut_off: false) == :failed
expect judge(:killed(13), [13, 141], was_cut_off: false) == :failed
expect judge(:killed(13), [], was_cut_off: true) == :excused
expect judge(:stopped, [], was_cut_off: true) == :stopped
