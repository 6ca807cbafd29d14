// Catches the signals that interrupt a run.
import sockets
import unix { SignalKind }
import ./commands { Commands }

const stop_signals: List<SignalKind> = [:int, :term, :hup]

// How long the runner may take to stop its commands and report, after a signal.
const stop_time = 20s

// A signal cancels the work only some time after it's sent. This can be asked at any moment.
pub type SignalWatch { level: Int? }

// Runs the work, and cancels it on a signal. The program then ends by that signal once main has
// returned, as shells expect.
pub fn until_signal(work: fn(SignalWatch) -> u8) -> u8 {
  (exit_code, received) = sockets.until_signal(stop_signals, stop_time, () => {
    // std/sockets keeps its own level to itself, so the watch needs another.
    caught = Signals.catch(stop_signals, false, stop_time.ms())
    watch = SignalWatch { level: if caught is :held(level, _) { some(level) } else { none } }
    code = work(watch)
    if watch.level is some(level) { _ = Signals.release(level, false) }
    code
  })

  if received is some(signal) { Signals.exit_with_signal(signal) }
  exit_code
}

pub fn SignalWatch.check(self) -> Commands.check_signals {
  level = @level else return :quiet
  match Signals.received(level, 0) {
    :quiet => :quiet
    :ok(_) => :signaled
    :timed_out | :canceled => :canceled
    :malformed => :malformed
  }
}
