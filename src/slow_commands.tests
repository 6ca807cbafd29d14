// Providers that go around the simulated commands, and make calls to them take time.
import tasks
import ./commands { Commands, Pipe }

// Each start and wait takes 10 ms, so a cancel can come in the middle of one. As with the real
// provider, a start that's canceled fails, though its command has run.
pub data Unhurried {}

pub Unhurried is Commands {
  forward read, write, close, stop, next_ending, release_exited, stop_leftovers, check_signals

  fn start(self, node: Size, command: Str, has_input: Bool, has_output: Bool) -> Commands.start {
    answer = Commands.start(node, command, has_input, has_output)
    if tasks.sleep(10ms) is :woke { answer } else { :failed("canceled") }
  }

  fn wait(self, pipes: [Pipe]) -> Commands.wait {
    if tasks.sleep(10ms) is :woke { Commands.wait(pipes) } else { :ready([]) }
  }
}

// The runner takes 10 ms to learn which pipes are ready, and learns nothing if its time runs out.
pub data Overloaded {}

pub Overloaded is Commands {
  forward start,
    read,
    write,
    close,
    stop,
    next_ending,
    release_exited,
    stop_leftovers,
    check_signals

  fn wait(self, pipes: [Pipe]) -> Commands.wait {
    // Simulated commands only move during a wait, but real ones don't stop for a time limit.
    answer = tasks.uncanceled(forever, () => Commands.wait(pipes))
    if tasks.sleep(10ms) is :woke { answer } else { :ready([]) }
  }
}

// A stop takes a second, as it may for a process that can't be paused.
pub data SlowToStop {}

pub SlowToStop is Commands {
  forward start, wait, read, write, close, next_ending
  forward release_exited, stop_leftovers, check_signals

  fn stop(self, nodes: [Size]) -> Commands.stop {
    _ = tasks.sleep(1s)
    Commands.stop(nodes)
  }
}
