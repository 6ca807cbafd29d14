// Simulated commands with tiny pipes, which run at uneven speeds. They record what the runner reads
// and writes, so that a test can judge it from outside.
import random
import sim
import ./commands { Commands, Ending, Exit, Pipe }
import ./plan { Plan }

pub type Program =
  | source(Text)  // Writes its text.
  | cat
  | sort              // Reads everything before it writes.
  | count             // Reads everything, and then writes one short line.
  | head(Size)        // Copies that many bytes, and exits.
  | banner(Text)      // Writes its text before it reads anything, and then copies its input.
  | deaf(Size, Text)  // Reads that many bytes, closes its input, and then writes its text.
  | mute(Size)        // Copies that many bytes, closes its output, and then reads the rest.

// A command fails with this exit after this many steps, and loses what it hadn't yet written.
pub data Crash { steps: Size, exit: Exit }

pub data Process {
  program: Program,
  pipe_size: Size,
  slowness: Size,
  crash: Crash? = none,
  grace: Size = 0,  // How many more turns it gets once it's stopped.
  steps: Size = 0,
  input: List<u8> = [],
  output: List<u8> = [],
  unwritten: List<u8> = [],
  written: Size = 0,
  consumed: Size = 0,
  is_started: Bool = false,
  has_read_end: Bool = false,
  has_printed_text: Bool = false,
  has_ended_output: Bool = false,
  exit: Exit? = none,

  // Whether the runner has begun to stop it, and the failure that calls for that, if one does.
  is_stopped: Bool = false,
  stop_cause: Size? = none,

  // Whether it's gone, but its producers should run on as if it had kept reading.
  seems_to_read: Bool = false,

  // Whether it was ended by the signal that the runner was sent, and its output with it.
  is_signaled: Bool = false,
  is_truncated: Bool = false,

  // Whether the runner has closed its end of each pipe.
  is_input_closed: Bool = false,
  is_output_closed: Bool = false,

  // Whether the runner closed the output while the command was running, and before its end.
  was_cut_off: Bool = false,

  // What the runner has read from it, written to it, and been told about it.
  produced: List<u8> = [],
  received: List<u8> = [],
  is_known_ended: Bool = false,
  is_known_exited: Bool = false,
}

pub shared type FakeCommands {
  pub plan: Plan,
  pub processes: List<Process>,
  pub rng: random.Rng,
  pub is_stopping: Bool = false,  // Whether the runner has made a stop that no failure calls for.

  // A signal comes during the runner's call with this number, and reaches its commands too.
  pub signal_at: Size? = none,
  pub call_count: Size = 0,

  // The failures that the runner has been told of since it last asked and found no more endings.
  pub new_failures: List<Size> = [],

  // The pipes that the runner is waiting for, from a wait until its next call.
  pub awaited: List<Pipe>? = none,

  // How things stood when the latest wait began, which is when the runner chose what to read.
  pub at_last_wait: List<Process> = [],
}

pub fn FakeCommands.empty() -> FakeCommands {
  FakeCommands { plan: Plan.new([], [], 0), processes: [], rng: random.new(0) }
}

// Starts another run, with nothing left over from the last.
pub fn FakeCommands.reset_to(edit self, take fresh: FakeCommands) { self = fresh }

// Every byte but a newline shows which of up to seven nodes wrote it, and roughly where.
fn stamp(node: Size, position: Size) -> u8 { u8(32 * (node + 1) + position % 32) }

pub fn writer_of(byte: u8) -> Int { Int(byte) / 32 - 1 }

// Does one read or write of at most `amount` bytes, or exits. Returns false if it's blocked.
fn Process.step(edit self, node: Size, is_sink: Bool, amount: Size) -> Bool {
  if not @is_started or @exit is not none { return false }
  if @is_stopped {
    @grace -= 1
    if @grace == 0 { @exit = :stopped } else { _ = @act(node, is_sink, amount) }
    return true
  }

  @act(node, is_sink, amount)
}

fn Process.act(edit self, node: Size, is_sink: Bool, amount: Size) -> Bool {
  if @crash is some(crash) and crash.steps == @steps {
    @exit = crash.exit
    return true
  }

  is_holding = @program is :sort | :count and not @has_read_end
  has_moved = if @unwritten.is_empty() or is_holding {
    @go_on(amount)
  } else {
    @write(node, is_sink, amount)
  }

  if has_moved { @steps += 1 }
  has_moved
}

// The runner holds the reading end of an input too. So to close its input, a command only has to
// stop reading.
fn Process.go_on(edit self, amount: Size) -> Bool {
  match @program {
    _ if @has_read_end => @exit = :exited(0)
    :head(limit) | :deaf(limit, _) | :mute(limit) if @consumed < limit =>
      return @read(min(amount, limit - @consumed))
    :source(text) | :banner(text) | :deaf(_, text) if not @has_printed_text => {
      @unwritten.extend(text)
      @has_printed_text = true
    }
    :source(_) | :head(_) | :deaf(_, _) => @exit = :exited(0)
    :mute(_) if not @has_ended_output => @has_ended_output = true
    :cat | :sort | :count | :banner(_) | :mute(_) => return @read(amount)
  }

  true
}

fn Process.read(edit self, amount: Size) -> Bool {
  if @input.is_empty() {
    if not @is_input_closed { return false }
    if @program is :count { @unwritten.extend("n\n") }
    @has_read_end = true
    return true
  }

  count = min(amount, @input.size)
  is_copying = @program is not :count | :deaf(_, _) and not @has_ended_output
  if is_copying { @unwritten.extend(@input[..count]) }
  @input.remove_range(0, count)
  @consumed += count
  true
}

fn Process.write(edit self, node: Size, is_sink: Bool, amount: Size) -> Bool {
  if @is_output_closed {
    @exit = :killed(13)
    return true
  }

  count = min(min(amount, @unwritten.size), @pipe_size - @output.size)
  for byte in @unwritten[..count] {
    if not is_sink {
      @output.push(if byte == '\n' { byte } else { stamp(node, @written) })
    }

    @written += 1
  }

  @unwritten.remove_range(0, count)
  count > 0
}

fn Process.is_output_over(self) -> Bool { @has_ended_output or @exit is not none }

fn Process.has_unreported_exit(self) -> Bool { @exit is not none and not @is_known_exited }

// Whether the runner has stopped it, or has to before the next wait.
fn Process.is_stop_due(self) -> Bool { @is_stopped or @stop_cause is not none }

// Whether the runner has been told of its exit, or of a reason to stop it.
pub fn Process.is_gone(self) -> Bool { @is_known_exited or @is_stop_due() }

pub fn Process.has_succeeded(self, node: plan.Node) -> Bool {
  if @stop_cause is not none { return false }
  @exit is some(:exited(0))
    or node.allowed_codes.any(code => @exit == :exited(code))
    or (@was_cut_off and @exit is some(:killed(13) | :exited(141)))
}

// Marks the commands that this failure has to stop, by going over the edges again and again.
fn FakeCommands.blame(edit self, failed: Size) {
  for _ in 0..@processes.size {
    for node in 0..@processes.size {
      if @processes[node].is_gone() { continue }
      is_reached = match @plan.on_failure {
        :carry_on => false
        :stop_all if not @plan.nodes[failed].is_optional => true
        :stop_all | :stop_downstream => @plan.edges.any(edge => {
          edge.to == node and (edge.from == failed or @processes[edge.from].stop_cause == failed)
        })
      }

      if is_reached { @processes[node].stop_cause = failed }
    }
  }

  lost = List
    .filled_by(@processes.size, node => node)
    .filter(node => node == failed or @processes[node].stop_cause == failed)
  if lost.all(node => @plan.nodes[node].is_optional) {
    for node in lost { @processes[node].seems_to_read = true }
  }
}

pub fn FakeCommands.has_signaled(self) -> Bool { @signal_at is some(at) and at <= @call_count }

// The signal kills a command, makes it exit as if it had finished, or is ignored.
fn FakeCommands.count_call(edit self) {
  @call_count += 1
  if @signal_at != @call_count { return }
  exits: List<Exit?> = [:killed(15), :exited(0), none]
  for edit process in @processes {
    if process.exit is none and exits[@rng.below(exits.size)] is some(exit) {
      process.is_signaled = true
      process.is_truncated = not process.has_ended_output
      process.exit = exit
    }
  }
}

fn FakeCommands.step(edit self, node: Size) -> Bool {
  is_sink = not @plan.edges.any(edge => edge.from == node)
  amount = 1 + @rng.below(8)
  @processes[node].step(node, is_sink, amount)
}

fn FakeCommands.is_ready(self, pipe: Pipe) -> Bool {
  match pipe {
    :output(node) => not @processes[node].output.is_empty() or @processes[node].is_output_over()
    :input(node) => @processes[node].input.size < @processes[node].pipe_size
  }
}

pub FakeCommands is Commands {
  fn start(edit self, node: Size, _command: Str, _input: Bool, _output: Bool) -> Commands.start {
    if sim.should_fail("start") { return :failed("too many processes") }
    @processes[node].is_started = true
    :started
  }

  fn wait(edit self, pipes: [Pipe]) -> Commands.wait {
    @awaited = pipes.list()
    @at_last_wait = @processes
    @count_call()
    loop {
      var may_move = false
      for node in 0..@processes.size {
        is_dawdling = @rng.below(@processes[node].slowness) > 0
        if is_dawdling { continue }
        if @step(node) { may_move = true }
      }

      ready = pipes.filter(pipe => @is_ready(pipe))
      if not ready.is_empty() or @processes.any(process => process.has_unreported_exit()) {
        return :ready(ready)
      }

      for node in 0..@processes.size {
        if not may_move { may_move = @step(node) }
      }

      if not may_move { panic("the run has locked up") }
    }
  }

  fn read(edit self, node: Size, edit into: List<u8>, max_bytes: Size) -> Commands.read {
    @awaited = none
    @count_call()
    edit process = @processes[node]
    if process.is_output_closed { panic("a closed output was read") }
    if process.output.is_empty() and process.is_output_over() {
      process.is_known_ended = true
      return :ended
    }

    count = min(max_bytes, process.output.size)
    into.extend(process.output[..count])
    process.produced.extend(process.output[..count])
    process.output.remove_range(0, count)
    :ok
  }

  fn write(edit self, node: Size, bytes: [u8]) -> Size {
    @awaited = none
    @count_call()
    edit process = @processes[node]
    if process.is_input_closed { panic("a closed input was written") }
    if process.is_stopped { panic("a stopped command was sent more") }
    taken = bytes.first_items(process.pipe_size - process.input.size)
    process.input.extend(taken)
    process.received.extend(taken)
    taken.size
  }

  fn close(edit self, pipe: Pipe) {
    if pipe is :output(owner) | :input(owner) and @processes[owner].is_stop_due() {
      panic("a stopped command's pipe was closed")
    }

    match pipe {
      :output(node) => {
        edit process = @processes[node]
        process.is_output_closed = true
        process.was_cut_off = process.exit is none and not process.is_known_ended
      }
      :input(node) => @processes[node].is_input_closed = true
    }
  }

  fn stop(edit self, nodes: [Size]) -> Commands.stop {
    for node in nodes {
      edit process = @processes[node]
      if process.is_stopped { panic("a command was stopped twice") }
      process.is_stopped = true
      if process.stop_cause is none { @is_stopping = true }
      if process.exit is none and process.grace == 0 { process.exit = :stopped }
    }

    :begun
  }

  fn next_ending(edit self) -> Ending? {
    @awaited = none
    @count_call()
    node = @processes.find_where(process => process.has_unreported_exit()) else {
      for failed in replace(edit @new_failures, []) {
        if not @has_signaled() { @blame(failed) }
      }

      return none
    }

    edit process = @processes[node]
    process.is_known_exited = true
    process.is_input_closed = true
    if not process.is_stopped and not process.has_succeeded(@plan.nodes[node]) {
      @new_failures.push(node)
    }

    Ending { node, exit: try process.exit, unread: process.input.size }
  }

  // These commands leave nothing in the background.
  fn release_exited(self) {}
  fn stop_leftovers(self) -> Commands.stop_leftovers { :done }

  fn check_signals(self) -> Commands.check_signals {
    if @has_signaled() { :signaled } else { :quiet }
  }
}
