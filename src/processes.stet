// Runs commands as child processes.
//
// std/children watches the processes, but the pipes are held here. It would read 64 KB at a time,
// and carry on reading a paused child after its exit, so it couldn't keep a buffer within a bound.
import children { Children }
import exec
import net
import tasks
import ./commands { Commands, Ending, Exit, Pipe }
import ./interruption { SignalWatch }
import ./termination

type Ends { reader: net.Conn, writer: net.Conn }

pub type Processes {
  signals: SignalWatch,
  running: Children<Size> = Children<Size>.new(max_queued_bytes: 0),

  // The reading end of an input is kept too, to find out what the command left unread.
  inputs: Map<Size, Ends> = Map(),
  outputs: Map<Size, net.Conn> = Map(),

  // The process id of each command's shell, until it's released, and which of them have exited.
  shells: Map<Size, Int> = Map(),
  exited: List<Size> = [],
}

pub fn Processes.new(signals: SignalWatch) -> Processes { Processes { signals } }

type StartFailure { reason: Text }

fn open_pipe() -> Ends {
  match Exec.pipe() {
    :ok(reader, writer) => Ends { reader, writer }
    :failed(cause) => fail StartFailure { reason: "{cause.error()}" }
  }
}

fn Processes.spawn(edit self, node: Size, command: Str, has_input: Bool, has_output: Bool) {
  input = if has_input { some(open_pipe()) } else { none }
  output = if has_output { some(open_pipe()) } else { none }
  options = exec.Start {
    ..termination.start_options(),
    input: if input is some(ends) { :conn(ends.reader.id()) } else { :discard },
    output: if output is some(ends) { :conn(ends.writer.id()) } else { :inherit },
    error: :inherit,
  }

  started = exec.start(exec.any_program("/bin/sh", ["-c", "--", command]), options)
  match started {
    :started(child) => @shells[node] = Exec.pid(child)
    :not_runnable => fail StartFailure { reason: "/bin/sh can't be run" }
    :failed(cause) => fail StartFailure { reason: "{cause.error()}" }
  }

  stop = termination.stop_options()
  if not @running.add(node, started, stop: stop) { panic("a node is started only once") }
  if take input is some(ends) { @inputs[node] = ends }
  if take output is some(ends) { @outputs[node] = take ends.reader }
}

fn Processes.conn(self, pipe: Pipe) -> net.ConnId {
  match pipe {
    :output(node) => (@outputs.get(node) else panic("the output is open")).id()
    :input(node) => (@inputs.get(node) else panic("the input is open")).writer.id()
  }
}

// Empties the input of a command that has exited, and returns how many bytes were still in it.
fn Processes.discard_input(self, node: Size) -> Int {
  ends = @inputs.get(node) else return 0
  var unread = List<u8>()
  while Net.read_some(ends.reader, edit unread, 1 << 20) is :ok(count) and count > 0 {}
  unread.size
}

fn exit_of(outcome: exec.RunResult) -> Exit {
  match outcome.status {
    :exited(code) => :exited(code)
    :killed(signal) => :killed(signal)
    :canceled => :stopped
    else => :unknown
  }
}

pub Processes is Commands {
  fn start(
    edit self,
    node: Size,
    command: Str,
    has_input: Bool,
    has_output: Bool,
  ) -> Commands.start {
    @spawn(node, command, has_input, has_output) catch StartFailure(e) { return :failed(e.reason) }
    :started
  }

  fn wait(edit self, pipes: [Pipe]) -> Commands.wait {
    targets: List<exec.Awaited> = pipes.map(pipe => {
      if pipe is :output(_) { :readable(@conn(pipe)) } else { :writable(@conn(pipe)) }
    })

    if targets.is_empty() {
      @running.wait()
      return :ready([])
    }

    (_, found) = tasks.race(() => @running.wait(), () => Exec.wait_for_any(targets))
    match found {
      :ready(indexes) => :ready(indexes.map(index => pipes[index]))
      :timed_out | :canceled => :ready([])
      :unknown | :malformed => {
        _ = tasks.sleep(1ms)
        :ready(pipes.list())
      }
    }
  }

  fn read(self, node: Size, edit into: List<u8>, max_bytes: Size) -> Commands.read {
    match Net.read_some(@conn(:output(node)), edit into, max_bytes) {
      :ok(_) => :ok
      :closed => :ended
      :broken => panic("reading a pipe doesn't fail")
    }
  }

  fn write(self, node: Size, bytes: [u8]) -> Size {
    match Net.write_some(@conn(:input(node)), bytes) {
      :sent(count) => count
      :closed | :secured => panic("the pipe's reading end is held open")
    }
  }

  fn close(self, pipe: Pipe) { Net.close(@conn(pipe)) }

  fn stop(edit self, nodes: [Size]) -> Commands.stop {
    termination.stop(edit @running, nodes)
    :signaled
  }

  fn next_ending(edit self) -> Ending? {
    :exited(node, outcome) = (try @running.next()) else panic("std/children holds no streams")
    @exited.push(node)
    Ending { node, exit: exit_of(outcome), unread: @discard_input(node) }
  }

  fn release_exited(edit self) {
    while @exited.pop() is some(node) {
      _ = @inputs.swap_remove(node)
      _ = @shells.swap_remove(node)
    }
  }

  fn stop_leftovers(self) -> Commands.stop_leftovers {
    termination.stop_leftovers(@shells.values())
    :done
  }

  fn check_signals(self) -> Commands.check_signals { @signals.check() }
}
