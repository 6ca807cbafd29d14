// Runs commands as child processes.
//
// std/children watches the processes, but the pipes are held here. It would read 64 KB at a time,
// and carry on reading a paused child after its exit, so it couldn't keep a buffer within a bound.
import children { Children }
import exec
import net
import tasks
import ./commands { Commands, Ending, Exit, Pipe }
import ./interruption { SignalWatch }
import ./termination

type Ends { reader: net.Conn, writer: net.Conn }

// A command counts as `exited` once its Ending has been taken. Until it's `released`, what it left
// in the background can still be stopped, and doesn't see its input end.
type Stage = running | exited | released

type Command {
  shell: Int,    // Its process id.
  input: Ends?,  // The reading end is kept too, to find out what the command left unread.
  output: net.Conn?,
  stage: Stage = :running,
}

pub type Processes {
  signals: SignalWatch,
  running: Children<Size> = Children<Size>.new(max_queued_bytes: 0),
  by_node: Map<Size, Command> = Map(),
}

pub fn Processes.new(signals: SignalWatch) -> Processes { Processes { signals } }

type StartFailure { reason: Text }

fn open_pipe() -> Ends {
  match Exec.pipe() {
    :ok(reader, writer) => Ends { reader, writer }
    :failed(cause) => fail StartFailure { reason: "{cause.error()}" }
  }
}

fn Processes.spawn(edit self, node: Size, command: Str, has_input: Bool, has_output: Bool) {
  input = if has_input { some(open_pipe()) } else { none }
  output = if has_output { some(open_pipe()) } else { none }
  options = exec.Start {
    ..termination.start_options(),
    input: if input is some(ends) { :conn(ends.reader.id()) } else { :discard },
    output: if output is some(ends) { :conn(ends.writer.id()) } else { :inherit },
    error: :inherit,
  }

  started = exec.start(exec.any_program("/bin/sh", ["-c", "--", command]), options)
  shell = match started {
    :started(child) => Exec.pid(child)
    :not_runnable => fail StartFailure { reason: "/bin/sh can't be run" }
    :failed(cause) => fail StartFailure { reason: "{cause.error()}" }
  }

  stop = termination.stop_options()
  if not @running.add(node, started, stop: stop) { panic("a node is started only once") }
  reader = if take output is some(ends) { some(take ends.reader) } else { none }
  @by_node[node] = Command { shell, input, output: reader }
}

fn Processes.command(self, node: Size) -> edit Command {
  @by_node.get(node) else panic("the command has started")
}

fn Processes.conn(self, pipe: Pipe) -> net.ConnId {
  match pipe {
    :output(node) => (@command(node).output else panic("the output is open")).id()
    :input(node) => (@command(node).input else panic("the input is open")).writer.id()
  }
}

// Empties the input of a command that has exited, and returns how many bytes were still in it.
fn Command.discard_input(self) -> Int {
  ends = @input else return 0
  var unread = List<u8>()
  while Net.read_some(ends.reader, edit unread, 1 << 20) is :ok(count) and count > 0 {}
  unread.size
}

fn exit_of(outcome: exec.RunResult) -> Exit {
  match outcome.status {
    :exited(code) => :exited(code)
    :killed(signal) => :killed(signal)
    :canceled => :stopped
    else => :unknown
  }
}

pub Processes is Commands {
  fn start(
    edit self,
    node: Size,
    command: Str,
    has_input: Bool,
    has_output: Bool,
  ) -> Commands.start {
    @spawn(node, command, has_input, has_output) catch StartFailure(e) { return :failed(e.reason) }
    :started
  }

  fn wait(edit self, pipes: [Pipe]) -> Commands.wait {
    targets: List<exec.Awaited> = pipes.map(pipe => {
      if pipe is :output(_) { :readable(@conn(pipe)) } else { :writable(@conn(pipe)) }
    })

    if targets.is_empty() {
      @running.wait()
      return :ready([])
    }

    (_, found) = tasks.race(() => @running.wait(), () => Exec.wait_for_any(targets))
    match found {
      :ready(indexes) => :ready(indexes.map(index => pipes[index]))
      :timed_out | :canceled => :ready([])
      :unknown | :malformed => {
        _ = tasks.sleep(1ms)
        :ready(pipes.list())
      }
    }
  }

  fn read(self, node: Size, edit into: List<u8>, max_bytes: Size) -> Commands.read {
    match Net.read_some(@conn(:output(node)), edit into, max_bytes) {
      :ok(_) => :ok
      :closed => :ended
      :broken => panic("reading a pipe doesn't fail")
    }
  }

  fn write(self, node: Size, bytes: [u8]) -> Size {
    match Net.write_some(@conn(:input(node)), bytes) {
      :sent(count) => count
      :closed | :secured => panic("the pipe's reading end is held open")
    }
  }

  fn close(self, pipe: Pipe) { Net.close(@conn(pipe)) }

  fn stop(edit self, nodes: [Size]) -> Commands.stop {
    termination.stop(edit @running, nodes)
    :begun
  }

  fn next_ending(edit self) -> Ending? {
    :exited(node, outcome) = (try @running.next()) else panic("std/children holds no streams")
    edit command = @command(node)
    command.stage = :exited
    Ending { node, exit: exit_of(outcome), unread: command.discard_input() }
  }

  fn release_exited(edit self) {
    for _, edit command in @by_node {
      if command.stage is not :exited { continue }
      command.input = none
      command.stage = :released
    }
  }

  fn stop_leftovers(self) -> Commands.stop_leftovers {
    termination.stop_leftovers(@by_node.filter_map((_, command) => {
      if command.stage is :exited { some(command.shell) } else { none }
    }))

    :done
  }

  fn check_signals(self) -> Commands.check_signals { @signals.check() }
}
