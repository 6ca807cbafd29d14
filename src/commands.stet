// What the runner needs from the commands that it runs. Each is known by its node's position.

pub type Exit = exited(Int) | killed(Int) | stopped | unknown

// `unread` counts the bytes that were written to the command, and that it never read.
pub data Ending { node: Size, exit: Exit, unread: Int }

// A command's output, to read from, or its input, to write to.
pub type Pipe = output(Size) | input(Size)

pub port Commands {
  // Without an input pipe the command reads nothing. Without an output pipe it writes to the
  // runner's own output.
  start(node: Size, command: Str, has_input: Bool, has_output: Bool) within forever
    -> started | failed(Text)

  // Waits until one of the pipes is worth trying, or a command has exited. It returns those pipes.
  wait(pipes: [Pipe]) within forever -> ready(List<Pipe>)

  // Appends what the command has written so far, which may be nothing.
  read(node: Size, edit into: List<u8>, max_bytes: Size) -> ok | ended
    guarded claim into.size <= old into.size + max_bytes

  // Returns how many of the bytes there was room for.
  write(node: Size, bytes: [u8]) -> Size

  close(pipe: Pipe)

  // Signals these commands to end, without closing their inputs, as termination.stet describes.
  // Their Endings come later, as usual.
  stop(nodes: [Size]) within forever -> begun

  next_ending() -> Ending?

  // Lets go of the commands whose Endings have been taken. If one left a process in the background,
  // that sees its input end, and runs on.
  release_exited()

  // The other way to finish with those commands. It stops what they left in the background, with no
  // input closed first, and waits until that's gone.
  stop_leftovers() within forever -> done

  // Says at once whether the runner has been sent a signal to stop, even if that hasn't canceled
  // its task yet.
  check_signals() within forever -> quiet | signaled
}
