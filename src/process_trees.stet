// Finds a command's processes in /proc, and reads what state they're in.
import io
import unix { SignalKind }

// What /proc says about a process. `state` is a letter, as in ps, and the last two are sets of
// bits.
pub type Status { state: u8, parent: Int, session: Int?, threads: Int, pending: Int, ignored: Int }

const sigterm_bit = 1 << (SignalKind.term.number - 1)

pub fn Status.is_dead(self) -> Bool { @state is 'Z' | 'X' and @threads <= 1 }

pub fn Status.is_paused(self) -> Bool { @state is 'T' | 't' }

pub fn Status.is_running(self) -> Bool { not @is_paused() and @state is not 'Z' | 'X' }

pub fn Status.awaits_sigterm(self) -> Bool {
  @is_paused() and ((@pending | @ignored) & sigterm_bit) == 0
}

fn parse_status(text: Str) -> Status? {
  lines = text.lines()
  Status {
    state: try (try field(lines, "State:")).get(0),
    parent: try (try field(lines, "PPid:")).to_int(),
    session: field(lines, "NSsid:")?.to_int(),
    threads: try (try field(lines, "Threads:")).to_int(),
    pending: try parse_signals(try field(lines, "ShdPnd:")),
    ignored: try parse_signals(try field(lines, "SigIgn:")),
  }
}

// This leaves out the real-time signals.
fn parse_signals(hex: Str) -> Int? { hex.last_bytes(8).parse_digits(16) }

fn field(lines: [Str], name: Str) -> Str? {
  line = try lines.first_where(line => line.starts_with(name))
  line.trim_prefix(name).words().first()
}

// A process can end at any moment, and reading about it then fails in several ways. One that can't
// be seen for another reason isn't paused, but the stop still reaches it.
pub fn status_of(pid: Int) -> Status? {
  bytes = io.read("/proc/{pid}/status") catch _ { return none }
  parse_status(bytes.utf8_lossy())
}

pub fn children_of(pid: Int) -> List<Int> {
  threads = io.list_names("/proc/{pid}/task") catch _ { return [] }
  threads.flat_map(thread => {
    text = io.read_text("/proc/{pid}/task/{thread}/children") catch _ { "" }
    text.words().filter_map(word => word.to_int())
  })
}

// The shell's parent is the process that tracks its tree, and adopts the tree's orphans.
pub fn tracker_of(shell: Int) -> Int? {
  tracker = (try status_of(shell)).parent
  if (try status_of(tracker)).parent == Process.pid() { tracker } else { none }
}

// Returns the live processes in the sessions that these shells led until they exited.
pub fn left_by(shells: Set<Int>) -> List<Int> {
  names = io.list_names("/proc") catch _ { return [] }
  names.filter_map(name => name.to_int()).filter(pid => {
    status = status_of(pid) else return false

    // A session that has a leader is a new one, which was given the same number.
    status.session is some(leader)
      and leader > 0
      and shells.has(leader)
      and status_of(leader) is none
      and not status.is_dead()
  })
}
