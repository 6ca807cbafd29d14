// Finds a command's processes in /proc, to stop them in ways that std/children can't.
import exec
import io
import tasks
import unix { SignalKind }

// How long to wait for a signal to arrive. One may never, as at the first process of a container.
const patience = 1s

// What /proc says about a process. `state` is a letter, as in ps, and the last two are sets of
// bits.
type Status { state: u8, parent: Int, session: Int?, threads: Int, pending: Int, ignored: Int }

const sigterm_bit = 1 << (SignalKind.term.number - 1)

fn Status.is_dead(self) -> Bool { @state is 'Z' | 'X' and @threads <= 1 }

fn Status.is_paused(self) -> Bool { @state is 'T' | 't' }

fn Status.is_running(self) -> Bool { not @is_paused() and @state is not 'Z' | 'X' }

fn Status.awaits_sigterm(self) -> Bool {
  @is_paused() and ((@pending | @ignored) & sigterm_bit) == 0
}

fn parse_status(text: Str) -> Status? {
  lines = text.lines()
  Status {
    state: try (try field(lines, "State:")).get(0),
    parent: try (try field(lines, "PPid:")).to_int(),
    session: field(lines, "NSsid:")?.to_int(),
    threads: try (try field(lines, "Threads:")).to_int(),
    pending: try parse_signals(try field(lines, "ShdPnd:")),
    ignored: try parse_signals(try field(lines, "SigIgn:")),
  }
}

// This leaves out the real-time signals.
fn parse_signals(hex: Str) -> Int? { hex.last_bytes(8).parse_digits(16) }

fn field(lines: [Str], name: Str) -> Str? {
  line = try lines.first_where(line => line.starts_with(name))
  line.trim_prefix(name).words().first()
}

// A process can end at any moment, and reading about it then fails in several ways. One that can't
// be seen for another reason isn't paused, but the stop still reaches it.
fn status_of(pid: Int) -> Status? {
  bytes = io.read("/proc/{pid}/status") catch _ { return none }
  parse_status(bytes.utf8_lossy())
}

fn children_of(pid: Int) -> List<Int> {
  threads = io.list_names("/proc/{pid}/task") catch _ { return [] }
  threads.flat_map(thread => {
    text = io.read_text("/proc/{pid}/task/{thread}/children") catch _ { "" }
    text.words().filter_map(word => word.to_int())
  })
}

// Returns false if the process is gone, or belongs to another user.
fn send(pid: Int, signal: SignalKind) -> Bool { ProcessControl.signal(pid, signal) is :done }

fn wait_while(pids: [Int], is_unready: fn(Int, Status) -> Bool) {
  deadline = Clock.monotonic() + patience
  for pid in pids {
    while Clock.monotonic() < deadline
        and status_of(pid) is some(status)
        and is_unready(pid, status) {
      _ = tasks.sleep(1ms)
    }
  }
}

// Returns the processes that it paused, with parents before their children. A paused parent can't
// start another child, or notice that one is paused.
fn pause_descendants(root: Int) -> List<Int> {
  var paused = Set<Int>()
  loop {
    children = ([root] + paused.keys()).flat_map(pid => children_of(pid))
    found = children.filter(pid => not paused.has(pid) and send(pid, :stop))
    if found.is_empty() { return paused.keys() }

    // This sends it again in case of a SIGCONT, which a service manager sends after its SIGTERM.
    wait_while(found, (pid, status) => status.is_running() and send(pid, :stop))
    paused.extend(found)
  }
}

// The shell's parent is the process that tracks its tree, and adopts the tree's orphans.
fn tracker_of(shell: Int) -> Int? {
  tracker = (try status_of(shell)).parent
  if (try status_of(tracker)).parent == Process.pid() { tracker } else { none }
}

// Sends SIGTERM to all of a tree's processes at once.
//
// The system signals one process or group at a time, so `wc` in `timeout 60 cat | wc` could see
// `cat` die, and finish on part of its input. So they're all paused first, and go on only once each
// has its SIGTERM waiting.
pub fn terminate(child: exec.ChildId) {
  shell = Exec.pid(child)
  paused = if tracker_of(shell) is some(tracker) { pause_descendants(tracker) } else { [] }

  // A tracker whose shell has ended is already dealing with the rest.
  if not (status_of(shell) is some(status) and status.is_dead()) {
    _ = Exec.signal(child, :term, true)
    wait_while(paused, (_, status) => status.awaits_sigterm())
  }

  // Children go first, since a paused group gets a SIGHUP if its parent ends.
  for pid in reverse paused { _ = send(pid, :cont) }
}

// Returns the live processes in the sessions that these shells led until they exited.
fn left_by(shells: Set<Int>) -> List<Int> {
  names = io.list_names("/proc") catch _ { return [] }
  names.filter_map(name => name.to_int()).filter(pid => {
    status = status_of(pid) else return false

    // A session that has a leader is a new one, which was given the same number.
    status.session is some(leader)
      and leader > 0
      and shells.has(leader)
      and status_of(leader) is none
      and not status.is_dead()
  })
}

// Sends SIGTERM to what's left in these shells' sessions, and SIGKILL after the grace period.
pub fn stop_sessions(shells: [Int], grace: Duration) {
  if shells.is_empty() { return }
  sessions = Set.of(shells)
  var left = left_by(sessions)
  for pid in left { _ = send(pid, :term) }
  deadline = Clock.monotonic() + grace
  while not left.is_empty() and Clock.monotonic() < deadline + patience {
    if Clock.monotonic() >= deadline {
      for pid in left { _ = send(pid, :kill) }
    }

    _ = tasks.sleep(50ms)
    left = left_by(sessions)
  }
}
