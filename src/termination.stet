// How commands are stopped, whether for a failure, for a signal or because the runner gives up.
//
// 1. The runner stops using the command's pipes, but leaves them open. If they were closed, it
//    would take part of its input for the whole, or get a SIGPIPE while it cleans up.
// 2. All of its processes are paused. The system signals one process or group at a time, so `wc` in
//    `timeout 60 cat | wc` could otherwise see `cat` die, and finish on part of its input.
// 3. Each is sent SIGTERM.
// 4. Once each has that waiting, they're resumed, and can clean up.
// 5. Any that are left after the grace period get SIGKILL. std/children sends that while the runner
//    waits, so that the rest of the graph can run meanwhile.
// 6. If the whole run is being stopped, so are the leftovers of the shells that have just exited. A
//    shell that traps the runner's signal may exit before step 2, and leave processes that mustn't
//    see their input end when the runner exits.
import children { Children }
import exec
import tasks
import unix { SignalKind }
import ./process_trees { Status, children_of, left_by, status_of, tracker_of }

// How long a command has between SIGTERM and SIGKILL.
const grace = 2s

// How long to wait for a signal to arrive. One may never, as at the first process of a container.
const patience = 1s

// How many commands are sent SIGTERM side by side. Each needs an open file for a moment.
const max_stops_at_once = 16

// How to start a command so that it can be stopped.
pub fn start_options() -> exec.Start {
  exec.Start {
    // A stop has to reach processes that have left the shell's group, as `timeout` does, before
    // their input is closed. This is also a new session: in a mere group of its own, a command that
    // used the terminal would be suspended forever.
    group: :tree_until_exit,

    // The signal that stops the runner may kill the shell before the runner hears of either.
    ends_group: :after(grace),
  }
}

// std/children is only needed for step 5, but it always sends another signal first. A second
// SIGTERM could cut a cleanup short, and a second SIGCONT is harmless.
pub fn stop_options() -> exec.StopOptions { exec.StopOptions { signal: :cont, grace } }

// Takes steps 2 to 4, and starts the clock for step 5.
pub fn stop(edit running: Children<Size>, nodes: [Size]) {
  shells = nodes.filter_map(node => running.child(node))
  _ = tasks.map(shells, max_stops_at_once, shell => terminate(shell))
  for node in nodes { running.stop(node) }
}

fn terminate(child: exec.ChildId) {
  shell = Exec.pid(child)
  paused = if tracker_of(shell) is some(tracker) { pause_descendants(tracker) } else { [] }

  // A tracker whose shell has ended is already dealing with the rest.
  if not (status_of(shell) is some(status) and status.is_dead()) {
    _ = Exec.signal(child, :term, true)
    wait_while(paused, (_, status) => status.awaits_sigterm())
  }

  // Children go first, since a paused group gets a SIGHUP if its parent ends.
  for pid in reverse paused { _ = send(pid, :cont) }
}

// Returns the processes that it paused, with parents before their children. A paused parent can't
// start another child, or notice that one is paused.
fn pause_descendants(root: Int) -> List<Int> {
  var paused = Set<Int>()
  loop {
    children = ([root] + paused.keys()).flat_map(pid => children_of(pid))
    found = children.filter(pid => not paused.has(pid) and send(pid, :stop))
    if found.is_empty() { return paused.keys() }

    // This sends it again in case of a SIGCONT, which a service manager sends after its SIGTERM.
    wait_while(found, (pid, status) => status.is_running() and send(pid, :stop))
    paused.extend(found)
  }
}

// Step 6, for shells that have exited. It waits until their sessions are empty.
pub fn stop_leftovers(shells: [Int]) {
  if shells.is_empty() { return }
  sessions = Set.of(shells)
  var left = left_by(sessions)
  for pid in left { _ = send(pid, :term) }
  deadline = Clock.monotonic() + grace
  while not left.is_empty() and Clock.monotonic() < deadline + patience {
    if Clock.monotonic() >= deadline {
      for pid in left { _ = send(pid, :kill) }
    }

    _ = tasks.sleep(50ms)
    left = left_by(sessions)
  }
}

// Returns false if the process is gone, or belongs to another user.
fn send(pid: Int, signal: SignalKind) -> Bool { ProcessControl.signal(pid, signal) is :done }

fn wait_while(pids: [Int], is_unready: fn(Int, Status) -> Bool) {
  deadline = Clock.monotonic() + patience
  for pid in pids {
    while Clock.monotonic() < deadline
        and status_of(pid) is some(status)
        and is_unready(pid, status) {
      _ = tasks.sleep(1ms)
    }
  }
}
