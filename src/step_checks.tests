// The rules that are checked at every step of a simulated run. They use only what the commands saw,
// and none of the runner's own records.
import sim { always }
import ./commands { Commands }
import ./fake_commands { FakeCommands, writer_of }
import ./fake_disk { disk_with_temp_folder }
import ./random_graphs { Shape }
import ./traffic { Traffic }

// This only names the kinds of fake. The checks read those of the test that calls them.
with Commands = FakeCommands.empty(), Disk = disk_with_temp_folder()

pub fn traffic() -> Traffic {
  Traffic { plan: Commands.plan, processes: Commands.processes }
}

fn is_in_order() -> Bool {
  now = traffic()
  now.plan.edges.all(edge => now.processes[edge.from].produced.starts_with(now.arrived(edge)))
}

// An edge that's over its bound got none of its bytes since the last wait, unless it was then in a
// circle of waits.
fn is_within_bounds(shape: Shape) -> Bool {
  now = traffic()
  now.plan.edges.all(edge => {
    if now.in_transit(edge).size <= edge.bound { return true }
    then = Traffic { plan: now.plan, processes: Commands.at_last_wait }
    has_grown = now.processes[edge.from].produced.size > then.processes[edge.from].produced.size
    may_spill = shape is :anything and now.plan.edges.count(other => other.to == edge.to) > 1
    may_spill and (not has_grown or then.is_in_circle(edge))
  })
}

// By the next wait, only the edges that are still over their bounds have files, at most two each.
pub fn gives_disk_space_back() -> Bool {
  if Commands.is_stopping or Commands.awaited is none { return true }
  now = traffic()
  Disk.open_count() <= 2 * now.plan.edges.count(edge => now.in_transit(edge).size > edge.bound)
}

fn holds_only_behind_full_buffers() -> Bool {
  if Commands.is_stopping { return true }  // A run that has been given up relays nothing more.
  awaited = Commands.awaited else return true
  now = traffic()
  now.plan.edges.all(edge => {
    now.processes[edge.from].is_output_closed
      or now.processes[edge.from].is_stopped
      or awaited.has(:output(edge.from))
      or now.plan.edges.any(other => other.from == edge.from and now.is_full(other))
  })
}

// The runner waits to write to just those commands that it has something for.
fn feeds_whoever_it_can() -> Bool {
  if Commands.is_stopping { return true }
  awaited = Commands.awaited else return true
  now = traffic()
  every node in 0..now.processes.size { awaited.has(:input(node)) == now.can_feed(node) }
}

// An input is finished once it has been sent everything, and an output once it has ended or has no
// reader. Each is closed before the next wait, and never sooner. The fake refuses to close a
// stopped command's pipes at all.
fn closes_just_finished_pipes() -> Bool {
  now = traffic()
  is_waiting = Commands.awaited is not none and not Commands.is_stopping
  now.plan.edges.all(edge => {
    (producer, consumer) = (now.processes[edge.from], now.processes[edge.to])
    is_output_finished = producer.is_known_ended
      or now.plan.edges.all(out => out.from != edge.from or not now.has_reader(out))
    is_input_finished = consumer.is_known_exited
      or (now.plan.edges.all(into => into.to != edge.to or now.is_finished(into))
        and not now.can_feed(edge.to))
    is_closed_on_time(
      producer.is_output_closed,
      is_output_finished,
      is_waiting and not producer.is_stopped,
    )
      and is_closed_on_time(
        consumer.is_input_closed,
        is_input_finished,
        is_waiting and not consumer.is_stopped,
      )
  })
}

fn is_closed_on_time(is_closed: Bool, is_finished: Bool, is_waiting: Bool) -> Bool {
  if is_closed { is_finished } else { not (is_finished and is_waiting) }
}

// Each stop that a failure calls for has begun by the next wait.
fn stops_on_time() -> Bool {
  if Commands.awaited is none { return true }
  Commands.processes.all(process => process.is_stopped or process.stop_cause is none)
}

fn ends_inputs_only_after_success() -> Bool {
  now = traffic()
  now.plan.on_failure is :carry_on or now.plan.edges.all(edge => {
    consumer = now.processes[edge.to]
    not consumer.is_input_closed or consumer.is_known_exited or now.has_succeeded(edge.from)
  })
}

fn follows_merge_rule(node: Size) -> Bool {
  stream = Commands.processes[node].received
  match Commands.plan.nodes[node].rule {
    :lines =>
      stream.split('\n').all(line => line.all(byte => writer_of(byte) == writer_of(line[0])))
    :concat => {
      inputs = Commands.plan.edges.filter(edge => edge.to == node)
      inputs.flat_map(edge => Commands.processes[edge.from].produced).starts_with(stream)
    }
  }
}

fn follows_merge_rules() -> Bool {
  every node in 0..Commands.processes.size { follows_merge_rule(node) }
}

// No consumer or concat takes what the signal left of an output for the whole, and no producer gets
// a SIGPIPE because the signal ended its consumer.
pub fn passes_on_no_signal() -> Bool {
  now = traffic()
  every at, edge in now.plan.edges {
    (producer, consumer) = (now.processes[edge.from], now.processes[edge.to])
    has_moved_on = consumer.has_read_end
      or (now.plan.nodes[edge.to].rule is :concat and now.plan.edges[at + 1..].any(later => {
        later.to == edge.to and not now.arrived(later).is_empty()
      }))

    not (producer.is_truncated and has_moved_on)
      and not (consumer.is_signaled and not consumer.is_stopped and producer.was_cut_off)
  }
}

fn watch_bytes<E>(work: fn() fails E) {
  always(is_in_order, () => always(follows_merge_rules, work))
}

fn watch_pipes<E>(work: fn() fails E) {
  always(holds_only_behind_full_buffers, () => always(feeds_whoever_it_can, () => {
    always(closes_just_finished_pipes, work)
  }))
}

fn watch_failures<E>(work: fn() fails E) {
  always(stops_on_time, () => always(ends_inputs_only_after_success, work))
}

// Checks the rules that every run has to keep, at each step of the work.
pub fn watch<E>(shape: Shape, work: fn() fails E) {
  watch_failures(() => watch_bytes(() => watch_pipes(() => {
    always(() => is_within_bounds(shape), work)
  })))
}
