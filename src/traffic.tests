// Works out what's on each edge, and who is waiting for whom, from what simulated commands saw. It
// follows NOTES.md, and shares no code with the runner.
import ./fake_commands { Process, writer_of }
import ./plan { Edge, Plan }

// A run at one moment.
pub data Traffic { plan: Plan, processes: List<Process> }

// The bytes of `stream` that came along this edge, without a newline that a line merge added.
pub fn Traffic.share_of(self, edge: Edge, stream: [u8]) -> List<u8> {
  var share = List<u8>(), writer = -1
  for byte in stream {
    if byte != '\n' { writer = writer_of(byte) }
    if writer == edge.from { share.push(byte) }
  }

  producer = @processes[edge.from]
  may_add_newline = @has_ended(edge) and @plan.nodes[edge.to].rule is :lines
  if may_add_newline and share.size == producer.produced.size + 1 and share.last() == '\n' {
    _ = share.pop()
  }

  share
}

pub fn Traffic.arrived(self, edge: Edge) -> List<u8> {
  @share_of(edge, @processes[edge.to].received)
}

// The bytes that the runner has read for a consumer that's still running, and not passed on.
pub fn Traffic.in_transit(self, edge: Edge) -> [u8] {
  if @processes[edge.to].is_gone() { return [] }
  @processes[edge.from].produced[@arrived(edge).size..]
}

pub fn Traffic.is_full(self, edge: Edge) -> Bool { @in_transit(edge).size >= edge.bound }

// Whether the runner has been told of an exit that counts as the node's success.
pub fn Traffic.has_succeeded(self, node: Size) -> Bool {
  @processes[node].is_known_exited and @processes[node].has_succeeded(@plan.nodes[node])
}

fn Traffic.has_ended(self, edge: Edge) -> Bool {
  @processes[edge.from].is_known_ended
    and (@plan.on_failure is :carry_on or @has_succeeded(edge.from))
}

// Whether the runner has been told that the node failed by itself.
pub fn Traffic.has_failed(self, node: Size) -> Bool {
  @processes[node].is_known_exited and not @has_succeeded(node) and not @processes[node].is_stopped
}

// Whether the edge's consumer is running, or only seems to be. One that only seems to read is still
// stopped by its producer's failure, or by one that stops everything.
pub fn Traffic.has_reader(self, edge: Edge) -> Bool {
  if not @processes[edge.to].is_gone() { return true }
  @processes[edge.to].seems_to_read and match @plan.on_failure {
    :carry_on => true
    :stop_downstream => not @has_failed(edge.from)
    :stop_all => every node, planned in @plan.nodes {
      not @has_failed(node) or (planned.is_optional and node != edge.from)
    }
  }
}

// Whether a command that failed by itself feeds the node, directly or through others.
pub fn Traffic.is_fed_by_failure(self, node: Size) -> Bool {
  @plan.edges.any(edge => {
    edge.to == node and (@has_failed(edge.from) or @is_fed_by_failure(edge.from))
  })
}

pub fn Traffic.is_finished(self, edge: Edge) -> Bool {
  @has_ended(edge) and @in_transit(edge).is_empty()
}

fn Traffic.is_mid_line(self, node: Size) -> Bool {
  @plan.nodes[node].rule is :lines
    and @processes[node].received.last() is some(byte)
    and byte != '\n'
}

// The edges that the node's merge rule allows its next byte to come from.
fn Traffic.next_inputs(self, node: Size) -> List<Edge> {
  if @processes[node].is_gone() { return [] }
  inputs = @plan.edges.filter(edge => edge.to == node)
  if @is_mid_line(node) and @processes[node].received.last() is some(byte) {
    return inputs.filter(edge => edge.from == writer_of(byte))
  }

  unfinished = inputs.filter(edge => not @is_finished(edge))
  if @plan.nodes[node].rule is :concat { unfinished.first_items(1).list() } else { unfinished }
}

// Whether the runner has something that it could write to the node.
pub fn Traffic.can_feed(self, node: Size) -> Bool {
  needs_whole_line = @plan.nodes[node].rule is :lines and not @is_mid_line(node)
  @next_inputs(node).any(edge => {
    held = @in_transit(edge)
    @has_ended(edge)
      or @is_full(edge)
      or if needs_whole_line { held.has('\n') } else { not held.is_empty() }
  })
}

// Until its output closes, a node waits for the consumers of its full edges. If it can't be fed, it
// also waits for the producers that could change that.
fn Traffic.awaited_by(self, node: Size) -> List<Size> {
  may_write = not @processes[node].is_known_ended
  holders = @plan.edges
    .filter(edge => edge.from == node and may_write and @is_full(edge))
    .map(edge => edge.to)
  if @can_feed(node) { holders } else { holders + @next_inputs(node).map(edge => edge.from) }
}

// Whether the edge is full, and its consumer can't be fed until, in the end, its producer goes on.
pub fn Traffic.is_in_circle(self, edge: Edge) -> Bool {
  if not @is_full(edge) or @can_feed(edge.to) { return false }
  var reached: List<Size> = [edge.to], next = 0
  while next < reached.size {
    for other in @awaited_by(reached[next]) { reached.push_unique(other) }
    next += 1
  }

  reached.has(edge.from)
}
