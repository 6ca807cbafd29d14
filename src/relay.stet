// All of the bytes that are between commands, and the rule for when a producer is held back.
import ./channel { Channel }
import ./merge { Merge }
import ./plan { Bound, Plan }

// This is what a pipe usually holds, so a larger read would gain nothing.
pub const max_read = 64 << 10

// Where an edge's channel is: which merge, and which of its inputs.
pub data Place { consumer: Size, input: Size }

pub type Relay {
  pub readonly merges: List<Merge>,         // One for each node.
  pub readonly outputs: List<List<Place>>,  // The edges that leave each node.
  producers: List<List<Size>>,              // The node behind each input of each merge.
  places: List<Place>,                      // One for each edge.
}

pub fn Relay.new(plan: Plan) -> Relay {
  var bounds = List.filled(plan.nodes.size, List<Bound>())
  var producers = List.filled(plan.nodes.size, List<Size>())
  var outputs = List.filled(plan.nodes.size, List<Place>()), places = List<Place>()
  for edge in plan.edges {
    place = Place { consumer: edge.to, input: bounds[edge.to].size }
    bounds[edge.to].push(edge.bound)
    producers[edge.to].push(edge.from)
    outputs[edge.from].push(place)
    places.push(place)
  }

  merges = List.filled_by(plan.nodes.size, node => Merge.new(plan.nodes[node].rule, bounds[node]))
  Relay { merges, outputs, producers, places }
}

pub fn Relay.at(self, place: Place) -> read Channel { @merges[place.consumer].inputs[place.input] }

// `edge` is a position in the plan's list of edges.
pub fn Relay.channel(self, edge: Size) -> read Channel { @at(@places[edge]) }

// Whether a consumer is still waiting for more of the node's output.
pub fn Relay.wants_output(self, node: Size) -> Bool {
  @outputs[node].any(place => @at(place).state is :open)
}

// The consumers whose full buffers are holding the node back.
pub fn Relay.holding_consumers(self, node: Size) -> List<Size> {
  @outputs[node].filter(place => @at(place).holds_producer()).map(place => place.consumer)
}

// The producers that the node's merge is waiting for.
pub fn Relay.awaited_producers(self, node: Size) -> List<Size> {
  @merges[node].awaited_inputs().map(input => @producers[node][input])
}

// How many bytes may be read from the node now. Every consumer gets all of them, so the fullest
// buffer decides. But if the node is stuck, its full buffers spill instead.
pub fn Relay.read_limit(self, node: Size, is_stuck: Bool = false) -> Size {
  // A producer is held back only by a full buffer, on an edge that hasn't been cut.
  claim (result == 0)
    == (not is_stuck and any place in @outputs[node] {
      @at(place).state is :open and @at(place).buffer.size == @at(place).buffer.bound
    })

  // What's read fits in every buffer, unless the producer is stuck.
  claim is_stuck or every place in @outputs[node] {
    @at(place).state is not :open or @at(place).buffer.size + result <= @at(place).buffer.bound
  }

  var limit: Size = max_read
  for place in @outputs[node] {
    channel = @at(place)
    if is_stuck and channel.holds_producer() { continue }
    if channel.state is :open { limit = min(limit, channel.buffer.room()) }
  }

  limit
}

pub fn Relay.push_output(edit self, node: Size, bytes: [u8]) {
  for place in @outputs[node] {
    if @at(place).state is :open { @merges[place.consumer].push(place.input, bytes) }
  }
}

pub fn Relay.end_output(edit self, node: Size) {
  for place in @outputs[node] {
    if @at(place).state is :open { @merges[place.consumer].end(place.input) }
  }
}

pub fn Relay.mark_sent(edit self, node: Size, count: Size) { @merges[node].mark_sent(count) }

pub fn Relay.mark_exited(edit self, node: Size, unread: Int) { @merges[node].close(unread) }
