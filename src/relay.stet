// All of the bytes that are between commands, and the rule for when a producer is held back.
import ./channel { Channel, State }
import ./merge { Merge }
import ./plan { Bound, Plan }

// This is what a pipe usually holds, so a larger read would gain nothing.
pub const max_read = 64 << 10

// Where an edge's channel is: which merge, and which of its inputs.
pub data Place { consumer: Size, input: Size }

// The edge at this position in the plan has more to spill than the limit leaves room for.
pub data OverLimit { edge: Size }

pub type Relay {
  pub readonly merges: List<Merge>,          // One for each node.
  pub readonly outputs: List<List<Place>>,   // The edges that leave each node.
  pub readonly producers: List<List<Size>>,  // The node behind each input of each merge.
  places: List<Place>,                       // One for each edge.
  pub readonly spill_limit: Size,

  // For each node, whether its output counts as ended once it closes. Under a stop rule, that takes
  // its success.
  pub readonly may_end: List<Bool>,
}
  // The temporary files together are never larger than the limit.
  claim total_disk_used(@merges) <= @spill_limit
  claim @outputs.size == @merges.size and @producers.size == @merges.size
  claim @may_end.size == @merges.size
  claim every node, merge in @merges { @producers[node].size == merge.inputs.size }
  // A node's outputs are just the inputs that it's the producer of, and each is there once.
  claim every node, places in @outputs {
    every at, place in places {
      producer_at(@producers, place) == node and every earlier in 0..at { places[earlier] != place }
    }
  }
  claim every consumer, nodes in @producers {
    every input, node in nodes {
      node < @outputs.size and @outputs[node].has(Place { consumer, input })
    }
  }
  // No edge ends before its producer may.
  claim every consumer, merge in @merges {
    every input, channel in merge.inputs {
      channel.state is not :ended or @may_end[@producers[consumer][input]]
    }
  }
  claim every method except [mark_succeeded] { @may_end == old @may_end }
  claim every method except [drop_consumer] {
    every node, merge in @merges { merge.is_closed == (old @merges)[node].is_closed }
  }
  claim every method { @producers == old @producers and @places == old @places }
  claim every method { @spill_limit == old @spill_limit }

spec fn total_disk_used(merges: [Merge]) -> Int { merges.sum(merge => merge.disk_used()) }

spec fn total_spilled(merges: [Merge]) -> Int {
  merges.sum(merge => merge.inputs.sum(channel => channel.spilled))
}

proof fn files_hold_only_spilled_bytes(merges: [Merge]) {
  claim total_disk_used(merges) <= total_spilled(merges)

  prove every merge in merges {
    merge.disk_used() <= merge.inputs.sum(channel => channel.spilled)
  }
}

// How many bytes would go to disk, if each of these edges were given `count` more.
spec fn total_overflow(merges: [Merge], places: [Place], count: Size) -> Int {
  places.sum(place => {
    merges.get(place.consumer)?.inputs.get(place.input)?.overflow(count) else 0
  })
}

spec fn producer_at(producers: [List<Size>], place: Place) -> Size? {
  (try producers.get(place.consumer)).get(place.input)
}

// Whether every merge but this node's is as it was.
pub spec fn Relay.keeps_others(self, earlier: Relay, node: Int) -> Bool {
  @merges.size == earlier.merges.size and every other in 0..@merges.size {
    other == node or identical(@merges[other], earlier.merges[other])
  }
}

// Whether this is `earlier`, once each open edge from the node, and no other, has gained the bytes.
pub spec fn Relay.has_gained(self, earlier: Relay, node: Int, bytes: [u8]) -> Bool {
  @producers == earlier.producers and every consumer, merge in earlier.merges {
    every input, was in merge.inputs {
      now = @merges[consumer].inputs[input]
      if @producers[consumer][input] == node and was.state is :open {
        now.has_gained(was, bytes)
      } else {
        identical(now, was)
      }
    }
  }
}

// Whether this is `earlier`, once each edge from the node that was in this state, and no other, has
// ended, or is pending if it may not end yet.
pub spec fn Relay.has_ended(self, earlier: Relay, node: Int, state: State) -> Bool {
  @producers == earlier.producers and every consumer, merge in earlier.merges {
    every input, was in merge.inputs {
      now = @merges[consumer].inputs[input]
      if @producers[consumer][input] == node and was.state == state {
        now.has_ended(was, @may_end[node])
      } else {
        identical(now, was)
      }
    }
  }
}

pub fn Relay.new(plan: Plan) -> Relay {
  claim result.spill_limit == plan.spill_limit
  claim every may_end in result.may_end { may_end == (plan.on_failure is :carry_on) }

  // Each node has its merge rule, and an input for each edge that leads to it.
  claim result.merges.size == plan.nodes.size and result.places.size == plan.edges.size
  claim every node, merge in result.merges {
    merge.rule == plan.nodes[node].rule
      and not merge.is_closed
      and merge.inputs.size == plan.edges.count(edge => edge.to == node)
  }

  // Those inputs are in the order of the edges, and each has its edge's producer and bound.
  claim every at, edge in plan.edges {
    place = result.places[at]
    place.consumer == edge.to
      and place.input == plan.edges[..at].count(earlier => earlier.to == edge.to)
      and producer_at(result.producers, place) == edge.from
      and result.at(place).is_new()
      and result.at(place).buffer.bound == edge.bound
  }

  var bounds = List.filled(plan.nodes.size, List<Bound>())
  var producers = List.filled(plan.nodes.size, List<Size>())
  var outputs = List.filled(plan.nodes.size, List<Place>()), places = List<Place>()
  for done, edge in plan.edges {
    invariant bounds.size == plan.nodes.size
      and producers.size == plan.nodes.size
      and outputs.size == plan.nodes.size
      and places.size == done
    invariant every node, nodes in producers {
      nodes.size == bounds[node].size
        and nodes.size == plan.edges[..done].count(earlier => earlier.to == node)
    }

    invariant every at, place in places {
      place.consumer == plan.edges[at].to
        and place.input == plan.edges[..at].count(earlier => earlier.to == plan.edges[at].to)
        and producer_at(producers, place) == plan.edges[at].from
        and bounds[place.consumer][place.input] == plan.edges[at].bound
    }

    place = Place { consumer: edge.to, input: bounds[edge.to].size }
    bounds[edge.to].push(edge.bound)
    producers[edge.to].push(edge.from)
    outputs[edge.from].push(place)
    places.push(place)
  }

  merges = List.filled_by(plan.nodes.size, node => Merge.new(plan.nodes[node].rule, bounds[node]))
  may_end = List.filled(plan.nodes.size, plan.on_failure is :carry_on)
  Relay { merges, outputs, producers, places, spill_limit: plan.spill_limit, may_end }
}

pub fn Relay.at(self, place: Place) -> read Channel { @merges[place.consumer].inputs[place.input] }

// `edge` is a position in the plan's list of edges.
pub fn Relay.channel(self, edge: Size) -> read Channel { @at(@places[edge]) }

// Whether a consumer is still waiting for more of the node's output.
pub fn Relay.wants_output(self, node: Size) -> Bool {
  claim result == any consumer, merge in @merges {
    any input, channel in merge.inputs {
      @producers[consumer][input] == node and channel.state is :open
    }
  }

  @outputs[node].any(place => @at(place).state is :open)
}

// The consumers whose full buffers are holding the node back.
pub fn Relay.holding_consumers(self, node: Size) -> List<Size> {
  claim every place in @outputs[node] {
    not @at(place).holds_producer() or result.has(place.consumer)
  }

  var consumers = List<Size>()
  for place in @outputs[node] {
    if @at(place).holds_producer() { consumers.push(place.consumer) }
  }

  consumers
}

// The producers that the node's merge is waiting for.
pub fn Relay.awaited_producers(self, node: Size) -> List<Size> {
  claim result.is_empty() == (@merges[node].offer() is not none or @merges[node].is_done())

  @merges[node].awaited_inputs().map(input => @producers[node][input])
}

// How many bytes may be read from the node now. Every consumer gets all of them, so the fullest
// buffer decides. But if the node is stuck, its full buffers spill instead.
pub fn Relay.read_limit(self, node: Size, is_stuck: Bool = false) -> Size {
  // A producer is held back only by a full buffer, on an edge that hasn't been cut.
  claim (result == 0)
    == (not is_stuck and any place in @outputs[node] {
      @at(place).state is :open and @at(place).buffer.size == @at(place).buffer.bound
    })

  // What's read fits in every buffer, except those of a stuck producer that are already full.
  claim every place in @outputs[node] {
    channel = @at(place)
    channel.state is not :open
      or channel.buffer.size + result <= channel.buffer.bound
      or (is_stuck and channel.buffer.size == channel.buffer.bound)
  }

  var limit: Size = max_read
  for place in @outputs[node] {
    channel = @at(place)
    if is_stuck and channel.holds_producer() { continue }
    if channel.state is :open { limit = min(limit, channel.buffer.room()) }
  }

  limit
}

// Returns the first of the node's edges that the limit leaves no room for, if each were given
// `count` more bytes.
fn Relay.first_over_limit(self, node: Size, count: Size) -> Place? {
  claim (result is none)
    == (total_disk_used(@merges) + total_overflow(@merges, @outputs[node], count) <= @spill_limit)
  claim if result is some(place) { @outputs[node].has(place) and @at(place).overflow(count) > 0 }

  // Adding up the files visits every edge, so a read that spills nothing skips it.
  if @outputs[node].all(place => @at(place).overflow(count) == 0) { return none }

  var total = @merges.sum(merge => merge.inputs.sum(channel => channel.spill.disk_used()))
  for at, place in @outputs[node] {
    invariant total <= @spill_limit
      and total == total_disk_used(@merges) + total_overflow(@merges, @outputs[node][..at], count)

    total += @at(place).overflow(count)
    if total > @spill_limit { return place }
  }

  none
}

pub fn Relay.push_output(edit self, node: Size, bytes: [u8]) {
  claim if succeeds { @has_gained(old self, node, bytes) }

  // It's refused just if the files would pass the limit, and never while all that has ever been
  // spilled would fit too.
  spec needed = total_overflow(old @merges, old @outputs[node], bytes.size)
  claim (fails OverLimit { .. }) == (total_disk_used(old @merges) + needed > @spill_limit)
  claim if fails OverLimit { .. } { total_spilled(old @merges) + needed > @spill_limit }

  if @first_over_limit(node, bytes.size) is some(place) {
    proof files_hold_only_spilled_bytes(@merges)
    fail OverLimit { edge: @places.find(place) else panic("each input is an edge") }
  }

  for at, place in @outputs[node] {
    invariant every consumer, merge in old @merges {
      every input, was in merge.inputs {
        now = @merges[consumer].inputs[input]
        if @outputs[node][..at].has(Place { consumer, input }) and was.state is :open {
          now.has_gained(was, bytes)
        } else {
          identical(now, was)
        }
      }
    }

    invariant total_disk_used(@merges)
      == total_disk_used(old @merges)
        + total_overflow(old @merges, @outputs[node][..at], bytes.size)

    if @at(place).state is :open { @merges[place.consumer].push(place.input, bytes) }
  }
}

// Records that the node's output has closed.
pub fn Relay.end_output(edit self, node: Size) {
  claim @has_ended(old self, node, :open)

  @end_edges(node, :open)
}

// Lets the node's edges end, now if its output has closed, or else when it does.
pub fn Relay.mark_succeeded(edit self, node: Size) {
  claim @has_ended(old self, node, :pending)
  claim @may_end == (old @may_end).with_item_at(node, true)

  @may_end[node] = true
  @end_edges(node, :pending)
}

fn Relay.end_edges(edit self, node: Size, state: State) {
  require state is :open | :pending
  claim @has_ended(old self, node, state)

  for at, place in @outputs[node] {
    invariant every consumer, merge in old @merges {
      every input, was in merge.inputs {
        now = @merges[consumer].inputs[input]
        if @outputs[node][..at].has(Place { consumer, input }) and was.state == state {
          now.has_ended(was, @may_end[node])
        } else {
          identical(now, was)
        }
      }
    }

    if @at(place).state == state { @merges[place.consumer].end(place.input, @may_end[node]) }
  }
}

pub fn Relay.mark_sent(edit self, node: Size, count: Size) {
  claim if (old @merges[node]).offer() is some(offered) {
    @merges[node].has_sent(old @merges[node], offered.input, count)
  }

  claim @keeps_others(old self, node)

  @merges[node].mark_sent(count)
}

// Records that the node will be sent nothing more, because it has exited, is being stopped or will
// never start. That cuts each edge that it didn't read to the end.
pub fn Relay.drop_consumer(edit self, node: Size, unread: Int) {
  claim @merges[node].is_closed and @keeps_others(old self, node)
  claim before Merge.close(_, left) { left == unread }

  @merges[node].close(unread)
}
