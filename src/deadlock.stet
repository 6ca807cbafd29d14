// Finds the producers that backpressure would hold forever.
//
// In a diamond, the merge may be waiting for one branch, which is waiting for the split, which is
// held by the other branch, which is held by the merge. No command in such a circle of waits can go
// on until one of them is allowed to write past a full buffer.
import graph
import ./relay { Relay }

// Returns a flag for each node, which is set if it has to be read even though it's held.
//
// Those are the producers whose full edges all lead to a merge that's waiting for another input,
// and through that input for the producer itself. Whenever everything is stuck, there's one of them
// with output to read. To see why, follow the waits until they lead nowhere new, and take the
// blocked writer there that's furthest downstream. Its full edges can only lead to waiting readers.
//
// A consumer that's merely slow has bytes on offer, so it waits for nobody, and ends any circle. A
// command whose output has closed is held by nobody, but a merge may still be waiting for its exit.
pub fn stuck_producers(relay: Relay) -> List<Bool> {
  // A consumer that has bytes on offer never causes a spill. That there's a circle is only tested.
  claim result.size == relay.merges.size
  claim every node, is_stuck in result {
    not is_stuck or every place in relay.outputs[node] {
      not relay.at(place).holds_producer() or relay.merges[place.consumer].offer() is none
    }
  }

  node_count = relay.merges.size
  awaited = List.filled_by(node_count, node => relay.awaited_producers(node))
  holders = List.filled_by(node_count, node => relay.holding_consumers(node))
  is_held_by_merges = holders.map(consumers => {
    not consumers.is_empty() and consumers.all(consumer => not awaited[consumer].is_empty())
  })

  prove every node, is_held in is_held_by_merges {
    not is_held or every place in relay.outputs[node] {
      not relay.at(place).holds_producer() or relay.merges[place.consumer].offer() is none
    }
  }

  if not is_held_by_merges.has(true) { return is_held_by_merges }

  // A command that's held may have nothing to write, and be waiting to read, so both waits count.
  waits = graph.Graph.filled_by(node_count, (arcs, node) => {
    for other in holders[node] + awaited[node] { arcs.add(other) }
  })

  circles = waits.strongly_connected_components().labels
  List.filled_by(node_count, node => {
    is_held_by_merges[node] and holders[node].all(consumer => circles[consumer] == circles[node])
  })
}
