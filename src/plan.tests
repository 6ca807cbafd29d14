type Position = Int where 0 <= it < 6

// With six nodes, a walk of six edges has to visit one twice.
fn has_cycle(pairs: [(Position, Position)]) -> Bool {
  var ends = Set.of(pairs.map(pair => pair.0))
  for _ in 0..6 {
    ends = Set.of(pairs.filter(pair => ends.has(pair.0)).map(pair => pair.1))
  }

  not ends.is_empty()
}

test "exactly the graphs with a cycle are rejected" (pairs: List<(Position, Position)>) {
  nodes = List.filled_by(6, position => Node { name: "{position}", command: "true" })
  edges = pairs.map(((from, to)) => Edge { from, to, bound: 1 })
  _ = Plan.new(nodes, edges, spill_limit: 0) catch cycle {
    expect has_cycle(pairs)
    for at, name in cycle.names {
      next = cycle.names[(at + 1) % cycle.names.size]
      expect pairs.any(((from, to)) => "{from}" == name and "{to}" == next)
    }

    return
  }

  expect not has_cycle(pairs)
}
