// The graph to run: its commands, and the edges between them.

pub type Bound = Size where it >= 1

// How a command's inputs are joined. `concat` passes on each in full before the next, and `lines`
// passes on whole lines as they arrive.
pub type MergeRule = concat | lines

pub data Node { name: Text, command: Text, rule: MergeRule = :concat }

// `from` and `to` are positions in the list of nodes.
pub data Edge { from: Size, to: Size, bound: Bound }

pub type Plan { pub readonly nodes: List<Node>, pub readonly edges: List<Edge> }
  where edges.all(edge => edge.from < nodes.size and edge.to < nodes.size)

pub fn Plan.new(take nodes: List<Node>, take edges: List<Edge>) -> Plan {
  require edges.all(edge => edge.from < nodes.size and edge.to < nodes.size)

  Plan { nodes, edges }
}
