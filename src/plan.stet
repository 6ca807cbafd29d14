// The graph to run: its commands, and the edges between them.
import graph

pub type Bound = Size where it >= 1

// How a command's inputs are joined. `concat` passes on each in full before the next, and `lines`
// passes on whole lines as they arrive.
pub type MergeRule = concat | lines

pub data Node { name: Text, command: Text, rule: MergeRule = :concat }

// `from` and `to` are positions in the list of nodes.
pub data Edge { from: Size, to: Size, bound: Bound }

// Only `Plan.new` makes one, so it never has a cycle.
pub type Plan { pub readonly nodes: List<Node>, pub readonly edges: List<Edge> }
  where edges.all(edge => edge.from < nodes.size and edge.to < nodes.size)

// Each of these nodes feeds the next, and the last feeds the first.
pub data Cycle { names: List<Text> }

pub fn Plan.new(take nodes: List<Node>, take edges: List<Edge>) -> Plan {
  require edges.all(edge => edge.from < nodes.size and edge.to < nodes.size)

  arcs: List<(Int, Int)> = edges.map(edge => (edge.from, edge.to))
  feeds = graph.Graph.from_edges(nodes.size, arcs) else panic("the graph has over 2^30 parts")
  _ = feeds.reverse_toposort() catch cycle {
    fail Cycle { names: cycle.nodes.map(node => nodes[node].name) }
  }

  Plan { nodes, edges }
}

pub fn Plan.edge_name(self, edge: Edge) -> Text {
  "{@nodes[edge.from].name} -> {@nodes[edge.to].name}"
}
