// The graph to run: its commands, and the edges between them.
import graph

pub type Bound = Size where it >= 1

// How a command's inputs are joined. `concat` passes on each in full before the next, and `lines`
// passes on whole lines as they arrive.
pub type MergeRule = concat | lines

// Which other commands are stopped when one fails.
pub table FailureRule | word: Str {
  carry_on            | "continue"
  stop_downstream     | "stop-downstream"
  stop_all            | "stop-all"
}

// An exit code that counts as success for one node, besides 0.
pub type AllowedCode = Int where 1 <= it <= 255

pub data Node {
  name: Text,
  command: Text,
  rule: MergeRule = :concat,
  allowed_codes: List<AllowedCode> = [],
  is_optional: Bool = false,  // Whether the job can succeed without it.
}

// `from` and `to` are positions in the list of nodes.
pub data Edge { from: Size, to: Size, bound: Bound }

pub type Plan {
  pub readonly nodes: List<Node>,
  pub readonly edges: List<Edge>,
  pub readonly spill_limit: Size,  // How many bytes the temporary files may take up together.
  pub readonly on_failure: FailureRule,
  consumers_first: ProofOnly<List<u32>>,
} where edges.all(edge => edge.from < nodes.size and edge.to < nodes.size)
  // There's no cycle, since following any edge leads to an earlier place in one list.
  claim every edge in @edges {
    rank(@consumers_first, edge.to) < rank(@consumers_first, edge.from)
  }

spec fn rank(order: [u32], node: Int) -> Int {
  order.find_where(other => Int(other) == node) else order.size
}

// Each of these nodes feeds the next, and the last feeds the first.
pub data Cycle { names: List<Text> }

pub fn Plan.new(
  take nodes: List<Node>,
  take edges: List<Edge>,
  spill_limit: Size,
  on_failure: FailureRule = :carry_on,
) -> Plan {
  require edges.all(edge => edge.from < nodes.size and edge.to < nodes.size)

  arcs: List<(Int, Int)> = edges.map(edge => (edge.from, edge.to))
  feeds = graph.Graph.from_edges(nodes.size, arcs) else panic("the graph has over 2^30 parts")
  order = feeds.reverse_toposort() catch cycle {
    fail Cycle { names: cycle.nodes.map(node => nodes[node].name) }
  }

  prove every i in 0..edges.size { rank(order, edges[i].to) < rank(order, edges[i].from) } by {
    spec edge = edges[i]
    prove feeds.has_edge(edge.from, u32.wrap(edge.to))
  }

  Plan { nodes, edges, spill_limit, on_failure, consumers_first: proof_only(order) }
}

pub fn Plan.edge_name(self, edge: Edge) -> Text {
  "{@nodes[edge.from].name} -> {@nodes[edge.to].name}"
}
