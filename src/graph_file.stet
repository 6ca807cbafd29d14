// Reads the text of a graph file. README.md describes the format.
import settings
import ./plan { AllowedCode, Bound, Edge, FailureRule, MergeRule, Node, Plan }

const default_bound = 64 << 10
const default_spill_limit = 8 << 30
const name_bytes = ascii_set_where(c => c is 'a'..='z' | 'A'..='Z' | '0'..='9' | '_' | '-' | '.')

// `line` is none for a mistake that isn't on any one line.
pub data Mistake { line: Int?, message: Text }

type EdgeLine { line: Int, from: Text, to: Text, bound: Bound? }

// What one line says about a node.
type NodeLine<T> { line: Int, value: T }

// The lines of one kind, by their node's name. `kind` is what a message calls one of them.
type NodeLines<T> { kind: Text, by_name: Map<Text, NodeLine<T>> = Map() }

// A repeat is reported ahead of any mistake that `read_value` would find.
fn NodeLines.add(edit self, line: Int, name: Str, read_value: fn() -> T fails Mistake) {
  if @by_name.has(name) { fail mistake(line, "{name} already has {@kind}") }
  @by_name[name] = NodeLine { line, value: read_value() }
}

// What the lines say. Names are looked up afterward, so that the lines can be in any order.
type Draft {
  commands: Map<Text, Text> = Map(),
  edges: List<EdgeLine> = [],
  merges: NodeLines<MergeRule> = NodeLines { kind: "a merge rule" },
  allows: NodeLines<List<AllowedCode>> = NodeLines { kind: "an `allow` line" },
  optionals: NodeLines<Bool> = NodeLines { kind: "an `optional` line" },
  bound: Bound? = none,
  spill_limit: Size? = none,
  on_failure: FailureRule? = none,
}

pub fn parse(text: Str) -> Plan {
  var draft = Draft {}
  for index, line in text.trim_prefix("\u{feff}").lines() { draft.add_line(index + 1, line) }
  if draft.commands.is_empty() { fail mistake(none, "the graph has no nodes") }

  var positions = Map<Text, Size>()
  for position, name in draft.commands.keys() { positions[name] = position }
  edges = draft.resolve_edges(positions)
  nodes = draft.resolve_nodes(positions, edges)
  spill_limit = draft.spill_limit else default_spill_limit
  checked = Plan.new(nodes, edges, spill_limit, draft.on_failure else :carry_on) catch cycle {
    fail mistake(none, "the graph has a cycle: {cycle.names.join(" -> ")} -> {cycle.names[0]}")
  }

  draft.require_merge_rules(checked)
  checked
}

fn mistake(line: Int?, take message: Text) -> Mistake { Mistake { line, message } }

fn Draft.add_line(edit self, line: Int, text: Str) {
  // A command runs to the end of its line, where a # is for the shell to interpret.
  if text.words().first() == "node" { return @add_node(line, text) }

  words = text.cut('#').0.words().list()
  match words {
    [] => {}
    ["edge", from, "->", to] => @edges.push(EdgeLine { line, from, to, bound: none })
    ["edge", from, "->", to, "buffer", size] => {
      @edges.push(EdgeLine { line, from, to, bound: parse_bound(line, size) })
    }
    ["edge", ..] => fail mistake(line, "expected `edge FROM -> TO`, and optionally `buffer SIZE`")
    ["merge", name, word] if MergeRule.from_name(word) is some(rule) => {
      @merges.add(line, name, () => rule)
    }
    ["merge", ..] => fail mistake(line, "expected `merge NODE lines` or `merge NODE concat`")
    ["buffer", size] => {
      if @bound is not none { fail mistake(line, "the default buffer size is already set") }
      @bound = parse_bound(line, size)
    }
    ["buffer", ..] => fail mistake(line, "expected `buffer SIZE`")
    ["spill", size] => {
      if @spill_limit is not none { fail mistake(line, "the spill limit is already set") }
      @spill_limit = parse_spill_limit(line, size)
    }
    ["spill", ..] => fail mistake(line, "expected `spill SIZE`")
    ["on-failure", word]
        if FailureRule.all.first_where(rule => rule.word == word) is some(rule) => {
      if @on_failure is not none { fail mistake(line, "the rule for a failure is already set") }
      @on_failure = rule
    }
    ["on-failure", ..] =>
      fail mistake(line, "expected `on-failure` and `continue`, `stop-downstream` or `stop-all`")
    ["allow", name, _, ..] => {
      @allows.add(line, name, () => words[2..].map(code => parse_code(line, code)))
    }
    ["allow", ..] => fail mistake(line, "expected `allow NODE CODE ...`")
    ["optional", name] => @optionals.add(line, name, () => true)
    ["optional", ..] => fail mistake(line, "expected `optional NODE`")
    else => {
      kinds = "`node`, `edge`, `merge`, `buffer`, `spill`, `on-failure`, `allow` or `optional`"
      fail mistake(line, "expected {kinds}")
    }
  }
}

fn Draft.add_node(edit self, line: Int, text: Str) {
  (head, rest) = text.cut(':')
  command = (rest else "").trim_start()
  [_, name] = head.words().list() else fail mistake(line, "expected `node NAME: COMMAND`")
  if not name.bytes.all(byte => name_bytes.has(byte)) {
    fail mistake(line, "a name may only have the letters A to Z, digits, `_`, `-` and `.`")
  }

  if command.is_empty() { fail mistake(line, "expected `node NAME: COMMAND`") }
  if command.has(0) { fail mistake(line, "a command can't have a NUL byte") }
  if @commands.has(name) { fail mistake(line, "there's already a node named {name}") }
  @commands[name] = command
}

fn parse_size(text: Str) -> Size? { Size.of(try settings.SizeBase.binary.parse_size(text)) }

fn parse_bound(line: Int, text: Str) -> Bound {
  if parse_size(text) is some(size) and Bound.of(size) is some(bound) { return bound }
  fail mistake(line, "{text} isn't a buffer size, such as 1, 64K or 2M")
}

fn parse_spill_limit(line: Int, text: Str) -> Size {
  parse_size(text) else fail mistake(line, "{text} isn't a spill limit, such as 0, 500M or 20G")
}

fn parse_code(line: Int, text: Str) -> AllowedCode {
  if text.parse_digits(10) is some(number) and AllowedCode.of(number) is some(code) { return code }
  fail mistake(line, "{text} isn't an exit code from 1 to 255")
}

fn position_of(positions: Map<Text, Size>, line: Int, name: Str) -> Size {
  positions.get(name) else fail mistake(line, "there's no node named {name}")
}

fn Draft.resolve_edges(self, positions: Map<Text, Size>) -> List<Edge> {
  var edges = List<Edge>(), seen = Set<(Size, Size)>()
  for edge in @edges {
    from = position_of(positions, edge.line, edge.from)
    to = position_of(positions, edge.line, edge.to)
    if seen.has((from, to)) {
      fail mistake(edge.line, "there's already an edge from {edge.from} to {edge.to}")
    }

    seen.add((from, to))
    edges.push(Edge { from, to, bound: edge.bound else @bound else default_bound })
  }

  edges
}

fn Draft.resolve_nodes(self, positions: Map<Text, Size>, edges: [Edge]) -> List<Node> {
  var nodes = @commands.map((name, command) => Node { name, command })
  for name, merge in @merges.by_name {
    position = position_of(positions, merge.line, name)
    if not edges.any(edge => edge.to == position) {
      fail mistake(merge.line, "{name} has no inputs to merge")
    }

    nodes[position].rule = merge.value
  }

  for name, allow in @allows.by_name {
    nodes[position_of(positions, allow.line, name)].allowed_codes = allow.value
  }

  for name, optional in @optionals.by_name {
    nodes[position_of(positions, optional.line, name)].is_optional = optional.value
  }

  nodes
}

// This comes after the search for cycles, since a cycle often gives a node a second input, and
// adding a merge rule wouldn't mend that.
fn Draft.require_merge_rules(self, checked: Plan) {
  var input_counts = List.filled(checked.nodes.size, 0)
  for edge in checked.edges { input_counts[edge.to] += 1 }
  for position, node in checked.nodes {
    if input_counts[position] > 1 and not @merges.by_name.has(node.name) {
      choices = "`merge {node.name} lines` or `merge {node.name} concat`"
      fail mistake(none, "{node.name} has several inputs, so it needs {choices}")
    }
  }
}
