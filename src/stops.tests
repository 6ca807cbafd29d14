import ./graph_file

const edges = """
  edge a -> b
  edge b -> c
  edge c -> d
  edge d -> e
  edge a -> e
  merge e lines
  edge a -> f
  """

// Returns the nodes that b's failure stops, if those in `exited` are gone too.
fn stopped_names(rule: FailureRule, exited: Str = "") -> Text {
  names = "abcdef"
  nodes = names.char_list().map(name => "node {name}: x\n").join("")
  relay = Relay.new(graph_file.parse(nodes + edges))
  is_running = names.bytes.map(name => name != 'b' and not exited.has(name))
  caused_by(1, rule, relay, is_running).map(node => "{names[node..node + 1]}").join("")
}

expect stopped_names(:carry_on) == ""
expect stopped_names(:stop_downstream) == "cde"
expect stopped_names(:stop_downstream, exited: "d") == "c"
expect stopped_names(:stop_all) == "acdef"
expect stopped_names(:stop_all, exited: "d") == "acef"
