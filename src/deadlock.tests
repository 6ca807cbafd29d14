import ./graph_file

// Each buffer holds two bytes, and the nodes are a, b, c and so on.
fn relay_of(lines: [Str]) -> Relay {
  nodes = "abcde".char_list().map(name => "node {name}: x\n").join("")
  Relay.new(graph_file.parse("buffer 2\n" + nodes + lines.join("\n")))
}

fn diamond(rule: Str) -> Relay {
  relay_of(["edge a -> b", "edge a -> c", "edge b -> d", "edge c -> d", "merge d {rule}"])
}

fn stuck_names(relay: Relay) -> Text {
  var names = ""
  for node, is_stuck in stuck_producers(relay) {
    if is_stuck { names.add("abcde"[node..node + 1]) }
  }

  names
}

test "a branch is stuck once it holds the split that the merge is waiting for" {
  var relay = diamond("concat")
  relay.push_output(2, "cc")
  expect stuck_names(relay) == ""

  relay.push_output(0, "aa")
  expect stuck_names(relay) == ""  // So far b is only slow.

  relay.mark_sent(1, 2)
  expect stuck_names(relay) == "c"
}

test "a line merge only has a branch stuck in the middle of a line" {
  var relay = diamond("lines")
  relay.push_output(1, "bb")
  relay.mark_sent(3, 2)
  relay.push_output(2, "c\n")
  relay.push_output(0, "aa")
  relay.mark_sent(1, 2)
  expect stuck_names(relay) == "c"

  relay.push_output(1, "\n")
  relay.mark_sent(3, 1)
  expect stuck_names(relay) == ""
}

test "waiting for an unrelated producer is ordinary backpressure" {
  var relay = relay_of(["edge a -> c", "edge b -> c", "merge c concat"])
  relay.push_output(1, "bb")
  expect stuck_names(relay) == ""
}

test "two merges that want their producers in opposite orders leave both stuck" {
  var relay = relay_of([
    "edge a -> c", "edge b -> c", "edge b -> d", "edge a -> d", "merge c concat", "merge d concat",
  ])
  relay.push_output(0, "aa")
  relay.push_output(1, "bb")
  relay.mark_sent(2, 2)
  relay.mark_sent(3, 2)
  expect stuck_names(relay) == "ab"
}

test "a merge that's held itself can still be waiting for its input" {
  var relay = relay_of([
    "edge a -> b", "edge b -> c", "edge a -> c", "merge c concat",
    "edge a -> d", "edge d -> e", "edge c -> e", "merge e concat",
  ])
  relay.push_output(2, "cc")
  relay.push_output(0, "aa")
  relay.mark_sent(1, 2)
  relay.mark_sent(3, 2)
  expect stuck_names(relay) == "ac"
}

test "waiting for a command's exit can be part of a circle" {
  var relay =
    relay_of(["edge a -> b", "edge b -> c", "edge a -> c", "merge c concat", "on-failure stop-all"])
  relay.end_output(1)
  relay.push_output(0, "aa")
  relay.mark_sent(1, 2)
  expect stuck_names(relay) == "a"

  relay.mark_succeeded(1)
  expect stuck_names(relay) == ""
}

test "a command whose output has closed isn't waiting for a full edge" {
  var relay = relay_of([
    "edge a -> c",
    "edge b -> c",
    "edge b -> d",
    "edge a -> d",
    "merge c concat",
    "merge d concat",
    "on-failure stop-all",
  ])
  relay.push_output(0, "aa")
  relay.push_output(1, "bb")
  relay.mark_sent(2, 2)
  relay.mark_sent(3, 2)
  relay.end_output(0)
  expect stuck_names(relay) == ""
}
