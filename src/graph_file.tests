fn complaint(text: Str) -> Text {
  _ = parse(text) catch e { return "{e.line else 0}: {e.message}" }
  "accepted"
}

test "lines can be in any order, with comments and blank lines between them" {
  parsed = parse("""
    # A comment.
    edge a -> c buffer 2K  # Another.
    merge c lines

    node a: echo 'x: #1'
      node b : cat file
    node c: sort
    edge b -> c
    buffer 10
    """)

  expect parsed.nodes == [
    Node { name: "a", command: "echo 'x: #1'" },
    Node { name: "b", command: "cat file" },
    Node { name: "c", command: "sort", rule: :lines },
  ]
  expect parsed.edges == [Edge { from: 0, to: 2, bound: 2048 }, Edge { from: 1, to: 2, bound: 10 }]
}

test "a buffer holds 64 KiB unless the file says otherwise" {
  expect parse("node a: x\nnode b: y\nedge a -> b").edges[0].bound == 65536
}

test "the spill limit is 8 GiB unless a line anywhere in the file says otherwise" {
  expect parse("node a: x").spill_limit == 8_589_934_592

  (size, limit) = each(("0", 0), ("0K", 0), ("100", 100), ("4K", 4096), ("20G", 21_474_836_480))
  text = each("spill {size}\nnode a: x", "node a: x\nspill {size}  # A comment.")
  expect parse(text).spill_limit == limit
}

test "a failure stops nothing unless a line anywhere in the file says otherwise" {
  expect parse("node a: x").on_failure == :carry_on

  (word, rule) = each(
    ("continue", FailureRule.carry_on),
    ("stop-downstream", FailureRule.stop_downstream),
    ("stop-all", FailureRule.stop_all),
  )
  text = each("on-failure {word}\nnode a: x", "node a: x\non-failure {word}  # A comment.")
  expect parse(text).on_failure == rule
}

test "an `allow` line anywhere in the file lists codes for just its node" {
  nodes = "node a: x\nnode b: y\n"
  parsed = parse(each("allow b 1 255\n{nodes}", "{nodes}allow b 1 255  # 2"))
  expect parsed.nodes[0].allowed_codes == [] and parsed.nodes[1].allowed_codes == [1, 255]
}

test "an `optional` line anywhere in the file marks just its node" {
  nodes = "node a: x\nnode b: y\n"
  parsed = parse(each("optional b\n{nodes}", "{nodes}optional b  # a"))
  expect parsed.nodes.map(node => node.is_optional) == [false, true]
}

test "a file from a Windows editor is read" {
  expect parse("\u{feff}node a: x\r\n").nodes == [Node { name: "a", command: "x" }]
}

test "a command runs to the end of its line, less only the LF or CRLF" {
  command = each(`cut -f2 -d\ `, "tr , \\\t", "echo a  ", "echo a\r ")
  ending = each("", "\n", "\r\n", "\nnode b: x", "\r\nnode b: x")
  expect parse("node a: {command}{ending}").nodes[0].command == command
}

test "a CR is only dropped before an LF" {
  expect parse(each("node a: x\r", "node a: x\r\r\n")).nodes[0].command == "x\r"
}

test "a mistake in a node is explained" {
  expect complaint("") == "0: the graph has no nodes"
  expect complaint("nodes a: x")
    == "1: expected `node`, `edge`, `merge`, `buffer`, `spill`, `on-failure`, `allow` or `optional`"
  expect complaint(each("node", "node a", "node a: ", "node a: \t \r\n", "node : x", "node a b: x"))
    == "1: expected `node NAME: COMMAND`"
  expect complaint("node a>b: x")
    == "1: a name may only have the letters A to Z, digits, `_`, `-` and `.`"
  expect complaint("node a: x\u{0}") == "1: a command can't have a NUL byte"
  expect complaint("node a: x\nnode a: y") == "2: there's already a node named a"
}

const three_nodes = "node a: x\nnode b: y\nnode c: z\n"

test "a mistake in an edge is explained" {
  expect complaint(three_nodes + "edge a b")
    == "4: expected `edge FROM -> TO`, and optionally `buffer SIZE`"
  expect complaint(three_nodes + each("edge a -> d", "edge d -> a")) == "4: there's no node named d"
  expect complaint(three_nodes + "edge a -> b\nedge a -> b")
    == "5: there's already an edge from a to b"
}

test "a mistake in a buffer size is explained" {
  size = each("0", "-1", "0.5", "big", "9223372036854775807", "99999999999999999999")
  expect complaint("buffer {size}") == "1: {size} isn't a buffer size, such as 1, 64K or 2M"
  expect complaint("buffer") == "1: expected `buffer SIZE`"
  expect complaint("buffer 1\nbuffer 2") == "2: the default buffer size is already set"
}

test "a mistake in the spill limit is explained" {
  size = each("-1", "0.5", "big", "9223372036854775807", "99999999999999999999")
  expect complaint("\nspill {size}") == "2: {size} isn't a spill limit, such as 0, 500M or 20G"
  expect complaint(each("spill", "spill 1 G")) == "1: expected `spill SIZE`"
  expect complaint("spill 0\nspill 0") == "2: the spill limit is already set"
}

test "a mistake in a merge is explained" {
  expect complaint(three_nodes + "edge a -> c\nedge b -> c")
    == "0: c has several inputs, so it needs `merge c lines` or `merge c concat`"
  expect complaint("merge a zip") == "1: expected `merge NODE lines` or `merge NODE concat`"
  expect complaint("merge a lines\nmerge a concat") == "2: a already has a merge rule"
  expect complaint(three_nodes + "merge d lines") == "4: there's no node named d"
  expect complaint(three_nodes + "merge a lines") == "4: a has no inputs to merge"
}

test "a mistake in the rule for a failure is explained" {
  expect complaint("\non-failure " + each("", "stop", "stop_all", "carry_on", "stop-all continue"))
    == "2: expected `on-failure` and `continue`, `stop-downstream` or `stop-all`"
  expect complaint("on-failure continue\non-failure continue")
    == "2: the rule for a failure is already set"
}

test "a mistake in an `allow` line is explained" {
  code = each("0", "256", "-1", "+1", "1,2", "KILL", "99999999999999999999")
  expect complaint("\nallow a 1 {code}") == "2: {code} isn't an exit code from 1 to 255"
  expect complaint(each("allow", "allow a")) == "1: expected `allow NODE CODE ...`"
  expect complaint("allow a 1\nallow a {each(2, 256)}") == "2: a already has an `allow` line"
  expect complaint(three_nodes + "allow d 1") == "4: there's no node named d"
}

test "a mistake in an `optional` line is explained" {
  expect complaint(three_nodes + each("optional", "optional # a", "optional a b"))
    == "4: expected `optional NODE`"
  expect complaint("optional a\n{three_nodes}optional a") == "5: a already has an `optional` line"
  expect complaint(three_nodes + "optional d") == "4: there's no node named d"
}

test "unknown names are looked for in `merge` lines, then `allow` lines, then `optional` ones" {
  expect complaint("optional x\nallow y 1\nmerge z lines\nnode a: x")
    == "3: there's no node named z"
  expect complaint("optional x\nallow y 1\nnode a: x") == "2: there's no node named y"
}

test "a cycle is named" {
  expect complaint(three_nodes + "edge b -> b") == "0: the graph has a cycle: b -> b"
  expect complaint(three_nodes + "edge a -> b\nedge b -> c\nedge c -> b")
    == "0: the graph has a cycle: b -> c -> b"
}

test "a damaged file doesn't cause a panic" (position: u16, inserted: Text) {
  valid = three_nodes
    + "edge a -> c buffer 1K\nedge b -> c\nmerge c lines\nbuffer 9\nspill 1M\n"
    + "allow a 1 2\non-failure stop-all\noptional b\n"
  at = Int(position) % valid.size
  _ = complaint(valid[..at] + inserted + valid[at + 1..])
}
