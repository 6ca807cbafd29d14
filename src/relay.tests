import system { FakeEnv }
import ./fake_disk { disk_with_temp_folder }
import ./graph_file

with Fs, Disk, FileInfo, FileControl = disk_with_temp_folder(), Env = FakeEnv.new()

fn split(spill_limit: Size = 0) -> Relay {
  Relay.new(graph_file.parse("""
    spill {spill_limit}
    node source: x
    node small: x
    node large: x
    edge source -> small buffer 2
    edge source -> large buffer 5
    """))
}

test "every consumer gets the same bytes" {
  var relay = split()
  relay.push_output(0, "ab")
  expect relay.merges[each(1, 2)].offer()?.bytes == "ab".bytes
}

test "the fullest buffer holds the producer back" {
  var relay = split()
  expect relay.read_limit(0) == 2
  relay.push_output(0, "ab")
  expect relay.read_limit(0) == 0
  relay.mark_sent(1, 1)
  expect relay.read_limit(0) == 1
}

test "a stuck producer is limited only by the buffers that aren't full" {
  var relay = split()
  relay.push_output(0, "ab")
  expect relay.read_limit(0, is_stuck: true) == 3
}

test "a consumer that has exited holds nothing back" {
  var relay = split()
  relay.push_output(0, "ab")
  relay.drop_consumer(1, 0)
  expect relay.channel(0).state is :cut and relay.read_limit(0) == 3
  relay.push_output(0, "cde")
  expect relay.channel(1).buffer.front() == "abcde".bytes
}

test "output is wanted until it ends, or every consumer has exited" {
  var relay = split()
  relay.drop_consumer(1, 0)
  expect relay.wants_output(0)
  if each(true, false) { relay.end_output(0) } else { relay.drop_consumer(2, 0) }
  expect not relay.wants_output(0) and relay.channel(0).state is :cut
}

test "under a stop rule, an edge ends once its output has closed and its producer has succeeded" {
  rule = each("stop-downstream", "stop-all")
  var relay = Relay.new(graph_file.parse("on-failure {rule}\nnode a: x\nnode b: x\nedge a -> b"))
  closes_first = each(true, false)
  if closes_first { relay.end_output(0) } else { relay.mark_succeeded(0) }
  expect not relay.merges[1].is_done()

  if closes_first { relay.mark_succeeded(0) } else { relay.end_output(0) }
  expect relay.merges[1].is_done()
}

test "the edges share the spill limit, and the first that doesn't fit is named" {
  // Eight bytes leave six over on one edge, and three on the other.
  (limit, edge) = each((0, 0), (5, 0), (6, 1), (8, 1))
  var relay = split(limit)
  expect relay.push_output(0, "abcdefgh") fails OverLimit { edge: named } and named == edge
}

test "an edge's disk space is given back once its spill has emptied, or it's cut" {
  var relay = split(spill_limit: 3)
  relay.push_output(0, "abcde")
  relay.mark_sent(1, 2)
  expect relay.push_output(0, "f") fails OverLimit { edge: 0 }  // The file still has "cde".

  if each(true, false) {
    relay.drop_consumer(1, 0)
  } else {
    for count in [2, 1] { relay.mark_sent(1, count) }
  }

  relay.push_output(0, "fg")
  expect relay.channel(1).spilled == 2
}
