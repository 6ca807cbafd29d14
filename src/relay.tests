import ./graph_file

fn split() -> Relay {
  Relay.new(graph_file.parse("""
    node source: x
    node small: x
    node large: x
    edge source -> small buffer 2
    edge source -> large buffer 5
    """))
}

test "every consumer gets the same bytes" {
  var relay = split()
  relay.push_output(0, "ab")
  expect relay.merges[each(1, 2)].offer()?.bytes == "ab".bytes
}

test "the fullest buffer holds the producer back" {
  var relay = split()
  expect relay.read_limit(0) == 2
  relay.push_output(0, "ab")
  expect relay.read_limit(0) == 0
  relay.mark_sent(1, 1)
  expect relay.read_limit(0) == 1
}

test "a stuck producer is limited only by the buffers that aren't full" {
  var relay = split()
  relay.push_output(0, "ab")
  expect relay.read_limit(0, is_stuck: true) == 3
}

test "a consumer that has exited holds nothing back" {
  var relay = split()
  relay.push_output(0, "ab")
  relay.mark_exited(1, 0)
  expect relay.channel(0).state is :cut and relay.read_limit(0) == 3
  relay.push_output(0, "cde")
  expect relay.channel(1).buffer.front() == "abcde".bytes
}

test "output is wanted until it ends, or every consumer has exited" {
  var relay = split()
  relay.mark_exited(1, 0)
  expect relay.wants_output(0)
  if each(true, false) { relay.end_output(0) } else { relay.mark_exited(2, 0) }
  expect not relay.wants_output(0) and relay.channel(0).state is :cut
}
