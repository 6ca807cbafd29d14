// Sends everything that's offered, at most `step` bytes at a time, and returns it.
fn Merge.drain(edit self, step: Size = 100) -> Text {
  var written = List<u8>()
  while @offer() is some(offer) {
    count = min(step, offer.bytes.size)
    written.extend(offer.bytes[..count])
    @mark_sent(count)
  }

  written.utf8_lossy()
}

fn Merge.states(self) -> List<channel.State> { @inputs.map(input => input.state) }

test "concat passes on each input in full before the next" {
  var merge = Merge.new([8, 8])
  merge.push(1, "second")
  merge.end(1)
  expect merge.drain() == ""

  merge.push(0, "first")
  expect merge.drain(each(1, 100)) == "first" and not merge.is_done()

  merge.end(0)
  expect merge.drain() == "second" and merge.is_done()
  expect merge.inputs.map(input => input.sent) == [5, 6]
}

test "an exit cuts the edges whose bytes were left unread" {
  var merge = Merge.new([8, 8, 8])
  for input, text in ["ab", "cd", ""] {
    merge.push(input, text)
    merge.end(input)
  }

  expect merge.drain() == "abcd"
  unread = each(0..=4)
  merge.close(unread)
  expect merge.states().map(state => state is :cut) == [unread > 2, unread > 0, false]
}

test "an exit cuts an edge that's still open, or that still holds bytes" {
  var merge = Merge.new([2, 2])
  merge.push(1, "ab")
  merge.end(1)
  merge.close(0)
  expect merge.states() == [:cut, :cut]
  expect merge.is_done() and merge.offer() is none
}
