// Sends everything that's offered, at most `step` bytes at a time, and returns it.
fn Merge.drain(edit self, step: Size = 100) -> Text {
  var written = List<u8>()
  while @offer() is some(offer) {
    count = min(step, offer.bytes.size)
    written.extend(offer.bytes[..count])
    @mark_sent(count)
  }

  written.utf8_lossy()
}

fn Merge.states(self) -> List<channel.State> { @inputs.map(input => input.state) }

test "concat passes on each input in full before the next" {
  var merge = Merge.new(:concat, [8, 8])
  merge.push(1, "second")
  merge.end(1)
  expect merge.drain() == ""

  merge.push(0, "first")
  expect merge.drain(each(1, 100)) == "first" and not merge.is_done()

  merge.end(0)
  expect merge.drain() == "second" and merge.is_done()
  expect merge.inputs.map(input => input.sent) == [5, 6]
}

test "an exit cuts the edges whose bytes were left unread" {
  var merge = Merge.new(:concat, [8, 8, 8])
  for input, text in ["ab", "cd", ""] {
    merge.push(input, text)
    merge.end(input)
  }

  expect merge.drain() == "abcd"
  unread = each(0..=4)
  merge.close(unread)
  expect merge.states().map(state => state is :cut) == [unread > 2, unread > 0, false]
}

test "an exit cuts an edge that's still open, or that still holds bytes" {
  var merge = Merge.new(:concat, [2, 2])
  merge.push(1, "ab")
  merge.end(1)
  merge.close(0)
  expect merge.states() == [:cut, :cut]
  expect merge.is_done() and merge.offer() is none
}

test "an unfinished line doesn't keep other inputs waiting" {
  var merge = Merge.new(:lines, [8, 8])
  merge.push(0, "a\n\nbb")
  expect merge.drain() == "a\n\n"
  merge.push(1, "c\n")
  expect merge.drain() == "c\n"
  merge.push(0, "b\n")
  expect merge.drain() == "bbb\n"
}

test "a line that's longer than its buffer has the merge to itself until it ends" {
  var merge = Merge.new(:lines, [4, 4])
  merge.push(0, "aaaa")
  expect merge.drain() == "aaaa"
  merge.push(1, "b\n")
  merge.push(0, "aa")
  expect merge.drain() == "aa"
  merge.push(0, "\nc\n")
  expect merge.drain() == "\nb\nc\n"
}

test "inputs take turns even if the command reads a byte at a time" {
  var merge = Merge.new(:lines, [8, 8])
  merge.push(0, "a\nb\n")
  merge.push(1, "x\ny\n")
  expect merge.drain(step: 1) == "x\na\ny\nb\n"
}

test "a last line gets the newline that it lacks, which no edge counts" {
  var merge = Merge.new(:lines, [8, 8, 8])
  for input, text in ["", "a", "b"] {
    merge.push(input, text)
    merge.end(input)
  }

  expect merge.drain() == "a\nb\n" and merge.is_done()
  expect merge.inputs.map(input => input.sent) == [0, 1, 1]
}

test "concat doesn't go on from an input that's pending" {
  var merge = Merge.new(:concat, [8, 8])
  merge.push(0, "first")
  merge.end(0, is_final: false)
  merge.push(1, "second")
  merge.end(1)
  expect merge.drain() == "first" and merge.awaited_inputs() == [0]

  merge.end(0)
  expect merge.drain() == "second" and merge.is_done()
}

test "a line merge adds no newline for an input that's pending" {
  var merge = Merge.new(:lines, [4])
  (text, sent_early, sent_late) = each(("a\nb", "a\n", "b\n"), ("long", "long", "\n"))
  merge.push(0, text)
  merge.end(0, is_final: false)
  expect merge.drain() == sent_early and not merge.is_done()

  merge.end(0)
  expect merge.drain() == sent_late and merge.is_done()
}

test "a command that exits in the middle of a line is offered no more" {
  var merge = Merge.new(:lines, [2])
  merge.push(0, "ab")
  expect merge.drain() == "ab"
  merge.close(0)
  expect merge.offer() is none
}
