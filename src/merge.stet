// Joins the edges that lead to one command into the single stream that it reads.
import ./channel { Channel }
import ./plan { Bound }

pub type Merge {
  pub readonly inputs: List<Channel>,
  sent: Int = 0,

  // For each input, what `sent` was just after its latest byte.
  sent_through: List<Int>,
} where sent_through.size == inputs.size

// The bytes that should be written to the command next, and the input that they're from.
pub data Offer { input: Size, bytes: [u8] }

pub fn Merge.new(bounds: [Bound]) -> Merge {
  Merge {
    inputs: bounds.map(bound => Channel.new(bound)),
    sent_through: List.filled(bounds.size, 0),
  }
}

pub fn Merge.push(edit self, input: Size, bytes: [u8]) { @inputs[input].push(bytes) }

pub fn Merge.end(edit self, input: Size) { @inputs[input].end() }

// Whether the command has been sent all that it will ever get.
pub fn Merge.is_done(self) -> Bool { @inputs.all(channel => channel.is_done()) }

pub fn Merge.offer(self) -> Offer? {
  input = try @inputs.find_where(channel => not channel.is_done())
  bytes = @inputs[input].buffer.front()
  if bytes.is_empty() { none } else { Offer { input, bytes } }
}

// Records that the first `count` bytes of the current offer were written.
pub fn Merge.mark_sent(edit self, count: Size) {
  require @offer() is some(offered) and 1 <= count <= offered.bytes.size

  input = (@offer() else panic("there's an offer")).input
  @inputs[input].mark_sent(count)
  @sent += count
  @sent_through[input] = @sent
}

// Records that the command has exited, and left the last `unread` bytes that it was sent in its
// pipe. That cuts each edge that it didn't read to the end.
pub fn Merge.close(edit self, unread: Int) {
  for input in 0..@inputs.size {
    was_read = @sent_through[input] <= @sent - unread
    if not (@inputs[input].is_done() and was_read) { @inputs[input].cut() }
  }
}
