// The bytes that are on their way along one edge.
import ./buffer { Buffer }
import ./plan { Bound }
import ./spill { Spill }

// An edge is `open` while its producer may write more. It's `cut` if its consumer exited without
// having read everything.
pub type State = open | ended | cut

pub type Channel {
  pub readonly buffer: Buffer,

  // The bytes that come after the buffer's. It's empty unless deadlock.stet found the producer
  // stuck.
  pub readonly spill: Spill,

  pub readonly state: State = :open,
  pub readonly sent: Int = 0,     // How many bytes have been written to the consumer.
  pub readonly spilled: Int = 0,  // How many have been through the spill.

  // How many of the buffer's bytes are in lines that have ended. Keeping count saves searching a
  // long line again at each read.
  whole_lines_size: Size = 0,
}

pub fn Channel.new(bound: Bound) -> Channel {
  Channel { buffer: Buffer.new(bound), spill: Spill.new() }
}

// Whether nothing more will come out.
pub fn Channel.is_done(self) -> Bool {
  // A merge passes over an edge that's done, so that must never leave bytes behind.
  claim if result {
    @state is :ended | :cut and @buffer.contents() == [] and @spill.size == 0
  }

  @state is not :open and @buffer.size == 0 and @spill.size == 0
}

pub fn Channel.holds_producer(self) -> Bool { @state is :open and @buffer.room() == 0 }

// Returns the bytes that a line merge may start on. A line waits until it's whole, so that a slow
// producer doesn't keep the merge from its other inputs, unless it can't grow any further here.
pub fn Channel.ready_lines(self) -> [u8] {
  if @whole_lines_size > 0 { return @buffer.front().first_items(@whole_lines_size) }
  if @state is :open and @buffer.room() > 0 { return [] }
  @buffer.front()
}

pub fn Channel.push(edit self, bytes: [u8]) {
  require @state is :open

  fitting = if @spill.size > 0 { 0 } else { min(bytes.size, @buffer.room()) }
  @add_to_buffer(bytes[..fitting])
  if fitting < bytes.size {
    @spill.push(bytes[fitting..])
    @spilled += bytes.size - fitting
  }
}

fn Channel.add_to_buffer(edit self, bytes: [u8]) {
  if bytes.find_last('\n') is some(at) { @whole_lines_size = @buffer.size + at + 1 }
  @buffer.push(bytes)
}

pub fn Channel.mark_sent(edit self, count: Size) {
  @buffer.discard(count)
  @whole_lines_size = max(@whole_lines_size - count, 0)
  @sent += count
  while @spill.size > 0 and @buffer.room() > 0 { @add_to_buffer(@spill.pop(@buffer.room())) }
}

pub fn Channel.end(edit self) {
  require @state is :open

  @state = :ended
}

pub fn Channel.cut(edit self) {
  @state = :cut
  @buffer = Buffer.new(@buffer.bound)
  @spill = Spill.new()
  @whole_lines_size = 0
}
