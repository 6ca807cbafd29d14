// The bytes that are on their way along one edge.
import ./buffer { Buffer }
import ./plan { Bound }

// An edge is `open` while its producer may write more. It's `cut` if its consumer exited without
// having read everything.
pub type State = open | ended | cut

pub type Channel {
  pub readonly buffer: Buffer,
  pub readonly state: State = :open,
  pub readonly sent: Int = 0,  // How many bytes have been written to the consumer.
}

pub fn Channel.new(bound: Bound) -> Channel { Channel { buffer: Buffer.new(bound) } }

// Whether nothing more will come out.
pub fn Channel.is_done(self) -> Bool { @state is not :open and @buffer.size == 0 }

pub fn Channel.holds_producer(self) -> Bool { @state is :open and @buffer.room() == 0 }

pub fn Channel.push(edit self, bytes: [u8]) {
  require @state is :open

  @buffer.push(bytes)
}

pub fn Channel.mark_sent(edit self, count: Size) {
  @buffer.discard(count)
  @sent += count
}

pub fn Channel.end(edit self) {
  require @state is :open

  @state = :ended
}

pub fn Channel.cut(edit self) {
  @state = :cut
  @buffer = Buffer.new(@buffer.bound)
}
