// The bytes that are on their way along one edge.
import ./buffer { Buffer }
import ./plan { Bound }
import ./spill { Spill }

// An edge is `open` while its producer may write more. It's `pending` once the output has closed,
// if that doesn't count as its end until the producer has succeeded. It's `cut` if its consumer
// exited or was stopped without having read everything.
pub type State = open | pending | ended | cut

pub type Channel {
  pub readonly buffer: Buffer,

  // The bytes that come after the buffer's. It's empty unless deadlock.stet found the producer
  // stuck.
  pub readonly spill: Spill,

  pub readonly state: State = :open,
  pub readonly sent: Int = 0,     // How many bytes have been written to the consumer.
  pub readonly spilled: Int = 0,  // How many have been through the spill.

  // How many of the buffer's bytes are in lines that have ended. Keeping count saves searching a
  // long line again at each read.
  whole_lines_size: Size = 0,

  // Every byte that the edge has been given.
  pub readonly given: ProofOnly<List<u8>> = proof_only([]),
}
  // Unless the edge is cut, it holds just the bytes that it has been given and hasn't sent, in
  // order.
  claim if @state is not :cut {
    0 <= @sent
      and @sent + @buffer.size + @spill.size == @given.size
      and if @spill.is_intact { @given[@sent..] == @buffer.contents() + @spill.contents() }
  }
  claim if @state is :cut { @buffer.size == 0 and @spill.size == 0 }
  // Bytes only wait on disk behind a full buffer.
  claim if @spill.is_intact and @spill.size > 0 { @buffer.size == @buffer.bound }
  claim @spill.disk_used() <= @spilled
  claim ends_last_line(@buffer.contents(), @whole_lines_size)

// Whether `end` is just after the last newline, or is 0 if there's none.
spec fn ends_last_line(bytes: [u8], end: Int) -> Bool {
  0 <= end <= bytes.size
    and (end == 0 or bytes[end - 1] == '\n')
    and every at in end..bytes.size { bytes[at] != '\n' }
}

pub fn Channel.new(bound: Bound) -> Channel {
  claim result.is_new() and result.buffer.bound == bound

  Channel { buffer: Buffer.new(bound), spill: Spill.new() }
}

pub spec fn Channel.is_new(self) -> Bool {
  @state is :open and @given.size == 0 and @spill.is_intact
}

// Whether the producer's output has ended, and all of it has been written to the consumer.
pub spec fn Channel.is_complete(self) -> Bool { @state is :ended and @sent == @given.size }

// Whether these bytes are the next that the consumer is owed.
pub spec fn Channel.continues_with(self, bytes: [u8]) -> Bool {
  @state is not :cut and bytes.is_prefix_of(@given[@sent..])
}

// Whether this is `earlier`, once it has been given these bytes too.
pub spec fn Channel.has_gained(self, earlier: Channel, bytes: [u8]) -> Bool {
  @given == earlier.given + bytes
    and @sent == earlier.sent
    and @state == earlier.state
    and @buffer.bound == earlier.buffer.bound
    and @spill.is_intact == earlier.spill.is_intact
}

// Whether this is `earlier`, once it has sent this many more bytes.
pub spec fn Channel.has_sent(self, earlier: Channel, count: Int) -> Bool {
  @sent == earlier.sent + count
    and @given == earlier.given
    and @state == earlier.state
    and @buffer.bound == earlier.buffer.bound
}

// Whether this is `earlier`, once it has been told that no more will come.
pub spec fn Channel.has_ended(self, earlier: Channel, is_final: Bool) -> Bool {
  (if is_final { @state is :ended } else { @state is :pending })
    and @given == earlier.given
    and @sent == earlier.sent
    and @buffer.bound == earlier.buffer.bound
}

// Whether the buffer has a whole line, or the start of one that can't grow any further here.
pub spec fn Channel.has_ready_line(self) -> Bool {
  @buffer.contents().has('\n')
    or @buffer.size == @buffer.bound
    or (@state is :ended and @buffer.size > 0)
}

// Whether nothing more will come out.
pub fn Channel.is_done(self) -> Bool {
  // A merge passes over an edge that's done, so that must never leave bytes behind.
  claim if result {
    @state is :ended | :cut and @buffer.contents() == [] and @spill.size == 0
  }

  claim result == (@state is :cut or @is_complete())

  @state is :ended | :cut and @buffer.size == 0 and @spill.size == 0
}

pub fn Channel.holds_producer(self) -> Bool { @state is :open and @buffer.room() == 0 }

// Returns the bytes that a line merge may start on. A line waits until it's whole, so that a slow
// producer doesn't keep the merge from its other inputs, unless it can't grow any further here.
pub fn Channel.ready_lines(self) -> [u8] {
  claim result.is_prefix_of(@buffer.contents())
  claim (result.size > 0) == @has_ready_line()

  if @whole_lines_size > 0 { return @buffer.front().first_items(@whole_lines_size) }
  if @state is :open | :pending and @buffer.room() > 0 { return [] }
  @buffer.front()
}

// How many bytes would go to disk, if the edge were given `count` more.
pub fn Channel.overflow(self, count: Size) -> Size {
  // They're the ones that would take an open edge past its bound.
  claim if @state is :open and @spill.is_intact {
    @spill.size + result == max(@buffer.size + @spill.size + count - @buffer.bound, 0)
  }

  if @state is not :open { return 0 }
  if @spill.size > 0 { count } else { max(count - @buffer.room(), 0) }
}

pub fn Channel.push(edit self, bytes: [u8]) {
  require @state is :open
  claim if succeeds { @has_gained(old self, bytes) }
  claim @spill.disk_used()
    == (old @spill).disk_used() + if succeeds { (old self).overflow(bytes.size) } else { 0 }

  // Bytes that fit in the buffer never go to disk.
  claim if old @spill.size == 0 and bytes.size <= (old self).buffer.room() {
    succeeds and @spill.size == 0
  }

  fitting = bytes.size - @overflow(bytes.size)
  add_to_buffer(edit @buffer, edit @whole_lines_size, bytes[..fitting])
  @given = proof_only(@given + bytes[..fitting])
  if fitting < bytes.size {
    @spill.push(bytes[fitting..])
    @given = proof_only(@given + bytes[fitting..])
    @spilled += bytes.size - fitting
  }
}

fn add_to_buffer(edit buffer: Buffer, edit whole_lines_size: Size, bytes: [u8]) {
  proved require ends_last_line(buffer.contents(), whole_lines_size)
  claim ends_last_line(buffer.contents(), whole_lines_size)
  claim buffer.contents() == (old buffer).contents() + bytes and buffer.bound == old buffer.bound

  if bytes.find_last('\n') is some(at) { whole_lines_size = buffer.size + at + 1 }
  buffer.push(bytes)
}

pub fn Channel.mark_sent(edit self, count: Size) {
  claim @has_sent(old self, count)
  claim @spill.disk_used() <= (old @spill).disk_used()

  @buffer.discard(count)
  @whole_lines_size = max(@whole_lines_size - count, 0)
  @sent += count
  while @spill.size > 0 and @buffer.room() > 0 {
    add_to_buffer(edit @buffer, edit @whole_lines_size, @spill.pop(@buffer.room()))
  }
}

// Records that no more bytes will come. Unless that's final, the edge is left pending.
pub fn Channel.end(edit self, is_final: Bool = true) {
  require @state is :open | :pending
  claim @has_ended(old self, is_final)

  @state = if is_final { :ended } else { :pending }
}

pub fn Channel.cut(edit self) {
  claim @state is :cut and @sent == old @sent

  @state = :cut
  @buffer = Buffer.new(@buffer.bound)
  @spill = Spill.new()
  @whole_lines_size = 0
}
