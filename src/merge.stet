// Joins the edges that lead to one command into the single stream that it reads.
import ./channel { Channel }
import ./plan { Bound, MergeRule }

// One write takes no more than a pipe holds, so there's no need to look further for a line's end.
const max_line_search = 64 << 10

// One write to the command, all of whose bytes are from one input.
data Write { input: Size, last_byte: u8 }

pub type Merge {
  pub readonly rule: MergeRule,
  pub readonly inputs: List<Channel>,
  sent: Int = 0,

  // For each input, what `sent` was just after its latest byte.
  sent_through: List<Int>,

  // The input that the latest byte came from, and whether that byte left a line unfinished.
  latest: Size = 0,
  is_mid_line: Bool = false,

  pub readonly is_closed: Bool = false,
  writes: ProofOnly<List<Write>> = proof_only([]),
} where sent_through.size == inputs.size
  // A line merge only changes to another input after a newline.
  claim if @rule is :lines {
    every i in 1..@writes.size {
      @writes[i - 1].last_byte == '\n' or @writes[i].input == @writes[i - 1].input
    }
  }
  claim if @writes.last() is some(write) {
    @latest == write.input and @is_mid_line == (write.last_byte != '\n')
  }
  claim @latest < @inputs.size or (@latest == 0 and not @is_mid_line)
  // An edge is cut only once its consumer has exited or is stopped, and none is open after that.
  claim every channel in @inputs {
    if @is_closed {
      channel.state is :cut or channel.is_complete()
    } else {
      channel.state is not :cut
    }
  }
  claim every method { @rule == old @rule }
  claim every method except [close] { @is_closed == old @is_closed }

// Whether the disk has worked for every input.
pub spec fn Merge.is_intact(self) -> Bool {
  every channel in @inputs { channel.spill.is_intact }
}

pub spec fn Merge.disk_used(self) -> Int { @inputs.sum(channel => channel.spill.disk_used()) }

// Whether every input but this one is as it was.
pub spec fn Merge.keeps_others(self, earlier: Merge, input: Int) -> Bool {
  @inputs.size == earlier.inputs.size and every other in 0..@inputs.size {
    other == input or identical(@inputs[other], earlier.inputs[other])
  }
}

// Whether this is `earlier`, once this many bytes have been written for the input. It has lost just
// those, unless they were an added newline, and no other input has changed.
pub spec fn Merge.has_sent(self, earlier: Merge, input: Int, count: Int) -> Bool {
  was = earlier.inputs.get(input) else return false
  @keeps_others(earlier, input)
    and @inputs[input].has_sent(was, if was.is_complete() { 0 } else { count })
}

// Whether the merge rule lets this input write now, and it has something to write.
spec fn Merge.is_ready(self, input: Int) -> Bool {
  channel = @inputs.get(input) else return false
  match @rule {
    :concat => channel.buffer.size > 0
      and every earlier in 0..input { @inputs[earlier].is_complete() }
    :lines if @is_mid_line =>
      input == @latest and (channel.buffer.size > 0 or channel.is_complete())
    :lines => channel.has_ready_line()
  }
}

// The bytes that should be written to the command next, and the input that they're from.
pub data Offer { input: Size, bytes: [u8] }

pub fn Merge.new(rule: MergeRule, bounds: [Bound]) -> Merge {
  claim result.rule == rule and not result.is_closed and result.inputs.size == bounds.size
  claim every input, channel in result.inputs {
    channel.is_new() and channel.buffer.bound == bounds[input]
  }

  claim result.disk_used() == 0

  Merge {
    rule,
    inputs: bounds.map(bound => Channel.new(bound)),
    sent_through: List.filled(bounds.size, 0),
  }
}

pub fn Merge.push(edit self, input: Size, bytes: [u8]) {
  claim if succeeds { @inputs[input].has_gained(old @inputs[input], bytes) }
  claim @keeps_others(old self, input)
  claim @disk_used()
    == (old self).disk_used() + if succeeds { (old @inputs[input]).overflow(bytes.size) } else { 0 }

  @inputs[input].push(bytes)
}

pub fn Merge.end(edit self, input: Size, is_final: Bool = true) {
  claim @inputs[input].has_ended(old @inputs[input], is_final) and @keeps_others(old self, input)
  claim @disk_used() == (old self).disk_used()

  @inputs[input].end(is_final)
}

// Whether the command has been sent all that it will ever get.
pub fn Merge.is_done(self) -> Bool {
  claim result
    == (@is_closed
      or (every channel in @inputs { channel.is_complete() }
        and not (@rule is :lines and @is_mid_line)))

  @inputs.all(channel => channel.is_done()) and @offer() is none
}

pub fn Merge.offer(self) -> Offer? {
  // An offer is the oldest bytes of its input, or a newline once that input has no more.
  claim if result is some(offer) {
    channel = @inputs[offer.input]
    if channel.is_done() {
      @rule is :lines and offer.bytes == "\n".bytes
    } else {
      channel.buffer.contents().starts_with(offer.bytes)
    }
  }

  // It carries on from where the last write of that input left off.
  claim if result is some(offer) {
    channel = @inputs[offer.input]
    channel.is_complete() or not channel.spill.is_intact or channel.continues_with(offer.bytes)
  }

  // An offer follows the rule, so concat never passes over an input that may have more. It's never
  // empty, and there's one whenever the rule lets any input write.
  claim if result is some(offer) {
    not @is_closed and @is_ready(offer.input) and offer.bytes.size > 0
  }

  claim if result is none and not @is_closed and @is_intact() {
    every input in 0..@inputs.size { not @is_ready(input) }
  }

  if @is_closed { return none }
  match @rule {
    :concat => @offer_in_order()
    :lines if @is_mid_line => @offer_rest_of_line()
    :lines => @offer_new_lines()
  }
}

fn Merge.offer_in_order(self) -> Offer? {
  input = try @inputs.find_where(channel => not channel.is_done())
  offer_of(input, @inputs[input].buffer.front())
}

// This stops at the end of the line, so that one busy input can't keep the others waiting.
fn Merge.offer_rest_of_line(self) -> Offer? {
  channel = @inputs[@latest]
  if channel.is_done() { return Offer { input: @latest, bytes: "\n" } }
  bytes = channel.buffer.front().first_items(max_line_search)
  offer_of(@latest, bytes.first_items(bytes.find_or_end('\n') + 1))
}

// The inputs take turns, except that the largest spill goes first. Otherwise an input with many
// long lines could fall further behind at each turn, until it filled the disk.
fn Merge.offer_new_lines(self) -> Offer? {
  if @inputs.find_max_by(channel => channel.spill.size) is some(behind)
      and @inputs[behind].spill.size > 0 {
    return offer_of(behind, @inputs[behind].ready_lines())
  }

  for step in 1..=@inputs.size {
    invariant every other in 0..@inputs.size {
      turn = if other > @latest { other - @latest } else { other - @latest + @inputs.size }
      turn >= step or not @inputs[other].has_ready_line()
    }

    input = (@latest + step) % @inputs.size
    if offer_of(input, @inputs[input].ready_lines()) is some(offer) { return offer }
  }

  none
}

fn offer_of(input: Size, bytes: [u8]) -> Offer? {
  if bytes.is_empty() { none } else { Offer { input, bytes } }
}

// If there's nothing to offer, returns the inputs whose next bytes, or end, could change that.
pub fn Merge.awaited_inputs(self) -> List<Size> {
  // A merge never waits for an input that has ended, or whose producer it's holding back.
  claim every input in result {
    input < @inputs.size
      and if @is_intact() {
        @inputs[input].state is :open | :pending and @inputs[input].buffer.room() > 0
      }
  }

  // It always has something to offer or to wait for, until it's done.
  claim result.is_empty() == (@offer() is not none or @is_done())

  if @offer() is not none { return [] }
  var unfinished = List<Size>()
  for input, channel in @inputs {
    invariant every other in unfinished { other < input and not @inputs[other].is_done() }
    invariant every other in 0..input { @inputs[other].is_done() or unfinished.has(other) }
    invariant every other in 0..(unfinished.first() else input) { @inputs[other].is_done() }

    if not channel.is_done() { unfinished.push(input) }
  }

  match @rule {
    :concat => unfinished.truncate(1)
    :lines => if @is_mid_line { unfinished.retain(input => input == @latest) }
  }

  unfinished
}

// Records that the first `count` bytes of the current offer were written.
pub fn Merge.mark_sent(edit self, count: Size) {
  claim if (old self).offer() is some(offered) {
    @writes == old @writes + [Write { input: offered.input, last_byte: offered.bytes[count - 1] }]
  }

  claim if (old self).offer() is some(offered) {
    1 <= count <= offered.bytes.size and @has_sent(old self, offered.input, count)
  }

  claim @disk_used() <= (old self).disk_used()

  // `close` relies on these to tell whose bytes were left unread.
  claim if succeeds and (old self).offer() is some(offered) {
    @sent == old @sent + count
      and @sent_through
        == if (old @inputs[offered.input]).is_complete() {
          old @sent_through
        } else {
          (old @sent_through).with_item_at(offered.input, @sent)
        }
  }

  offer = @offer() else panic("only offered bytes are written")
  input = offer.input
  last_byte = offer.bytes[count - 1]
  @writes = proof_only(@writes + [Write { input, last_byte }])
  @latest = input
  @is_mid_line = last_byte != '\n'
  @sent += count

  // All that a finished input offers is the newline that its last line lacked.
  if @inputs[input].is_done() { return }
  @inputs[input].mark_sent(count)
  @sent_through[input] = @sent
}

// Records that the command has exited or is stopped, and left the last `unread` bytes that it was
// sent in its pipe. That cuts each edge that it didn't read to the end.
pub fn Merge.close(edit self, unread: Int) {
  // Just those edges are left uncut that were sent in full, and have no byte among the unread.
  claim @is_closed and @inputs.size == old @inputs.size
  claim every input, earlier in old @inputs {
    if earlier.is_complete() and @sent_through[input] <= @sent - unread {
      identical(@inputs[input], earlier)
    } else {
      @inputs[input].state is :cut and @inputs[input].sent == earlier.sent
    }
  }

  claim @disk_used() == 0

  @is_closed = true
  for input in 0..@inputs.size {
    was_read = @sent_through[input] <= @sent - unread
    if not (@inputs[input].is_done() and was_read) { @inputs[input].cut() }
  }
}
