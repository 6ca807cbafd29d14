// A queue of bytes that never holds more than its bound.
import ./plan { Bound }

// This is a ring. `slots` grows to `bound` only as it's needed, so a large bound costs nothing
// until a consumer falls behind.
pub type Buffer {
  pub readonly bound: Bound,
  pub readonly size: Size = 0,
  start: Size = 0,
  slots: List<u8> = [],
}
  claim @size <= @slots.size <= @bound
  claim @start < @bound and (@start + @size <= @slots.size or @slots.size == @bound)

// The bytes that the buffer holds, oldest first.
pub spec fn Buffer.contents(self) -> [u8] {
  claim result.size == @size

  (@slots[@start..] + @slots[..@start])[..@size]
}

pub fn Buffer.new(bound: Bound) -> Buffer {
  claim result.bound == bound and result.size == 0

  Buffer { bound }
}

pub fn Buffer.room(self) -> Size { @bound - @size }

pub fn Buffer.push(edit self, bytes: [u8]) {
  require bytes.size <= @room()
  claim @contents() == (old self).contents() + bytes
  claim @bound == old @bound

  end = @start + @size
  @slots.grow_to(min(end + bytes.size, @bound), 0)
  at = if end < @bound { end } else { end - @bound }
  before_wrap = min(bytes.size, @bound - at)
  @slots[at..at + before_wrap].copy_from(bytes[..before_wrap])
  @slots[..bytes.size - before_wrap].copy_from(bytes[before_wrap..])
  @size += bytes.size
}

// Returns the oldest bytes, as far as the point where the ring wraps.
pub fn Buffer.front(self) -> [u8] {
  claim result.size <= @size and result == @contents()[..result.size]
  claim result.is_empty() == (@size == 0)

  @slots[@start..min(@start + @size, @bound)]
}

// Removes the oldest `count` bytes.
pub fn Buffer.discard(edit self, count: Size) {
  require count <= @size
  claim @contents() == (old self).contents()[count..]
  claim @bound == old @bound

  next = @start + count
  @size -= count
  @start = if @size == 0 { 0 } else if next < @bound { next } else { next - @bound }
}
