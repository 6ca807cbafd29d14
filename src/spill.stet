// A queue of bytes on disk, for those that can't wait in a buffer without locking up the run.
import file_changes
import io

// The file has no name, so it's gone once it's dropped, even if the runner is killed.
type Segment {
  file: io.File,
  size: Size = 0,
  taken: Size = 0,
  written: ProofOnly<List<u8>> = proof_only([]),
}
  claim @taken <= @size and @written.size == @size

// Bytes are taken from one file and added to another. With a single file, a spill that never quite
// emptied would keep growing.
pub type Spill {
  pub readonly size: Size = 0,
  older: Segment? = none,
  newer: Segment? = none,

  // Whether each read of a file has succeeded, and given what was written there. No proof can know
  // that of a disk, so it's a condition of the claims that rely on it.
  pub readonly is_intact: ProofOnly<Bool> = proof_only(true),
}
  claim @size == untaken(@older).size + untaken(@newer).size
  claim if @older is some(segment) { segment.taken < segment.size }
  claim if @newer is some(segment) { segment.taken == 0 }

spec fn untaken(segment: Segment?) -> [u8] {
  if segment is some(kept) { kept.written[kept.taken..] } else { [] }
}

// The bytes that have been pushed and not popped, oldest first.
pub spec fn Spill.contents(self) -> [u8] {
  claim result.size == @size

  untaken(@older) + untaken(@newer)
}

pub fn Spill.new() -> Spill {
  claim result.size == 0 and result.is_intact

  Spill {}
}

// The total size of its files. A file keeps the bytes that were popped until all of them have been.
pub fn Spill.disk_used(self) -> Int {
  claim result >= @size and (result == 0) == (@size == 0)

  (@older?.size else 0) + (@newer?.size else 0)
}

pub fn Spill.push(edit self, bytes: [u8]) {
  claim @contents() == (old self).contents() + if succeeds { bytes } else { [] }
  claim @is_intact == old @is_intact
  claim @disk_used() == (old self).disk_used() + if succeeds { bytes.size } else { 0 }

  if @newer is none {
    @newer = Segment { file: file_changes.create_unnamed(io.temp_folder()) }
  }

  edit segment = @newer else panic("it was just made")
  segment.push(bytes)
  @size += bytes.size
}

// Removes and returns the oldest bytes. That's at least one, and at most `max_bytes`.
pub fn Spill.pop(edit self, max_bytes: Size) -> List<u8> {
  require @size > 0 and max_bytes > 0
  claim if succeeds {
    1 <= result.size <= max_bytes and @size == old @size - result.size
  }

  claim if succeeds and @is_intact { result + @contents() == (old self).contents() }
  claim if fails { @size == old @size and not @is_intact }
  claim if @is_intact { old @is_intact }
  claim @disk_used() <= (old self).disk_used()

  if @older is none { @older = @newer.take() }
  edit segment = @older else panic("the bytes are in one file or the other")
  count = min(max_bytes, segment.size - segment.taken)
  spec expected = segment.written[segment.taken..][..count]
  bytes = segment.pop(count) catch e {
    @is_intact = proof_only(false)
    fail e
  }

  @is_intact = proof_only(@is_intact and bytes == expected)
  @size -= count
  if segment.taken == segment.size { @older = none }
  bytes
}

fn Segment.push(edit self, bytes: [u8]) {
  claim @written == old @written + if succeeds { bytes } else { [] }
  claim before io.File.write_at(_, at, data) { at == old @size and data == bytes }
  claim if succeeds { io.File.write_at returned _ }

  @file.write_at(@size, bytes)
  @size += bytes.size
  @written = proof_only(@written + bytes)
}

fn Segment.pop(edit self, count: Size) -> List<u8> {
  require count <= @size - @taken
  claim before io.File.read_exact(_, at, size) { at == old @taken and size == count }
  claim if succeeds {
    last io.File.read_exact returned some(bytes) and bytes == result
  }

  bytes = @file.read_exact(@taken, count) else fail @file.error(:changed)
  @taken += count
  bytes
}
