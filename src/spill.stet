// A queue of bytes on disk, for those that can't wait in a buffer without locking up the run.
import file_changes
import io

// The file has no name, so it's gone once it's dropped, even if the runner is killed.
type Segment { file: io.File, size: Size = 0, taken: Size = 0 }

// Bytes are taken from one file and added to another. With a single file, a spill that never quite
// emptied would keep growing.
pub type Spill { pub readonly size: Size = 0, older: Segment? = none, newer: Segment? = none }

pub fn Spill.new() -> Spill { Spill {} }

pub fn Spill.push(edit self, bytes: [u8]) {
  if @newer is none {
    @newer = Segment { file: file_changes.create_unnamed(io.temp_folder()) }
  }

  edit segment = @newer else panic("it was just made")
  segment.file.write_at(segment.size, bytes)
  segment.size += bytes.size
  @size += bytes.size
}

// Removes and returns the oldest bytes. That's at least one, and at most `max_bytes`.
pub fn Spill.pop(edit self, max_bytes: Size) -> List<u8> {
  require @size > 0 and max_bytes > 0

  if @older is none { @older = @newer.take() }
  edit segment = @older else panic("the bytes are in one file or the other")
  count = min(max_bytes, segment.size - segment.taken)
  bytes = segment.file.read_exact(segment.taken, count) else fail segment.file.error(:changed)
  segment.taken += count
  @size -= count
  if segment.taken == segment.size { @older = none }
  bytes
}
