// A simulated disk for tests that spill.
import system { FakeDisk }

pub fn disk_with_temp_folder(size: Size = 1_000_000_000) -> FakeDisk {
  var disk = FakeDisk.new()
  disk.free_bytes = size
  disk.files["/tmp/other"] = []
  disk
}
