import system { FakeEnv }
import ./fake_disk { disk_with_temp_folder }

with Fs, Disk, FileInfo, FileControl = disk_with_temp_folder(), Env = FakeEnv.new()

type SmallBound = Int where 1 <= it <= 8
type Step = push(List<u8>) | send(u8)

test "bytes come out in order, however many have spilled" (bound: SmallBound, steps: List<Step>) {
  var channel = Channel.new(bound), model = List<u8>()
  for step in steps {
    match step {
      :push(bytes) => {
        channel.push(bytes)
        model.extend(bytes)
      }
      :send(wanted) => {
        count = min(Int(wanted), channel.buffer.front().size)
        channel.mark_sent(count)
        model.remove_range(0, count)
      }
    }

    expect model.starts_with(channel.buffer.front())
    expect channel.buffer.size == min(model.size, bound)
    expect channel.spill.size == model.size - channel.buffer.size
  }
}

test "an ended edge isn't done until its spill has been sent" {
  var channel = Channel.new(2)
  channel.push("abc")
  channel.end()
  channel.mark_sent(2)
  expect not channel.is_done() and channel.buffer.front() == "c".bytes
  channel.mark_sent(1)
  expect channel.is_done() and channel.spilled == 1
}
