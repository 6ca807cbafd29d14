type SmallBound = Int where 1 <= it <= 8
type Step = push(List<u8>) | discard(u8)

test "a buffer acts like a list" (bound: SmallBound, steps: List<Step>) {
  var buffer = Buffer.new(bound), model = List<u8>()
  for step in steps {
    match step {
      :push(bytes) => {
        fitting = bytes.first_items(buffer.room())
        buffer.push(fitting)
        model.extend(fitting)
      }
      :discard(wanted) => {
        count = min(Int(wanted), model.size)
        buffer.discard(count)
        model.remove_range(0, count)
      }
    }

    expect buffer.room() == bound - model.size
    expect model.starts_with(buffer.front()) and buffer.front().is_empty() == model.is_empty()
  }
}

test "bytes that wrap around come out in order" {
  var buffer = Buffer.new(4)
  buffer.push("abc")
  buffer.discard(2)
  buffer.push("def")
  expect buffer.front() == "cd".bytes
  buffer.discard(2)
  expect buffer.front() == "ef".bytes
}

test "a huge bound takes no memory until it's used" {
  var buffer = Buffer.new(1 << 50)
  buffer.push("abc")
  expect buffer.slots.size == 3
}
