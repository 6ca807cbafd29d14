fn status(state: Str, pending: Str = "0", ignored: Str = "0", threads: Int = 1) -> Status {
  text = """
    Name:\tState: R
    State:\t{state}
    PPid:\t41
    NSsid:\t42\t1
    Threads:\t{threads}
    SigPnd:\t0000000000000000
    ShdPnd:\t{pending.pad_start(16, '0')}
    SigIgn:\t{ignored.pad_start(16, '0')}
    """
  parse_status(text) else panic("it has every field")
}

expect status("S (sleeping)").parent == 41 and status("S (sleeping)").session == 42
expect parse_status("") is none

test "a process counts as running until it's seen to be paused or over" {
  expect status(each("R (running)", "S (sleeping)", "D (disk sleep)")).is_running()
  expect not status(each("T (stopped)", "t (tracing stop)", "Z (zombie)")).is_running()
}

test "a paused process awaits SIGTERM until that's pending, unless it ignores it" {
  expect status("T (stopped)", pending: "40000", ignored: "1000").awaits_sigterm()
  expect not status("T (stopped)", pending: "4000").awaits_sigterm()
  expect not status("T (stopped)", ignored: "ffffffffffffffff").awaits_sigterm()
  expect not status(each("S (sleeping)", "Z (zombie)")).awaits_sigterm()
}

test "a process outlives its first thread" {
  expect status("Z (zombie)").is_dead()
  expect not status("Z (zombie)", threads: 2).is_dead()
}
