// These tests run the real main on a simulated machine.
import exec { Script }
import json { Json }
import server/scenarios { CommandResult, run_command }

fn with_graph(text: Str, scene: fn()) {
  scenarios.run(main, autostart: false, files: [("job", text)], scene)
}

test "a mistake in the file is reported with its line" with scenarios {
  with_graph("node a: x\nedge a -> b", () => {
    expect run_command("job")
      == CommandResult { exit_code: 2, stderr: "pipegraph: line 2: there's no node named b\n" }
  })
}

test "a missing file is reported" with scenarios {
  with_graph("", () => {
    expect run_command("x")
      == CommandResult { exit_code: 2, stderr: "pipegraph: \"x\": no such file or folder\n" }
  })
}

test "the report has each exit, and the bytes of each edge" with scenarios {
  with_graph("node a: produce\nnode b: consume\nedge a -> b", () => {
    Exec.register("/bin/sh", Script { steps: [:stdout("hello\n")] }, ["produce"])
    Exec.register("/bin/sh", Script { steps: [:read_to_end] }, ["consume"])
    expect run_command("job")
      == CommandResult { stderr: "node a: exit 0\nnode b: exit 0\nedge a -> b: 6 bytes\n" }
    expect Exec.stdin_of(1) == "hello\n"
  })
}

test "a command that fails makes the run fail" with scenarios {
  with_graph("node a: good\nnode b: bad", () => {
    code = each(1, 141)  // No consumer has exited, so nothing excuses a SIGPIPE.
    Exec.register("/bin/sh", Script {}, ["good"])
    Exec.register("/bin/sh", Script { code }, ["bad"])
    expect run_command("job")
      == CommandResult { exit_code: 1, stderr: "node a: exit 0\nnode b: exit {code}\n" }
  })
}

test "an exit code is allowed for just the node that lists it" with scenarios {
  with_graph("node a: first\nnode b: second\nallow a 1 2", () => {
    (first, second, note, exit_code) =
      each((2, 0, ", allowed", 0), (0, 0, "", 0), (3, 0, "", 1), (1, 1, ", allowed", 1))
    Exec.register("/bin/sh", Script { code: first }, ["first"])
    Exec.register("/bin/sh", Script { code: second }, ["second"])
    expected = "node a: exit {first}{note}\nnode b: exit {second}\n"
    expect run_command("job") == CommandResult { exit_code, stderr: expected }
  })
}

test "an optional command's failure is reported, and leaves the exit code alone" with scenarios {
  with_graph("node a: first\nnode b: second\noptional a\nallow a 1", () => {
    (first, note) = each((0, ""), (1, ", allowed"), (7, ", optional"))
    (second, exit_code) = each((0, 0), (7, 1))
    Exec.register("/bin/sh", Script { code: first }, ["first"])
    Exec.register("/bin/sh", Script { code: second }, ["second"])
    expected = "node a: exit {first}{note}\nnode b: exit {second}\n"
    expect run_command("job") == CommandResult { exit_code, stderr: expected }
  })
}

test "only a SIGPIPE is excused when the consumer exits first" with scenarios {
  with_graph("node a: produce\nnode b: quit\nedge a -> b", () => {
    (code, note, exit_code) = each((141, ", after its consumers exited", 0), (1, "", 1))
    Exec.register("/bin/sh", Script { code, steps: [:sleep(1s)] }, ["produce"])
    Exec.register("/bin/sh", Script {}, ["quit"])
    expected = "node a: exit {code}{note}\nnode b: exit 0\nedge a -> b: 0 bytes, cut\n"
    expect run_command("job") == CommandResult { exit_code, stderr: expected }
  })
}

test "a SIGPIPE isn't excused by a consumer that exits afterward" with scenarios {
  text = "node a: late\nnode b: produce\nnode c: quit\nedge a -> c\nedge b -> c\nmerge c concat"
  with_graph(text, () => {
    Exec.register("/bin/sh", Script { steps: [:sleep(2s)] }, ["late"])
    Exec.register("/bin/sh", Script { code: 141, steps: [:stdout("hi\n")] }, ["produce"])
    Exec.register("/bin/sh", Script { steps: [:sleep(1s)] }, ["quit"])
    expected = """
      node a: exit 0
      node b: exit 141
      node c: exit 0
      edge a -> c: 0 bytes, cut
      edge b -> c: 0 bytes, cut
      """
    expect run_command("job") == CommandResult { exit_code: 1, stderr: expected + "\n" }
  })
}

test "if a command can't be started, the others are stopped" with scenarios {
  optional = each("", "optional a\noptional b\n")  // That changes nothing here.
  with_graph("{optional}node a: produce\nnode b: broken\nedge a -> b", () => {
    Exec.register("/bin/sh", Script { steps: [:sleep(1h)] }, ["produce"])
    Exec.register("/bin/sh", Script { runnable: false }, ["broken"])
    expected = """
      node a: stopped by the runner
      node b: not started
      edge a -> b: 0 bytes, cut
      pipegraph: couldn't start b: /bin/sh can't be run
      """
    expect run_command("job") == CommandResult { exit_code: 3, stderr: expected + "\n" }
  })
}

test "a stopped command's line names the failure that first reached it" with scenarios {
  text = """
    on-failure stop-downstream
    node late: late
    node early: early
    node copy: stubborn
    node save: stubborn
    edge early -> copy
    edge late -> save
    edge copy -> save
    merge save lines
    """
  with_graph(text, () => {
    Exec.register("/bin/sh", Script { code: 1, steps: [:sleep(2s)] }, ["late"])
    Exec.register("/bin/sh", Script { code: 2, steps: [:sleep(1s)] }, ["early"])
    Exec.register("/bin/sh", Script { ignores_signals: true, steps: [:sleep(1h)] }, ["stubborn"])
    outcome = run_command("job")
    expect outcome.exit_code == 1
    expect outcome.stderr.lines()[..4] == [
      "node late: exit 1",
      "node early: exit 2",
      "node copy: stopped because early failed",
      "node save: stopped because early failed",
    ]
  })
}

data Record is Json { msg: Text, edge: Text, bytes: Int?, buffered: Int?, held_ms: Int? }

fn summary(line: Str) -> Text {
  record = json.decode<Record>(line)
  if record.held_ms is some(ms) { return "{record.msg} {record.edge}: {(ms + 500) / 1000}s" }
  "{record.msg} {record.edge}: {record.bytes else -1} sent, {record.buffered else -1} buffered"
}

test "progress records show a stall, and then the bytes that follow it" with scenarios {
  text = "node a: late\nnode b: eager\nnode c: consume\nedge a -> c\nedge b -> c buffer 10"
  with_graph("{text}\nmerge c concat", () => {
    Exec.register("/bin/sh", Script { steps: [:sleep(150s)] }, ["late"])
    Exec.register("/bin/sh", Script { steps: [:stdout("x".repeat(15))] }, ["eager"])
    Exec.register("/bin/sh", Script { steps: [:read_to_end] }, ["consume"])
    lines = run_command("--progress 100s job").stderr.lines()
    expect lines.filter(line => line.starts_with("\{")).map(line => summary(line)) == [
      "throughput a -> c: 0 sent, 0 buffered",
      "throughput b -> c: 0 sent, 10 buffered",
      "stall b -> c: 100s",
      "throughput b -> c: 15 sent, 0 buffered",
      "stall b -> c: 50s",
    ]
  })
}

test "an interval of no time is refused" with scenarios {
  with_graph("node a: x", () => {
    outcome = run_command("--progress 0s job")
    expect outcome.exit_code == 2 and outcome.stderr.contains("must be at least 1ms")
  })
}
