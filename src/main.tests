// These tests run the real main on a simulated machine.
import server/scenarios { CommandResult, run_command }

fn with_graph(text: Str, scene: fn()) {
  scenarios.run(main, autostart: false, files: [("job", text)], scene)
}

test "a mistake in the file is reported with its line" with scenarios {
  with_graph("node a: x\nedge a -> b", () => {
    expect run_command("job")
      == CommandResult { exit_code: 2, stderr: "pipegraph: line 2: there's no node named b\n" }
  })
}

test "a missing file is reported" with scenarios {
  with_graph("", () => {
    expect run_command("x")
      == CommandResult { exit_code: 2, stderr: "pipegraph: \"x\": no such file or folder\n" }
  })
}
