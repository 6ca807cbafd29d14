// pipegraph GRAPH
//
// Runs the graph of commands that a file describes.
import cli
import io
import system
import ./commands { Commands }
import ./graph_file
import ./processes { Processes }
import ./report
import ./runner { Run }

const command_failed: u8 = 1
const bad_graph: u8 = 2
const runner_failed: u8 = 3

// Runs a graph of commands, and relays bytes between them through bounded buffers.
data Options { graph: cli.File }

Options is cli.Cli { graph as "GRAPH" }

fn report_error(exit_code: u8, message: Str) -> u8 {
  io.report(exit_code, "pipegraph: {system.unquoted_line(message)}")
}

fn main() -> u8 {
  options = cli.read<Options>("pipegraph") catch e { return cli.report(e) }
  text = io.read_text(options.graph.path()) catch e { return report_error(bad_graph, "{e}") }
  plan = graph_file.parse(text) catch e {
    place = if e.line is some(line) { "line {line}: " } else { "" }
    return report_error(bad_graph, place + e.message)
  }

  var run = Run.new(plan), processes = Processes.new()
  with Commands = edit processes {
    run.execute(plan) catch e {
      return report_error(runner_failed, match e {
        runner.StartFailure(start) => "couldn't start {start.name}: {start.reason}"
        io.Error(cause) => "couldn't spill to disk: {cause}"
      })
    }
  }

  io.print_error(report.text(plan, run))
  if report.is_success(run) { 0 } else { command_failed }
}
