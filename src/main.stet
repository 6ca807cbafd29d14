// pipegraph [--progress TIME] GRAPH
//
// Runs the graph of commands that a file describes.
import cli
import io
import system
import ./commands { Commands }
import ./graph_file
import ./interruption { SignalWatch }
import ./plan { Plan }
import ./processes { Processes }
import ./progress { Interval }
import ./report
import ./runner { GiveUp, Run }

const command_failed: u8 = 1
const bad_graph: u8 = 2
const runner_failed: u8 = 3

// Runs a graph of commands, and relays bytes between them through bounded buffers.
data Options {
  graph: cli.File,      // the file that describes the graph
  progress: Interval?,  // log each edge's throughput and stalls this often, as in 5s
}

Options is cli.Cli { graph as "GRAPH", progress as "--progress TIME" }

// Logs records as JSON. With `logging.JsonLogger`, error messages would become JSON too.
data JsonRecords {}

JsonRecords is Log {
  forward is_enabled, line
  fn record(self, record: system.LogRecord) { Log.line(record.json(Clock.now())) }
}

fn report_error(exit_code: u8, message: Str) -> u8 {
  io.report(exit_code, "pipegraph: {system.unquoted_line(message)}")
}

fn run_plan(plan: Plan, log_every: Interval?, signals: SignalWatch) -> u8 {
  // No exit code of 0 hides a run that was given up, or a command that the job needed.
  claim (result == 0) == (Run.execute returned _ and report.is_success returned true)

  var run = Run.new(plan, log_every), processes = Processes.new(signals)
  var gave_up: GiveUp? = none
  with Commands = edit processes, Log = JsonRecords {} {
    run.execute(plan) catch e { gave_up = e }
  }

  io.print_error(report.text(plan, run))
  if gave_up is some(reason) {
    return report_error(runner_failed, report.describe_giving_up(reason))
  }

  if report.is_success(plan, run) { 0 } else { command_failed }
}

fn main() -> u8 {
  options = cli.read<Options>("pipegraph") catch e { return cli.report(e) }
  text = io.read_text(options.graph.path()) catch e { return report_error(bad_graph, "{e}") }
  plan = graph_file.parse(text) catch e {
    place = if e.line is some(line) { "line {line}: " } else { "" }
    return report_error(bad_graph, place + e.message)
  }

  interruption.until_signal(signals => run_plan(plan, options.progress, signals))
}
