// The command: runs one simulation or plays one script, and prints what happened and the final
// disk.
import cli
import io
import system
import ./cluster { Stuck }
import ./network { Faults, Millis, Percent }
import ./nodes { Config, Count }
import ./notes { Note }
import ./player
import ./referee { Violation }
import ./report
import ./script { BadLine }
import ./simulator { Outcome, Plan }

// Simulates a replicated disk that commits and applies writes around gaps in its log.
data Options {
  seed: u64 = 1,          // the same seed and options give the same run
  nodes: Count = 3,       // nodes in the cluster
  blocks: Count = 24,     // blocks on the disk
  look_behind: Size = 4,  // earlier entries that each summary describes; 0 keeps to log order
  writes: Size = 20,      // writes to make up
  clients: Count = 8,     // writes that may be unanswered at once
  crashes: Size = 2,      // times that a node crashes and restarts
  lost: Percent = 10,     // messages that never arrive
  late: Percent = 5,      // messages that are held up for as long as 300 ms
  repeated: Percent = 2,  // messages that arrive twice
  quiet: Bool,            // print only the totals and the final disk
  script: cli.File?,      // play this file's commands; takes only --nodes, --blocks, --look-behind
}

Options is cli.Cli {
  lost as "--lost PERCENT",
  late as "--late PERCENT",
  repeated as "--repeated PERCENT",
  quiet as "-q --quiet"
}

// The options that go with a script. Reading the command line as this type refuses any other, even
// one that's given its default value.
data ScriptOptions { script: Text, nodes: Count?, blocks: Count?, look_behind: Size? }

ScriptOptions is cli.Cli

fn Options.config(self) -> Config {
  Config { nodes: @nodes, blocks: @blocks, look_behind: @look_behind }
}

fn Options.plan(self) -> Plan {
  Plan {
    seed: @seed,
    config: @config(),
    writes: @writes,
    clients: @clients,
    crashes: @crashes,
    faults: Faults { lost: @lost, late: @late, repeated: @repeated },
  }
}

fn run(
  options: Options,
  simulate: fn(Plan, fn(Millis, Note) fails io.Error) -> Outcome fails Violation | Stuck | io.Error,
  print: fn([u8]) fails io.Error,
) {
  plan = options.plan()
  print(report.heading(plan))
  outcome = simulate(plan, (time, note) => {
    if not options.quiet { print(report.timeline_row(time, note)) }
  })

  print("\n{report.totals(plan, outcome)}\n")
  print(report.disk_rows(outcome.disk))
}

// Prints nothing unless the whole script is well formed.
fn play(file: [u8], config: Config, print: fn([u8]) fails io.Error) {
  lines = script.parse(file, config)
  disk = player.play(config, lines, (step, remark) => print(report.script_row(step, remark)))
  print("\n{report.disk_rows(disk)}")
}

fn report_error(exit_code: u8, message: Str) -> u8 {
  io.report(exit_code, "overtake: {system.unquoted_line(message)}")
}

// No options make a run go wrong, so the tests pass a `simulate` that does.
fn command(
  simulate: fn(Plan, fn(Millis, Note) fails io.Error) -> Outcome fails Violation | Stuck | io.Error,
) -> u8 {
  options = cli.read<Options>("overtake") catch e { return cli.report(e) }
  var script_file: List<u8>? = none
  if options.script is some(file) {
    _ = cli.parse<ScriptOptions>("overtake", Env.args().map(arg => arg[..])) catch e {
      return report_error(2, "{e.name} can't be used with --script")
    }

    script_file = io.read(file.path()) catch e { return report_error(2, e.text()) }
  }

  io.with_stdout(print => {
    if script_file is some(file) {
      play(file, options.config(), print)
    } else {
      run(options, simulate, print)
    }
  }) catch failure {
    return match failure {
      BadLine(bad) => report_error(2, "line {bad.number}: {bad.mistake.message}")
      Violation(broken) => report_error(1, "a rule was broken: {report.describe_violation(broken)}")
      Stuck(_) => report_error(1, "the cluster is stuck, though the network is sound")
      io.Error(e) => report_error(3, "the output is incomplete: {e.text()}")
    }
  }

  0
}

fn main() -> u8 {
  claim any command(_) returned exit_code { exit_code == result }

  command(simulator.run)
}
