// The command's options and exit codes, and the helpers that run the real main on a simulated
// machine. The tests of what it prints are in end_to_end/.
import server/scenarios { CommandResult, run_command, start_command, write_file }

pub fn with_tool(scene: fn()) { scenarios.run(main, autostart: false, scene) }

pub fn run_script(story: Str, options: Str) -> CommandResult {
  write_file("story.txt", story)
  run_command("--script story.txt {options}")
}

pub fn expect_script(story: Str, options: Str, stdout: Text) {
  with_tool(() => {
    expect run_script(story, options) == CommandResult { stdout }
  })
}

// Options

fn command_that_expects(expected: Plan) -> u8 {
  command((plan, tell) => {
    expect plan == expected
    simulator.run(plan, tell)
  })
}

test "each option reaches the simulation" with scenarios {
  sizes = "--nodes 5 --blocks 7 --look-behind 9 --writes 11 --clients 6 --crashes 4"
  expected = Plan {
    seed: 3,
    config: Config { nodes: 5, blocks: 7, look_behind: 9 },
    writes: 11,
    clients: 6,
    crashes: 4,
    faults: Faults { lost: 12, late: 13, repeated: 14 },
  }

  scenarios.run(() => command_that_expects(expected), autostart: false, () => {
    expect run_command("--seed 3 {sizes} --lost 12 --late 13 --repeated 14").exit_code == 0
  })
}

test "an option that's out of range is refused" with scenarios {
  option = each("--nodes 0", "--blocks 0", "--clients 0", "--writes -1", "--lost 101")
  with_tool(() => {
    result = run_command(option)
    expect (result.exit_code, result.stdout) == (2, "")
    expect result.stderr.starts_with("overtake: {option.cut(' ').0}")
  })
}

test "a script refuses the options of a run from a seed, even at their defaults" with scenarios {
  option = each(
    "--seed 1",
    "--writes 20",
    "--clients 8",
    "--crashes 2",
    "--lost 10",
    "--late 5",
    "--repeated 2",
    "--quiet",
    "-q",
  )

  with_tool(() => {
    stderr = "overtake: {option.cut(' ').0} can't be used with --script\n"
    expect run_script("write 0 aa\n", option) == CommandResult { exit_code: 2, stderr }
  })
}

fn output_of(options: Options) -> Text {
  var output = List<u8>()
  run(options, simulator.run, bytes => output.extend(bytes))
  output.into_text() else panic("a report is text")
}

// Chance alone puts a count this far out less than once in ten million runs.
fn is_about(count: Int, percent: Percent, total: Int) -> Bool {
  (100 * count - percent * total).abs() <= 300 * (total.isqrt() + 1)
}

test "even a quiet run has the faults that were asked for, or says that they stopped" (
  seed: u64,
  lost: Percent,
  late: Percent,
  repeated: Percent,
) {
  options = Options { seed, writes: 200, lost, late, repeated, quiet: true, script: none }
  output = output_of(options)
  has_stopped = output.contains("Faults:    stopped")
  timeline = output_of(Options { ..options, quiet: false })
  expect has_stopped == timeline.contains("so the network's faults stop")
  if has_stopped { return }

  line = output.lines().first_where(line => line.starts_with("Messages:")) else panic("no totals")
  [sent, were_lost, were_late, were_repeated] =
    line.words().filter_map(word => word.to_int()) else panic("not four counts")
  expect is_about(were_lost, lost, total: sent)
  expect is_about(were_late, late, total: sent - were_lost)
  expect is_about(were_repeated, repeated, total: sent - were_lost)
}

// Exit codes

// Runs the command on a simulation that tells of one restart, and then breaks a rule, or with none,
// gets stuck.
fn command_that_fails(violation: Violation?) -> u8 {
  command((_, tell) => {
    tell(7, :restarted(2))
    if violation is some(broken) { fail broken }
    fail Stuck {}
  })
}

const broken_rules: List<(Violation, Text)> = [
  (:two_leaders(5), "term 5 had two leaders"),
  (:voted_twice(1, 5), "node 1 voted for two candidates in term 5"),
  (:minority_merged(5), "the leader of term 5 didn't merge the logs of a majority"),
  (:vote_invented(1, 5), "the leader of term 5 counted a vote that node 1 never sent"),
  (:minority_holds(8), "entry 8 was committed, but only a minority held it"),
  (:entries_differ(8), "two different entries were committed as entry 8"),
  (:never_submitted(3), "write 3 was committed, but no client sent it"),
  (:committed_twice(3), "write 3 was committed twice"),
  (:acknowledged_early(3), "write 3 was acknowledged before it was committed"),
  (:applied_uncommitted(1, 8), "node 1 applied entry 8 before it was committed"),
  (:applied_twice(1, 8), "node 1 applied entry 8 twice"),
  (:beyond_summary(1, 8), "node 1 applied entry 8 past a gap beyond its summary"),
  (:out_of_order(1, 8), "node 1 applied entry 8 after a later one that overlaps it"),
  (:disk_differs(1), "node 1's disk isn't the committed writes applied in order"),
  (:disks_unchecked, "the last check wasn't given one disk for each node"),
]

const report_so_far = """
  Seed 1: 3 nodes, 24 blocks of 16 bytes, summaries of 4 entries.
       7 ms  node 2 restarts

  """

test "a broken rule is named, and ends the run with 1 and no final disk" with scenarios {
  (violation, words) = broken_rules[each(0..broken_rules.size)]
  scenarios.run(() => command_that_fails(violation), autostart: false, () => {
    stderr = "overtake: a rule was broken: {words}\n"
    expect run_command("") == CommandResult { exit_code: 1, stdout: report_so_far, stderr }
  })
}

test "a stuck cluster ends the run with 1 and no final disk" with scenarios {
  scenarios.run(() => command_that_fails(none), autostart: false, () => {
    stderr = "overtake: the cluster is stuck, though the network is sound\n"
    expect run_command("") == CommandResult { exit_code: 1, stdout: report_so_far, stderr }
  })
}

test "a reader that goes away ends the tool with 141" with scenarios {
  with_tool(() => {
    process = start_command("")
    process.close_output()
    expect process.wait_for_exit(1m) == 141
  })
}
