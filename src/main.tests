// These tests run the real main on a simulated machine.
import server/scenarios { CommandResult, run_command, start_command }

fn with_tool(scene: fn()) { scenarios.run(main, autostart: false, scene) }

const small_run = "--seed 6 --writes 5 --blocks 8 --crashes 1 --lost 20"

const small_report = """
  Seed 6: 3 nodes, 8 blocks of 16 bytes, summaries of 4 entries.
     224 ms  node 0 leads term 1, after merging the logs of nodes 0, 1 (0 recovered, 0 left empty)
     280 ms  node 0, a leader, crashes
     545 ms  node 0 restarts
     656 ms  node 2 leads term 3, after merging the logs of nodes 1, 2 (3 recovered, 0 left empty)
     674 ms  node 0 applies entry 4 (write 3, block 3) ahead of entry 3

  Writes:    5 committed, in a run of 680 ms
  Leaders:   2 elected
  Crashes:   1
  Messages:  352 sent, 84 lost, 8 late, 7 repeated
  Overtakes: 1 of the 15 writes to a disk, each 5.0 ms sooner on average

  Every disk matches the committed writes applied in order, byte for byte:
       0  5ce5b4f560e4bf44777fc8c50039cd1a  write 1
       1  f82771044d5ab4dcefc5e250540ec857  write 1
       2  89eddb0de64a22716d8000ffdc0c3154  write 1
       3  905162f076a1b2182fcf39127a3d6a20  write 3
       4  7765058234482b343665876ebb2a37fd  write 4
       5  173ccb9b937e15633f40bff37b017dda  write 4
       6  34e95698a4e5fe205d7768ea4f2036ba  write 4
       7  00bf4e8d077872015263ca32fad01d2d  write 4

  """

test "a run reports its crashes, merges and overtakes, and the final disk" with scenarios {
  with_tool(() => {
    expect run_command(small_run) == CommandResult { stdout: small_report }
  })
}

test "--quiet leaves out only the timeline" with scenarios {
  with_tool(() => {
    expected = small_report.lines().filter(line => not line.contains(" ms  node "))
    expect run_command("--quiet {small_run}").stdout.lines() == expected
  })
}

test "a run with no writes leaves the disk blank" with scenarios {
  with_tool(() => {
    stdout = run_command("--writes 0 --blocks 1").stdout
    expect stdout.contains("Overtakes: none\n")
    expect stdout.ends_with("     0  00000000000000000000000000000000  never written\n")
  })
}

test "a run says when it had to mend the network" with scenarios {
  with_tool(() => {
    result = run_command("--lost 100")
    expect result.exit_code == 0
    expect result.stdout.contains("no progress for 10 s, so the network's faults stop\n")
  })
}

test "the totals say when the faults stopped, so that --quiet doesn't hide it" with scenarios {
  with_tool(() => {
    stdout = run_command("--quiet --lost 100").stdout
    expect stdout.contains("Faults:    stopped at 10003 ms, after 10 s with no progress\n")
  })
}

fn output_of(options: Options) -> Text {
  var output = List<u8>()
  run(options, simulator.run, bytes => output.extend(bytes))
  output.into_text() else panic("a report is text")
}

// Chance alone puts a count this far out less than once in ten million runs.
fn is_about(count: Int, percent: Percent, total: Int) -> Bool {
  (100 * count - percent * total).abs() <= 300 * (total.isqrt() + 1)
}

test "even a quiet run has the faults that were asked for, or says that they stopped" (
  seed: u64,
  lost: Percent,
  late: Percent,
  repeated: Percent,
) {
  options = Options { seed, writes: 200, lost, late, repeated, quiet: true }
  output = output_of(options)
  has_stopped = output.contains("Faults:    stopped")
  timeline = output_of(Options { ..options, quiet: false })
  expect has_stopped == timeline.contains("so the network's faults stop")
  if has_stopped { return }

  line = output.lines().first_where(line => line.starts_with("Messages:")) else panic("no totals")
  [sent, were_lost, were_late, were_repeated] =
    line.words().filter_map(word => word.to_int()) else panic("not four counts")
  expect is_about(were_lost, lost, total: sent)
  expect is_about(were_late, late, total: sent - were_lost)
  expect is_about(were_repeated, repeated, total: sent - were_lost)
}

// Runs the command on a simulation that tells of one restart, and then breaks a rule, or with none,
// gets stuck.
fn command_that_fails(violation: Violation?) -> u8 {
  command((_, tell) => {
    tell(7, :restarted(2))
    if violation is some(broken) { fail broken }
    fail Stuck {}
  })
}

const broken_rules: List<(Violation, Text)> = [
  (:two_leaders(5), "term 5 had two leaders"),
  (:voted_twice(1, 5), "node 1 voted for two candidates in term 5"),
  (:minority_merged(5), "the leader of term 5 didn't merge the logs of a majority"),
  (:vote_invented(1, 5), "the leader of term 5 counted a vote that node 1 never sent"),
  (:minority_holds(8), "entry 8 was committed, but only a minority held it"),
  (:entries_differ(8), "two different entries were committed as entry 8"),
  (:never_submitted(3), "write 3 was committed, but no client sent it"),
  (:committed_twice(3), "write 3 was committed twice"),
  (:acknowledged_early(3), "write 3 was acknowledged before it was committed"),
  (:applied_uncommitted(1, 8), "node 1 applied entry 8 before it was committed"),
  (:applied_twice(1, 8), "node 1 applied entry 8 twice"),
  (:beyond_summary(1, 8), "node 1 applied entry 8 past a gap beyond its summary"),
  (:out_of_order(1, 8), "node 1 applied entry 8 after a later one that overlaps it"),
  (:disk_differs(1), "node 1's disk isn't the committed writes applied in order"),
]

const report_so_far = """
  Seed 1: 3 nodes, 24 blocks of 16 bytes, summaries of 4 entries.
       7 ms  node 2 restarts

  """

test "a broken rule is named, and ends the run with 1 and no final disk" with scenarios {
  (violation, words) = broken_rules[each(0..broken_rules.size)]
  scenarios.run(() => command_that_fails(violation), autostart: false, () => {
    stderr = "overtake: a rule was broken: {words}\n"
    expect run_command("") == CommandResult { exit_code: 1, stdout: report_so_far, stderr }
  })
}

test "a stuck cluster ends the run with 1 and no final disk" with scenarios {
  scenarios.run(() => command_that_fails(none), autostart: false, () => {
    stderr = "overtake: the cluster is stuck, though the network is sound\n"
    expect run_command("") == CommandResult { exit_code: 1, stdout: report_so_far, stderr }
  })
}

fn command_that_expects(expected: Plan) -> u8 {
  command((plan, tell) => {
    expect plan == expected
    simulator.run(plan, tell)
  })
}

test "each option reaches the simulation" with scenarios {
  sizes = "--nodes 5 --blocks 7 --look-behind 9 --writes 11 --clients 6 --crashes 4"
  expected = Plan {
    seed: 3,
    config: Config { nodes: 5, blocks: 7, look_behind: 9 },
    writes: 11,
    clients: 6,
    crashes: 4,
    faults: Faults { lost: 12, late: 13, repeated: 14 },
  }

  scenarios.run(() => command_that_expects(expected), autostart: false, () => {
    expect run_command("--seed 3 {sizes} --lost 12 --late 13 --repeated 14").exit_code == 0
  })
}

test "an option that's out of range is refused" with scenarios {
  option = each("--nodes 0", "--blocks 0", "--clients 0", "--writes -1", "--lost 101")
  with_tool(() => {
    result = run_command(option)
    expect (result.exit_code, result.stdout) == (2, "")
    expect result.stderr.starts_with("overtake: {option.cut(' ').0}")
  })
}

test "a reader that goes away ends the tool with 141" with scenarios {
  with_tool(() => {
    process = start_command("")
    process.close_output()
    expect process.wait_for_exit(1m) == 141
  })
}
