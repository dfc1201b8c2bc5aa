// These tests run the real main on a simulated machine.
import server/scenarios { CommandResult, run_command, start_command, write_file }

fn with_tool(scene: fn()) { scenarios.run(main, autostart: false, scene) }

const small_run = "--seed 6 --writes 5 --blocks 8 --crashes 1 --lost 20"

const small_report = """
  Seed 6: 3 nodes, 8 blocks of 16 bytes, summaries of 4 entries.
     224 ms  node 0 leads term 1, after merging the logs of nodes 0, 1 (0 recovered, 0 left empty)
     280 ms  node 0, a leader, crashes
     545 ms  node 0 restarts
     656 ms  node 2 leads term 3, after merging the logs of nodes 1, 2 (3 recovered, 0 left empty)
     674 ms  node 0 applies entry 4 (write 3, block 3) ahead of entry 3

  Writes:    5 committed, in a run of 680 ms
  Leaders:   2 elected
  Crashes:   1
  Messages:  352 sent, 84 lost, 8 late, 7 repeated
  Overtakes: 1 of the 15 writes to a disk, each 5.0 ms sooner on average

  Every disk matches the committed writes applied in order, byte for byte:
       0  5ce5b4f560e4bf44777fc8c50039cd1a  write 1
       1  f82771044d5ab4dcefc5e250540ec857  write 1
       2  89eddb0de64a22716d8000ffdc0c3154  write 1
       3  905162f076a1b2182fcf39127a3d6a20  write 3
       4  7765058234482b343665876ebb2a37fd  write 4
       5  173ccb9b937e15633f40bff37b017dda  write 4
       6  34e95698a4e5fe205d7768ea4f2036ba  write 4
       7  00bf4e8d077872015263ca32fad01d2d  write 4

  """

test "a run reports its crashes, merges and overtakes, and the final disk" with scenarios {
  with_tool(() => {
    expect run_command(small_run) == CommandResult { stdout: small_report }
  })
}

test "a write that the new leader already has in its place isn't counted as recovered"
    with scenarios {
  stdout = """
    Seed 1734: 3 nodes, 6 blocks of 16 bytes, summaries of 4 entries.
        16 ms  node 2 crashes
        50 ms  node 0 crashes
       197 ms  node 0 restarts
       284 ms  node 2 restarts
       347 ms  node 1 leads term 2, after merging the logs of nodes 1, 2 (0 recovered, 0 left empty)
       383 ms  node 1, a leader, crashes
       469 ms  node 0 leads term 3, after merging the logs of nodes 0, 2 (0 recovered, 3 left empty)
       561 ms  node 1 restarts
       640 ms  node 0, a leader, crashes
       686 ms  node 2 crashes
       697 ms  node 0 restarts
       882 ms  node 1 leads term 4, after merging the logs of nodes 0, 1 (5 recovered, 3 left empty)
      1017 ms  node 2 restarts
      1080 ms  node 0 crashes
      1234 ms  node 0 restarts

    Writes:    8 committed, in a run of 1234 ms
    Leaders:   3 elected
    Crashes:   6
    Messages:  845 sent, 339 lost, 39 late, 5 repeated
    Overtakes: none

    Every disk matches the committed writes applied in order, byte for byte:
         0  00000000000000000000000000000000  never written
         1  00000000000000000000000000000000  never written
         2  b7cef1d318954ad5f5a76a43f19c79d1  write 4
         3  ae2a36639bb053da26ea00ffc5d76aba  write 3
         4  c2dd19ae4d7b62b61e9ec2a92ded129d  write 3
         5  a81077fcd5aed8ac8f219755ac72e571  write 3

    """

  with_tool(() => {
    expect run_command("--seed 1734 --crashes 6 --lost 40 --writes 8 --blocks 6")
      == CommandResult { stdout }
  })
}

test "a merge recovers as many writes with summaries as without" with scenarios {
  with_tool(() => {
    stdout = run_command("--seed 452 --crashes 10 --lost 40 --look-behind {each(0, 4)}").stdout
    row = stdout.lines().first_where(line => line.contains(" 1310 ms ")) else panic("no merge")
    expect row.contains("(5 recovered")
  })
}

test "--quiet leaves out only the timeline" with scenarios {
  with_tool(() => {
    expected = small_report.lines().filter(line => not line.contains(" ms  node "))
    expect run_command("--quiet {small_run}").stdout.lines() == expected
  })
}

test "a run with no writes leaves the disk blank" with scenarios {
  with_tool(() => {
    stdout = run_command("--writes 0 --blocks 1").stdout
    expect stdout.contains("Overtakes: none\n")
    expect stdout.ends_with("     0  00000000000000000000000000000000  never written\n")
  })
}

test "a run says when it had to mend the network" with scenarios {
  with_tool(() => {
    result = run_command("--lost 100")
    expect result.exit_code == 0
    expect result.stdout.contains("no progress for 10 s, so the network's faults stop\n")
  })
}

test "the totals say when the faults stopped, so that --quiet doesn't hide it" with scenarios {
  with_tool(() => {
    stdout = run_command("--quiet --lost 100").stdout
    expect stdout.contains("Faults:    stopped at 10003 ms, after 10 s with no progress\n")
  })
}

fn output_of(options: Options) -> Text {
  var output = List<u8>()
  run(options, simulator.run, bytes => output.extend(bytes))
  output.into_text() else panic("a report is text")
}

// Chance alone puts a count this far out less than once in ten million runs.
fn is_about(count: Int, percent: Percent, total: Int) -> Bool {
  (100 * count - percent * total).abs() <= 300 * (total.isqrt() + 1)
}

test "even a quiet run has the faults that were asked for, or says that they stopped" (
  seed: u64,
  lost: Percent,
  late: Percent,
  repeated: Percent,
) {
  options = Options { seed, writes: 200, lost, late, repeated, quiet: true, script: none }
  output = output_of(options)
  has_stopped = output.contains("Faults:    stopped")
  timeline = output_of(Options { ..options, quiet: false })
  expect has_stopped == timeline.contains("so the network's faults stop")
  if has_stopped { return }

  line = output.lines().first_where(line => line.starts_with("Messages:")) else panic("no totals")
  [sent, were_lost, were_late, were_repeated] =
    line.words().filter_map(word => word.to_int()) else panic("not four counts")
  expect is_about(were_lost, lost, total: sent)
  expect is_about(were_late, late, total: sent - were_lost)
  expect is_about(were_repeated, repeated, total: sent - were_lost)
}

// Runs the command on a simulation that tells of one restart, and then breaks a rule, or with none,
// gets stuck.
fn command_that_fails(violation: Violation?) -> u8 {
  command((_, tell) => {
    tell(7, :restarted(2))
    if violation is some(broken) { fail broken }
    fail Stuck {}
  })
}

const broken_rules: List<(Violation, Text)> = [
  (:two_leaders(5), "term 5 had two leaders"),
  (:voted_twice(1, 5), "node 1 voted for two candidates in term 5"),
  (:minority_merged(5), "the leader of term 5 didn't merge the logs of a majority"),
  (:vote_invented(1, 5), "the leader of term 5 counted a vote that node 1 never sent"),
  (:minority_holds(8), "entry 8 was committed, but only a minority held it"),
  (:entries_differ(8), "two different entries were committed as entry 8"),
  (:never_submitted(3), "write 3 was committed, but no client sent it"),
  (:committed_twice(3), "write 3 was committed twice"),
  (:acknowledged_early(3), "write 3 was acknowledged before it was committed"),
  (:applied_uncommitted(1, 8), "node 1 applied entry 8 before it was committed"),
  (:applied_twice(1, 8), "node 1 applied entry 8 twice"),
  (:beyond_summary(1, 8), "node 1 applied entry 8 past a gap beyond its summary"),
  (:out_of_order(1, 8), "node 1 applied entry 8 after a later one that overlaps it"),
  (:disk_differs(1), "node 1's disk isn't the committed writes applied in order"),
  (:disks_unchecked, "the last check wasn't given one disk for each node"),
]

const report_so_far = """
  Seed 1: 3 nodes, 24 blocks of 16 bytes, summaries of 4 entries.
       7 ms  node 2 restarts

  """

test "a broken rule is named, and ends the run with 1 and no final disk" with scenarios {
  (violation, words) = broken_rules[each(0..broken_rules.size)]
  scenarios.run(() => command_that_fails(violation), autostart: false, () => {
    stderr = "overtake: a rule was broken: {words}\n"
    expect run_command("") == CommandResult { exit_code: 1, stdout: report_so_far, stderr }
  })
}

test "a stuck cluster ends the run with 1 and no final disk" with scenarios {
  scenarios.run(() => command_that_fails(none), autostart: false, () => {
    stderr = "overtake: the cluster is stuck, though the network is sound\n"
    expect run_command("") == CommandResult { exit_code: 1, stdout: report_so_far, stderr }
  })
}

fn command_that_expects(expected: Plan) -> u8 {
  command((plan, tell) => {
    expect plan == expected
    simulator.run(plan, tell)
  })
}

test "each option reaches the simulation" with scenarios {
  sizes = "--nodes 5 --blocks 7 --look-behind 9 --writes 11 --clients 6 --crashes 4"
  expected = Plan {
    seed: 3,
    config: Config { nodes: 5, blocks: 7, look_behind: 9 },
    writes: 11,
    clients: 6,
    crashes: 4,
    faults: Faults { lost: 12, late: 13, repeated: 14 },
  }

  scenarios.run(() => command_that_expects(expected), autostart: false, () => {
    expect run_command("--seed 3 {sizes} --lost 12 --late 13 --repeated 14").exit_code == 0
  })
}

test "an option that's out of range is refused" with scenarios {
  option = each("--nodes 0", "--blocks 0", "--clients 0", "--writes -1", "--lost 101")
  with_tool(() => {
    result = run_command(option)
    expect (result.exit_code, result.stdout) == (2, "")
    expect result.stderr.starts_with("overtake: {option.cut(' ').0}")
  })
}

test "a reader that goes away ends the tool with 141" with scenarios {
  with_tool(() => {
    process = start_command("")
    process.close_output()
    expect process.wait_for_exit(1m) == 141
  })
}

// Scripts

fn run_script(story: Str, options: Str) -> CommandResult {
  write_file("story.txt", story)
  run_command("--script story.txt {options}")
}

fn expect_script(story: Str, options: Str, stdout: Text) {
  with_tool(() => {
    expect run_script(story, options) == CommandResult { stdout }
  })
}

test "a node that misses one write applies and serves the others" with scenarios {
  story = """
    # Node 2 misses one scan, and goes on with the others.
    write 0-5 aa without 2
    write 6-7 bb

    read 2 6-8
    read 2 5-6
    write 5-6 cc
    read 2 7
    read 1 4-7
    deliver 0 2
    read 2 4-7

    """

  stdout = """
    line 2: write 0 is entry 0
    line 2: write 0 is acknowledged
    line 3: write 1 is entry 1
    line 3: write 1 is acknowledged
    line 3: node 2 applies entry 1 (write 1, blocks 6-7) ahead of entry 0
    line 5: node 2 reads blocks 6-8: bb bb 00
    line 6: node 2 can't read blocks 5-6: entry 0 isn't applied
    line 7: write 2 is entry 2
    line 7: write 2 is acknowledged
    line 7: node 2 holds back entry 2: entry 0 overlaps it
    line 8: node 2 reads block 7: bb
    line 9: node 1 reads blocks 4-7: aa cc cc bb
    line 10: node 2 applies entry 2 (write 2, blocks 5-6)
    line 11: node 2 reads blocks 4-7: aa cc cc bb

    Every disk matches the committed writes applied in order, byte for byte:
         0  aaaaaaaaaaaaaaaaaaaaaaaaaaaaaaaa  write 0
         1  aaaaaaaaaaaaaaaaaaaaaaaaaaaaaaaa  write 0
         2  aaaaaaaaaaaaaaaaaaaaaaaaaaaaaaaa  write 0
         3  aaaaaaaaaaaaaaaaaaaaaaaaaaaaaaaa  write 0
         4  aaaaaaaaaaaaaaaaaaaaaaaaaaaaaaaa  write 0
         5  cccccccccccccccccccccccccccccccc  write 2
         6  cccccccccccccccccccccccccccccccc  write 2
         7  bbbbbbbbbbbbbbbbbbbbbbbbbbbbbbbb  write 1
         8  00000000000000000000000000000000  never written

    """

  expect_script(story, "--blocks 9", stdout)
}

test "a write waits for a gap beyond its summary" with scenarios {
  story = """
    write 0 11 without 2
    write 1 22 without 2
    write 2 33
    write 3 44
    deliver 0 2
    write 0 55
    read 2 3
    read 2 0

    """

  stdout = """
    line 1: write 0 is entry 0
    line 1: write 0 is acknowledged
    line 2: write 1 is entry 1
    line 2: write 1 is acknowledged
    line 3: write 2 is entry 2
    line 3: write 2 is acknowledged
    line 3: node 2 applies entry 2 (write 2, block 2) ahead of entries 0, 1
    line 4: write 3 is entry 3
    line 4: write 3 is acknowledged
    line 4: node 2 holds back entry 3: entry 0 is beyond its summary
    line 5: node 2 applies entry 3 (write 3, block 3) ahead of entry 1
    line 6: write 4 is entry 4
    line 6: write 4 is acknowledged
    line 6: node 2 holds back entry 4: entry 1 is beyond its summary
    line 7: node 2 reads block 3: 44
    line 8: node 2 can't read block 0: entry 4 isn't applied
    end: node 2 applies entry 4 (write 4, block 0)

    Every disk matches the committed writes applied in order, byte for byte:
         0  55555555555555555555555555555555  write 4
         1  22222222222222222222222222222222  write 1
         2  33333333333333333333333333333333  write 2
         3  44444444444444444444444444444444  write 3

    """

  expect_script(story, "--blocks 4 --look-behind 2", stdout)
}

test "a merge drops the writes that only the crashed leader had" with scenarios {
  story = """
    write 0 aa without 1 2
    write 1 bb without 1
    write 2 cc without 1 2
    crash 0
    write 3 dd
    read 2 1
    elect 1
    read 1 0-2
    write 0 ee
    restart 0
    read 0 0-3

    """

  stdout = """
    line 1: write 0 is entry 0
    line 2: write 1 is entry 1
    line 2: write 1 is acknowledged
    line 2: node 0 applies entry 1 (write 1, block 1) ahead of entry 0
    line 2: node 2 applies entry 1 (write 1, block 1) ahead of entry 0
    line 3: write 2 is entry 2
    line 4: node 0, a leader, crashes
    line 5: refused: no leader
    line 6: refused: no leader
    line 7: node 1 leads term 2, after merging the logs of nodes 1, 2 (1 recovered, 1 left empty)
    line 7: write 0 is dropped
    line 7: write 2 is dropped
    line 8: node 1 reads blocks 0-2: 00 bb 00
    line 9: write 4 is entry 2
    line 9: write 4 is acknowledged
    line 10: node 0 restarts
    line 11: node 0 reads blocks 0-3: ee bb 00 00

    Every disk matches the committed writes applied in order, byte for byte:
         0  eeeeeeeeeeeeeeeeeeeeeeeeeeeeeeee  write 4
         1  bbbbbbbbbbbbbbbbbbbbbbbbbbbbbbbb  write 1
         2  00000000000000000000000000000000  never written
         3  00000000000000000000000000000000  never written

    """

  expect_script(story, "--blocks 4", stdout)
}

test "every node holds back a write that overlaps an uncommitted one" with scenarios {
  story = """
    write 0 aa without 2 3 4
    write 0-1 bb
    read 0 1
    read 1 2
    crash 1
    deliver 0 2
    read 2 0-1
    read 3 1

    """

  stdout = """
    line 1: write 0 is entry 0
    line 2: write 1 is entry 1
    line 2: write 1 is acknowledged
    line 2: node 0 holds back entry 1: entry 0 overlaps it
    line 2: node 1 holds back entry 1: entry 0 overlaps it
    line 2: node 2 holds back entry 1: entry 0 overlaps it
    line 2: node 3 holds back entry 1: entry 0 overlaps it
    line 2: node 4 holds back entry 1: entry 0 overlaps it
    line 3: node 0 can't read block 1: entry 1 isn't applied
    line 4: node 1 reads block 2: 00
    line 5: node 1 crashes
    line 6: write 0 is acknowledged
    line 6: node 0 applies entry 1 (write 1, blocks 0-1)
    line 6: node 2 applies entry 1 (write 1, blocks 0-1)
    line 7: node 2 reads blocks 0-1: bb bb
    line 8: node 3 can't read block 1: entry 1 isn't applied
    end: node 1 restarts
    end: node 1 applies entry 1 (write 1, blocks 0-1)
    end: node 3 applies entry 1 (write 1, blocks 0-1)
    end: node 4 applies entry 1 (write 1, blocks 0-1)

    Every disk matches the committed writes applied in order, byte for byte:
         0  bbbbbbbbbbbbbbbbbbbbbbbbbbbbbbbb  write 1
         1  bbbbbbbbbbbbbbbbbbbbbbbbbbbbbbbb  write 1
         2  00000000000000000000000000000000  never written

    """

  expect_script(story, "--nodes 5 --blocks 3", stdout)
}

test "the last step restarts nodes and elects a leader" with scenarios {
  story = """
    crash 1
    crash 2
    crash 2
    write 0 aa
    read 1 0
    read 0 1
    elect 0
    deliver 7 1
    restart 0
    crash 0
    read 0 0

    """

  stdout = """
    line 1: node 1 crashes
    line 2: node 2 crashes
    line 4: write 0 is entry 0
    line 5: refused: node 1 is down
    line 6: refused: no majority
    line 7: refused: no majority
    line 10: node 0, a leader, crashes
    line 11: refused: node 0 is down
    end: node 0 restarts
    end: node 1 restarts
    end: node 2 restarts
    end: node 0 leads term 2, after merging the logs of nodes 0, 1 (0 recovered, 0 left empty)
    end: write 0 is acknowledged

    Every disk matches the committed writes applied in order, byte for byte:
         0  aaaaaaaaaaaaaaaaaaaaaaaaaaaaaaaa  write 0
         1  00000000000000000000000000000000  never written

    """

  expect_script(story, "--blocks 2", stdout)
}

test "a new leader hands over its whole log" with scenarios {
  story = """
    write 0 0f without 1
    write 1 f0
    crash 1
    elect 2
    write 2 77 without 1
    restart 1
    read 1 0-2

    """

  stdout = """
    line 1: write 0 is entry 0
    line 1: write 0 is acknowledged
    line 2: write 1 is entry 1
    line 2: write 1 is acknowledged
    line 2: node 1 holds back entry 1: entry 0 is beyond its summary
    line 3: node 1 crashes
    line 4: node 2 leads term 2, after merging the logs of nodes 0, 2 (0 recovered, 0 left empty)
    line 5: write 2 is entry 2
    line 5: write 2 is acknowledged
    line 6: node 1 restarts
    line 6: node 1 applies entry 1 (write 1, block 1)
    line 7: node 1 reads blocks 0-2: 0f f0 77

    Every disk matches the committed writes applied in order, byte for byte:
         0  0f0f0f0f0f0f0f0f0f0f0f0f0f0f0f0f  write 0
         1  f0f0f0f0f0f0f0f0f0f0f0f0f0f0f0f0  write 1
         2  77777777777777777777777777777777  write 2

    """

  expect_script(story, "--blocks 3 --look-behind 0", stdout)
}

test "a write that's never delivered is on every disk at the end" with scenarios {
  story = "write 0 aa without 2\n"
  stdout = """
    line 1: write 0 is entry 0
    line 1: write 0 is acknowledged

    Every disk matches the committed writes applied in order, byte for byte:
         0  aaaaaaaaaaaaaaaaaaaaaaaaaaaaaaaa  write 0

    """

  expect_script(story, "--blocks 1", stdout)
}

test "a script with a bad line prints only an error, which names the first" with scenarios {
  story = "write 0 aa\n# The next one runs past the end.\nwrite 3-4 bb\ncrash 3\n"
  mistake = "there's no such block: they count from 0, and --blocks says how many there are"
  with_tool(() => {
    expect run_script(story, "--blocks 4")
      == CommandResult { exit_code: 2, stderr: "overtake: line 3: {mistake}\n" }
  })
}

test "a CR alone ends a line, even a comment" with scenarios {
  story = "# a scan\rwrite 0 aa\rread 1 0\r"
  stdout = """
    line 2: write 0 is entry 0
    line 2: write 0 is acknowledged
    line 3: node 1 reads block 0: aa

    Every disk matches the committed writes applied in order, byte for byte:
         0  aaaaaaaaaaaaaaaaaaaaaaaaaaaaaaaa  write 0
         1  00000000000000000000000000000000  never written

    """

  expect_script(story, "--blocks 2", stdout)
}

test "one script may mix LF, CR LF and CR, and each ends one line" with scenarios {
  story = "write 0 aa\r\n# a note\rwrite 1 bb\r\r\nread 1 0-1\n\rread 2 1"
  stdout = """
    line 1: write 0 is entry 0
    line 1: write 0 is acknowledged
    line 3: write 1 is entry 1
    line 3: write 1 is acknowledged
    line 5: node 1 reads blocks 0-1: aa bb
    line 7: node 2 reads block 1: bb

    Every disk matches the committed writes applied in order, byte for byte:
         0  aaaaaaaaaaaaaaaaaaaaaaaaaaaaaaaa  write 0
         1  bbbbbbbbbbbbbbbbbbbbbbbbbbbbbbbb  write 1

    """

  expect_script(story, "--blocks 2", stdout)
}

test "an error's line number counts each kind of line end" with scenarios {
  mistake = "expected write BLOCKS XX, or write BLOCKS XX without N..."
  with_tool(() => {
    expect run_script("# a scan\rwrite 0 aa\r\nwrite 1\rbb\n", "--blocks 2")
      == CommandResult { exit_code: 2, stderr: "overtake: line 3: {mistake}\n" }
  })
}

test "a script refuses the options of a run from a seed, even at their defaults" with scenarios {
  option = each(
    "--seed 1",
    "--writes 20",
    "--clients 8",
    "--crashes 2",
    "--lost 10",
    "--late 5",
    "--repeated 2",
    "--quiet",
    "-q",
  )

  with_tool(() => {
    stderr = "overtake: {option.cut(' ').0} can't be used with --script\n"
    expect run_script("write 0 aa\n", option) == CommandResult { exit_code: 2, stderr }
  })
}

test "a script that can't be read ends the tool with 2" with scenarios {
  with_tool(() => {
    stderr = "overtake: \"missing.txt\": no such file or folder\n"
    expect run_command("--script missing.txt") == CommandResult { exit_code: 2, stderr }
  })
}

// Copies

test "a copy is one write, and takes zeros from a block that was never written" with scenarios {
  story = """
    write 0 aa
    write 1 bb
    write 6 cc
    copy 0-2 to 4
    read 1 0-6
    write 0 dd
    copy 5 to 3
    read 2 0-6

    """

  stdout = """
    line 1: write 0 is entry 0
    line 1: write 0 is acknowledged
    line 2: write 1 is entry 1
    line 2: write 1 is acknowledged
    line 3: write 2 is entry 2
    line 3: write 2 is acknowledged
    line 4: write 3 is entry 3
    line 4: write 3 is acknowledged
    line 5: node 1 reads blocks 0-6: aa bb 00 00 aa bb 00
    line 6: write 4 is entry 4
    line 6: write 4 is acknowledged
    line 7: write 5 is entry 5
    line 7: write 5 is acknowledged
    line 8: node 2 reads blocks 0-6: dd bb 00 bb aa bb 00

    Every disk matches the committed writes applied in order, byte for byte:
         0  dddddddddddddddddddddddddddddddd  write 4
         1  bbbbbbbbbbbbbbbbbbbbbbbbbbbbbbbb  write 1
         2  00000000000000000000000000000000  never written
         3  bbbbbbbbbbbbbbbbbbbbbbbbbbbbbbbb  write 5
         4  aaaaaaaaaaaaaaaaaaaaaaaaaaaaaaaa  write 3
         5  bbbbbbbbbbbbbbbbbbbbbbbbbbbbbbbb  write 3
         6  00000000000000000000000000000000  write 3

    """

  expect_script(story, "--blocks 7", stdout)
}

test "a copy's target may overlap its source, or be the same" with scenarios {
  story = """
    write 0 11
    write 1 22
    write 2 33
    copy 0-2 to 1
    read 0 0-3
    copy 2-3 to 1
    read 1 0-3
    copy 0-1 to 0

    """

  stdout = """
    line 1: write 0 is entry 0
    line 1: write 0 is acknowledged
    line 2: write 1 is entry 1
    line 2: write 1 is acknowledged
    line 3: write 2 is entry 2
    line 3: write 2 is acknowledged
    line 4: write 3 is entry 3
    line 4: write 3 is acknowledged
    line 5: node 0 reads blocks 0-3: 11 11 22 33
    line 6: write 4 is entry 4
    line 6: write 4 is acknowledged
    line 7: node 1 reads blocks 0-3: 11 22 33 33
    line 8: write 5 is entry 5
    line 8: write 5 is acknowledged

    Every disk matches the committed writes applied in order, byte for byte:
         0  11111111111111111111111111111111  write 5
         1  22222222222222222222222222222222  write 5
         2  33333333333333333333333333333333  write 4
         3  33333333333333333333333333333333  write 3

    """

  expect_script(story, "--blocks 4", stdout)
}

test "a node that misses a copy waits for it as for any write to its target" with scenarios {
  story = """
    write 0-1 aa
    copy 0-1 to 3 without 2
    write 6 bb
    write 4 cc
    read 2 3
    read 2 0-1
    deliver 1 2
    read 2 3-4

    """

  stdout = """
    line 1: write 0 is entry 0
    line 1: write 0 is acknowledged
    line 2: write 1 is entry 1
    line 2: write 1 is acknowledged
    line 3: write 2 is entry 2
    line 3: write 2 is acknowledged
    line 3: node 2 applies entry 2 (write 2, block 6) ahead of entry 1
    line 4: write 3 is entry 3
    line 4: write 3 is acknowledged
    line 4: node 2 holds back entry 3: entry 1 overlaps it
    line 5: node 2 can't read block 3: entry 1 isn't applied
    line 6: node 2 reads blocks 0-1: aa aa
    line 7: node 2 applies entry 3 (write 3, block 4)
    line 8: node 2 reads blocks 3-4: aa cc

    Every disk matches the committed writes applied in order, byte for byte:
         0  aaaaaaaaaaaaaaaaaaaaaaaaaaaaaaaa  write 0
         1  aaaaaaaaaaaaaaaaaaaaaaaaaaaaaaaa  write 0
         2  00000000000000000000000000000000  never written
         3  aaaaaaaaaaaaaaaaaaaaaaaaaaaaaaaa  write 1
         4  cccccccccccccccccccccccccccccccc  write 3
         5  00000000000000000000000000000000  never written
         6  bbbbbbbbbbbbbbbbbbbbbbbbbbbbbbbb  write 2

    """

  expect_script(story, "--blocks 7", stdout)
}

test "a copy overtakes a gap as any write does" with scenarios {
  story = """
    write 0 aa
    write 1 bb
    write 5 cc without 2
    copy 0-1 to 2
    read 2 2-3

    """

  stdout = """
    line 1: write 0 is entry 0
    line 1: write 0 is acknowledged
    line 2: write 1 is entry 1
    line 2: write 1 is acknowledged
    line 3: write 2 is entry 2
    line 3: write 2 is acknowledged
    line 4: write 3 is entry 3
    line 4: write 3 is acknowledged
    line 4: node 2 applies entry 3 (write 3, blocks 2-3) ahead of entry 2
    line 5: node 2 reads blocks 2-3: aa bb

    Every disk matches the committed writes applied in order, byte for byte:
         0  aaaaaaaaaaaaaaaaaaaaaaaaaaaaaaaa  write 0
         1  bbbbbbbbbbbbbbbbbbbbbbbbbbbbbbbb  write 1
         2  aaaaaaaaaaaaaaaaaaaaaaaaaaaaaaaa  write 3
         3  bbbbbbbbbbbbbbbbbbbbbbbbbbbbbbbb  write 3
         4  00000000000000000000000000000000  never written
         5  cccccccccccccccccccccccccccccccc  write 2

    """

  expect_script(story, "--blocks 6", stdout)
}

test "a copy is dropped, or refused with no leader, as any write is" with scenarios {
  story = """
    write 0 aa
    copy 0 to 1 without 1 2
    crash 0
    copy 0 to 2
    elect 1
    copy 0 to 3
    read 2 0-3

    """

  stdout = """
    line 1: write 0 is entry 0
    line 1: write 0 is acknowledged
    line 2: write 1 is entry 1
    line 3: node 0, a leader, crashes
    line 4: refused: no leader
    line 5: node 1 leads term 2, after merging the logs of nodes 1, 2 (0 recovered, 0 left empty)
    line 5: write 1 is dropped
    line 6: write 3 is entry 1
    line 6: write 3 is acknowledged
    line 7: node 2 reads blocks 0-3: aa 00 00 aa
    end: node 0 restarts

    Every disk matches the committed writes applied in order, byte for byte:
         0  aaaaaaaaaaaaaaaaaaaaaaaaaaaaaaaa  write 0
         1  00000000000000000000000000000000  never written
         2  00000000000000000000000000000000  never written
         3  aaaaaaaaaaaaaaaaaaaaaaaaaaaaaaaa  write 3

    """

  expect_script(story, "--blocks 4", stdout)
}

test "a copy needs no majority to be up" with scenarios {
  story = """
    write 0 aa
    crash 1
    crash 2
    copy 0 to 1
    restart 2
    read 2 0-1

    """

  stdout = """
    line 1: write 0 is entry 0
    line 1: write 0 is acknowledged
    line 2: node 1 crashes
    line 3: node 2 crashes
    line 4: write 1 is entry 1
    line 5: node 2 restarts
    line 5: write 1 is acknowledged
    line 6: node 2 reads blocks 0-1: aa aa
    end: node 1 restarts

    Every disk matches the committed writes applied in order, byte for byte:
         0  aaaaaaaaaaaaaaaaaaaaaaaaaaaaaaaa  write 0
         1  aaaaaaaaaaaaaaaaaaaaaaaaaaaaaaaa  write 1

    """

  expect_script(story, "--blocks 2", stdout)
}

test "a copy takes the last of several unapplied writes, even from another copy" with scenarios {
  story = """
    crash 1
    crash 2
    write 0 bb
    write 2 cc
    write 0 dd
    copy 0-3 to 4
    copy 3-6 to 4

    """

  stdout = """
    line 1: node 1 crashes
    line 2: node 2 crashes
    line 3: write 0 is entry 0
    line 4: write 1 is entry 1
    line 5: write 2 is entry 2
    line 6: write 3 is entry 3
    line 7: write 4 is entry 4
    end: node 1 restarts
    end: node 2 restarts
    end: write 0 is acknowledged
    end: write 1 is acknowledged
    end: write 2 is acknowledged
    end: write 3 is acknowledged
    end: write 4 is acknowledged

    Every disk matches the committed writes applied in order, byte for byte:
         0  dddddddddddddddddddddddddddddddd  write 2
         1  00000000000000000000000000000000  never written
         2  cccccccccccccccccccccccccccccccc  write 1
         3  00000000000000000000000000000000  never written
         4  00000000000000000000000000000000  write 4
         5  dddddddddddddddddddddddddddddddd  write 4
         6  00000000000000000000000000000000  write 4
         7  cccccccccccccccccccccccccccccccc  write 4

    """

  expect_script(story, "--blocks 8", stdout)
}

test "a copy is refused until each write that it takes is acknowledged" with scenarios {
  story = """
    write 3 aa without 1 2
    write 1 bb without 1 2
    copy 0-3 to 4
    deliver 0 1
    copy 0-3 to 4
    deliver 1 2
    copy 0-3 to 4

    """

  stdout = """
    line 1: write 0 is entry 0
    line 2: write 1 is entry 1
    line 3: refused: entry 0 writes the source, and may yet be dropped
    line 4: write 0 is acknowledged
    line 5: refused: entry 1 writes the source, and may yet be dropped
    line 6: write 1 is acknowledged
    line 6: node 2 applies entry 1 (write 1, block 1) ahead of entry 0
    line 7: write 4 is entry 2
    line 7: write 4 is acknowledged
    line 7: node 1 applies entry 2 (write 4, blocks 4-7) ahead of entry 1
    line 7: node 2 applies entry 2 (write 4, blocks 4-7) ahead of entry 0

    Every disk matches the committed writes applied in order, byte for byte:
         0  00000000000000000000000000000000  never written
         1  bbbbbbbbbbbbbbbbbbbbbbbbbbbbbbbb  write 1
         2  00000000000000000000000000000000  never written
         3  aaaaaaaaaaaaaaaaaaaaaaaaaaaaaaaa  write 0
         4  00000000000000000000000000000000  write 4
         5  bbbbbbbbbbbbbbbbbbbbbbbbbbbbbbbb  write 4
         6  00000000000000000000000000000000  write 4
         7  aaaaaaaaaaaaaaaaaaaaaaaaaaaaaaaa  write 4

    """

  expect_script(story, "--blocks 8", stdout)
}

test "a copy that runs past the end, or whose target is a range, is a bad line" with scenarios {
  past_end = "line 3: the copy runs past the end of the disk, and --blocks says how long that is"
  (story, mistake) = each(
    ("write 0-1 aa\ncopy 0-1 to 2\ncopy 0-1 to 3\n", past_end),
    ("write 0-1 aa\ncopy 0-1 to 2-3\n", "line 2: expected a number, in digits"),
  )

  with_tool(() => {
    expect run_script(story, "--blocks 4")
      == CommandResult { exit_code: 2, stderr: "overtake: {mistake}\n" }
  })
}
