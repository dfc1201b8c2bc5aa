// What the command prints for a run from a seed.
import server/scenarios { CommandResult, run_command }
import /src/main { with_tool }

// The whole report

const small_run = "--seed 6 --writes 5 --blocks 8 --crashes 1 --lost 20"

const small_report = """
  Seed 6: 3 nodes, 8 blocks of 16 bytes, summaries of 4 entries.
     224 ms  node 0 leads term 1, after merging the logs of nodes 0, 1 (0 recovered, 0 left empty)
     280 ms  node 0, a leader, crashes
     545 ms  node 0 restarts
     656 ms  node 2 leads term 3, after merging the logs of nodes 1, 2 (3 recovered, 0 left empty)
     674 ms  node 0 applies entry 4 (write 3, block 3) ahead of entry 3

  Writes:    5 committed, in a run of 680 ms
  Leaders:   2 elected
  Crashes:   1
  Messages:  352 sent, 84 lost, 8 late, 7 repeated
  Overtakes: 1 of the 15 writes to a disk, each 5.0 ms sooner on average

  Every disk matches the committed writes applied in order, byte for byte:
       0  5ce5b4f560e4bf44777fc8c50039cd1a  write 1
       1  f82771044d5ab4dcefc5e250540ec857  write 1
       2  89eddb0de64a22716d8000ffdc0c3154  write 1
       3  905162f076a1b2182fcf39127a3d6a20  write 3
       4  7765058234482b343665876ebb2a37fd  write 4
       5  173ccb9b937e15633f40bff37b017dda  write 4
       6  34e95698a4e5fe205d7768ea4f2036ba  write 4
       7  00bf4e8d077872015263ca32fad01d2d  write 4

  """

test "a run reports its crashes, merges and overtakes, and the final disk" with scenarios {
  with_tool(() => {
    expect run_command(small_run) == CommandResult { stdout: small_report }
  })
}

test "a write may overtake several entries, and is counted for each node" with scenarios {
  stdout = """
    Seed 2: 4 nodes, 8 blocks of 16 bytes, summaries of 4 entries.
         2 ms  node 1 crashes
       208 ms  node 1 restarts
       239 ms  node 0 leads term 2, after merging the logs of nodes 0, 1, 2 (0 recovered, 0 left empty)
       256 ms  node 0 applies entry 5 (write 5, block 5) ahead of entries 2, 3, 4
       257 ms  node 2 applies entry 5 (write 5, block 5) ahead of entries 2, 3, 4

    Writes:    6 committed, in a run of 360 ms
    Leaders:   1 elected
    Crashes:   1
    Messages:  382 sent, 66 lost, 16 late, 6 repeated
    Overtakes: 2 of the 24 writes to a disk, each 2.5 ms sooner on average

    Every disk matches the committed writes applied in order, byte for byte:
         0  b726a424a57d004e38c3520cd39b5981  write 0
         1  e0cee7ecd4857ccb676b3920b0dd92a8  write 4
         2  8b30eb7a6b3903e6b9e6817c12149cb0  write 3
         3  86ca2f16108e9843cbb23d38e36d80bd  write 3
         4  64f4fe5081570f7bf454e6e27b8c693a  write 1
         5  391fc5e3883efbb587a7b415f2322954  write 5
         6  136508cd1feb243c7aeb2022805468a7  write 1
         7  8f7868b5851f8e0397fcebc9fbf068cf  write 1

    """

  with_tool(() => {
    expect run_command("--seed 2 --nodes 4 --writes 6 --blocks 8 --crashes 1 --lost 20")
      == CommandResult { stdout }
  })
}

test "--quiet leaves out only the timeline" with scenarios {
  with_tool(() => {
    expected = small_report.lines().filter(line => not line.contains(" ms  node "))
    expect run_command("--quiet {small_run}").stdout.lines() == expected
  })
}

test "a run with no writes leaves the disk blank" with scenarios {
  with_tool(() => {
    stdout = run_command("--writes 0 --blocks 1").stdout
    expect stdout.contains("Overtakes: none\n")
    expect stdout.ends_with("     0  00000000000000000000000000000000  never written\n")
  })
}

// Merges

test "a write that the new leader already has in its place isn't counted as recovered"
    with scenarios {
  stdout = """
    Seed 1734: 3 nodes, 6 blocks of 16 bytes, summaries of 4 entries.
        16 ms  node 2 crashes
        50 ms  node 0 crashes
       197 ms  node 0 restarts
       284 ms  node 2 restarts
       347 ms  node 1 leads term 2, after merging the logs of nodes 1, 2 (0 recovered, 0 left empty)
       383 ms  node 1, a leader, crashes
       469 ms  node 0 leads term 3, after merging the logs of nodes 0, 2 (0 recovered, 3 left empty)
       561 ms  node 1 restarts
       640 ms  node 0, a leader, crashes
       686 ms  node 2 crashes
       697 ms  node 0 restarts
       882 ms  node 1 leads term 4, after merging the logs of nodes 0, 1 (5 recovered, 3 left empty)
      1017 ms  node 2 restarts
      1080 ms  node 0 crashes
      1234 ms  node 0 restarts

    Writes:    8 committed, in a run of 1234 ms
    Leaders:   3 elected
    Crashes:   6
    Messages:  845 sent, 339 lost, 39 late, 5 repeated
    Overtakes: none

    Every disk matches the committed writes applied in order, byte for byte:
         0  00000000000000000000000000000000  never written
         1  00000000000000000000000000000000  never written
         2  b7cef1d318954ad5f5a76a43f19c79d1  write 4
         3  ae2a36639bb053da26ea00ffc5d76aba  write 3
         4  c2dd19ae4d7b62b61e9ec2a92ded129d  write 3
         5  a81077fcd5aed8ac8f219755ac72e571  write 3

    """

  with_tool(() => {
    expect run_command("--seed 1734 --crashes 6 --lost 40 --writes 8 --blocks 6")
      == CommandResult { stdout }
  })
}

test "a merge recovers as many writes with summaries as without" with scenarios {
  with_tool(() => {
    stdout = run_command("--seed 452 --crashes 10 --lost 40 --look-behind {each(0, 4)}").stdout
    row = stdout.lines().first_where(line => line.contains(" 1310 ms ")) else panic("no merge")
    expect row.contains("(5 recovered")
  })
}

// A network that lets nothing through

test "a run says when it had to mend the network" with scenarios {
  with_tool(() => {
    result = run_command("--lost 100")
    expect result.exit_code == 0
    expect result.stdout.contains("no progress for 10 s, so the network's faults stop\n")
  })
}

test "the totals say when the faults stopped, so that --quiet doesn't hide it" with scenarios {
  with_tool(() => {
    stdout = run_command("--quiet --lost 100").stdout
    expect stdout.contains("Faults:    stopped at 10003 ms, after 10 s with no progress\n")
  })
}

test "a run that loses every message commits its writes once the faults stop" with scenarios {
  stdout = """
    Seed 1: 3 nodes, 2 blocks of 16 bytes, summaries of 4 entries.

    Writes:    2 committed, in a run of 10033 ms
    Leaders:   1 elected
    Crashes:   0
    Messages:  2384 sent, 2342 lost, 0 late, 0 repeated
    Overtakes: none
    Faults:    stopped at 10003 ms, after 10 s with no progress

    Every disk matches the committed writes applied in order, byte for byte:
         0  5898e542328524792568bc41ef540b7d  write 1
         1  5be094fb35c062a14c785d850c051e95  write 1

    """

  with_tool(() => {
    expect run_command("--quiet --lost 100 --writes 2 --blocks 2 --crashes 0")
      == CommandResult { stdout }
  })
}
