// What the command prints for a script's writes, reads, crashes and elections.
import server/scenarios
import /src/main { expect_script }

// Gaps

test "a node that misses one write applies and serves the others" with scenarios {
  story = """
    # Node 2 misses one scan, and goes on with the others.
    write 0-5 aa without 2
    write 6-7 bb

    read 2 6-8
    read 2 5-6
    write 5-6 cc
    read 2 7
    read 1 4-7
    deliver 0 2
    read 2 4-7

    """

  stdout = """
    line 2: write 0 is entry 0
    line 2: write 0 is acknowledged
    line 3: write 1 is entry 1
    line 3: write 1 is acknowledged
    line 3: node 2 applies entry 1 (write 1, blocks 6-7) ahead of entry 0
    line 5: node 2 reads blocks 6-8: bb bb 00
    line 6: node 2 can't read blocks 5-6: entry 0 isn't applied
    line 7: write 2 is entry 2
    line 7: write 2 is acknowledged
    line 7: node 2 holds back entry 2: entry 0 overlaps it
    line 8: node 2 reads block 7: bb
    line 9: node 1 reads blocks 4-7: aa cc cc bb
    line 10: node 2 applies entry 2 (write 2, blocks 5-6)
    line 11: node 2 reads blocks 4-7: aa cc cc bb

    Every disk matches the committed writes applied in order, byte for byte:
         0  aaaaaaaaaaaaaaaaaaaaaaaaaaaaaaaa  write 0
         1  aaaaaaaaaaaaaaaaaaaaaaaaaaaaaaaa  write 0
         2  aaaaaaaaaaaaaaaaaaaaaaaaaaaaaaaa  write 0
         3  aaaaaaaaaaaaaaaaaaaaaaaaaaaaaaaa  write 0
         4  aaaaaaaaaaaaaaaaaaaaaaaaaaaaaaaa  write 0
         5  cccccccccccccccccccccccccccccccc  write 2
         6  cccccccccccccccccccccccccccccccc  write 2
         7  bbbbbbbbbbbbbbbbbbbbbbbbbbbbbbbb  write 1
         8  00000000000000000000000000000000  never written

    """

  expect_script(story, "--blocks 9", stdout)
}

test "a write waits for a gap beyond its summary" with scenarios {
  story = """
    write 0 11 without 2
    write 1 22 without 2
    write 2 33
    write 3 44
    deliver 0 2
    write 0 55
    read 2 3
    read 2 0

    """

  stdout = """
    line 1: write 0 is entry 0
    line 1: write 0 is acknowledged
    line 2: write 1 is entry 1
    line 2: write 1 is acknowledged
    line 3: write 2 is entry 2
    line 3: write 2 is acknowledged
    line 3: node 2 applies entry 2 (write 2, block 2) ahead of entries 0, 1
    line 4: write 3 is entry 3
    line 4: write 3 is acknowledged
    line 4: node 2 holds back entry 3: entry 0 is beyond its summary
    line 5: node 2 applies entry 3 (write 3, block 3) ahead of entry 1
    line 6: write 4 is entry 4
    line 6: write 4 is acknowledged
    line 6: node 2 holds back entry 4: entry 1 is beyond its summary
    line 7: node 2 reads block 3: 44
    line 8: node 2 can't read block 0: entry 4 isn't applied
    end: node 2 applies entry 4 (write 4, block 0)

    Every disk matches the committed writes applied in order, byte for byte:
         0  55555555555555555555555555555555  write 4
         1  22222222222222222222222222222222  write 1
         2  33333333333333333333333333333333  write 2
         3  44444444444444444444444444444444  write 3

    """

  expect_script(story, "--blocks 4 --look-behind 2", stdout)
}

test "every node holds back a write that overlaps an uncommitted one" with scenarios {
  story = """
    write 0 aa without 2 3 4
    write 0-1 bb
    read 0 1
    read 1 2
    crash 1
    deliver 0 2
    read 2 0-1
    read 3 1

    """

  stdout = """
    line 1: write 0 is entry 0
    line 2: write 1 is entry 1
    line 2: write 1 is acknowledged
    line 2: node 0 holds back entry 1: entry 0 overlaps it
    line 2: node 1 holds back entry 1: entry 0 overlaps it
    line 2: node 2 holds back entry 1: entry 0 overlaps it
    line 2: node 3 holds back entry 1: entry 0 overlaps it
    line 2: node 4 holds back entry 1: entry 0 overlaps it
    line 3: node 0 can't read block 1: entry 1 isn't applied
    line 4: node 1 reads block 2: 00
    line 5: node 1 crashes
    line 6: write 0 is acknowledged
    line 6: node 0 applies entry 1 (write 1, blocks 0-1)
    line 6: node 2 applies entry 1 (write 1, blocks 0-1)
    line 7: node 2 reads blocks 0-1: bb bb
    line 8: node 3 can't read block 1: entry 1 isn't applied
    end: node 1 restarts
    end: node 1 applies entry 1 (write 1, blocks 0-1)
    end: node 3 applies entry 1 (write 1, blocks 0-1)
    end: node 4 applies entry 1 (write 1, blocks 0-1)

    Every disk matches the committed writes applied in order, byte for byte:
         0  bbbbbbbbbbbbbbbbbbbbbbbbbbbbbbbb  write 1
         1  bbbbbbbbbbbbbbbbbbbbbbbbbbbbbbbb  write 1
         2  00000000000000000000000000000000  never written

    """

  expect_script(story, "--nodes 5 --blocks 3", stdout)
}

test "a node that restarts with a gap overtakes it, and holds back what overlaps it"
    with scenarios {
  story = """
    write 0 11 without 2
    crash 2
    write 1 22 without 2
    write 2 33
    write 0 44
    deliver 1 2
    restart 2
    read 2 1-2

    """

  stdout = """
    line 1: write 0 is entry 0
    line 1: write 0 is acknowledged
    line 2: node 2 crashes
    line 3: write 1 is entry 1
    line 3: write 1 is acknowledged
    line 4: write 2 is entry 2
    line 4: write 2 is acknowledged
    line 5: write 3 is entry 3
    line 5: write 3 is acknowledged
    line 7: node 2 restarts
    line 7: node 2 applies entry 1 (write 1, block 1) ahead of entry 0
    line 7: node 2 applies entry 2 (write 2, block 2) ahead of entry 0
    line 7: node 2 holds back entry 3: entry 0 overlaps it
    line 8: node 2 reads blocks 1-2: 22 33
    end: node 2 applies entry 3 (write 3, block 0)

    Every disk matches the committed writes applied in order, byte for byte:
         0  44444444444444444444444444444444  write 3
         1  22222222222222222222222222222222  write 1
         2  33333333333333333333333333333333  write 2

    """

  expect_script(story, "--blocks 3", stdout)
}

// Crashes and elections

test "a merge drops the writes that only the crashed leader had" with scenarios {
  story = """
    write 0 aa without 1 2
    write 1 bb without 1
    write 2 cc without 1 2
    crash 0
    write 3 dd
    read 2 1
    elect 1
    read 1 0-2
    write 0 ee
    restart 0
    read 0 0-3

    """

  stdout = """
    line 1: write 0 is entry 0
    line 2: write 1 is entry 1
    line 2: write 1 is acknowledged
    line 2: node 0 applies entry 1 (write 1, block 1) ahead of entry 0
    line 2: node 2 applies entry 1 (write 1, block 1) ahead of entry 0
    line 3: write 2 is entry 2
    line 4: node 0, a leader, crashes
    line 5: refused: no leader
    line 6: refused: no leader
    line 7: node 1 leads term 2, after merging the logs of nodes 1, 2 (1 recovered, 1 left empty)
    line 7: write 0 is dropped
    line 7: write 2 is dropped
    line 8: node 1 reads blocks 0-2: 00 bb 00
    line 9: write 4 is entry 2
    line 9: write 4 is acknowledged
    line 10: node 0 restarts
    line 11: node 0 reads blocks 0-3: ee bb 00 00

    Every disk matches the committed writes applied in order, byte for byte:
         0  eeeeeeeeeeeeeeeeeeeeeeeeeeeeeeee  write 4
         1  bbbbbbbbbbbbbbbbbbbbbbbbbbbbbbbb  write 1
         2  00000000000000000000000000000000  never written
         3  00000000000000000000000000000000  never written

    """

  expect_script(story, "--blocks 4", stdout)
}

test "a new leader hands over its whole log" with scenarios {
  story = """
    write 0 0f without 1
    write 1 f0
    crash 1
    elect 2
    write 2 77 without 1
    restart 1
    read 1 0-2

    """

  stdout = """
    line 1: write 0 is entry 0
    line 1: write 0 is acknowledged
    line 2: write 1 is entry 1
    line 2: write 1 is acknowledged
    line 2: node 1 holds back entry 1: entry 0 is beyond its summary
    line 3: node 1 crashes
    line 4: node 2 leads term 2, after merging the logs of nodes 0, 2 (0 recovered, 0 left empty)
    line 5: write 2 is entry 2
    line 5: write 2 is acknowledged
    line 6: node 1 restarts
    line 6: node 1 applies entry 1 (write 1, block 1)
    line 7: node 1 reads blocks 0-2: 0f f0 77

    Every disk matches the committed writes applied in order, byte for byte:
         0  0f0f0f0f0f0f0f0f0f0f0f0f0f0f0f0f  write 0
         1  f0f0f0f0f0f0f0f0f0f0f0f0f0f0f0f0  write 1
         2  77777777777777777777777777777777  write 2

    """

  expect_script(story, "--blocks 3 --look-behind 0", stdout)
}

test "a write that was held back for a dropped one is applied, and overtakes nothing"
    with scenarios {
  story = """
    write 0 11 without 1 2
    write 0-1 22
    crash 0
    elect 1
    read 2 0-1

    """

  stdout = """
    line 1: write 0 is entry 0
    line 2: write 1 is entry 1
    line 2: write 1 is acknowledged
    line 2: node 0 holds back entry 1: entry 0 overlaps it
    line 2: node 1 holds back entry 1: entry 0 overlaps it
    line 2: node 2 holds back entry 1: entry 0 overlaps it
    line 3: node 0, a leader, crashes
    line 4: node 1 leads term 2, after merging the logs of nodes 1, 2 (0 recovered, 1 left empty)
    line 4: write 0 is dropped
    line 4: node 1 applies entry 1 (write 1, blocks 0-1)
    line 4: node 2 applies entry 1 (write 1, blocks 0-1)
    line 5: node 2 reads blocks 0-1: 22 22
    end: node 0 restarts
    end: node 0 applies entry 1 (write 1, blocks 0-1)

    Every disk matches the committed writes applied in order, byte for byte:
         0  22222222222222222222222222222222  write 1
         1  22222222222222222222222222222222  write 1

    """

  expect_script(story, "--blocks 2", stdout)
}

test "a lone node leads again only once it has been elected" with scenarios {
  story = """
    write 0 aa
    crash 0
    write 1 bb
    restart 0
    read 0 0
    elect 0
    copy 0 to 1
    read 0 0-1

    """

  stdout = """
    line 1: write 0 is entry 0
    line 1: write 0 is acknowledged
    line 2: node 0, a leader, crashes
    line 3: refused: no leader
    line 4: node 0 restarts
    line 5: refused: no leader
    line 6: node 0 leads term 2, after merging the logs of node 0 (0 recovered, 0 left empty)
    line 7: write 2 is entry 1
    line 7: write 2 is acknowledged
    line 8: node 0 reads blocks 0-1: aa aa

    Every disk matches the committed writes applied in order, byte for byte:
         0  aaaaaaaaaaaaaaaaaaaaaaaaaaaaaaaa  write 0
         1  aaaaaaaaaaaaaaaaaaaaaaaaaaaaaaaa  write 2

    """

  expect_script(story, "--nodes 1 --blocks 2", stdout)
}

test "four nodes need three for a majority, and a leader may be elected again" with scenarios {
  story = """
    write 0 aa without 2 3
    read 1 0
    crash 3
    elect 0
    elect 1
    crash 1
    restart 3
    elect 3
    crash 2
    read 3 0

    """

  stdout = """
    line 1: write 0 is entry 0
    line 2: node 1 can't read block 0: entry 0 isn't applied
    line 3: node 3 crashes
    line 4: node 0 leads term 2, after merging the logs of nodes 0, 1, 2 (0 recovered, 0 left empty)
    line 4: write 0 is acknowledged
    line 5: node 1 leads term 3, after merging the logs of nodes 0, 1, 2 (0 recovered, 0 left empty)
    line 6: node 1, a leader, crashes
    line 7: node 3 restarts
    line 8: node 3 leads term 4, after merging the logs of nodes 0, 2, 3 (1 recovered, 0 left empty)
    line 9: node 2 crashes
    line 10: refused: no majority
    end: node 1 restarts
    end: node 2 restarts

    Every disk matches the committed writes applied in order, byte for byte:
         0  aaaaaaaaaaaaaaaaaaaaaaaaaaaaaaaa  write 0

    """

  expect_script(story, "--nodes 4 --blocks 1", stdout)
}

// The last step

test "the last step restarts nodes and elects a leader" with scenarios {
  story = """
    crash 1
    crash 2
    crash 2
    write 0 aa
    read 1 0
    read 0 1
    elect 0
    deliver 7 1
    restart 0
    crash 0
    read 0 0

    """

  stdout = """
    line 1: node 1 crashes
    line 2: node 2 crashes
    line 4: write 0 is entry 0
    line 5: refused: node 1 is down
    line 6: refused: no majority
    line 7: refused: no majority
    line 10: node 0, a leader, crashes
    line 11: refused: node 0 is down
    end: node 0 restarts
    end: node 1 restarts
    end: node 2 restarts
    end: node 0 leads term 2, after merging the logs of nodes 0, 1 (0 recovered, 0 left empty)
    end: write 0 is acknowledged

    Every disk matches the committed writes applied in order, byte for byte:
         0  aaaaaaaaaaaaaaaaaaaaaaaaaaaaaaaa  write 0
         1  00000000000000000000000000000000  never written

    """

  expect_script(story, "--blocks 2", stdout)
}

test "a write that's never delivered is on every disk at the end" with scenarios {
  story = "write 0 aa without 2\n"
  stdout = """
    line 1: write 0 is entry 0
    line 1: write 0 is acknowledged

    Every disk matches the committed writes applied in order, byte for byte:
         0  aaaaaaaaaaaaaaaaaaaaaaaaaaaaaaaa  write 0

    """

  expect_script(story, "--blocks 1", stdout)
}
