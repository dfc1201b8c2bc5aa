// What the command prints for a script's copies.
import server/scenarios
import /src/main { expect_script }

// What a copy writes

test "a copy is one write, and takes zeros from a block that was never written" with scenarios {
  story = """
    write 0 aa
    write 1 bb
    write 6 cc
    copy 0-2 to 4
    read 1 0-6
    write 0 dd
    copy 5 to 3
    read 2 0-6

    """

  stdout = """
    line 1: write 0 is entry 0
    line 1: write 0 is acknowledged
    line 2: write 1 is entry 1
    line 2: write 1 is acknowledged
    line 3: write 2 is entry 2
    line 3: write 2 is acknowledged
    line 4: write 3 is entry 3
    line 4: write 3 is acknowledged
    line 5: node 1 reads blocks 0-6: aa bb 00 00 aa bb 00
    line 6: write 4 is entry 4
    line 6: write 4 is acknowledged
    line 7: write 5 is entry 5
    line 7: write 5 is acknowledged
    line 8: node 2 reads blocks 0-6: dd bb 00 bb aa bb 00

    Every disk matches the committed writes applied in order, byte for byte:
         0  dddddddddddddddddddddddddddddddd  write 4
         1  bbbbbbbbbbbbbbbbbbbbbbbbbbbbbbbb  write 1
         2  00000000000000000000000000000000  never written
         3  bbbbbbbbbbbbbbbbbbbbbbbbbbbbbbbb  write 5
         4  aaaaaaaaaaaaaaaaaaaaaaaaaaaaaaaa  write 3
         5  bbbbbbbbbbbbbbbbbbbbbbbbbbbbbbbb  write 3
         6  00000000000000000000000000000000  write 3

    """

  expect_script(story, "--blocks 7", stdout)
}

test "a copy's target may overlap its source, or be the same" with scenarios {
  story = """
    write 0 11
    write 1 22
    write 2 33
    copy 0-2 to 1
    read 0 0-3
    copy 2-3 to 1
    read 1 0-3
    copy 0-1 to 0

    """

  stdout = """
    line 1: write 0 is entry 0
    line 1: write 0 is acknowledged
    line 2: write 1 is entry 1
    line 2: write 1 is acknowledged
    line 3: write 2 is entry 2
    line 3: write 2 is acknowledged
    line 4: write 3 is entry 3
    line 4: write 3 is acknowledged
    line 5: node 0 reads blocks 0-3: 11 11 22 33
    line 6: write 4 is entry 4
    line 6: write 4 is acknowledged
    line 7: node 1 reads blocks 0-3: 11 22 33 33
    line 8: write 5 is entry 5
    line 8: write 5 is acknowledged

    Every disk matches the committed writes applied in order, byte for byte:
         0  11111111111111111111111111111111  write 5
         1  22222222222222222222222222222222  write 5
         2  33333333333333333333333333333333  write 4
         3  33333333333333333333333333333333  write 3

    """

  expect_script(story, "--blocks 4", stdout)
}

test "a copy takes the last of several unapplied writes, even from another copy" with scenarios {
  story = """
    crash 1
    crash 2
    write 0 bb
    write 2 cc
    write 0 dd
    copy 0-3 to 4
    copy 3-6 to 4

    """

  stdout = """
    line 1: node 1 crashes
    line 2: node 2 crashes
    line 3: write 0 is entry 0
    line 4: write 1 is entry 1
    line 5: write 2 is entry 2
    line 6: write 3 is entry 3
    line 7: write 4 is entry 4
    end: node 1 restarts
    end: node 2 restarts
    end: write 0 is acknowledged
    end: write 1 is acknowledged
    end: write 2 is acknowledged
    end: write 3 is acknowledged
    end: write 4 is acknowledged

    Every disk matches the committed writes applied in order, byte for byte:
         0  dddddddddddddddddddddddddddddddd  write 2
         1  00000000000000000000000000000000  never written
         2  cccccccccccccccccccccccccccccccc  write 1
         3  00000000000000000000000000000000  never written
         4  00000000000000000000000000000000  write 4
         5  dddddddddddddddddddddddddddddddd  write 4
         6  00000000000000000000000000000000  write 4
         7  cccccccccccccccccccccccccccccccc  write 4

    """

  expect_script(story, "--blocks 8", stdout)
}

// A copy is a write like any other

test "a node that misses a copy waits for it as for any write to its target" with scenarios {
  story = """
    write 0-1 aa
    copy 0-1 to 3 without 2
    write 6 bb
    write 4 cc
    read 2 3
    read 2 0-1
    deliver 1 2
    read 2 3-4

    """

  stdout = """
    line 1: write 0 is entry 0
    line 1: write 0 is acknowledged
    line 2: write 1 is entry 1
    line 2: write 1 is acknowledged
    line 3: write 2 is entry 2
    line 3: write 2 is acknowledged
    line 3: node 2 applies entry 2 (write 2, block 6) ahead of entry 1
    line 4: write 3 is entry 3
    line 4: write 3 is acknowledged
    line 4: node 2 holds back entry 3: entry 1 overlaps it
    line 5: node 2 can't read block 3: entry 1 isn't applied
    line 6: node 2 reads blocks 0-1: aa aa
    line 7: node 2 applies entry 3 (write 3, block 4)
    line 8: node 2 reads blocks 3-4: aa cc

    Every disk matches the committed writes applied in order, byte for byte:
         0  aaaaaaaaaaaaaaaaaaaaaaaaaaaaaaaa  write 0
         1  aaaaaaaaaaaaaaaaaaaaaaaaaaaaaaaa  write 0
         2  00000000000000000000000000000000  never written
         3  aaaaaaaaaaaaaaaaaaaaaaaaaaaaaaaa  write 1
         4  cccccccccccccccccccccccccccccccc  write 3
         5  00000000000000000000000000000000  never written
         6  bbbbbbbbbbbbbbbbbbbbbbbbbbbbbbbb  write 2

    """

  expect_script(story, "--blocks 7", stdout)
}

test "a copy overtakes a gap as any write does" with scenarios {
  story = """
    write 0 aa
    write 1 bb
    write 5 cc without 2
    copy 0-1 to 2
    read 2 2-3

    """

  stdout = """
    line 1: write 0 is entry 0
    line 1: write 0 is acknowledged
    line 2: write 1 is entry 1
    line 2: write 1 is acknowledged
    line 3: write 2 is entry 2
    line 3: write 2 is acknowledged
    line 4: write 3 is entry 3
    line 4: write 3 is acknowledged
    line 4: node 2 applies entry 3 (write 3, blocks 2-3) ahead of entry 2
    line 5: node 2 reads blocks 2-3: aa bb

    Every disk matches the committed writes applied in order, byte for byte:
         0  aaaaaaaaaaaaaaaaaaaaaaaaaaaaaaaa  write 0
         1  bbbbbbbbbbbbbbbbbbbbbbbbbbbbbbbb  write 1
         2  aaaaaaaaaaaaaaaaaaaaaaaaaaaaaaaa  write 3
         3  bbbbbbbbbbbbbbbbbbbbbbbbbbbbbbbb  write 3
         4  00000000000000000000000000000000  never written
         5  cccccccccccccccccccccccccccccccc  write 2

    """

  expect_script(story, "--blocks 6", stdout)
}

test "a copy is dropped, or refused with no leader, as any write is" with scenarios {
  story = """
    write 0 aa
    copy 0 to 1 without 1 2
    crash 0
    copy 0 to 2
    elect 1
    copy 0 to 3
    read 2 0-3

    """

  stdout = """
    line 1: write 0 is entry 0
    line 1: write 0 is acknowledged
    line 2: write 1 is entry 1
    line 3: node 0, a leader, crashes
    line 4: refused: no leader
    line 5: node 1 leads term 2, after merging the logs of nodes 1, 2 (0 recovered, 0 left empty)
    line 5: write 1 is dropped
    line 6: write 3 is entry 1
    line 6: write 3 is acknowledged
    line 7: node 2 reads blocks 0-3: aa 00 00 aa
    end: node 0 restarts

    Every disk matches the committed writes applied in order, byte for byte:
         0  aaaaaaaaaaaaaaaaaaaaaaaaaaaaaaaa  write 0
         1  00000000000000000000000000000000  never written
         2  00000000000000000000000000000000  never written
         3  aaaaaaaaaaaaaaaaaaaaaaaaaaaaaaaa  write 3

    """

  expect_script(story, "--blocks 4", stdout)
}

test "a copy needs no majority to be up" with scenarios {
  story = """
    write 0 aa
    crash 1
    crash 2
    copy 0 to 1
    restart 2
    read 2 0-1

    """

  stdout = """
    line 1: write 0 is entry 0
    line 1: write 0 is acknowledged
    line 2: node 1 crashes
    line 3: node 2 crashes
    line 4: write 1 is entry 1
    line 5: node 2 restarts
    line 5: write 1 is acknowledged
    line 6: node 2 reads blocks 0-1: aa aa
    end: node 1 restarts

    Every disk matches the committed writes applied in order, byte for byte:
         0  aaaaaaaaaaaaaaaaaaaaaaaaaaaaaaaa  write 0
         1  aaaaaaaaaaaaaaaaaaaaaaaaaaaaaaaa  write 1

    """

  expect_script(story, "--blocks 2", stdout)
}

// A source in doubt

test "a copy is refused until each write that it takes is acknowledged" with scenarios {
  story = """
    write 3 aa without 1 2
    write 1 bb without 1 2
    copy 0-3 to 4
    deliver 0 1
    copy 0-3 to 4
    deliver 1 2
    copy 0-3 to 4

    """

  stdout = """
    line 1: write 0 is entry 0
    line 2: write 1 is entry 1
    line 3: refused: entry 0 writes the source, and may yet be dropped
    line 4: write 0 is acknowledged
    line 5: refused: entry 1 writes the source, and may yet be dropped
    line 6: write 1 is acknowledged
    line 6: node 2 applies entry 1 (write 1, block 1) ahead of entry 0
    line 7: write 4 is entry 2
    line 7: write 4 is acknowledged
    line 7: node 1 applies entry 2 (write 4, blocks 4-7) ahead of entry 1
    line 7: node 2 applies entry 2 (write 4, blocks 4-7) ahead of entry 0

    Every disk matches the committed writes applied in order, byte for byte:
         0  00000000000000000000000000000000  never written
         1  bbbbbbbbbbbbbbbbbbbbbbbbbbbbbbbb  write 1
         2  00000000000000000000000000000000  never written
         3  aaaaaaaaaaaaaaaaaaaaaaaaaaaaaaaa  write 0
         4  00000000000000000000000000000000  write 4
         5  bbbbbbbbbbbbbbbbbbbbbbbbbbbbbbbb  write 4
         6  00000000000000000000000000000000  write 4
         7  aaaaaaaaaaaaaaaaaaaaaaaaaaaaaaaa  write 4

    """

  expect_script(story, "--blocks 8", stdout)
}
