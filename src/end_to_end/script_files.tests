// How the command reads a script's file, and what it says of one that's missing or malformed.
import server/scenarios { CommandResult, run_command }
import /src/main { expect_script, run_script, with_tool }

// Errors

test "a script that can't be read ends the tool with 2" with scenarios {
  with_tool(() => {
    stderr = "overtake: \"missing.txt\": no such file or folder\n"
    expect run_command("--script missing.txt") == CommandResult { exit_code: 2, stderr }
  })
}

test "a script with a bad line prints only an error, which names the first" with scenarios {
  story = "write 0 aa\n# The next one runs past the end.\nwrite 3-4 bb\ncrash 3\n"
  mistake = "there's no such block: they count from 0, and --blocks says how many there are"
  with_tool(() => {
    expect run_script(story, "--blocks 4")
      == CommandResult { exit_code: 2, stderr: "overtake: line 3: {mistake}\n" }
  })
}

test "a copy that runs past the end, or whose target is a range, is a bad line" with scenarios {
  past_end = "line 3: the copy runs past the end of the disk, and --blocks says how long that is"
  (story, mistake) = each(
    ("write 0-1 aa\ncopy 0-1 to 2\ncopy 0-1 to 3\n", past_end),
    ("write 0-1 aa\ncopy 0-1 to 2-3\n", "line 2: expected a number, in digits"),
  )

  with_tool(() => {
    expect run_script(story, "--blocks 4")
      == CommandResult { exit_code: 2, stderr: "overtake: {mistake}\n" }
  })
}

// Line ends and spaces

test "a CR alone ends a line, even a comment" with scenarios {
  story = "# a scan\rwrite 0 aa\rread 1 0\r"
  stdout = """
    line 2: write 0 is entry 0
    line 2: write 0 is acknowledged
    line 3: node 1 reads block 0: aa

    Every disk matches the committed writes applied in order, byte for byte:
         0  aaaaaaaaaaaaaaaaaaaaaaaaaaaaaaaa  write 0
         1  00000000000000000000000000000000  never written

    """

  expect_script(story, "--blocks 2", stdout)
}

test "one script may mix LF, CR LF and CR, and each ends one line" with scenarios {
  story = "write 0 aa\r\n# a note\rwrite 1 bb\r\r\nread 1 0-1\n\rread 2 1"
  stdout = """
    line 1: write 0 is entry 0
    line 1: write 0 is acknowledged
    line 3: write 1 is entry 1
    line 3: write 1 is acknowledged
    line 5: node 1 reads blocks 0-1: aa bb
    line 7: node 2 reads block 1: bb

    Every disk matches the committed writes applied in order, byte for byte:
         0  aaaaaaaaaaaaaaaaaaaaaaaaaaaaaaaa  write 0
         1  bbbbbbbbbbbbbbbbbbbbbbbbbbbbbbbb  write 1

    """

  expect_script(story, "--blocks 2", stdout)
}

test "an error's line number counts each kind of line end" with scenarios {
  mistake = "expected write BLOCKS XX, or write BLOCKS XX without N..."
  with_tool(() => {
    expect run_script("# a scan\rwrite 0 aa\r\nwrite 1\rbb\n", "--blocks 2")
      == CommandResult { exit_code: 2, stderr: "overtake: line 3: {mistake}\n" }
  })
}

test "a byte-order mark, tabs, capital hex digits and a huge entry number are all taken"
    with scenarios {
  story = "\u{feff}\t# a scan\n  write\t0-1  AB without 0\ndeliver 99999999999999999999999 1\nread 2 1-1\n"
  stdout = """
    line 2: write 0 is entry 0
    line 2: write 0 is acknowledged
    line 4: node 2 reads block 1: ab

    Every disk matches the committed writes applied in order, byte for byte:
         0  abababababababababababababababab  write 0
         1  abababababababababababababababab  write 0

    """

  expect_script(story, "--blocks 2", stdout)
}
