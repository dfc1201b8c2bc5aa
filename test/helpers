# What the scripts here share. Each of them runs the built program, $PROGRAM, in an empty folder.

# play SECONDS ACKNOWLEDGED [OPTION...]
# Plays standard input as a script. That has to end in time, with this many writes acknowledged and
# every disk right. What it printed is left in `out`.
play() {
  seconds=$1 acknowledged=$2
  shift 2
  cat > story.txt
  timeout "$seconds" "$PROGRAM" --script story.txt "$@" > out ||
    { head -n 5 story.txt; echo ...; tail -n 4 story.txt; exit 1; }
  grep -q '^Every disk matches' out
  expect_rows "$acknowledged" 'is acknowledged$'
}

# expect_rows COUNT PATTERN
# The last script has to have printed just this many rows that match.
expect_rows() { test "$(grep -c "$2" out)" = "$1"; }

# repeat COUNT LINES
# Prints the lines again and again, until there are this many in all.
repeat() { yes "$2" | head -n "$1"; }
