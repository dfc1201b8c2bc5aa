fn run(start: Int, end: Int) -> BlockRange { BlockRange { start, end } }

test "each block is removed once, as part of the longest run that's left" {
  var blocks = BlockSet(run(0, 1_000_000_000))
  expect blocks.remove_within(run(3, 5)) == [run(3, 5)]
  expect blocks.remove_within(run(4, 5)) == []
  expect blocks.remove_within(run(7, 7)) == []
  expect blocks.remove_within(run(-2, 8)) == [run(0, 3), run(5, 8)]
  expect blocks.remove_within(run(0, 2_000_000_000)) == [run(8, 1_000_000_000)]
  expect blocks.remove_within(run(0, 2_000_000_000)) == []
}
