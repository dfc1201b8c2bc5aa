import ./samples { Place, log_of, write_at }

test "ranges overlap exactly when they share a block" {
  first = BlockRange { start: each(0..4), end: each(0..4) }
  second = BlockRange { start: each(0..4), end: each(0..4) }
  expect first.overlaps(second) == [0, 1, 2, 3].any(block => first.has(block) and second.has(block))
}

expect write_at(0, 3, 2).range() == BlockRange { start: 3, end: 5 }
expect empty_entry().range() == no_blocks

test "a summary describes the nearest entries, and no others" {
  entry = log_of([0, 1, 2, 3].map(start => Place { start, length: 1 }), 2)[3]
  expect entry.describes(0) is none
  expect entry.describes(1) == BlockRange { start: 2, end: 3 }
  expect entry.describes(2) == BlockRange { start: 1, end: 2 }
  expect entry.describes(3) is none
}
