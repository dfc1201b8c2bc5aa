import ./samples { LookBehind, Place, log_of, write_at }

fn entry_for(id: WriteId) -> Frozen<Entry> {
  Frozen.of(Entry { write: write_at(id, 0), summary: [] })
}

// Makes a tail from text such as "1.3", which has writes 1 and 3 with a hole between them. A dash
// is an empty entry.
fn tail_of(term: Term, text: Str) -> Tail {
  var held = List<Frozen<Entry>?>()
  for symbol in text.bytes {
    held.push(match symbol {
      '.' => none
      '-' => Frozen.of(empty_entry())
      else => entry_for(symbol - '0')
    })
  }

  Tail { term, entries: Frozen.of(held) }
}

test "each new entry summarizes those just before it" (
  places: List<Place>,
  look_behind: LookBehind,
) {
  var log = Log()
  for id, expected in log_of(places, look_behind) {
    entry = log.next_entry(write_at(id, places[id].start, places[id].length), look_behind)
    expect entry == expected
    log.store(id, Frozen.of(entry))
  }
}

test "a log takes entries in any order" {
  var log = Log()
  log.store(2, entry_for(7))
  log.store(0, entry_for(5))
  expect log.tail(0) == tail_of(0, "5.7")
  expect log.tail(2) == tail_of(0, "7")
  expect log.tail(9) == tail_of(0, "")
  expect log.position_of(7) == 2
}

test "a replaced tail leaves nothing behind" {
  var log = Log()
  log.replace_tail(0, tail_of(1, "12.45"))
  log.replace_tail(1, tail_of(2, "-4"))
  expect log.tail(0) == tail_of(2, "1-4")
  expect [1, 2, 4, 5].map(id => log.position_of(id)) == [some(0), none, some(2), none]
}

test "a merge fills each log's holes from the others" {
  expect merge([tail_of(1, "1.3"), tail_of(1, ".2.4")], 2) == tail_of(2, "1234")
}

test "a merge puts an empty entry where nobody has an entry" {
  expect merge([tail_of(1, "..3"), tail_of(1, "1")], 2) == tail_of(2, "1-3")
}

test "a merge doesn't bring back a write that a later leader never saw" {
  tails = [tail_of(1, "1234"), tail_of(2, "1.9")]
  expect merge(tails, 3) == tail_of(3, "1-9")
  expect merge(tails.reversed(), 3) == tail_of(3, "1-9")
}

expect merge([tail_of(0, "")], 1) == tail_of(1, "")
