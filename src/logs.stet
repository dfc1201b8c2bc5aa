// One node's log, which may have holes, and how a new leader merges several of them.
import ./entries { Entry, Position, Write, WriteId, empty_entry, may_follow }

pub type Term = Size  // Each election has a higher one.
pub type Entries = List<Frozen<Entry>?>

// Holds part of the log of one leader, that of `term`. It never mixes the entries of two leaders'
// logs, so its summaries always speak of the entries that belong in its holes.
pub type Log {
  pub readonly term: Term = 0,
  pub readonly entries: Entries = [],
  positions: Map<WriteId, Position> = Map(),
}

// A log from some position on. It may be long, so it's shared as it's passed along.
pub data Tail { term: Term, entries: Frozen<Entries> }

pub fn Tail.get(self, offset: Int) -> Frozen<Entry>? { try @entries.get(offset) }

pub fn Log.new() -> Log {
  claim result.term == 0 and result.entries.is_empty() and result.is_indexed()

  Log {}
}

pub fn Log.size(self) -> Size { @entries.size }

pub fn Log.get(self, position: Position) -> Frozen<Entry>? { try @entries.get(position) }

pub fn Log.position_of(self, id: WriteId) -> Position? { @positions.get(id) }

pub fn Log.tail(self, from: Position) -> Tail {
  claim result.term == @term and result.entries.size == max(@entries.size - from, 0)
  claim every at: Position {
    if at >= from {
      entry_in(result.entries, at - from) == entry_in(@entries, at)
    }
  }

  rest: Entries = if from < @size() { copy @entries[from..] } else { [] }
  Tail { term: @term, entries: Frozen.of(rest) }
}

pub fn Log.store(edit self, position: Position, entry: Frozen<Entry>) {
  claim @term == old @term and @entries.size == max(old @entries.size, position + 1)
  claim every at: Position {
    entry_in(@entries, at) == if at == position { some(entry) } else { entry_in(old @entries, at) }
  }

  claim if (old self).is_indexed()
      and has_no_repeats(@entries)
      and (entry_in(old @entries, position) else entry) == entry {
    @is_indexed()
  }

  @entries.grow_to(position + 1, none)
  @entries[position] = entry
  if entry.write is some(write) { @positions[write.id] = position }
}

// Returns the entry that puts `write` at the end. Only a leader's log will do, since it has no
// holes.
pub fn Log.next_entry(self, write: Write, look_behind: Size) -> Entry {
  claim result.write == write and summarizes(result, @entries, look_behind)

  summary = List.filled_by(min(look_behind, @size()), back => {
    earlier = @entries[@size() - 1 - back] else panic("a leader's log has no holes")
    earlier.range()
  })

  Entry { write, summary }
}

// Switches to the log of a newer leader. The entries before `from` have to be committed, so that
// both logs share them.
pub fn Log.replace_tail(edit self, from: Position, tail: Tail) {
  require from <= @size()
  claim @term == tail.term and from <= @entries.size <= from + tail.entries.size
  claim every at: Position {
    entry_in(@entries, at)
      == if at < from { entry_in(old @entries, at) } else { entry_in(tail.entries, at - from) }
  }

  claim if (old self).is_indexed() and has_no_repeats(@entries) { @is_indexed() }

  for done, dropped in @entries[from..] {
    invariant if (old self).is_indexed() {
      every id: WriteId {
        @positions.get(id)
          == if old @positions.get(id) is some(at) and not (from <= at < from + done) {
            some(at)
          } else {
            none
          }
      }
    }

    if dropped is some(entry) and entry.write is some(write) { @positions.swap_remove(write.id) }
  }

  @entries.truncate(from)
  @term = tail.term
  for offset, held in tail.entries {
    invariant @term == tail.term and from <= @entries.size <= from + offset
    invariant every at in 0..from + offset {
      entry_in(@entries, at)
        == if at < from { entry_in(old @entries, at) } else { entry_in(tail.entries, at - from) }
    }

    invariant if (old self).is_indexed() and has_no_repeats(@entries) { @is_indexed() }

    if held is some(entry) { @store(from + offset, entry) }
  }
}

// Merges the tails of a majority, which start at one position, into a tail with no holes for the
// leader of `term`.
//
// Only the tails of the newest term count. They have all that was ever committed, since their
// leader began with a merge too. An older tail may hold a write that a later leader never saw. If
// that filled a hole, it could overlap a write that has already overtaken the hole.
pub fn merge(tails: [Tail], term: Term) -> Tail {
  claim result.term == term
  claim every tail in tails {
    if is_newest(tail, tails) { tail.entries.size <= result.entries.size }
  }

  claim every offset, held in result.entries {
    held is some(entry)
      and if any tail in tails { is_newest(tail, tails) and tail.get(offset) is not none } {
        any tail in tails { is_newest(tail, tails) and tail.get(offset) == held }
      } else {
        entry.value == empty_entry()
      }
  }

  newest_term = tails.map(tail => tail.term).max() else panic("a majority isn't empty")
  var merged = List<Frozen<Entry>?>()
  for done, tail in tails {
    invariant every at in 0..done {
      if tails[at].term == newest_term { tails[at].entries.size <= merged.size }
    }

    invariant every offset in 0..merged.size {
      is_merged(merged[offset], offset, tails, done, newest_term)
    }

    if tail.term != newest_term { continue }
    merged.grow_to(tail.entries.size, Frozen.of(empty_entry()))
    for offset, held in tail.entries {
      if held is not none { merged[offset] = held }
    }
  }

  Tail { term, entries: Frozen.of(merged) }
}

// Gives none for a hole, and for any place outside the list.
pub spec fn entry_in(entries: [Frozen<Entry>?], at: Int) -> Frozen<Entry>? {
  if 0 <= at < entries.size { entries[at] } else { none }
}

// The entry's summary has the ranges of the log's last `look_behind` entries, or of all that it
// has.
pub spec fn summarizes(entry: Entry, log: [Frozen<Entry>?], look_behind: Size) -> Bool {
  entry.summary.size == min(look_behind, log.size) and every distance in 1..=entry.summary.size {
    log[log.size - distance] is some(earlier) and entry.describes(distance) == earlier.range()
  }
}

pub spec fn write_id_in(log: [Frozen<Entry>?], at: Position) -> WriteId? {
  entry_in(log, at)?.write?.id
}

// `position_of` finds each write of the log where it is, and finds no others.
pub spec fn Log.is_indexed(self) -> Bool {
  (every at: Position {
    if write_id_in(@entries, at) is some(id) { @positions.get(id) == at }
  })
    and every id: WriteId {
      if @positions.get(id) is some(at) { write_id_in(@entries, at) == id }
    }
}

pub spec fn has_no_repeats(log: [Frozen<Entry>?]) -> Bool {
  every first: Position {
    every second: Position {
      if first < second and write_id_in(log, first) is some(id) { write_id_in(log, second) != id }
    }
  }
}

// Every two entries of the log fit together.
pub spec fn is_coherent(log: [Frozen<Entry>?]) -> Bool {
  every first: Position {
    every second: Position {
      if first < second
          and entry_in(log, first) is some(earlier)
          and entry_in(log, second) is some(later) {
        may_follow(earlier, later, second - first)
      }
    }
  }
}

pub spec fn newest_term(tails: [Tail]) -> Term {
  claim every tail in tails { tail.term <= result }
  claim tails.is_empty() or any tail in tails { tail.term == result }

  tails.map(tail => tail.term).max() else 0
}

pub spec fn is_newest(tail: Tail, tails: [Tail]) -> Bool {
  every other in tails { other.term <= tail.term }
}

// Says that `held` is right for `offset`, going by those of the first `count` tails that are of
// `term`.
spec fn is_merged(
  held: Frozen<Entry>?,
  offset: Int,
  tails: [Tail],
  count: Int,
  term: Term,
) -> Bool {
  entry = held else return false
  if every at in 0..min(count, tails.size) {
    tails[at].term != term or tails[at].get(offset) is none
  } {
    entry.value == empty_entry()
  } else {
    any at in 0..min(count, tails.size) { tails[at].term == term and tails[at].get(offset) == held }
  }
}
