// A set of blocks that's kept as runs, so that its cost doesn't depend on how long they are.
import sorted
import ./entries { BlockRange }

pub type BlockSet { runs: sorted.SortedMap<Int, Int> }  // Each run's start, by its end.
  claim @runs.is_valid()
  claim every end: Int {
    if @runs.get(end) is some(start) { start < end }
  }
  claim every end: Int {
    every earlier_end: Int {
      if @runs.get(end) is some(start) and @runs.has(earlier_end) and earlier_end < end {
        earlier_end <= start
      }
    }
  }

pub fn BlockSet.new(range: BlockRange) -> BlockSet {
  claim every block: Int { result.has(block) == range.has(block) }

  var runs = sorted.SortedMap<Int, Int>.new()
  if range.start < range.end { _ = runs.put(range.end, range.start) }
  prove if range.start < range.end { runs.get(range.end) == range.start }
  BlockSet { runs }
}

// Removes the blocks that are in the range, and returns them as runs.
pub fn BlockSet.remove_within(edit self, range: BlockRange) -> List<BlockRange> {
  claim every run in result {
    run.start < run.end and every block: Int {
      if run.has(block) { (old self).has(block) and range.has(block) }
    }
  }

  claim every block: Int {
    @has(block) == ((old self).has(block) and not range.has(block))
  }

  claim every block: Int {
    if (old self).has(block) and range.has(block) {
      any run in result { run.has(block) }
    }
  }

  var removed = List<BlockRange>()
  loop {
    invariant every block: Int {
      if @has(block) { (old self).has(block) }
    }

    invariant every block: Int {
      if (old self).has(block) and not @has(block) {
        any run in removed { run.has(block) }
      }
    }

    run = @take_run(range) else return removed
    removed.push(run)
  }
}

// Removes the first run of blocks that lies in the range, and returns it.
fn BlockSet.take_run(edit self, range: BlockRange) -> BlockRange? {
  claim match result {
    some(taken) => taken.start < taken.end and every block: Int {
      if taken.has(block) {
        range.has(block) and (old self).has(block) and not @has(block)
      } else {
        @has(block) == (old self).has(block)
      }
    }
    none => every block: Int {
      @has(block) == (old self).has(block) and not (range.has(block) and @has(block))
    }
  }

  run = try @first_run_past(range.start)
  taken = BlockRange { start: max(run.start, range.start), end: min(run.end, range.end) }
  if taken.start >= taken.end { return none }
  if taken.end < run.end { _ = @runs.put(run.end, taken.end) } else { _ = @runs.remove(run.end) }
  if run.start < taken.start { _ = @runs.put(taken.start, run.start) }
  prove every end: Int {
    if end != run.end and (old self).runs.has(end) { @runs.get(end) == (old self).runs.get(end) }
  }

  prove if run.start < taken.start { @runs.get(taken.start) == run.start }
  prove if taken.end < run.end { @runs.get(run.end) == taken.end }
  taken
}

// Returns the first run that has this block or a later one.
fn BlockSet.first_run_past(self, block: Int) -> BlockRange? {
  claim if result is some(run) { block < run.end and @runs.get(run.end) == run.start }
  claim every end: Int {
    if block < end and @runs.has(end) { result is some(run) and run.end <= end }
  }

  var later = @runs.iter().greater_than(block)
  found = try later.next()
  BlockRange { start: found.value, end: found.key }
}

pub spec fn BlockSet.has(self, block: Int) -> Bool {
  any end: Int { @runs.get(end) is some(start) and start <= block < end }
}
