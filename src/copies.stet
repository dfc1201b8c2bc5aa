// How a leader turns a copy into a write like any other, which carries the source's bytes.
import ./block_sets { BlockSet }
import ./entries { BlockRange, Entry, Position, Write, WriteId }
import ./logs { Log, entry_in }
import ./replica { Replica }

// Some of the source's blocks, and the entry that's the last to write them.
pub data Piece { blocks: BlockRange, position: Position }

// Where a copy gets its bytes. The leader's own disk isn't enough, since it may not have applied
// all of its log, so `pieces` has what's written from its first gap on.
//
// `uncommitted` has the entries that give it some of its bytes and aren't committed, the latest
// first. The copy is only right in a log that keeps them all.
pub data Draft { source: BlockRange, pieces: List<Piece>, uncommitted: List<Position> }

// This reads no blocks, so a copy that's then refused costs little, however long it is.
pub fn draft(source: BlockRange, own: Replica, log: Log) -> Draft {
  claim result.source == source and result.fits(own, log)
  claim every at: Position {
    result.uncommitted.has(at) == (not own.is_committed(at) and supplies(log.entries, at, source))
  }

  // Going backward, each block is found once, however many waiting entries write it.
  var unseen = BlockSet(source), pieces = List<Piece>(), uncommitted = List<Position>()
  for position in reverse own.first_gap..log.size() {
    invariant every block: Int {
      unseen.has(block) == (source.has(block) and is_unwritten(log.entries, block, position))
    }

    // Every other block of the source is in a piece, which names its last write.
    invariant every block in source.start..source.end { unseen.has(block) or covers(pieces, block) }
    invariant every piece in pieces { is_piece_of(piece, source, log.entries) }
    invariant every at: Position {
      uncommitted.has(at)
        == (at >= position and not own.is_committed(at) and supplies(log.entries, at, source))
    }

    write = log.entries[position]?.write else continue
    spec before = unseen
    runs = unseen.remove_within(write.range())
    prove every run in runs { before.has(run.start) and write.range().has(run.start) }

    prove if not runs.is_empty() { supplies(log.entries, position, source) } by {
      prove source.has(runs[0].start)
    }

    pieces.append(runs.map(blocks => Piece { blocks, position }))
    if not runs.is_empty() and not own.is_committed(position) { uncommitted.push(position) }
  }

  Draft { source, pieces, uncommitted }
}

// Gives the blocks from `target` on what the source holds at the end of the leader's log.
pub fn Draft.write(self, id: WriteId, target: Size, own: Replica, log: Log) -> Write {
  proved require own.is_part_of(log.entries) and @fits(own, log)

  // The write covers just the target, and has the source's bytes in order.
  claim result.id == id and result.start == target
  claim result.blocks.size == @source.end - @source.start
  claim every block in @source.start..@source.end {
    result.blocks[block - @source.start] == replica.logged(log.entries, block)
  }

  var blocks = copy own.disk[@source.start..@source.end]
  for done, piece in @pieces {
    invariant every block in @source.start..@source.end {
      blocks[block - @source.start]
        == if covers(@pieces[..done], block) {
          replica.logged(log.entries, block)
        } else {
          own.disk[block]
        }
    }

    write = log.entries[piece.position]?.write else panic("a piece comes from a write")
    BlockRange { start, end } = piece.blocks
    prove every block in start..end {
      write.blocks[block - write.start] == replica.logged(log.entries, block)
    } by {
      last_write_wins(log.entries, piece.position, block)
    }

    blocks[start - @source.start..end - @source.start].copy_from(
      write.blocks[start - write.start..end - write.start]
    )
  }

  prove every block in @source.start..@source.end {
    covers(@pieces, block) or own.disk[block] == replica.logged(log.entries, block)
  } by {
    replica.block_is_up_to_date(own, log.entries, block)
  }

  Write { id, start: target, blocks }
}

// A copy stays right whichever entries a merge drops, so long as it keeps those that supplied the
// bytes. Each of those is committed, or listed in the draft.
pub proof fn source_outlasts_merges(
  log: [Frozen<Entry>?],
  kept: [Frozen<Entry>?],
  source: BlockRange,
) {
  require kept.size == log.size
  require every at in 0..log.size {
    kept[at] == log[at] or (kept[at]?.write is none and not supplies(log, at, source))
  }

  claim every block in source.start..source.end {
    replica.logged(kept, block) == replica.logged(log, block)
  } by {
    only_last_write_matters(log, kept, block)
  }
}

// What the claims mean

// The pieces are right, and leave out only blocks that no entry writes from the first gap on.
pub spec fn Draft.fits(self, own: Replica, log: Log) -> Bool {
  (every piece in @pieces { is_piece_of(piece, @source, log.entries) })
    and every block in @source.start..@source.end {
      covers(@pieces, block) or is_unwritten(log.entries, block, own.first_gap)
    }
}

spec fn is_piece_of(piece: Piece, source: BlockRange, log: [Frozen<Entry>?]) -> Bool {
  piece.blocks.start < piece.blocks.end and every block: Int {
    if piece.blocks.has(block) {
      source.has(block) and is_last_write(log, piece.position, block)
    }
  }
}

spec fn covers(pieces: [Piece], block: Int) -> Bool {
  any piece in pieces { piece.blocks.has(block) }
}

spec fn writes(log: [Frozen<Entry>?], at: Int, block: Int) -> Bool {
  entry_in(log, at) is some(entry) and entry.range().has(block)
}

// No entry writes the block, from the one at `from` on.
spec fn is_unwritten(log: [Frozen<Entry>?], block: Int, from: Int) -> Bool {
  every at in from..log.size { not writes(log, at, block) }
}

spec fn is_last_write(log: [Frozen<Entry>?], at: Int, block: Int) -> Bool {
  writes(log, at, block) and is_unwritten(log, block, at + 1)
}

spec fn supplies(log: [Frozen<Entry>?], at: Int, source: BlockRange) -> Bool {
  any block in source.start..source.end { is_last_write(log, at, block) }
}

proof fn last_write_wins(log: [Frozen<Entry>?], at: Int, block: Int) {
  require is_last_write(log, at, block)
  claim entry_in(log, at)?.write is some(write)
    and replica.logged(log, block) == write.blocks[block - write.start]

  if at < log.size - 1 { last_write_wins(log[..log.size - 1], at, block) }
}

proof fn only_last_write_matters(log: [Frozen<Entry>?], kept: [Frozen<Entry>?], block: Int) {
  require kept.size == log.size
  require every at in 0..log.size {
    kept[at] == log[at] or (kept[at]?.write is none and not is_last_write(log, at, block))
  }

  claim replica.logged(kept, block) == replica.logged(log, block)

  last = log.size - 1
  if last >= 0 and not writes(log, last, block) {
    only_last_write_matters(log[..last], kept[..last], block)
  }
}
