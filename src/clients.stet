// Makes up the writes of a run, and remembers those that haven't been acknowledged.
import random
import ./entries { Block, Write, WriteId, block_bytes }
import ./nodes { Count }

const max_write_blocks = 4

pub type Clients {
  total: Size,
  at_once: Count,
  disk_blocks: Count,
  rng: random.Rng,
  next_id: WriteId = 0,
  unanswered: Map<WriteId, Write> = Map(),
}

// Each of the `at_once` clients waits for an answer before it makes its next write.
pub fn Clients.new(
  total: Size,
  at_once: Count,
  disk_blocks: Count,
  take rng: random.Rng,
) -> Clients {
  Clients { total, at_once, disk_blocks, rng }
}

pub fn Clients.acknowledged(self) -> Size { @next_id - @unanswered.size }

pub fn Clients.are_done(self) -> Bool { @acknowledged() == @total }

// Returns a new write, if a client is free and there are more to make.
pub fn Clients.next_write(edit self) -> Write? {
  if @next_id == @total or @unanswered.size == @at_once { return none }

  length = @rng.between(1, min(max_write_blocks, @disk_blocks))
  start = @rng.between(0, @disk_blocks - length)
  write = Write {
    id: @next_id,
    start,
    blocks: List.filled_by(length, _ => random_block(edit @rng)),
  }

  @unanswered[write.id] = write
  @next_id += 1
  write
}

pub fn Clients.unanswered_write(self, id: WriteId) -> Write? { @unanswered.get(id) }

// Returns false if the write had already been acknowledged.
pub fn Clients.acknowledge(edit self, id: WriteId) -> Bool {
  @unanswered.swap_remove(id) is not none
}

fn random_block(edit rng: random.Rng) -> Block {
  var block: Block = [0; block_bytes]
  for edit byte in block { byte = u8(rng.below(256)) }
  block
}
