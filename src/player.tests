import ./entries { Block, Position }
import ./journal { Fate }
import ./model { Model }
import ./nodes { Count }
import ./referee { Violation }
import ./report
import ./samples { LookBehind, disk_blocks }

// Returns the rows that a script prints for one step, such as "line 2" or "end".
fn rows_for(step: Str, commands: [Str], nodes: Count = 3, look_behind: Size = 4) -> List<Text> {
  config = Config { nodes, blocks: disk_blocks, look_behind }
  var rows = List<Text>()
  _ = play(config, script.parse(commands.join("\n"), config), (at, remark) => {
    if report.script_row(at, remark).strip_prefix("{step}: ") is some(row) { rows.push(row.trim()) }
  })

  rows
}

// Writes, crashes and elections

test "a write is acknowledged once a majority has it, counting a node that has since crashed" {
  commands = ["write 0 aa without 2 3 4", "crash 1", "deliver 0 2"]
  expect rows_for("line 1", commands, nodes: 5) == ["write 0 is entry 0"]
  expect rows_for("line 3", commands, nodes: 5) == ["write 0 is acknowledged"]
  expect rows_for("end", commands, nodes: 5) == ["node 1 restarts"]
}

test "a leader can't miss its own entry" {
  expect rows_for("line 1", ["write 0 aa without 0"], nodes: each(1, 2, 3))
    == ["write 0 is entry 0", "write 0 is acknowledged"]
}

test "an entry is still withheld after a restart, unless it was delivered in the meantime" {
  commands = ["write 0 aa without 1 2", "write 0 bb without 1 2", "crash 1", "deliver 0 1"]
  expect rows_for("line 4", commands + ["restart 1"]) == []
  expect rows_for("line 5", commands + ["restart 1"])
    == ["node 1 restarts", "write 0 is acknowledged"]
}

test "a node catches up on a withheld entry that was committed while it was down" {
  commands = ["write 0 aa without 1 2", "crash 2", "deliver 0 1"]
  expect rows_for("end", commands) == ["node 2 restarts"]
  expect rows_for("line 6", commands + ["deliver 0 2", "restart 2", "read 2 0"])
    == ["node 2 reads block 0: aa"]
}

test "nothing is delivered once its leader has crashed, even if that node restarts" {
  commands = ["write 0 aa without 1 2", "crash 0", "restart 0", "deliver 0 1", "write 1 bb"]
  expect rows_for("line 4", commands) == []
  expect rows_for("line 5", commands) == ["refused: no leader"]
  expect rows_for("line 7", commands + ["crash 0", "elect 1"]) == [
    "node 1 leads term 2, after merging the logs of nodes 1, 2 (0 recovered, 0 left empty)",
    "write 0 is dropped",
  ]
}

test "a merge takes just enough of the lowest-numbered nodes that are up" {
  commands = ["write 0 aa without 1 2 4", "write 1 bb without 1 3 4", "crash 0", "elect 4"]
  expect rows_for("line 4", commands, nodes: 5) == [
    "node 4 leads term 2, after merging the logs of nodes 1, 2, 4 (1 recovered, 1 left empty)",
    "write 0 is dropped",
    "write 1 is acknowledged",
  ]
}

test "a node that missed some terms is elected for the one after the latest" {
  commands = ["crash 2", "elect 1", "elect 1", "crash 1", "restart 2", "elect 2"]
  expect rows_for("line 6", commands)
    == ["node 2 leads term 4, after merging the logs of nodes 0, 2 (0 recovered, 0 left empty)"]
}

test "a write is acknowledged once, though a new leader commits it again" {
  expect rows_for("line 2", ["write 0 aa without 2", "elect 2"])
    == ["node 2 leads term 2, after merging the logs of nodes 0, 2 (1 recovered, 0 left empty)"]
}

test "a refused election changes nothing" {
  commands = ["crash 1", "crash 2", "elect 1", "elect 0", "write 0 aa"]
  expect rows_for("line 3", commands) == ["refused: node 1 is down"]
  expect rows_for("line 4", commands) == ["refused: no majority"]
  expect rows_for("end", commands)
    == ["node 1 restarts", "node 2 restarts", "write 0 is acknowledged"]
}

// Holding back

test "a write is held back once, by the earliest entry that it waits for" {
  commands = ["write 0 11 without 2", "write 0-1 22", "write 1 33", "write 5 44", "deliver 0 2"]
  expect rows_for("line 2", commands, look_behind: 2)[2..]
    == ["node 2 holds back entry 1: entry 0 overlaps it"]
  expect rows_for("line 3", commands, look_behind: 2)[2..]
    == ["node 2 holds back entry 2: entry 1 overlaps it"]
  expect rows_for("line 4", commands, look_behind: 2)[2..]
    == ["node 2 holds back entry 3: entry 0 is beyond its summary"]
  expect rows_for("line 5", commands, look_behind: 2) == [
    "node 2 applies entry 1 (write 1, blocks 0-1)",
    "node 2 applies entry 2 (write 2, block 1)",
    "node 2 applies entry 3 (write 3, block 5)",
  ]
}

test "what a node holds back and applies is listed by entry, as things stand once settled" {
  commands = ["crash 2", "write 0 11 without 2", "write 1 22", "write 0 33", "write 2 44"]
  expect rows_for("line 6", commands + ["restart 2"]) == [
    "node 2 restarts",
    "node 2 applies entry 1 (write 1, block 1) ahead of entry 0",
    "node 2 holds back entry 2: entry 0 overlaps it",
    "node 2 applies entry 3 (write 3, block 2) ahead of entries 0, 2",
  ]

  expect rows_for("end", commands) == ["node 2 restarts"]
}

test "a write that waited for a dropped one is applied after the merge" {
  commands = ["write 0 11 without 1 2", "write 0 22", "crash 0", "elect 1"]
  expect rows_for("line 4", commands)[1..] == [
    "write 0 is dropped",
    "node 1 applies entry 1 (write 1, block 0)",
    "node 2 applies entry 1 (write 1, block 0)",
  ]

  expect rows_for("end", commands)
    == ["node 0 restarts", "node 0 applies entry 1 (write 1, block 0)"]
}

// Reads

test "a read is stopped by an entry that the node has never heard of, or that isn't committed" {
  without = each("2", "1 2")
  commands = ["write 1 11", "write 1-2 22 without {without}", "read 2 0-1", "read 2 3-5"]
  expect rows_for("line 3", commands) == ["node 2 can't read blocks 0-1: entry 1 isn't applied"]
  expect rows_for("line 4", commands) == ["node 2 reads blocks 3-5: 00 00 00"]
}

test "a read names the earliest entry that writes its blocks, and not the gap that it waits for" {
  commands = ["write 0 11 without 2", "write 2 22", "write 1 33", "read 2 1-2", "read 2 3"]
  expect rows_for("line 4", commands, look_behind: 0)
    == ["node 2 can't read blocks 1-2: entry 1 isn't applied"]
  expect rows_for("line 5", commands, look_behind: 0) == ["node 2 reads block 3: 00"]
}

test "a dropped write neither stops a read nor shows in it" {
  commands = ["write 0 11", "write 0 22 without 1 2", "crash 0", "elect 2", "restart 0", "read 0 0"]
  expect rows_for("line 6", commands) == ["node 0 reads block 0: 11"]
}

test "a refused read gives the first reason that fits" {
  commands = ["crash 0", "crash 1", "read 1 0", "read 2 0"]
  expect rows_for("line 3", commands) == ["refused: node 1 is down"]
  expect rows_for("line 4", commands) == ["refused: no leader"]
  expect rows_for("line 3", ["crash 1", "crash 2", "read 0 0"]) == ["refused: no majority"]
}

// The last check

test "a script fails if any node's disk is wrong at the end" {
  config = Config { nodes: 3, blocks: 1, look_behind: 4 }
  id = each(0..3)
  var player = Player(config)
  _ = player.play_line(:write(BlockRange { start: 0, end: 1 }, 0xaa, without: [2]))
  _ = player.play_end()
  cluster.wipe(edit player.cluster, id, config)
  expect player.finish() fails Violation(:disk_differs(id))
}

// Copies

test "a copy is refused while its source's last write is withheld and unacknowledged" {
  commands = ["write 0 11", "write 0 22 without 1 2", "copy 0 to 1"]
  expect rows_for("line 3", commands)
    == ["refused: entry 1 writes the source, and may yet be dropped"]

  // Either may happen next, so neither 11 nor 22 would have been sure to be right.
  kept = commands[..] + ["crash 2", "deliver 1 1", "copy 0 to 2", "read 1 0-2"]
  expect rows_for("line 6", kept)[0] == "write 3 is entry 2"
  expect rows_for("line 7", kept) == ["node 1 reads blocks 0-2: 22 00 22"]
  expect rows_for("line 7", commands + ["crash 0", "elect 1", "copy 0 to 2", "read 1 0-2"])
    == ["node 1 reads blocks 0-2: 11 00 11"]
}

test "a refused copy names the earliest entry in doubt, whoever the copy is without" {
  commands = ["crash 1", "write 2 11 without 1 2", "write 1 22 without 2", "write 0 33 without 2"]
  expect rows_for("line 5", commands + ["copy 0-1 to 3{each("", " without 2")}"])
    == ["refused: entry 1 writes the source, and may yet be dropped"]
}

test "a copy takes an acknowledged write that no node has applied, over one in doubt" {
  commands = ["write 0 11 without 1 2", "write 0 22", "copy 0 to 1", "read 2 1"]
  expect rows_for("line 4", commands) == ["node 2 reads block 1: 22"]
}

test "a copy isn't stopped by a write in doubt to its target" {
  commands = ["write 0 11", "write 1 22 without 1 2", "copy 0 to 1", "deliver 1 1", "read 1 1"]
  expect rows_for("line 5", commands) == ["node 1 reads block 1: 11"]
}

test "a node needs neither the source's write, nor to keep its bytes, to apply a copy" {
  expect rows_for("line 3", ["write 0 11 without 2", "copy 0 to 1", "read 2 1"])
    == ["node 2 reads block 1: 11"]

  commands = ["write 0 11", "copy 0 to 1 without 2", "write 0 22", "deliver 1 2", "read 2 0-1"]
  expect rows_for("line 5", commands) == ["node 2 reads blocks 0-1: 22 11"]
}

test "with no majority up, a copy takes a write that nobody misses, and shares its fate" {
  write = each("write 0 11", "write 0 11 without 0")
  commands = ["crash 1", "crash 2", write, "copy 0 to 1", "copy 1 to 2"]
  expect rows_for("line 7", commands + ["restart 1", "read 1 0-2"])
    == ["node 1 reads blocks 0-2: 11 11 11"]
  expect rows_for("line 9", commands + ["crash 0", "restart 1", "restart 2", "elect 1"])[1..]
    == ["write 0 is dropped", "write 1 is dropped", "write 2 is dropped"]
}

// Random scripts

type Nodes = Int where 1 <= it <= 6

fn random_range(edit rng: random.Rng) -> BlockRange {
  start = rng.below(disk_blocks)
  longest = if rng.below(4) == 0 { disk_blocks - start } else { 1 }
  BlockRange { start, end: start + rng.between(1, longest) }
}

fn random_nodes(edit rng: random.Rng, nodes: Nodes) -> List<NodeId> {
  List.filled_by(rng.below(nodes + 1), _ => Size(rng.below(nodes)))
}

// Most deliveries are of an entry that a write just before was without, and elections are rare
// enough for gaps to pile up between them.
fn random_script(seed: u64, nodes: Nodes) -> List<Line> {
  var rng = random.new(seed), writes = 0
  List.filled_by(72, index => {
    id = rng.below(nodes)
    command: Command = match rng.below(24) {
      0..=6 => {
        writes += 1
        :write(random_range(edit rng), u8(writes), random_nodes(edit rng, nodes))
      }
      7..=10 => :deliver(max(writes - 1 - rng.below(6), 0), id)
      11..=12 => :crash(id)
      13..=15 => :restart(id)
      16 => :elect(id)
      17..=19 => :read(id, random_range(edit rng))
      else => {
        writes += 1
        source = random_range(edit rng)
        target = rng.below(disk_blocks - (source.end - source.start) + 1)
        :copy_blocks(source, target, random_nodes(edit rng, nodes))
      }
    }

    Line { number: index + 1, command }
  })
}

fn model_rows(config: Config, lines: [Line]) -> List<Text> {
  var slow = Model(config.nodes, config.look_behind), rows = List<Text>()
  for line in lines {
    match line.command {
      :write(range, byte, without) => slow.write(range.start, range.end - 1, byte, without)
      :copy_blocks(source, target, without) =>
        slow.copy_blocks(source.start, source.end - 1, target, without)
      :deliver(position, id) => slow.deliver(position, id)
      :crash(id) => slow.crash(id)
      :restart(id) => slow.restart(id)
      :elect(id) => slow.elect(id)
      :read(id, range) => slow.read(id, range.start, range.end - 1)
    }

    for row in slow.settle() { rows.push("line {line.number}: {row}\n") }
  }

  slow.end()
  rows + slow.settle().map(row => "end: {row}\n")
}

test "a script prints just what the slow model does" (
  seed: u64,
  nodes: Nodes,
  look_behind: LookBehind,
) {
  config = Config { nodes, blocks: disk_blocks, look_behind }
  for round in 0..10 {
    lines = random_script(seed +% u64(round), nodes)
    var rows = List<Text>()
    _ = play(config, lines, (step, remark) => rows.push(report.script_row(step, remark)))
    expect rows == model_rows(config, lines)
  }
}

// What the user has been told of a write that the leader took.
data Told { command: Command, position: Position, fate: Fate? }

data Promised { blocks: List<Block>, last_writes: List<WriteId?> }

// Carries out the acknowledged commands in log order. A copy reads its source only when its turn
// comes, so it's caught if it took a write that was dropped, or passed over one that was kept.
fn promised(told: Map<WriteId, Told>) -> Promised {
  var disk = Promised {
    blocks: List.filled(disk_blocks, [u8(0); block_bytes]),
    last_writes: List.filled(disk_blocks, none),
  }

  for id in told.keys()
      .filter(id => told[id].fate == :acknowledged)
      .sorted_by(id => told[id].position) {
    (start, blocks) = match told[id].command {
      :write(range, byte, _) =>
        (range.start, List.filled(range.end - range.start, [byte; block_bytes]))
      :copy_blocks(source, target, _) => (Int(target), copy disk.blocks[source.start..source.end])
      else => panic("not a write")
    }

    for offset, block in blocks {
      disk.blocks[start + offset] = block
      disk.last_writes[start + offset] = id
    }
  }

  disk
}

fn expect_promises_kept(lines: [Line], config: Config) {
  var told = Map<WriteId, Told>()
  disk = play(config, lines, (step, remark) => {
    match remark {
      :entered(id, position) => {
        :line(number) = step else panic("the last step writes nothing")
        line = lines.first_where(line => line.number == number) else panic("no such line")
        told[id] = Told { command: line.command, position, fate: none }
      }
      :decided(id, fate) => {
        expect told[id].fate is none
        told[id].fate = fate
      }
      :answered(_, range, :served(blocks)) => {
        expect blocks == promised(told).blocks[range.start..range.end]
      }
      else => {}
    }
  })

  expect told.all((_, write) => write.fate is not none)
  expect disk.bytes == promised(told).blocks.flat_map(block => copy block[..])
  expect disk.last_writes == promised(told).last_writes
}

test "each write has one fate, and reads and the final disk have just the acknowledged ones" (
  seed: u64,
  nodes: Nodes,
  look_behind: LookBehind,
) {
  expect_promises_kept(random_script(seed, nodes), Config {
    nodes,
    blocks: disk_blocks,
    look_behind,
  })
}

// Random scripts seldom drop a write and keep a copy of it, so this tries each way to.
test "a copy is right, whoever misses it or its source, and whoever leads next" {
  commands = [
    "write 0-1 11",
    each("crash 1", "crash 1\ncrash 2", ""),
    "write 1 22{each("", " without 1", " without 2", " without 1 2")}",
    "copy 0-1 to 2{each("", " without 2", " without 1 2")}",
    each("deliver 1 2", "deliver 2 2", "restart 2"),
    "crash 0\nrestart 1\nrestart 2",
    each("elect 1", "restart 0\nelect 2"),
    "read 1 0-3",
  ]

  config = Config { nodes: 3, blocks: disk_blocks, look_behind: 4 }
  expect_promises_kept(script.parse(commands.join("\n"), config), config)
}

test "once a line has settled, more heartbeats would change nothing" (seed: u64, nodes: Nodes) {
  var player = Player(Config { nodes, blocks: disk_blocks, look_behind: 2 })
  for line in random_script(seed, nodes) {
    _ = player.play_line(line.command)
    leader = player.leader() else continue
    var later = copy player
    for _ in 0..3 {
      later.act(leader, :tick)
      expect later.close_step() == []
    }

    for id, node in later.cluster.nodes {
      expect node.log == player.cluster.nodes[id].log
        and node.replica == player.cluster.nodes[id].replica
    }
  }
}
