// Reads a user's script of writes, copies, faults and reads.
import codec
import ./entries { BlockRange, Position }
import ./messages { NodeId }
import ./nodes { Config }

pub type Command =
  | write(BlockRange, byte: u8, without: List<NodeId>)
  | copy_blocks(source: BlockRange, target: Size, without: List<NodeId>)
  | deliver(Position, NodeId)
  | crash(NodeId)
  | restart(NodeId)
  | elect(NodeId)
  | read(NodeId, BlockRange)

pub data Line { number: Size, command: Command }  // The file's first line is number 1.

pub table Mistake | message: Str {
  unknown_command | "expected write, copy, deliver, crash, restart, elect or read"
  bad_write       | "expected write BLOCKS XX, or write BLOCKS XX without N..."
  bad_copy        | "expected copy BLOCKS to TARGET, or copy BLOCKS to TARGET without N..."
  bad_deliver     | "expected deliver ENTRY N"
  bad_read        | "expected read N BLOCKS"
  not_one_node    | "expected one node after the command"
  bad_number      | "expected a number, in digits"
  bad_byte        | "expected a byte as two hex digits, such as 0f"
  backward_range  | "the first block comes after the last"
  no_such_node    | "there's no such node: they count from 0, and --nodes says how many there are"
  no_such_block   | "there's no such block: they count from 0, and --blocks says how many there are"
  target_past_end | "the copy runs past the end of the disk, and --blocks says how long that is"
}

pub data BadLine { number: Size, mistake: Mistake }

const byte_order_mark: [u8] = [0xef, 0xbb, 0xbf]

// Fails at the first bad line. It takes bytes, so that a comment may be in any encoding.
pub fn parse(file: [u8], config: Config) -> List<Line> {
  contents = with_lf_endings(file.strip_prefix(byte_order_mark) else file)
  var lines = List<Line>(), number = 0
  for text in contents.split('\n') {
    number += 1
    found = parse_line(text, config) catch mistake { fail BadLine { number, mistake } }
    if found is some(command) { lines.push(Line { number, command }) }
  }

  lines
}

// A line ends at LF, at CR LF, or at a CR with no LF after it.
fn with_lf_endings(text: [u8]) -> List<u8> { text.replace("\r\n", "\n").replace("\r", "\n") }

// Returns none for a line that asks for nothing.
fn parse_line(text: [u8], config: Config) -> Command? {
  words = text.words().map(word => word.utf8_lossy())
  name = try words.first()
  if name.starts_with("#") { return none }

  operands = words[1..]
  match name {
    "write" => parse_write(operands, config)
    "copy" => parse_copy(operands, config)
    "deliver" => {
      [entry, node] = operands else fail Mistake.bad_deliver
      id = parse_node(node, config)
      :deliver(try parse_number(entry), id)  // No log has an entry whose number is too large.
    }
    "crash" => :crash(parse_only_node(operands, config))
    "restart" => :restart(parse_only_node(operands, config))
    "elect" => :elect(parse_only_node(operands, config))
    "read" => {
      [node, blocks] = operands else fail Mistake.bad_read
      :read(parse_node(node, config), parse_blocks(blocks, config))
    }
    else => fail Mistake.unknown_command
  }
}

fn parse_write(operands: [Text], config: Config) -> Command {
  without = match operands {
    [_, _] => List<NodeId>()
    [_, _, "without", _, ..] => operands[3..].map(word => parse_node(word, config))
    else => fail Mistake.bad_write
  }

  range = parse_blocks(operands[0], config)
  some([byte]) = codec.from_hex(operands[1]) else fail Mistake.bad_byte
  :write(range, byte, without)
}

fn parse_copy(operands: [Text], config: Config) -> Command {
  without = match operands {
    [_, "to", _] => List<NodeId>()
    [_, "to", _, "without", _, ..] => operands[4..].map(word => parse_node(word, config))
    else => fail Mistake.bad_copy
  }

  source = parse_blocks(operands[0], config)
  target = parse_block(operands[2], config)
  if target + source.end - source.start > config.blocks { fail Mistake.target_past_end }
  :copy_blocks(source, target, without)
}

fn parse_only_node(operands: [Text], config: Config) -> NodeId {
  [node] = operands else fail Mistake.not_one_node
  parse_node(node, config)
}

fn parse_node(word: Str, config: Config) -> NodeId {
  if parse_number(word) is some(id) and id < config.nodes { id } else { fail Mistake.no_such_node }
}

fn parse_blocks(word: Str, config: Config) -> BlockRange {
  (from, to) = word.cut('-')
  first = parse_block(from, config)
  last = parse_block(to else from, config)
  if first > last { fail Mistake.backward_range }
  BlockRange { start: first, end: last + 1 }
}

fn parse_block(word: Str, config: Config) -> Size {
  if parse_number(word) is some(block) and block < config.blocks { return block }
  fail Mistake.no_such_block
}

// Returns none for a number that's too large to be a Size.
fn parse_number(word: Str) -> Size? {
  if word.is_empty() or not word.bytes.all(byte => byte.is_digit()) { fail Mistake.bad_number }
  Size.of(try word.to_int())
}
