const config = Config { nodes: 3, blocks: 10, look_behind: 4 }

fn commands_in(file: [u8]) -> List<Command> { parse(file, config).map(line => line.command) }

fn blocks(first: Int, last: Int) -> BlockRange { BlockRange { start: first, end: last + 1 } }

expect commands_in("write 3 0f") == [:write(blocks(3, 3), 0x0f, [])]
expect commands_in("write 0-9 Aa without 2 1") == [:write(blocks(0, 9), 0xaa, [2, 1])]
expect commands_in("copy 3 to 9") == [:copy_blocks(blocks(3, 3), 9, [])]
expect commands_in("copy 0-9 to 0 without 2 1") == [:copy_blocks(blocks(0, 9), 0, [2, 1])]
expect commands_in("deliver 70 2") == [:deliver(70, 2)]
expect commands_in("crash 0\nrestart 1\nelect 2\n") == [:crash(0), :restart(1), :elect(2)]
expect commands_in("read 2 4-4") == [:read(2, blocks(4, 4))]
expect commands_in("deliver 99999999999999999999999 2") == []

test "blank lines and comments are skipped, but counted" {
  file = concat([byte_order_mark, "# Caf", [0xe9], "\r\n\r\n \t\n  #crash 9\n\tcrash  1 \r\n"])
  expect parse(file, config) == [Line { number: 5, command: :crash(1) }]
}

table Content | text: Str {
  empty       | ""
  spaces      | " \t"
  comment     | "# crash 0"
  command     | "crash 1"
}

table Ending | text: Str {
  lf         | "\n"
  cr_lf      | "\r\n"
  cr         | "\r"
}

test "no command is skipped or misnumbered, however the lines end" (
  drawn: List<(Content, Ending)>,
) {
  var file = "", number = 1, expected = List<Line>()
  for (content, ending) in drawn {
    if content is :command { expected.push(Line { number, command: :crash(1) }) }
    file.add(content.text)

    // An LF straight after a CR only completes that line's end.
    if not (file.ends_with("\r") and ending is :lf) { number += 1 }
    file.add(ending.text)
  }

  expect parse(file, config) == expected
  expect parse("{file}elect 2", config) == expected + [Line { number, command: :elect(2) }]
  expect parse("{file}nonsense", config) fails BadLine { number: found, .. } and found == number
}

const bad_lines: List<(Text, Mistake)> = [
  ("Write 0 aa", :unknown_command),
  ("write 0", :bad_write),
  ("write 0 aa without", :bad_write),
  ("write 0 aa except 1", :bad_write),
  ("write 0 aa # A comment takes a whole line.", :bad_write),
  ("write 0 a", :bad_byte),
  ("write 0 aabb", :bad_byte),
  ("write 0 +a", :bad_byte),
  ("write 4-3 aa", :backward_range),
  ("write 3- aa", :bad_number),
  ("write -3 aa", :bad_number),
  ("write 1-2-3 aa", :bad_number),
  ("write 9-10 aa", :no_such_block),
  ("write 0 aa without 1 3", :no_such_node),
  ("copy 0 1", :bad_copy),
  ("copy 0 to", :bad_copy),
  ("copy 0 from 1", :bad_copy),
  ("copy 0 to 1 2", :bad_copy),
  ("copy 0 to 1 without", :bad_copy),
  ("copy 0-1 to 2-3", :bad_number),
  ("copy 1-0 to 2", :backward_range),
  ("copy 9-10 to 0", :no_such_block),
  ("copy 0 to 10", :no_such_block),
  ("copy 0 to 99999999999999999999999", :no_such_block),
  ("copy 0-2 to 8", :target_past_end),
  ("copy 0 to 1 without 3", :no_such_node),
  ("deliver 0", :bad_deliver),
  ("deliver -1 0", :bad_number),
  ("deliver 99999999999999999999999 3", :no_such_node),
  ("crash", :not_one_node),
  ("restart 1 2", :not_one_node),
  ("elect +1", :bad_number),
  ("elect 99999999999999999999999", :no_such_node),
  ("read 0", :bad_read),
  ("read 3 0", :no_such_node),
  ("read 0 10", :no_such_block),
]

test "the first bad line is named, with its mistake" {
  (text, mistake) = bad_lines[each(0..bad_lines.size)]
  file = "crash 0\n\n{text}\nnonsense\n"
  expect parse(file, config) fails BadLine { number: 3, mistake: found } and found == mistake
}

test "any bytes are either read or refused" (name: u8, rest: List<u8>) {
  names = ["", "write ", "write 0 aa without ", "deliver ", "crash ", "read 0 ", "copy 0 to "]
  _ = parse(concat([names[name % 7], rest]), config) catch _ { return }
}
