// A slow model of scripts, which follows the rules in README.md and NOTES.md. It has no messages
// and shares no code with the nodes: after each line, it works out afresh what every node has, and
// has applied.

// `first` and `last` are blocks. An entry with no write is a place that a merge left empty.
data Written { id: Int, first: Int, last: Int, bytes: List<u8> }

// `described` has the writes that stood just before the entry when it was made, the nearest first.
data Logged { write: Written?, described: List<Written?> }

data Member {
  is_up: Bool = true,
  joined: Int = 1,  // The term of the leader whose log it has part of.
  log: Map<Int, Logged> = Map(),
  committed: Set<Int> = Set(),
  applied: Set<Int> = Set(),
  held_back: Set<Int> = Set(),
  misses: Set<Int> = Set(),
}

pub type Model {
  look_behind: Int,
  members: List<Member>,
  leader: Int? = 0,
  term: Int = 1,
  writes: Int = 0,
  fates: Map<Int, Text> = Map(),  // Each write that was taken, with "" until it's decided.
  rows: List<Text> = [],
}

pub fn Model.new(nodes: Int, look_behind: Int) -> Model {
  Model { look_behind, members: List.filled_by(nodes, _ => Member {}) }
}

fn touches(write: Written?, first: Int, last: Int) -> Bool {
  write is some(found) and found.first <= last and first <= found.last
}

fn blocks_named(first: Int, last: Int) -> Text {
  if first == last { "block {first}" } else { "blocks {first}-{last}" }
}

fn listed(one: Str, many: Str, numbers: [Int]) -> Text {
  "{if numbers.size == 1 { one } else { many }} {numbers.map(number => "{number}").join(", ")}"
}

fn Model.majority(self) -> Int { @members.size / 2 + 1 }

fn Model.up(self) -> List<Int> {
  List.filled_by(@members.size, id => id).filter(id => @members[id].is_up)
}

fn Model.refuse(edit self, reason: Str) { @rows.push("refused: {reason}") }

pub fn Model.write(edit self, first: Int, last: Int, byte: u8, without: [Int]) {
  write = Written { id: @writes, first, last, bytes: List.filled(last - first + 1, byte) }
  @writes += 1
  leader = @leader else return @refuse("no leader")
  @enter(leader, write, without)
}

pub fn Model.copy_blocks(edit self, first: Int, last: Int, target: Int, without: [Int]) {
  id = @writes
  @writes += 1
  leader = @leader else return @refuse("no leader")
  log = @members[leader].log
  var bytes = List.filled(last + 1, u8(0)), writers = List<Int?>.filled(last + 1, none)
  for position in 0..log.size {
    write = log[position].write else continue
    for block in write.first..=min(write.last, last) {
      bytes[block] = write.bytes[block - write.first]
      writers[block] = position
    }
  }

  for position in 0..log.size {
    if writers[first..].has(position) and @is_in_doubt(leader, position) {
      return @refuse("entry {position} writes the source, and may yet be dropped")
    }
  }

  write = Written { id, first: target, last: target + last - first, bytes: bytes[first..] }
  @enter(leader, write, without)
}

fn Model.is_in_doubt(self, leader: Int, position: Int) -> Bool {
  if @members[leader].committed.has(position) { return false }
  for id, member in @members {
    if id != leader and member.joined == @term and member.misses.has(position) { return true }
  }

  false
}

fn Model.enter(edit self, leader: Int, write: Written, without: [Int]) {
  edit log = @members[leader].log
  position = log.size
  described = List.filled_by(min(@look_behind, position), back => log[position - 1 - back].write)
  log[position] = Logged { write, described }
  for id in without { @members[id].misses.add(position) }
  @fates[write.id] = ""
  @rows.push("write {write.id} is entry {position}")
}

pub fn Model.deliver(edit self, position: Int, id: Int) {
  @members[id].misses.swap_remove(position)
}

pub fn Model.crash(edit self, id: Int) {
  if not @members[id].is_up { return }
  @members[id].is_up = false
  @rows.push(if @leader == id { "node {id}, a leader, crashes" } else { "node {id} crashes" })
  if @leader == id { @leader = none }
}

pub fn Model.restart(edit self, id: Int) {
  if not @members[id].is_up { @rows.push("node {id} restarts") }
  @members[id].is_up = true
}

pub fn Model.elect(edit self, id: Int) {
  if not @members[id].is_up { return @refuse("node {id} is down") }
  if @up().size < @majority() { return @refuse("no majority") }
  voters = (copy @up().filter(other => other != id)[..@majority() - 1] + [id]).sorted()
  newest = voters.map(voter => @members[voter].joined).max() else panic("no voters")
  var log = Map<Int, Logged>()
  for voter in voters.filter(voter => @members[voter].joined == newest) {
    for position, entry in @members[voter].log { log[position] = entry }
  }

  var recovered = 0, empty = 0, is_past_gap = false
  for position in 0..=(log.keys().max() else -1) {
    if not log.has(position) { log[position] = Logged { write: none, described: [] } }
    if not @members[id].applied.has(position) { is_past_gap = true }
    if log[position].write is none {
      if is_past_gap { empty += 1 }
    } else if @members[id].log.get(position)?.write != log[position].write {
      recovered += 1
    }
  }

  @term += 1
  @leader = id
  @members[id].log = log
  @members[id].joined = @term
  @members[id].misses.clear()
  merged = "after merging the logs of {listed("node", "nodes", voters)}"
  @rows.push("node {id} leads term {@term}, {merged} ({recovered} recovered, {empty} left empty)")
}

pub fn Model.read(edit self, id: Int, first: Int, last: Int) {
  if not @members[id].is_up { return @refuse("node {id} is down") }
  leader = @leader else return @refuse("no leader")
  if @up().size < @majority() { return @refuse("no majority") }
  log = @members[leader].log
  var bytes = List.filled(last + 1, u8(0))
  for position in 0..log.size {
    write = log[position].write else continue
    if not touches(write, first, last) { continue }
    if not @members[id].applied.has(position) {
      blocks = blocks_named(first, last)
      return @rows.push("node {id} can't read {blocks}: entry {position} isn't applied")
    }

    for block in write.first..=min(write.last, last) {
      bytes[block] = write.bytes[block - write.first]
    }
  }

  shown = bytes[first..].map(byte => Int(byte).hex(2)).join(" ")
  @rows.push("node {id} reads {blocks_named(first, last)}: {shown}")
}

pub fn Model.end(edit self) {
  for id in 0..@members.size {
    @restart(id)
    @members[id].misses.clear()
  }

  if @leader is none { @elect(0) }
}

// Returns what the step prints, once all has settled.
pub fn Model.settle(edit self) -> List<Text> {
  if @leader is some(leader) {
    log = copy @members[leader].log
    for edit member in @members {
      if member.is_up { member.follow(log, @term) }
    }

    var committed = copy @members[leader].committed
    for position, _ in log {
      holders = @members.count(member => member.joined == @term and member.log.has(position))
      if holders >= @majority() { committed.add(position) }
    }

    @decide(log, committed)
    for id in @up() { @rows.append(@members[id].advance(id, committed)) }
  }

  replace(edit @rows, [])
}

fn Member.follow(edit self, log: Map<Int, Logged>, term: Int) {
  if @joined != term {
    @joined = term
    @log = log
    @misses.clear()
  }

  for position, entry in log {
    if not @misses.has(position) { @log[position] = entry }
  }
}

fn Model.decide(edit self, log: Map<Int, Logged>, committed: Set<Int>) {
  for id, fate in copy @fates {
    position = log.keys().first_where(position => log[position].write?.id == id).map(at => at)
    now = match position {
      none => "dropped"
      some(at) => if committed.has(at) { "acknowledged" } else { "" }
    }

    expect fate == "" or fate == now
    if now != fate { @rows.push("write {id} is {now}") }
    @fates[id] = now
  }
}

// Says why the entry can't be applied, if it can't.
fn Member.holdup(self, position: Int, write: Written) -> Text? {
  described = @log[position].described
  for earlier in 0..position {
    if @applied.has(earlier) { continue }
    is_gap = not @committed.has(earlier)
    if is_gap and position - earlier > described.size {
      return "entry {earlier} is beyond its summary"
    }

    other = if is_gap { described[position - earlier - 1] } else { @log[earlier].write }
    if touches(other, write.first, write.last) { return "entry {earlier} overlaps it" }
  }

  none
}

fn Member.advance(edit self, id: Int, committed: Set<Int>) -> List<Text> {
  var rows = List<Text>()
  for position in committed.keys().sorted() {
    if not @log.has(position) or @applied.has(position) { continue }
    @committed.add(position)
    write = @log[position].write else {
      @applied.add(position)
      continue
    }

    if @holdup(position, write) is some(why) {
      if @held_back.add(position) { rows.push("node {id} holds back entry {position}: {why}") }
      continue
    }

    @applied.add(position)
    blocks = blocks_named(write.first, write.last)
    row = "node {id} applies entry {position} (write {write.id}, {blocks})"
    passed = List.filled_by(position, at => at).filter(at => not @applied.has(at))
    if not passed.is_empty() {
      rows.push("{row} ahead of {listed("entry", "entries", passed)}")
    } else if @held_back.has(position) {
      rows.push(row)
    }
  }

  rows
}
