// Puts into words what happens in a run from a seed or in a script, and how each one ends.
import codec
import ./entries { BlockRange, Position, WriteId, block_bytes }
import ./final_disk { FinalDisk }
import ./journal { Refusal, Remark }
import ./messages { NodeId }
import ./network { Millis }
import ./notes { Note }
import ./overtakes { Overtake }
import ./player { Step }
import ./referee { Violation }
import ./simulator { Outcome, Plan, patience_ms }

pub fn heading(plan: Plan) -> Text {
  config = plan.config
  nodes = config.nodes.with_noun("node", "nodes")
  blocks = config.blocks.with_noun("block", "blocks")
  reach = config.look_behind.with_noun("entry", "entries")
  "Seed {plan.seed}: {nodes}, {blocks} of {block_bytes} bytes, summaries of {reach}.\n"
}

pub fn timeline_row(time: Millis, note: Note) -> Text {
  "{"{time}".pad_start(6)} ms  {describe_note(note)}\n"
}

pub fn script_row(step: Step, remark: Remark) -> Text {
  "{if step is :line(number) { "line {number}" } else { "end" }}: {describe_remark(remark)}\n"
}

fn describe_remark(remark: Remark) -> Text {
  match remark {
    :noted(note) => describe_note(note)
    :refused(refusal) => "refused: {describe_refusal(refusal)}"
    :entered(write_id, position) => "write {write_id} is entry {position}"
    :answered(node, range, :served(blocks)) => {
      bytes = blocks.map(block => codec.hex(block[..1]))  // A script fills a block with one byte.
      "node {node} reads {describe_range(range)}: {bytes.join(" ")}"
    }
    :answered(node, range, :unapplied(position)) =>
      "node {node} can't read {describe_range(range)}: entry {position} isn't applied"
    :decided(write_id, fate) => "write {write_id} is {fate.name}"
    :held_back(node, position, holdup) => {
      reason = if holdup.is_beyond_summary { "is beyond its summary" } else { "overlaps it" }
      "node {node} holds back entry {position}: entry {holdup.position} {reason}"
    }
    :released(node, position, write_id, range) => describe_applying(node, position, write_id, range)
  }
}

fn describe_refusal(refusal: Refusal) -> Text {
  match refusal {
    :down(node) => "node {node} is down"
    :no_leader => "no leader"
    :no_majority => "no majority"
    :source_in_doubt(position) => "entry {position} writes the source, and may yet be dropped"
  }
}

fn describe_note(note: Note) -> Text {
  match note {
    :elected(node, election) => {
      merged = "merging the logs of {numbered("node", "nodes", election.voters)}"
      found = "{election.recovered} recovered, {election.left_empty} left empty"
      "node {node} leads term {election.term}, after {merged} ({found})"
    }
    :crashed(node, was_leader) => "node {node}{if was_leader { ", a leader," } else { "" }} crashes"
    :restarted(node) => "node {node} restarts"
    :overtook(overtake) => describe_overtake(overtake)
    :network_mended => "no progress for {patience_ms / 1000} s, so the network's faults stop"
  }
}

fn describe_overtake(overtake: Overtake) -> Text {
  Overtake { node, position, write_id, range, passed } = overtake
  applying = describe_applying(node, position, write_id, range)
  "{applying} ahead of {numbered("entry", "entries", passed)}"
}

fn describe_applying(
  node: NodeId,
  position: Position,
  write_id: WriteId,
  range: BlockRange,
) -> Text {
  "node {node} applies entry {position} (write {write_id}, {describe_range(range)})"
}

fn describe_range(range: BlockRange) -> Text {
  last = range.end - 1
  if last == range.start { "block {last}" } else { "blocks {range.start}-{last}" }
}

fn numbered(one: Str, many: Str, numbers: [Size]) -> Text {
  "{if numbers.size == 1 { one } else { many }} {numbers.map(number => "{number}").join(", ")}"
}

pub fn totals(plan: Plan, outcome: Outcome) -> Text {
  traffic = outcome.traffic
  faults = "{traffic.lost} lost, {traffic.late} late, {traffic.repeated} repeated"
  var text = """
    Writes:    {plan.writes} committed, in a run of {outcome.duration} ms
    Leaders:   {outcome.elections} elected
    Crashes:   {plan.crashes}
    Messages:  {traffic.sent} sent, {faults}
    Overtakes: {describe_overtakes(plan, outcome)}

    """

  if outcome.mended_at is some(time) {
    text.add("Faults:    stopped at {time} ms, after {patience_ms / 1000} s with no progress\n")
  }

  text
}

fn describe_overtakes(plan: Plan, outcome: Outcome) -> Text {
  if outcome.overtakes == 0 { return "none" }
  mean = (F64(outcome.time_saved) / F64(outcome.overtakes)).to_fixed(1)
  applied = plan.writes * plan.config.nodes
  "{outcome.overtakes} of the {applied} writes to a disk, each {mean} ms sooner on average"
}

pub fn disk_rows(disk: FinalDisk) -> Text {
  var text = "Every disk matches the committed writes applied in order, byte for byte:\n"
  for number, block in disk.bytes.chunks(block_bytes).list() {
    source = if disk.last_writes[number] is some(id) { "write {id}" } else { "never written" }
    text.add("{"{number}".pad_start(6)}  {codec.hex(block)}  {source}\n")
  }

  text
}

pub fn describe_violation(violation: Violation) -> Text {
  match violation {
    :two_leaders(term) => "term {term} had two leaders"
    :voted_twice(node, term) => "node {node} voted for two candidates in term {term}"
    :minority_merged(term) => "the leader of term {term} didn't merge the logs of a majority"
    :vote_invented(node, term) =>
      "the leader of term {term} counted a vote that node {node} never sent"
    :minority_holds(position) => "entry {position} was committed, but only a minority held it"
    :entries_differ(position) => "two different entries were committed as entry {position}"
    :never_submitted(id) => "write {id} was committed, but no client sent it"
    :committed_twice(id) => "write {id} was committed twice"
    :acknowledged_early(id) => "write {id} was acknowledged before it was committed"
    :applied_uncommitted(node, at) => "node {node} applied entry {at} before it was committed"
    :applied_twice(node, at) => "node {node} applied entry {at} twice"
    :beyond_summary(node, at) => "node {node} applied entry {at} past a gap beyond its summary"
    :out_of_order(node, at) => "node {node} applied entry {at} after a later one that overlaps it"
    :disk_differs(node) => "node {node}'s disk isn't the committed writes applied in order"
    :disks_unchecked => "the last check wasn't given one disk for each node"
  }
}
