// The rules that each node follows. A node uses no clock, network or file. Whoever drives it gives
// it ticks, messages and writes, and then takes the events that they caused.
part holders, proofs/nodes

import random
import ./entries { Entry, Position, Write, WriteId }
import ./history { History }
import ./logs { Log, Tail, Term, entry_in }
import ./messages { Body, Broadcast, Message, NodeId, Positions }
import ./replica { Replica }

pub type Count = Int where 1 <= it <= 1 << 56  // Any Size but 0.

// What all the nodes of a cluster agree on.
pub data Config { nodes: Count, blocks: Count, look_behind: Size }

pub fn Config.is_majority(self, count: Size) -> Bool {
  claim result == (count > @nodes - count)  // So any two majorities share a node.

  count > @nodes / 2
}

pub type Event =
  | sent(Message)
  | broadcast(Broadcast)
  | elected(Election)
  | committed(Position, Frozen<Entry>)  // This node has learned that the entry is committed.
  | applied(Position)
  | acknowledged(WriteId)  // The write's client can be told that it's committed.

pub type SubmitError = not_leader | outside_disk

// `recovered` counts the writes that the leader's own log didn't have in their places, and
// `left_empty` the entries that write nothing, both from the leader's first gap on.
pub data Election { term: Term, voters: List<NodeId>, recovered: Size, left_empty: Size }

type Role = follower | candidate(votes: Map<NodeId, Tail>) | leader(Holders)

pub type Node {
  pub readonly id: NodeId,
  config: Config,
  rng: random.Rng,

  // These are saved, and survive a crash.
  pub readonly term: Term = 0,
  voted_for: NodeId? = none,
  pub readonly log: Log,
  pub readonly replica: Replica,

  // These are lost in a crash.
  role: Role = :follower,
  ticks_to_election: Int = 0,
  events: List<Event> = [],

  // The cluster's history, as of this node's last step. Only proofs read it.
  pub readonly history: ProofOnly<History>,
}
  // All that the node does is a step of the protocol, so the history stays sound.
  claim @history.is_sound() and @history.nodes == @config.nodes and @id < @config.nodes
  claim every method except [witness] { @history.follows(old @history, @id) }
  claim every method { @id == old @id }
  claim @history.term(@id) == @term and @history.vote(@id, @term) == @voted_for
  claim @log.term == @term or @history.first_gap(@id, @term) == @replica.first_gap
  claim @log.term <= @term and is_last_log(@history, @id, @log) and @log.is_indexed()
  claim is_earned(@history, @id, @role, @log)

  // A node commits only what a majority has held, and its log keeps all that it has committed.
  claim keeps_commits(@history, @log, @replica)
  claim every method {
    every at: Position {
      if (old @replica).entry(at) is some(entry) { @replica.entry(at) == entry }
    }
  }

  claim every event in @events { is_true(@history, @id, event) }

  // A node never goes back to an earlier term, and never changes its vote within one.
  claim every method {
    @term > old @term
      or (@term == old @term and (old @voted_for is none or @voted_for == old @voted_for))
  }

const min_election_ticks = 10

pub fn Node.new(id: NodeId, config: Config, take rng: random.Rng) -> Node {
  require id < config.nodes
  claim result.id == id and result.history == history.start(config.nodes)

  var node = Node {
    id,
    config,
    rng,
    log: Log(),
    replica: Replica(config.blocks),
    history: proof_only(history.start(config.nodes)),
  }

  node.put_off_election()
  node
}

pub fn Node.is_leader(self) -> Bool { @role is :leader(_) }

// Adds the other nodes' steps to this one's history. It does nothing at run time.
pub fn Node.witness(edit self, later: ProofOnly<History>) {
  proved require later.is_sound() and later.extends(@history) and later.is_same_for(@id, @history)
  claim @history == later

  proof node_stays_sound(self, later)
  @history = later
}

// Returns what has happened since the last call, in order.
pub fn Node.take_events(edit self) -> List<Event> {
  claim every event in result { is_true(@history, @id, event) }

  replace(edit @events, [])
}

// Forgets all that a crash loses.
pub fn Node.crash(edit self) {
  @role = :follower
  @events.clear()
  @put_off_election()
}

// Call this about once in each round trip of the network.
pub fn Node.tick(edit self) {
  if @is_leader() {
    @send_heartbeat()
    return
  }

  @ticks_to_election -= 1
  if @ticks_to_election <= 0 { @start_election() }
}

pub fn Node.receive(edit self, message: Message) {
  proved require message.to == @id and @history.backs(message)

  // A message of an earlier term changes nothing, and only a heartbeat gets an answer.
  spec answer = Message { from: message.to, to: message.from, term: old @term, body: :outdated }
  claim if message.term < old @term {
    if message.body is :heartbeat(_) {
      identical(self, Node { ..old self, events: old @events + [:sent(answer)] })
    } else {
      identical(self, old self)
    }
  }

  sender = message.from
  if message.term < @term {
    // This node can't follow that leader, and would be left behind for as long as it led.
    if message.body is :heartbeat(_) { @send(sender, :outdated) }
    return
  }

  if message.term > @term { @enter_term(message.term) }

  match message.body {
    :ask_vote(first_gap) => @consider_vote(sender, first_gap)
    :vote(tail) => @count_vote(sender, tail)
    :join(first_gap) => if @is_leader() { @send(sender, :adopt(first_gap, @log.tail(first_gap))) }
    :adopt(from, tail) => @adopt(sender, from, tail)
    :append(position, entry) => @store(sender, position, entry)
    :stored(position) => @count_toward_commit(sender, position)
    :commit(position) => if @has_leaders_log() { @commit_if_held(position) }
    :heartbeat(committed) => @answer_heartbeat(sender, committed)
    :holding(held) => if @is_leader() {
      @count_all_toward_commit(sender, held)
      @resend_missing(sender, held)
    }
    :outdated => {}  // Its term is all that it has to tell.
  }
}

// Takes a client's write. A client that hears nothing may ask again, here or at another node, and
// its write still enters the log only once.
pub fn Node.submit(edit self, write: Write) {
  claim succeeds == ((old self).is_leader() and write.start + write.blocks.size <= @config.blocks)
  claim if fails { identical(self, old self) }

  // A new write goes at the end, with the summary that the cluster asks for.
  spec end = old @log.entries.size
  claim if succeeds and every at: Position { logs.write_id_in(old @log.entries, at) != write.id } {
    entry_in(@log.entries, end) is some(entry)
      and entry.write == write
      and logs.summarizes(entry, old @log.entries, @config.look_behind)
  }

  if not @is_leader() { fail SubmitError.not_leader }
  if write.range().end > @config.blocks { fail SubmitError.outside_disk }

  if @log.position_of(write.id) is some(earlier) {
    if @replica.is_committed(earlier) { @events.push(:acknowledged(write.id)) }
    return
  }

  proof history.part_is_coherent(@history, @term, @log.entries)
  position = @log.size()
  entry = Frozen.of(@log.next_entry(write, @config.look_behind))
  @log.store(position, entry)
  if edit @role is :leader(holders) { holders.append(position) }
  proof storing_is_lawful(old self, @log)
  @history = proof_only(@history.after_storing(@id, @log.entries))
  @broadcast(:append(position, entry))
  @count_toward_commit(@id, position)
}

fn Node.send(edit self, to: NodeId, take body: Body) {
  proved require @history.backs(Message { from: @id, to, term: @term, body })

  @events.push(:sent(Message { from: @id, to, term: @term, body }))
}

fn Node.broadcast(edit self, take body: Body) {
  proved require every to: NodeId { @history.backs(Message { from: @id, to, term: @term, body }) }

  @events.push(:broadcast(Broadcast { from: @id, term: @term, body }))
}

// Only a log with no holes will do.
fn Node.whole_log(self) -> Positions { Positions { size: @log.size(), except: Set() } }

// Commits an entry of the leader's log. If that's a hole here, a later heartbeat will do it.
fn Node.commit_if_held(edit self, position: Position) {
  proved require @log.term == @term and @history.is_settled(@term, position)

  if @replica.is_committed(position) { return }
  entry = @log.get(position) else return
  proof history.part_is_coherent(@history, @term, @log.entries)
  @events.push(:committed(position, entry))
  for applied in @replica.commit(position, entry) { @events.push(:applied(applied)) }
}

// Elections

fn Node.enter_term(edit self, term: Term) {
  require term > @term

  proof history.enter(@history, @id, term, @replica.first_gap)
  @history = proof_only(@history.after_entering(@id, term, @replica.first_gap))
  @term = term
  @voted_for = none
  @role = :follower
}

// A larger cluster spreads its timeouts further, so that two nodes seldom stand at once.
fn Node.put_off_election(edit self) {
  @ticks_to_election = min_election_ticks + @rng.below(min_election_ticks + 2 * @config.nodes)
}

pub fn Node.start_election(edit self) { @stand_in(@term + 1) }

// Any node may stand, however little its log has, since the merge gives it the rest.
pub fn Node.stand_in(edit self, term: Term) {
  require term > @term

  @enter_term(term)
  @vote_for(@id)
  @role = :candidate(Map())
  @put_off_election()
  @broadcast(:ask_vote(@replica.first_gap))
  @count_vote(@id, @log.tail(@replica.first_gap))
}

fn Node.vote_for(edit self, candidate: NodeId) {
  proved require (@voted_for else candidate) == candidate
  claim @history.vote(@id, @term) == candidate and @history.extends(old @history)

  proof history.vote(@history, @id, candidate)
  @history = proof_only(@history.after_voting(@id, candidate))
  @voted_for = candidate
}

fn Node.consider_vote(edit self, candidate: NodeId, first_gap: Position) {
  proved require @term > 0 and @history.first_gap(candidate, @term) == first_gap

  if @voted_for is some(chosen) and chosen != candidate { return }
  @vote_for(candidate)
  @put_off_election()
  @send(candidate, :vote(@log.tail(first_gap)))
}

fn Node.count_vote(edit self, voter: NodeId, take tail: Tail) {
  proved require @history.backs_vote(voter, @id, @term, tail)

  if edit @role is :candidate(votes) {
    votes[voter] = tail
    if @config.is_majority(votes.size) { @take_office(replace(edit votes, Map())) }
  }
}

// A candidate commits nothing, so its first gap is still where the voters' tails start.
fn Node.take_office(edit self, votes: Map<NodeId, Tail>) {
  proved require @role is :candidate(_) and 2 * votes.size > @config.nodes
  proved require every voter, tail in votes { @history.backs_vote(voter, @id, @term, tail) }

  tails = votes.values()
  proof winner_is_the_first(self, votes, tails)
  merged = logs.merge(tails, @term)
  @log.replace_tail(@replica.first_gap, merged)
  @role = :leader(Holders(@log, @replica))
  proof merge_is_lawful(old self, votes, tails, merged, @log)
  @history = proof_only(@history.after_electing(@id, logs.newest_term(tails), @log.entries))
  @events.push(:elected(describe_election(@id, votes, merged)))
  @count_all_toward_commit(@id, @whole_log())
  @send_heartbeat()
}

fn describe_election(leader: NodeId, votes: Map<NodeId, Tail>, merged: Tail) -> Election {
  claim result.term == merged.term

  own = votes.get(leader) else panic("a candidate votes for itself")
  var recovered = 0, left_empty = 0
  for offset, held in merged.entries {
    entry = held else panic("a merge leaves no holes")

    // Two leaders may have put one write in the same place, with different summaries.
    if entry.write is none {
      left_empty += 1
    } else if own.get(offset)?.write?.id != entry.write?.id {
      recovered += 1
    }
  }

  Election { term: merged.term, voters: votes.keys().sorted(), recovered, left_empty }
}

// Leading

fn Node.send_heartbeat(edit self) {
  proved require @is_leader()

  :leader(holders) = @role else panic("only a leader sends heartbeats")
  committed = Positions { size: @log.size(), except: Set.of(holders.uncommitted.keys()) }
  @broadcast(:heartbeat(Frozen.of(committed)))
}

// An entry is committed once a majority has it, whether or not the earlier ones are.
fn Node.count_toward_commit(edit self, holder: NodeId, position: Position) {
  proved require holder < @config.nodes and @history.held(holder, @term, position) is not none
  claim @history == old @history and @term == old @term and @is_leader() == (old self).is_leader()

  :leader(holders) = edit @role else return
  if holders.add_stored(holder, position, @config) {
    proof majority_chooses(@history, @term, position, holders)
    @announce_commit(position)
  }
}

// Does the same for all that a node holds, which includes the merge.
fn Node.count_all_toward_commit(edit self, holder: NodeId, held: Positions) {
  proved require holds(@history, @term, holder, held)
  claim @history == old @history and @term == old @term and @is_leader() == (old self).is_leader()

  :leader(holders) = edit @role else return
  chosen = holders.add_held(holder, held, @config)
  prove every at in chosen { @history.is_settled(@term, at) } by {
    majority_chooses(@history, @term, at, holders)
  }

  for position in chosen { @announce_commit(position) }
}

fn Node.announce_commit(edit self, position: Position) {
  proved require @is_leader() and @history.is_settled(@term, position)
  claim @history == old @history and @term == old @term and @is_leader()

  if edit @role is :leader(holders) { holders.uncommitted.swap_remove(position) }
  @commit_if_held(position)
  @broadcast(:commit(position))
  if @own_entry(position).write is some(write) { @events.push(:acknowledged(write.id)) }
}

fn Node.resend_missing(edit self, follower: NodeId, held: Positions) {
  proved require @is_leader()

  for position in held.except { @send(follower, :append(position, @own_entry(position))) }
}

fn Node.own_entry(self, position: Position) -> Frozen<Entry> {
  @log.get(position) else panic("a leader's log has no holes")
}

// Following

fn Node.has_leaders_log(self) -> Bool { @log.term == @term }

fn Node.answer_heartbeat(edit self, leader: NodeId, committed: Positions) {
  proved require every at: Position {
    if committed.has(at) { @history.is_settled(@term, at) }
  }

  @role = :follower
  @put_off_election()
  if not @has_leaders_log() {
    @send(leader, :join(@replica.first_gap))
    return
  }

  var missing = Set<Position>()
  for position in @replica.first_gap..committed.size {
    if @log.get(position) is none { missing.add(position) }
    if committed.has(position) { @commit_if_held(position) }
  }

  @send(leader, :holding(Positions { size: committed.size, except: missing }))
}

// The tail comes in one piece, so a log of this term has all that its leader merged. A second copy
// is ignored, because it could undo entries that were stored after the first.
fn Node.adopt(edit self, leader: NodeId, from: Position, tail: Tail) {
  proved require @history.first_gap(@id, @term) == from
    and @history.is_leaders_tail(@term, from, tail)

  if @has_leaders_log() { return }
  @log.replace_tail(from, tail)
  proof adopting_is_lawful(old self, tail, @log)
  @history = proof_only(@history.after_storing(@id, @log.entries))
  @send(leader, :holding(@whole_log()))
}

// A follower takes an entry whatever holes there are before it.
fn Node.store(edit self, leader: NodeId, position: Position, entry: Frozen<Entry>) {
  proved require @history.entry(@term, position) == entry

  if not @has_leaders_log() { return }
  @log.store(position, entry)
  proof storing_is_lawful(old self, @log)
  @history = proof_only(@history.after_storing(@id, @log.entries))
  @send(leader, :stored(position))
}

// What the claims mean

// The log is the one that the history has for its term, and the node has no later one.
spec fn is_last_log(history: History, id: NodeId, log: Log) -> Bool {
  (log.term == 0 or history.reign(log.term) is not none)
    and (every at: Position { history.held(id, log.term, at) == entry_in(log.entries, at) })
    and (every at: Position {
      if at < history.merged(log.term) { entry_in(log.entries, at) is not none }
    })
    and every later: Term {
      every at: Position {
        if later > log.term { history.held(id, later, at) is none }
      }
    }
}

// A candidate has only real votes, and a leader has won its term and counts only real holders.
spec fn is_earned(history: History, id: NodeId, role: Role, log: Log) -> Bool {
  term = history.term(id)
  match role {
    :follower => true
    :candidate(votes) => term > 0
      and not history.leads(id, term)
      and every voter, tail in votes { history.backs_vote(voter, id, term, tail) }
    :leader(holders) => history.leads(id, term)
      and log.term == term
      and history.merged(term) <= log.entries.size
      and (every at: Position {
        if at < log.entries.size {
          entry_in(log.entries, at) is not none
            and (holders.uncommitted.has(at) or history.is_settled(term, at))
        }
      })
      and (every at, _ in holders.uncommitted { at < log.entries.size })
      and holders.are_real(history, term)
  }
}

spec fn keeps_commits(history: History, log: Log, replica: Replica) -> Bool {
  every at: Position {
    if replica.entry(at) is some(entry) {
      entry_in(log.entries, at) == entry and history.is_chosen_by(log.term, at, entry)
    }
  }
}

// Says that the history bears out an event of node `id`.
pub spec fn is_true(history: History, id: NodeId, event: Event) -> Bool {
  opaque
  match event {
    :sent(message) => history.backs(message)
    :broadcast(broadcast) => every to: NodeId { history.backs(broadcast.copy_for(to)) }
    :elected(election) => history.leads(id, election.term)
    :committed(at, entry) => any term: Term { history.is_chosen(term, at, entry) }
    :acknowledged(write_id) => history.has_chosen_write(write_id)
    :applied(_) => true
  }
}
