// What each message tells of the history. That stays true as the history grows, so it makes no
// difference how late a message arrives, or how often.
part of history

pub spec fn History.backs(self, message: Message) -> Bool {
  opaque
  Message { from, to, term, body } = message
  from < @nodes and match body {
    :ask_vote(first_gap) | :join(first_gap) => term > 0 and @first_gap(from, term) == first_gap
    :vote(tail) => @backs_vote(from, to, term, tail)
    :adopt(start, tail) => @first_gap(to, term) == start and @is_leaders_tail(term, start, tail)
    :append(at, entry) => @entry(term, at) == entry
    :stored(at) => @held(from, term, at) is not none
    :commit(at) => @is_settled(term, at)
    :heartbeat(committed) => every at: Position {
      if committed.has(at) { @is_settled(term, at) }
    }
    :holding(held) => @holds_merge(from, term) and every at: Position {
      if held.has(at) { @held(from, term, at) is not none }
    }
    :outdated => true
  }
}

// The node has had all the entries that the term's leader began with.
pub spec fn History.holds_merge(self, node: NodeId, term: Term) -> Bool {
  (term == 0 or @reign(term) is not none) and every at: Position {
    if at < @merged(term) { @held(node, term, at) is not none }
  }
}

// A vote's tail only matters until the term has a leader.
pub spec fn History.backs_vote(
  self,
  voter: NodeId,
  candidate: NodeId,
  term: Term,
  tail: Tail,
) -> Bool {
  opaque
  voter < @nodes
    and @vote(voter, term) == candidate
    and @first_gap(candidate, term) is some(start)
    and (@reign(term) is not none or @is_last_tail(voter, term, start, tail))
}

// The tail is the node's last log before `term`, from `start` on.
pub spec fn History.is_last_tail(
  self,
  node: NodeId,
  term: Term,
  start: Position,
  tail: Tail,
) -> Bool {
  tail.term < term
    and (tail.term == 0 or @reign(tail.term) is not none)
    and (every at: Position {
      if at < @merged(tail.term) { @held(node, tail.term, at) is not none }
    })
    and (every at: Position {
      if at >= start {
        entry_in(tail.entries, at - start) == @held(node, tail.term, at)
      }
    })
    and every between: Term {
      every at: Position {
        if tail.term < between < term { @held(node, between, at) is none }
      }
    }
}

// The tail is the leader's log from `start` on, with no holes, and at least as far as it merged.
pub spec fn History.is_leaders_tail(self, term: Term, start: Position, tail: Tail) -> Bool {
  tail.term == term
    and @reign(term) is not none
    and @merged(term) <= start + tail.entries.size
    and every at: Position {
      if start <= at < start + tail.entries.size {
        entry_in(tail.entries, at - start) is some(entry) and @entry(term, at) == entry
      }
    }
}

// The entry that this term's leader has at the position was chosen, in this term or an earlier one.
pub spec fn History.is_settled(self, term: Term, at: Position) -> Bool {
  @entry(term, at) is some(entry) and @is_chosen_by(term, at, entry)
}

pub proof fn chosen_stays(
  history: History,
  later: History,
  term: Term,
  at: Position,
  entry: Frozen<Entry>,
) {
  about later.extends(history), history.is_chosen(term, at, entry)

  require later.extends(history) and history.is_chosen(term, at, entry)

  claim later.is_chosen(term, at, entry)

  more_is_a_majority(
    history,
    later,
    node => history.held(node, term, at) == entry,
    node => later.held(node, term, at) == entry,
  )
}

pub proof fn vote_stays_backed(
  history: History,
  later: History,
  voter: NodeId,
  candidate: NodeId,
  term: Term,
  tail: Tail,
) {
  about later.extends(history), history.backs_vote(voter, candidate, term, tail)

  require history.is_sound() and later.is_sound() and later.extends(history)
  require history.backs_vote(voter, candidate, term, tail)

  claim later.backs_vote(voter, candidate, term, tail)

  prove history.is_lawful(0) and later.is_lawful(0)
}

pub proof fn message_stays_backed(history: History, later: History, message: Message) {
  about later.extends(history), history.backs(message)

  require history.is_sound() and later.is_sound() and later.extends(history)
  require history.backs(message)

  claim later.backs(message)
}

pub proof fn write_stays_chosen(history: History, later: History, id: WriteId) {
  about later.extends(history), history.has_chosen_write(id)

  require later.extends(history) and history.has_chosen_write(id)

  claim later.has_chosen_write(id)
}
