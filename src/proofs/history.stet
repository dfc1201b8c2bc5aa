// Lemmas for the claims about a cluster's history.
part of history

proof fn majorities_meet(history: History, first: fn(NodeId) -> Bool, second: fn(NodeId) -> Bool) {
  require history.is_majority(first) and history.is_majority(second)
  claim any node: NodeId { first(node) and second(node) }

  counts_overlap(
    range_list(0, history.nodes),
    node => first(Size(node)),
    node => second(Size(node)),
  )
}

proof fn chosen_is_the_leaders(history: History, term: Term, at: Position, entry: Frozen<Entry>) {
  require history.is_sound() and history.is_chosen(term, at, entry)
  claim history.entry(term, at) == entry
}
