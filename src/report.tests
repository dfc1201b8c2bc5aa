import ./nodes { Election }

const election = Election { term: 9, voters: [0, 2, 4], recovered: 3, left_empty: 1 }

const overtake = Overtake {
  node: 1,
  position: 8,
  write_id: 6,
  range: BlockRange { start: 2, end: 5 },
  passed: [4, 7],
}

expect describe_note(:elected(2, election))
  == "node 2 leads term 9, after merging the logs of nodes 0, 2, 4 (3 recovered, 1 left empty)"

expect describe_note(:overtook(overtake))
  == "node 1 applies entry 8 (write 6, blocks 2-4) ahead of entries 4, 7"

expect describe_note(:crashed(1, was_leader: false)) == "node 1 crashes"
