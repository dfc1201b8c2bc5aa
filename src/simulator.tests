import ./samples { LookBehind }

const usual = Plan {
  seed: 1,
  config: Config { nodes: 3, blocks: 16, look_behind: 4 },
  writes: 60,
  clients: 8,
  faults: Faults { lost: 10, late: 5, repeated: 5 },
}

fn notes_of(plan: Plan) -> List<Note> {
  var notes = List<Note>()
  _ = run(plan, (_, note) => notes.push(note))
  notes
}

fn outcome_of(plan: Plan) -> Outcome {
  run(plan, (_, _) => {})
}

type Few = Int where 1 <= it <= 7
type Writes = Int where 0 <= it <= 40

// The referee fails the run if a rule is broken.
test "every run ends with all its disks right" (
  seed: u64,
  size: Few,
  blocks: Few,
  look_behind: LookBehind,
  writes: Writes,
  at_once: Few,
  faults: Faults,
) {
  config = Config { nodes: size, blocks, look_behind }
  outcome = outcome_of(Plan { seed, config, writes, clients: at_once, faults })
  expect outcome.disks.size == size
  expect outcome.disks[0].any(byte => byte != 0) == (writes > 0)
}

test "a seed repeats its run, and another seed doesn't" {
  expect outcome_of(usual) == outcome_of(usual)
  expect outcome_of(usual).disks != outcome_of(Plan { ..usual, seed: 2 }).disks
}

test "with one client, the faults make no difference to the disks" (seed: u64) {
  plan = Plan { ..usual, seed, clients: 1, writes: 20 }
  expect outcome_of(plan).disks == outcome_of(Plan { ..plan, faults: Faults {} }).disks
}

test "the network is mended only if nothing gets through" {
  expect not notes_of(usual).has(:network_mended)
  expect notes_of(Plan { ..usual, faults: Faults { lost: 100 } })[0] == :network_mended
}
