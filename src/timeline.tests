import ./drawings { history }

test "a change stays until it's backed out" {
  change = history(".+.-.+")
  expect List.filled_by(7, at => change.is_in(at)) == [false, true, true, false, false, true, true]
}

fn lineage(drawn: Str) -> Lineage { Lineage { records: history(drawn).marks } }

test "a record in a planned release leaves a higher published one as it shipped" {
  states: List<State> = [:published, :planned, :published, :planned]
  var change = lineage("+...")
  change.record(states, 1, :backed_out)
  expect change.settle(states) == history("+-+.", sources: [(2, 0)])

  // A late record in a published release says what did ship, so it reaches the later ones.
  var forgotten = lineage("....")
  forgotten.record(states, 0, :landed)
  expect forgotten.settle(states) == history("+...")
}

// Positions 1 and 2 are the 128.1 and 128.2 of the example on Basis.
fn basis_after(work: [(Size, Presence?)]) -> Basis {
  var change = lineage(".+..")
  for (at, mark) in work {
    change.record([:published, :planned, :planned, :published], at, mark)
  }

  change.bases[3]
}

test "a basis stores only how the records differ from those that its release shipped with" {
  kept: Map<Size, Presence> = Map.of_pairs([(1, :landed)])
  expect basis_after([(1, none)]) == Basis { start: 1, kept }
  expect basis_after([(1, :backed_out)]) == Basis { start: 1, ignored: Set.of([1]), kept }
  expect basis_after([(2, :backed_out)]) == Basis { start: 1, ignored: Set.of([2]) }
  expect basis_after([(1, none), (2, :backed_out), (1, :landed), (2, none)]) == Basis { start: 1 }
}

test "a late record passes through the service's own records, and stops at an engineer's" {
  states: List<State> = [:published, :planned, :published, :canceled, :published]
  var change = lineage(".....")
  for at in [3, 1] { change.record(states, at, :backed_out) }
  change.record(states, 0, :landed)
  expect change.settle(states).marks == history("+-+-+").marks

  change.record(states, 2, :landed)
  change.record(states, 0, :backed_out)
  expect change.settle(states).marks == history("--+-+").marks
}

test "a release that took a change from an unpublished one keeps it, whatever's recorded below" {
  states: List<State> = [:published, :planned, :published]
  var change = lineage(".+.")
  change.record(states, 1, none)
  change.record(states, 0, :backed_out)
  expect change.settle(states) == history("-.+")
}

fn moved(drawn: Str, from: Size, to: Size) -> History {
  states: List<State> = [:published, :planned, :canceled, :planned, :published, :planned]
  var change = lineage(drawn)
  change.move_record(states, from, to)
  change.settle(states)
}

test "a record that moves past a published release leaves that as it shipped" {
  expect moved(".+....", from: 1, to: 5) == history("....++")
  expect moved("+....-", from: 5, to: 1) == history("+-..+.", sources: [(4, 0)])
}

test "a record that stays below a published release only gives it one if it would inherit another" {
  expect moved(".+....", from: 1, to: 3) == history("...+..")
  expect moved("...+..", from: 3, to: 1) == history(".+....")
  expect moved(".+-...", from: 1, to: 3) == history("..-+o.", sources: [(4, 2)])
  expect moved("..-+..", from: 3, to: 1) == history(".+-.+.")
}
