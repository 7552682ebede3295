// Reads a character for each release: + for landed, - for backed out, o for absent and . for no
// record.
fn history(drawn: Str, sources: [(Size, Size)] = []) -> History {
  var marks = Map<Size, Presence>()
  for at, mark in drawn.bytes {
    marks[at] = match mark {
      '+' => :landed
      '-' => :backed_out
      'o' => :absent
      else => continue
    }
  }

  History { marks, sources: Map.of_pairs(sources) }
}

const all_planned: List<State> = [:planned, :planned, :planned, :planned]

test "a change stays until it's backed out" {
  change = history(".+.-.+")
  expect List.filled_by(7, at => change.is_in(at)) == [false, true, true, false, false, true, true]
}

test "a note waits for all of its changes to be present together" {
  expect first_with(all_planned, [history("+..."), history("..+.")], :upcoming) == 2
  expect first_with(all_planned, [history("+-.+"), history("..+.")], :upcoming) == 3
  expect first_with(all_planned, [history("+-.."), history("..+.")], :upcoming) is none
  expect first_with(all_planned, [], :upcoming) is none
  expect first_with([], [history("+")], :upcoming) is none
}

test "a canceled release passes its changes on" {
  expect first_with([:canceled, :canceled, :planned], [history("+..")], :upcoming) == 2
  expect first_with([:planned, :canceled], [history(".+")], :upcoming) is none
}

test "a fix that a planned release has first is also listed by the first to ship it" {
  states: List<State> = [:planned, :canceled, :published, :published]
  gaps = List.filled_by(4, at => gap_in(states, [history("+...")], has_text: false, at))
  expect gaps == [some(:without_text), none, some(:unannounced), none]
}

test "a draft follows an uplift, and a published note doesn't" {
  expect place_note([:planned, :published], [history("++")], none) == 0
  expect place_note([:planned, :published], [history("++")], 1) == 1
}

fn lineage(drawn: Str) -> Lineage { Lineage { records: history(drawn).marks } }

test "a record in a planned release leaves a higher published one as it shipped" {
  states: List<State> = [:published, :planned, :published, :planned]
  var change = lineage("+...")
  change.record(states, 1, :backed_out)
  expect change.settle(states) == history("+-+.", sources: [(2, 0)])

  // A late record in a published release says what did ship, so it reaches the later ones.
  var forgotten = lineage("....")
  forgotten.record(states, 0, :landed)
  expect forgotten.settle(states) == history("+...")
}

// Positions 1 and 2 are the 128.1 and 128.2 of the example on Basis.
fn basis_after(work: [(Size, Presence?)]) -> Basis {
  var change = lineage(".+..")
  for (at, mark) in work {
    change.record([:published, :planned, :planned, :published], at, mark)
  }

  change.bases[3]
}

test "a basis stores only how the records differ from those that its release shipped with" {
  kept: Map<Size, Presence> = Map.of_pairs([(1, :landed)])
  expect basis_after([(1, none)]) == Basis { start: 1, kept }
  expect basis_after([(1, :backed_out)]) == Basis { start: 1, ignored: Set.of([1]), kept }
  expect basis_after([(2, :backed_out)]) == Basis { start: 1, ignored: Set.of([2]) }
  expect basis_after([(1, none), (2, :backed_out), (1, :landed), (2, none)]) == Basis { start: 1 }
}

test "a late report passes through the service's own records, and stops at an engineer's" {
  states: List<State> = [:published, :planned, :published, :canceled, :published]
  var change = lineage(".....")
  for at in [3, 1] { change.record(states, at, :backed_out) }
  change.record(states, 0, :landed)
  expect change.settle(states).marks == history("+-+-+").marks

  change.record(states, 2, :landed)
  change.record(states, 0, :backed_out)
  expect change.settle(states).marks == history("--+-+").marks
}

test "a backout shows through a chain of records that follow it, and through no other" {
  states: List<State> = [:published, :planned, :published, :planned, :published, :published]
  sources: List<(Size, Size)> = [(4, 2), (2, 0)]
  expect history("-+o+oo", sources).traced(states) == history("-+-+-o")
  expect history(".-o-o.", sources).traced(states) == history(".-o-o.")
}

test "a release that took a change from an unpublished one keeps it, whatever's reported below" {
  states: List<State> = [:published, :planned, :published]
  var change = lineage(".+.")
  change.record(states, 1, none)
  change.record(states, 0, :backed_out)
  expect change.settle(states) == history("-.+")
}

fn moved(drawn: Str, from: Size, to: Size) -> History {
  states: List<State> = [:published, :planned, :canceled, :planned, :published, :planned]
  var change = lineage(drawn)
  change.move_record(states, from, to)
  change.settle(states)
}

test "a record that moves past a published release leaves that as it shipped" {
  expect moved(".+....", from: 1, to: 5) == history("....++")
  expect moved("+....-", from: 5, to: 1) == history("+-..+.", sources: [(4, 0)])
}

test "a record that stays below a published release only gives it one if it would inherit another" {
  expect moved(".+....", from: 1, to: 3) == history("...+..")
  expect moved("...+..", from: 3, to: 1) == history(".+....")
  expect moved(".+-...", from: 1, to: 3) == history("..-+o.", sources: [(4, 2)])
  expect moved("..-+..", from: 3, to: 1) == history(".+-.+.")
}

test "a correction falls on the first release in scope that differs from what readers were told" {
  states: List<State> = [:published, :canceled, :planned, :published, :published]
  fix = [history("+-..+")]
  var shipped = history("+"), upcoming = history("+")
  expect shipped.correct(states, fix, 0, :shipped) == [3, 4]
  expect shipped.correct(states, fix, 0, :shipped) == []
  expect upcoming.correct(states, fix, 0, :upcoming) == [2, 4]
}
