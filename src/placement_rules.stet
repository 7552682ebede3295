// The rules for which release of a channel shows a note, and which lists a fix that lacks one.
// placement.stet reads what they need.
import ./timeline {
  History, Scope, State, arrivals_start, has_fix, is_complete, is_in_scope, is_present, is_within,
}

spec fn delivers(states: [State], fix: [History], at: Int, scope: Scope) -> Bool {
  0 <= at < states.size and is_within(scope, states[at]) and is_complete(fix, at)
}

spec fn is_first(states: [State], fix: [History], at: Int, scope: Scope) -> Bool {
  delivers(states, fix, at, scope)
    and every earlier in 0..at { not delivers(states, fix, earlier, scope) }
}

// The first release in the scope that has all of the fix.
pub fn first_with(states: [State], fix: [History], scope: Scope) -> Size? {
  claim if result is some(at) { is_first(states, fix, at, scope) }
  claim if result is none {
    every at in 0..states.size { not delivers(states, fix, at, scope) }
  }

  // Nobody is told of a fix in a version that will never ship, or that lacks any part of it.
  claim if result is some(at) {
    states.get(at) is some(:planned | :published) and every change in fix { is_present(change, at) }
  }

  for at, state in states {
    if is_in_scope(scope, state) and has_fix(fix, at) { return at }
  }

  none
}

pub proof fn no_arrival_is_missed(states: List<State>, fix: [History], at: Size, scope: Scope) {
  require is_first(states, fix, at, scope)
  claim any change in fix {
    any landed in arrivals_start(states, at, scope)..=at {
      change.marks.get(landed) is some(:landed)
    }
  }

  before = arrivals_start(states, at, scope) - 1
  prove every change in fix {
    if is_present(change, at) and not is_present(change, before) {
      any landed in before + 1..=at { change.marks.get(landed) is some(:landed) }
    }
  }
}

// The one release of the channel that shows a note.
pub fn place_note(states: [State], fix: [History], published_at: Size?) -> Size? {
  claim if published_at is not none { result == published_at }
  claim if published_at is none {
    every at: Size { (result == some(at)) == is_first(states, fix, at, :upcoming) }
  }

  published_at else first_with(states, fix, :upcoming)
}

// A published release answers for each fix that it's the first to ship, even if a planned one below
// has it too.
pub fn scope_of(state: State) -> Scope {
  if state == :published { :shipped } else { :upcoming }
}

pub type Gap = without_text | unannounced

// Which list a release puts a fix in, if its readers haven't been told of all the fix's changes.
// `has_text` says that notes cover them all even so, in other releases or in none yet.
pub fn gap_in(states: [State], fix: [History], has_text: Bool, at: Size) -> Gap? {
  require at < states.size

  claim (result == some(:without_text)) == (is_first(states, fix, at, :upcoming) and not has_text)
  claim (result is not none)
    == (is_first(states, fix, at, :upcoming) or is_first(states, fix, at, :shipped))

  // So a view that looks for arrivals in the release's own scope misses none of them.
  claim if result is not none { is_first(states, fix, at, scope_of(states[at])) }

  if first_with(states, fix, scope_of(states[at])) != at { return none }
  if not has_text and first_with(states, fix, :upcoming) == at {
    :without_text
  } else {
    :unannounced
  }
}
