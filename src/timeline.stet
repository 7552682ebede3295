// The rules for what each release of one channel contains. placement_rules.stet,
// correction_rules.stet and issue_rules.stet go on from there, and none of them reads the database.
//
// A release is known here by its position in the channel, from the lowest version up. So the
// channel is a list of its releases' states, and a fix is a list with a History for each change.
//
// A change's records have two forms, and records.stet reads and writes both:
// - Pages read a History. A release is like the nearest record at or below it.
// - A write works on a Lineage (lineage.stet). That has the engineers' records alone, and a Basis
//   for each published release which has to be kept from later work in an unpublished one below it.
//
// Lineage.settle turns the second into the first. Where a release would otherwise inherit something
// that its basis doesn't give it, that adds a record of the service's own. Those are saved beside
// the engineers', so a page never reads a basis.
part lineage, lineage_proofs

import json { Json }
import sql { Row }

pub type State = planned | published | canceled
pub State is Json
pub State is Row

// `absent` says that the release never had the change.
pub type Presence = landed | backed_out | absent
pub Presence is Json
pub Presence is Row

// One change's records in a channel, as pages read them: the engineers' and the service's together.
pub data History {
  marks: Map<Size, Presence> = Map(),  // What's said at each position that has a record.

  // If a record of the service's says what a lower release does, this has that one's position.
  sources: Map<Size, Size> = Map(),
}

// A release with no record of its own is like the one before it, even if that one was canceled.
pub spec fn nearest(history: History, at: Int) -> Presence {
  if at < 0 { return :absent }
  history.marks.get(at) else nearest(history, at - 1)
}

pub spec fn is_present(history: History, at: Int) -> Bool { nearest(history, at) == :landed }

proof fn unmarked_releases_inherit(history: History, from: Int, to: Int) {
  require -1 <= from <= to
  require every marked, _ in history.marks { marked <= from or marked > to }
  claim nearest(history, to) == nearest(history, from)

  if from < to { unmarked_releases_inherit(history, from, to - 1) }
}

pub fn History.presence(self, at: Size) -> Presence {
  claim result == nearest(self, at)

  var latest = -1
  for marked, _ in @marks {
    if latest < marked <= at { latest = marked }
  }

  proof unmarked_releases_inherit(self, latest, at)
  if latest >= 0 { @marks[latest] } else { :absent }
}

pub fn History.is_in(self, at: Size) -> Bool {
  claim result == is_present(self, at)

  @presence(at) == :landed
}

// Each record that has a source is in a published release, and agrees with that lower one.
pub spec fn is_in_step(history: History, states: [State]) -> Bool {
  every follower, source in history.sources {
    source < follower < states.size
      and states[follower] == :published
      and history.marks.get(follower) is some(said)
      and (said == :landed) == is_present(history, source)
  }
}

// A bug with no changes hasn't been fixed anywhere.
pub spec fn is_complete(fix: [History], at: Int) -> Bool {
  fix.size > 0 and every change in fix { is_present(change, at) }
}

pub fn has_fix(fix: [History], at: Size) -> Bool {
  claim result == is_complete(fix, at)

  not fix.is_empty() and fix.all(change => change.is_in(at))
}

// The releases that readers are told about: those that have shipped, or all that are going to.
pub type Scope = shipped | upcoming

pub table is_in_scope(scope: Scope, state: State) -> Bool {
  _         | :published => true
  :upcoming | :planned   => true
  _         | _          => false
}

pub spec fn is_within(scope: Scope, state: State) -> Bool {
  if scope == :shipped { state == :published } else { state != :canceled }
}

// A fix can only arrive at a release if one of its changes landed there, or in the releases just
// before it that are out of scope. This is where those begin, so a view needn't read any earlier
// landing.
pub fn arrivals_start(states: [State], at: Size, scope: Scope) -> Size {
  require at < states.size
  claim result <= at and (result == 0 or is_within(scope, states[result - 1]))
  claim every skipped in result..at { not is_within(scope, states[skipped]) }

  var start = at
  while start > 0 and not is_in_scope(scope, states[start - 1]) { start -= 1 }
  start
}

// A change can only go missing by a record that says so. So a view only looks for lost changes, and
// for notes that a later release has to correct, among the changes that have such a record.
pub proof fn no_loss_is_missed(change: History, from: Size, to: Size) {
  require from <= to, is_present(change, from), not is_present(change, to)
  claim any removed in from + 1..=to { change.marks.get(removed) is some(:backed_out | :absent) }

  if change.marks.get(to) is none { no_loss_is_missed(change, from, to - 1) }
}
