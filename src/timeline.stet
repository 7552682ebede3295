// The rules for what each version of one channel contains, and where a note belongs.
//
// A release is known here by its position in the channel, from the lowest version up. So the
// channel is a list of its releases' states, and a fix is a list with a History for each change.
//
// A change's records have two forms, and records.stet reads and writes both:
// - Pages read a History. A release is like the nearest record at or below it.
// - A write works on a Lineage (lineage.stet). That has the engineers' records alone, and a Basis
//   for each published release which has to be kept from later work in an unpublished one below it.
//
// Lineage.settle turns the second into the first. Where a release would otherwise inherit something
// that its basis doesn't give it, that adds a record of the service's own. Those are saved beside
// the engineers', so a page never reads a basis.
part issue_proofs, lineage, lineage_proofs

import json { Json }
import sql { Row }

pub type State = planned | published | canceled
pub State is Json
pub State is Row

// `absent` says that the release never had the change.
pub type Presence = landed | backed_out | absent
pub Presence is Json
pub Presence is Row

// One change's records in a channel, as pages read them: the engineers' and the service's together.
pub data History {
  marks: Map<Size, Presence> = Map(),  // What's said at each position that has a record.

  // If a record of the service's says what a lower release does, this has that one's position.
  sources: Map<Size, Size> = Map(),
}

// A release with no record of its own is like the one before it, even if that one was canceled.
spec fn nearest(history: History, at: Int) -> Presence {
  if at < 0 { return :absent }
  history.marks.get(at) else nearest(history, at - 1)
}

spec fn is_present(history: History, at: Int) -> Bool { nearest(history, at) == :landed }

proof fn unmarked_releases_inherit(history: History, from: Int, to: Int) {
  require -1 <= from <= to
  require every marked, _ in history.marks { marked <= from or marked > to }
  claim nearest(history, to) == nearest(history, from)

  if from < to { unmarked_releases_inherit(history, from, to - 1) }
}

pub fn History.presence(self, at: Size) -> Presence {
  claim result == nearest(self, at)

  var latest = -1
  for marked, _ in @marks {
    if latest < marked <= at { latest = marked }
  }

  proof unmarked_releases_inherit(self, latest, at)
  if latest >= 0 { @marks[latest] } else { :absent }
}

pub fn History.is_in(self, at: Size) -> Bool {
  claim result == is_present(self, at)

  @presence(at) == :landed
}

spec fn is_in_step(history: History, states: [State]) -> Bool {
  every follower, source in history.sources {
    source < follower < states.size
      and states[follower] == :published
      and history.marks.get(follower) is some(said)
      and (said == :landed) == is_present(history, source)
  }
}

// The nearest record, where one that follows a lower release stands for that release's own nearest.
spec fn origin(history: History, at: Int) -> Presence {
  decreases max(at + 1, 0)

  if at < 0 { return :absent }
  if history.sources.get(at) is some(source) and source < at { return origin(history, source) }
  history.marks.get(at) else origin(history, at - 1)
}

// The history as a correction reads it, with backouts showing through the service's own records.
pub fn History.traced(self, states: [State]) -> History {
  claim if is_in_step(self, states) {
    every at in 0..states.size { nearest(result, at) == origin(self, at) }
  }

  // So it can change a correction's kind, but not whether there is one.
  claim if is_in_step(self, states) {
    every at in 0..states.size { is_present(result, at) == is_present(self, at) }
  }

  // It makes up no backout, and takes none from a higher version.
  claim if is_in_step(self, states) {
    every at in 0..states.size {
      if nearest(result, at) == :backed_out {
        any lower in 0..=at { @marks.get(lower) is some(:backed_out) }
      }
    }
  }

  var history = History { marks: @marks }
  for follower in 0..states.size {
    invariant every later in follower..states.size { history.marks.get(later) == @marks.get(later) }

    invariant if is_in_step(self, states) {
      every done in 0..follower { nearest(history, done) == origin(self, done) }
    }

    source = @sources.get(follower) else continue
    spec before = history
    history.marks[follower] = history.presence(source)
    prove every done in 0..follower { nearest(history, done) == nearest(before, done) }
  }

  history
}

// A bug with no changes hasn't been fixed anywhere.
spec fn is_complete(fix: [History], at: Int) -> Bool {
  fix.size > 0 and every change in fix { is_present(change, at) }
}

pub fn has_fix(fix: [History], at: Size) -> Bool {
  claim result == is_complete(fix, at)

  not fix.is_empty() and fix.all(change => change.is_in(at))
}

// The releases that readers are told about: those that have shipped, or all that are going to.
pub type Scope = shipped | upcoming

table covers(scope: Scope, state: State) -> Bool {
  _         | :published => true
  :upcoming | :planned   => true
  _         | _          => false
}

spec fn is_within(scope: Scope, state: State) -> Bool {
  if scope == :shipped { state == :published } else { state != :canceled }
}

spec fn delivers(states: [State], fix: [History], at: Int, scope: Scope) -> Bool {
  0 <= at < states.size and is_within(scope, states[at]) and is_complete(fix, at)
}

spec fn is_first(states: [State], fix: [History], at: Int, scope: Scope) -> Bool {
  delivers(states, fix, at, scope)
    and every earlier in 0..at { not delivers(states, fix, earlier, scope) }
}

// The first release in the scope that has all of the fix.
pub fn first_with(states: [State], fix: [History], scope: Scope) -> Size? {
  claim if result is some(at) { is_first(states, fix, at, scope) }
  claim if result is none {
    every at in 0..states.size { not delivers(states, fix, at, scope) }
  }

  // Nobody is told of a fix in a version that will never ship, or that lacks any part of it.
  claim if result is some(at) {
    states.get(at) is some(:planned | :published) and every change in fix { is_present(change, at) }
  }

  for at, state in states {
    if covers(scope, state) and has_fix(fix, at) { return at }
  }

  none
}

// A fix can only arrive at a release if one of its changes landed there, or in the releases just
// before it that are out of scope. This is where those begin, so a view needn't read any earlier
// landing.
pub fn arrivals_start(states: [State], at: Size, scope: Scope) -> Size {
  require at < states.size
  claim result <= at and (result == 0 or is_within(scope, states[result - 1]))
  claim every skipped in result..at { not is_within(scope, states[skipped]) }

  var start = at
  while start > 0 and not covers(scope, states[start - 1]) { start -= 1 }
  start
}

pub proof fn no_arrival_is_missed(states: List<State>, fix: [History], at: Size, scope: Scope) {
  require is_first(states, fix, at, scope)
  claim any change in fix {
    any landed in arrivals_start(states, at, scope)..=at {
      change.marks.get(landed) is some(:landed)
    }
  }

  before = arrivals_start(states, at, scope) - 1
  prove every change in fix {
    if is_present(change, at) and not is_present(change, before) {
      any landed in before + 1..=at { change.marks.get(landed) is some(:landed) }
    }
  }
}

// A change can only go missing by a record that says so. So a view only looks for lost changes, and
// for notes that a later release has to correct, among the changes that have such a record.
pub proof fn no_loss_is_missed(change: History, from: Size, to: Size) {
  require from <= to, is_present(change, from), not is_present(change, to)
  claim any removed in from + 1..=to { change.marks.get(removed) is some(:backed_out | :absent) }

  if change.marks.get(to) is none { no_loss_is_missed(change, from, to - 1) }
}

// The one release of the channel that shows a note.
pub fn place_note(states: [State], fix: [History], published_at: Size?) -> Size? {
  claim if published_at is not none { result == published_at }
  claim if published_at is none {
    every at: Size { (result == some(at)) == is_first(states, fix, at, :upcoming) }
  }

  published_at else first_with(states, fix, :upcoming)
}

// A published release answers for each fix that it's the first to ship, even if a planned one below
// has it too.
pub fn scope_of(state: State) -> Scope {
  if state == :published { :shipped } else { :upcoming }
}

pub type Gap = without_text | unannounced

// Which list a release puts a fix in, if its readers haven't been told of all the fix's changes.
// `has_text` says that notes cover them all even so, in other releases or in none yet.
pub fn gap_in(states: [State], fix: [History], has_text: Bool, at: Size) -> Gap? {
  require at < states.size

  claim (result == some(:without_text)) == (is_first(states, fix, at, :upcoming) and not has_text)
  claim (result is not none)
    == (is_first(states, fix, at, :upcoming) or is_first(states, fix, at, :shipped))

  // So a view that looks for arrivals in the release's own scope misses none of them.
  claim if result is not none { is_first(states, fix, at, scope_of(states[at])) }

  if first_with(states, fix, scope_of(states[at])) != at { return none }
  if not has_text and first_with(states, fix, :upcoming) == at {
    :without_text
  } else {
    :unannounced
  }
}

// A fix that's missing was backed out if any of its changes was.
fn presence_of(fix: [History], at: Size) -> Presence {
  if has_fix(fix, at) { return :landed }
  if fix.any(change => change.presence(at) == :backed_out) { :backed_out } else { :absent }
}

// Here self is what readers have been told of a note's fix, by the note and its corrections. This
// brings that into line with the facts, and returns the releases that took a new correction.
pub fn History.correct(
  edit self,
  states: [State],
  fix: [History],
  published_at: Size,
  scope: Scope,
) -> List<Size> {
  // No reader is left believing something false, from the note's release onward.
  claim every at in published_at..states.size {
    if states[at] == :published or (states[at] == :planned and scope == :upcoming) {
      is_present(self, at) == is_complete(fix, at)
    }
  }

  // There's no false alarm, and no correction for a release outside the scope.
  claim every at in result {
    published_at <= at < states.size
      and (states[at] == :published or (states[at] == :planned and scope == :upcoming))
      and @marks.get(at) is some(said)
      and (said == :landed) == is_complete(fix, at)
  }

  // It tells of a backout just where that's the nearest record of one of the changes.
  claim every at in result {
    (@marks.get(at) is some(:backed_out))
      == any change in fix { nearest(change, at) == :backed_out }
  }

  claim every at: Size {
    if not result.has(at) { @marks.get(at) == (old @marks).get(at) }
  }

  // What's already right isn't corrected again.
  claim if result.first() is some(at) { is_present(old self, at) != is_complete(fix, at) }

  // Nor is a correction repeated in later releases. Each one tells its readers something new.
  claim every at in result {
    (((old @marks).get(at) else nearest(self, at - 1)) == :landed) != is_complete(fix, at)
  }

  var corrected = List<Size>()
  for at in published_at..states.size {
    invariant if corrected.first() is some(first) {
      is_present(old self, first) != is_complete(fix, first)
    } else {
      identical(self, old self)
    }

    invariant every done in corrected {
      0 <= done < at
        and (((old @marks).get(done) else nearest(self, done - 1)) == :landed)
          != is_complete(fix, done)
    }

    invariant every later in at..states.size { @marks.get(later) == (old @marks).get(later) }

    if covers(scope, states[at]) and @is_in(at) != has_fix(fix, at) {
      spec before = self
      @marks[at] = presence_of(fix, at)
      corrected.push(at)

      // A correction leaves the earlier releases as they were, so one pass is enough.
      prove every done in 0..at { nearest(self, done) == nearest(before, done) }
    }
  }

  corrected
}

// A published note, with those of one bug's changes that it was published with. A note that was
// published later has a higher serial.
pub data Announcement { at: Size, serial: Int, changes: List<History> }

// Says that a bug was seen in a release. It was last recorded after the notes up to that serial.
pub data Report { at: Size, after_serial: Int }

// What a channel knows of one bug and its duplicates.
pub data Evidence {
  fix: List<History> = [],
  obsolete: List<History> = [],  // The changes that the fix no longer needs.
  notes: List<Announcement> = [],
  reports: List<Report> = [],
}

spec fn stands(note: Announcement, at: Int) -> Bool {
  note.at <= at and is_complete(note.changes, at)
}

spec fn no_note_stands(bug: Evidence, at: Int) -> Bool {
  every note in bug.notes { not stands(note, at) }
}

spec fn is_reported(bug: Evidence, at: Int) -> Bool {
  any report in bug.reports {
    report.at <= at and every note in bug.notes {
      if stands(note, at) { report.at >= note.at and report.after_serial >= note.serial }
    }
  }
}

spec fn has_lost(states: [State], changes: [History], at: Int) -> Bool {
  any change in changes {
    not is_present(change, at) and any shipped in 0..at {
      states.get(shipped) is some(:published) and is_present(change, shipped)
    }
  }
}

spec fn is_listed(states: [State], bug: Evidence, at: Int) -> Bool {
  states.get(at) is some(:planned | :published)
    and not is_complete(bug.fix, at)
    and (is_reported(bug, at)
      or has_lost(states, bug.fix, at)
      or (has_lost(states, bug.obsolete, at) and bug.fix.size > 0 and no_note_stands(bug, at)))
}

// Until its fix is complete, a bug is a known issue where a change that had shipped is missing, and
// from where it was seen, unless a note that stands answers that report. An obsolete change is only
// missed where no note stands, and while the bug has another change, so it hasn't been given up.
pub fn is_known_issue(states: [State], bug: Evidence, at: Size) -> Bool {
  require at < states.size

  claim result == is_listed(states, bug, at)

  // Readers who were rightly told that it's fixed aren't told otherwise because more work is
  // planned. That takes a newer report, or the loss of something that they had.
  claim every note in bug.notes {
    if result and stands(note, at) {
      (any report in bug.reports { report.after_serial >= note.serial })
        or has_lost(states, bug.fix, at)
    }
  }

  // Users who lost a change, and don't have its replacement, are told so unless a note stands.
  claim every replacement in bug.fix {
    if has_lost(states, bug.obsolete, at) and not is_present(replacement, at) {
      result or states[at] == :canceled or not no_note_stands(bug, at)
    }
  }

  if states[at] == :canceled or has_fix(bug.fix, at) { return false }
  if bug.fix.any(change => change.was_pulled(states, at)) { return true }

  misses_obsolete = not bug.fix.is_empty() and not bug.notes.any(note => note.stands_in(at))
  if misses_obsolete and bug.obsolete.any(change => change.was_pulled(states, at)) { return true }

  bug.reports.any(report => {
    report.at <= at and not bug.notes.any(note => note.stands_in(at) and note.answers(report))
  })
}

spec fn is_clear(states: [State], bug: Evidence, at: Int) -> Bool {
  is_complete(bug.fix, at) or (not no_note_stands(bug, at) and not is_listed(states, bug, at))
}

spec fn is_fixed_from(states: [State], bug: Evidence, from: Int) -> Bool {
  states.get(from) is some(:published) and every later in from..states.size {
    if states.get(later) is some(:published) { is_clear(states, bug, later) }
  }
}

// The lowest published release above this one that's clear of the bug, as all the higher ones are.
pub fn fixed_in(states: [State], bug: Evidence, at: Size) -> Size? {
  claim if result is some(fixed) { fixed > at and is_fixed_from(states, bug, fixed) }
  claim every lower in at + 1..(result else states.size) { not is_fixed_from(states, bug, lower) }

  // Nobody is sent to a version that they can't get, or told of the bug again once they've
  // upgraded.
  claim if result is some(fixed) {
    states.get(fixed) is some(:published) and every later in fixed..states.size {
      if states[later] == :published { not is_known_issue(states, bug, later) }
    }
  }

  var lowest: Size? = none
  for later in reverse at + 1..states.size {
    if states[later] != :published { continue }
    if not bug.is_clear_in(states, later) { break }
    lowest = later
  }

  lowest
}

fn Evidence.is_clear_in(self, states: [State], at: Size) -> Bool {
  has_fix(@fix, at)
    or (@notes.any(note => note.stands_in(at)) and not is_known_issue(states, self, at))
}

fn Announcement.stands_in(self, at: Size) -> Bool { @at <= at and has_fix(@changes, at) }

fn Announcement.answers(self, report: Report) -> Bool {
  report.at < @at or report.after_serial < @serial
}

fn History.was_pulled(self, states: [State], at: Size) -> Bool {
  if @is_in(at) { return false }

  // fixed_in asks this of every release, so don't search below one that the change never reached.
  if not @marks.any((marked, said) => marked < at and said == :landed) { return false }
  for shipped in 0..at {
    if states[shipped] == :published and @is_in(shipped) { return true }
  }

  false
}
