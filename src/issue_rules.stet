// The rules for where a bug is a known issue, and which version fixes it. known_issues.stet gathers
// the evidence that they weigh.
part issue_proofs

import ./timeline { History, State, has_fix, is_complete, is_present }

// A published note, with those of one bug's changes that it was published with. A note that was
// published later has a higher serial.
pub data NoteOnBug { at: Size, serial: Int, changes: List<History> }

// Says that a bug was seen in a release. It was last recorded after the notes up to that serial.
pub data Report { at: Size, after_serial: Int }

// What a channel knows of one bug and its duplicates.
pub data Evidence {
  fix: List<History> = [],
  obsolete: List<History> = [],  // The changes that the fix no longer needs.
  notes: List<NoteOnBug> = [],
  reports: List<Report> = [],
}

spec fn stands(note: NoteOnBug, at: Int) -> Bool { note.at <= at and is_complete(note.changes, at) }

spec fn no_note_stands(bug: Evidence, at: Int) -> Bool {
  every note in bug.notes { not stands(note, at) }
}

spec fn is_reported(bug: Evidence, at: Int) -> Bool {
  any report in bug.reports {
    report.at <= at and every note in bug.notes {
      if stands(note, at) { report.at >= note.at and report.after_serial >= note.serial }
    }
  }
}

spec fn has_lost(states: [State], changes: [History], at: Int) -> Bool {
  any change in changes {
    not is_present(change, at) and any shipped in 0..at {
      states.get(shipped) is some(:published) and is_present(change, shipped)
    }
  }
}

spec fn is_listed(states: [State], bug: Evidence, at: Int) -> Bool {
  states.get(at) is some(:planned | :published)
    and not is_complete(bug.fix, at)
    and (is_reported(bug, at)
      or has_lost(states, bug.fix, at)
      or (has_lost(states, bug.obsolete, at) and bug.fix.size > 0 and no_note_stands(bug, at)))
}

// Until its fix is complete, a bug is a known issue where a change that had shipped is missing, and
// from where it was seen, unless a note that stands answers that report. An obsolete change is only
// missed where no note stands, and while the bug has another change, so it hasn't been given up.
pub fn is_known_issue(states: [State], bug: Evidence, at: Size) -> Bool {
  require at < states.size

  claim result == is_listed(states, bug, at)

  // Readers who were rightly told that it's fixed aren't told otherwise because more work is
  // planned. That takes a newer report, or the loss of something that they had.
  claim every note in bug.notes {
    if result and stands(note, at) {
      (any report in bug.reports { report.after_serial >= note.serial })
        or has_lost(states, bug.fix, at)
    }
  }

  // Users who lost a change, and don't have its replacement, are told so unless a note stands.
  claim every replacement in bug.fix {
    if has_lost(states, bug.obsolete, at) and not is_present(replacement, at) {
      result or states[at] == :canceled or not no_note_stands(bug, at)
    }
  }

  if states[at] == :canceled or has_fix(bug.fix, at) { return false }
  if bug.fix.any(change => was_pulled(change, states, at)) { return true }

  misses_obsolete = not bug.fix.is_empty() and not bug.notes.any(note => note.stands_in(at))
  if misses_obsolete and bug.obsolete.any(change => was_pulled(change, states, at)) { return true }

  bug.reports.any(report => {
    report.at <= at and not bug.notes.any(note => note.stands_in(at) and note.answers(report))
  })
}

spec fn is_clear(states: [State], bug: Evidence, at: Int) -> Bool {
  is_complete(bug.fix, at) or (not no_note_stands(bug, at) and not is_listed(states, bug, at))
}

spec fn is_fixed_from(states: [State], bug: Evidence, from: Int) -> Bool {
  states.get(from) is some(:published) and every later in from..states.size {
    if states.get(later) is some(:published) { is_clear(states, bug, later) }
  }
}

// The lowest published release above this one that's clear of the bug, as all the higher ones are.
pub fn fixed_in(states: [State], bug: Evidence, at: Size) -> Size? {
  claim if result is some(fixed) { fixed > at and is_fixed_from(states, bug, fixed) }
  claim every lower in at + 1..(result else states.size) { not is_fixed_from(states, bug, lower) }

  // Nobody is sent to a version that they can't get, or told of the bug again once they've
  // upgraded.
  claim if result is some(fixed) {
    states.get(fixed) is some(:published) and every later in fixed..states.size {
      if states[later] == :published { not is_known_issue(states, bug, later) }
    }
  }

  var lowest: Size? = none
  for later in reverse at + 1..states.size {
    if states[later] != :published { continue }
    if not bug.is_clear_in(states, later) { break }
    lowest = later
  }

  lowest
}

fn Evidence.is_clear_in(self, states: [State], at: Size) -> Bool {
  has_fix(@fix, at)
    or (@notes.any(note => note.stands_in(at)) and not is_known_issue(states, self, at))
}

fn NoteOnBug.stands_in(self, at: Size) -> Bool { @at <= at and has_fix(@changes, at) }

fn NoteOnBug.answers(self, report: Report) -> Bool {
  report.at < @at or report.after_serial < @serial
}

fn was_pulled(change: History, states: [State], at: Size) -> Bool {
  if change.is_in(at) { return false }

  // fixed_in asks this of every release, so don't search below one that the change never reached.
  if not change.marks.any((marked, said) => marked < at and said == :landed) { return false }
  for shipped in 0..at {
    if states[shipped] == :published and change.is_in(shipped) { return true }
  }

  false
}
