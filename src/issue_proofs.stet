// Rules 7 and 8 in NOTES.md, which compare a bug before some work with the same bug after it.
// Nothing calls these. Their `require` lines say what that work does to the bug's Evidence.
part of issue_rules

// A change that's just been recorded has landed nowhere.
pub proof fn new_change_lists_nothing(
  states: List<State>,
  before: Evidence,
  after: Evidence,
  change: History,
  at: Size,
) {
  require at < states.size, change.marks.is_empty()
  require identical(after.fix, before.fix + [change])
  require identical(after, Evidence { ..before, fix: after.fix })

  claim if not no_note_stands(before, at) and not is_reported(before, at) {
    is_known_issue(states, after, at) == is_known_issue(states, before, at)
  }

  // Nor does it hide an issue.
  claim if is_known_issue(states, before, at) { is_known_issue(states, after, at) }
}

// A note that was published for both bugs needs the changes of both once they're merged, so it
// stops standing if the release lacks any of the duplicate's.
spec fn notes_still_stand(before: Evidence, after: Evidence, at: Int) -> Bool {
  every note in before.notes {
    if stands(note, at) {
      any same in after.notes {
        same.at == note.at and same.serial == note.serial and stands(same, at)
      }
    }
  }
}

// If a merge lists a bug where its notes stand, that takes a report which they don't answer, or a
// change of the duplicate's that users have lost.
pub proof fn merged_change_lists_nothing(
  states: List<State>,
  before: Evidence,
  duplicate: Evidence,
  after: Evidence,
  at: Size,
) {
  require at < states.size
  require identical(after.fix, before.fix + duplicate.fix)
  require identical(after.reports, before.reports + duplicate.reports)
  require not no_note_stands(before, at), notes_still_stand(before, after, at)

  claim if is_known_issue(states, after, at) and not is_known_issue(states, before, at) {
    is_reported(before, at)
      or is_reported(Evidence { ..before, reports: duplicate.reports }, at)
      or has_lost(states, duplicate.fix, at)
  }
}

// One of the bug's changes is made obsolete, and its replacement lands only in higher versions.
pub proof fn higher_replacement_keeps_the_listing(
  states: List<State>,
  before: Evidence,
  after: Evidence,
  replaced: Size,
  replacement: History,
  at: Size,
) {
  require at < states.size, replaced < before.fix.size
  require every landed, _ in replacement.marks { landed > at }
  require identical(after.fix, before.fix[..replaced] + before.fix[replaced + 1..] + [replacement])
  require identical(after.obsolete, before.obsolete + [before.fix[replaced]])
  require identical(after.notes, before.notes), identical(after.reports, before.reports)

  claim if is_known_issue(states, before, at) and no_note_stands(before, at) {
    is_known_issue(states, after, at)
  }
}
