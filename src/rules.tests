// The rules in NOTES.md that compare the pages before a request with those after it. They don't
// call the model's rule for a known issue, so they still object if it and the service change
// together.
import ./model { AdviceEntry, Correction, Model, Page, Release, Report, Request }

pub data Snapshot { model: Model, team: Map<Release, Page>, public: Map<Release, Page> }

pub fn Snapshot.new(model: Model) -> Snapshot {
  var snapshot = Snapshot { model, team: Map(), public: Map() }
  for release in model.releases.keys() {
    if model.team_page(release, "de") is some(page) { snapshot.team[release] = page }
    if model.public_page(release, "de") is some(page) { snapshot.public[release] = page }
  }

  snapshot
}

pub fn check_rules(before: Snapshot, request: Request, after: Snapshot) {
  if is_draft_work(before.model, request) { expect after.public == before.public }
  if is_restricted_work(before.model, request) { expect after.public == before.public }
  for release, page in after.team {
    check_notes_keep_their_bugs(after.model, release, page)
    check_corrections_quote_their_notes(after, release, page)
    check_upgrading_helps(after, release, page)
    check_text_is_really_missing(after.model, release, page)
    for bug in after.model.all_bugs() {
      check_no_fix_ships_silently(after.model, release, page, bug)
    }
  }

  if request is :edit_note(id, _, _, _) { check_edit_can_be_undone(before, after, id) }
  if request is :translate(id, _, _, original) {
    check_other_words_are_left_alone(before, after, id, original else before.model.notes[id].text)
  }

  if request is :publish(release) and after.public.has(release) {
    check_corrections_were_foreseen(before.team[release], after.team[release])
  }

  if request is :merge(_, _) { check_merge_loses_no_text(before, after) }
  if request is :renumber(release, _) and before.team.has(release) {
    check_renumbering_loses_nothing(before, after, release.channel)
    check_what_shipped_is_kept(before, after, release)
    check_renumbering_can_be_undone(before, after, release)
  }

  for release, page in before.team {
    now = after.number_of(before, release)

    // Rule 13.
    expect now == release
      or (page.release.state == "planned" and request == :renumber(release, now.version))
    check_nothing_published_is_lost(page, after.team[now])
    check_backouts_happened(page, after, now)
    for bug in before.model.all_bugs() {
      if request is :add_change(_) | :merge(_, _) {
        check_fixed_bug_stays_fixed(before, request, after, release, bug)
      }

      if is_replacement_work(request, release) {
        check_lost_fix_stays_listed(before, after, release, bug)
      }
    }
  }
}

fn Snapshot.lists(self, release: Release, bug: Int) -> Bool {
  @team[release].known_issues.any(issue => issue.id == @model.main_bug(bug))
}

// What a release from an earlier snapshot is called now.
fn Snapshot.number_of(self, earlier: Snapshot, release: Release) -> Release {
  copy @team.keys()
      .first_where(other => @team[other].release.id == earlier.team[release].release.id)
    else panic("no release is ever deleted")
}

// Rule 14.
fn check_renumbering_loses_nothing(before: Snapshot, after: Snapshot, channel: Str) {
  for id, change in before.model.changes {
    for release, presence in change.records {
      expect after.model.changes[id].records.get(after.number_of(before, release)) == presence
    }
  }

  expect after.model.reports == before.model.reports.map(seen => Report {
    ..seen,
    release: after.number_of(before, seen.release),
  })

  for release, page in before.team {
    if release.channel != channel { expect after.team.get(release) == page }
  }
}

// Rule 15, for a renumbering. So the public can only tell of one by the reports that move.
fn check_what_shipped_is_kept(before: Snapshot, after: Snapshot, moved: Release) {
  for release, page in before.public {
    expect after.public[release].notes == page.notes
    expect after.public[release].corrections == page.corrections
    for change in before.model.changes.keys() {
      expect after.model.contains(release, change) == before.model.contains(release, change)
    }
  }

  expect after.public == before.public or before.model.reports.any(seen => seen.release == moved)
}

// Rule 18. Rule 14's check has the reports move with their release.
fn check_renumbering_can_be_undone(before: Snapshot, after: Snapshot, moved: Release) {
  var mended = copy after.model
  mended.apply(:renumber(after.number_of(before, moved), moved.version), new_id: 0)
  expect Snapshot(mended).public == before.public
}

// Rule 3. A note's words only differ once it's read in a language that it didn't have.
fn check_nothing_published_is_lost(before: Page, after: Page) {
  for note in before.notes.filter(note => note.is_published) {
    expect after.notes.first_where(other => other.id == note.id) is some(now)
      and now.is_published
      and (now.text == note.text or note.locale is none and now.locale is not none)
  }

  expect before.published_corrections().all(entry => after.published_corrections().has(entry))
}

fn Page.published_corrections(self) -> List<Text> {
  @corrections.filter(entry => entry.is_published).map(entry => entry.summary())
}

fn Correction.summary(self) -> Text { "{@note_id} {@kind} in {@version}" }

// Rule 17. Nor was the team warned of any that doesn't come.
fn check_corrections_were_foreseen(before: Page, after: Page) {
  for draft in before.notes.filter(note => not note.is_published) {
    added = after.corrections.filter(entry => entry.note_id == draft.id and entry.is_published)
    expect before.corrections.filter(entry => entry.note_id == draft.id)
      == added.map(entry => Correction { ..entry, is_published: false })
  }
}

// A correction has the words that the same reader finds on its note's own page. One for a draft is
// only on that page, and is a draft too.
fn check_corrections_quote_their_notes(now: Snapshot, release: Release, page: Page) {
  for entry in page.corrections {
    published = now.model.notes[entry.note_id].publications.get(release.channel)
    home = copy published?.home else release
    expect now.team[home].notes.first_where(note => note.id == entry.note_id) is some(quoted)
      and quoted.is_published == (published is not none)
      and (quoted.is_published or not entry.is_published)
      and quoted.text == entry.note_text
      and quoted.locale == entry.note_locale
  }
}

// Rule 9.
fn check_notes_keep_their_bugs(model: Model, release: Release, page: Page) {
  for note in page.notes.filter(note => note.is_published) {
    expect model.notes[note.id].publications[release.channel].bugs.all(bug => note.bugs.has(bug))
  }
}

// No slip in a note is for good. A manager who sends it as it was gets every page back.
fn check_edit_can_be_undone(before: Snapshot, after: Snapshot, id: Int) {
  note = before.model.notes[id]
  var mended = copy after.model
  mended.apply(:edit_note(id, note.text, note.bugs, :manager), new_id: 0)
  expect Snapshot(mended).team == before.team
}

// A translation makes no difference to any words but its own, even once the note has them again.
fn check_other_words_are_left_alone(before: Snapshot, after: Snapshot, id: Int, original: Str) {
  note = before.model.notes[id]
  wordings = note.publications.values().map(publication => copy publication.text) + [copy note.text]
  for words in wordings.filter(words => words != original) {
    var without = copy before.model, with_it = copy after.model
    without.apply(:edit_note(id, words, note.bugs, :writer), new_id: 0)
    with_it.apply(:edit_note(id, words, note.bugs, :writer), new_id: 0)
    expect Snapshot(with_it).team == Snapshot(without).team
  }
}

// Rule 4, for its backouts. Only an engineer's request puts `backed_out` in the model's records.
fn check_backouts_happened(before: Page, after: Snapshot, release: Release) {
  for entry in after.team[release].corrections.filter(entry => entry.kind == "backed_out") {
    is_old = entry.is_published and before.published_corrections().has(entry.summary())
    version = entry.version.to_int() else panic("the model's versions are whole numbers")
    note = after.model.notes[entry.note_id]
    changes = copy note.publications.get(release.channel)?.changes else after.model.needs(note.bugs)
    expect is_old or changes.any(id => {
      after.model.changes[id].records.any((other, presence) => {
        other.channel == release.channel and other.version <= version and presence == :backed_out
      })
    })
  }
}

// By channel and bug, the draft that the team's view had when a manager last published it.
pub data Approvals { entries: Map<(Text, Int), AdviceEntry> = Map() }

// Rule 10. This doesn't look at the model's own copies.
pub fn Approvals.check_advice(edit self, request: Request, after: Snapshot) {
  if request is :publish(release) and after.public.has(release) {
    for issue in after.team[release].known_issues.filter(issue => not issue.is_private) {
      for entry in (issue.draft_advice else []) { @entries[(release.channel, entry.bug)] = entry }
    }
  }

  if request is :delete_advice(bug, :manager) { @entries.retain((_, entry) => entry.bug != bug) }

  // However a bug comes to be private, what was approved until then no longer is.
  @entries.retain((_, entry) => not after.model.is_private([entry.bug]))
  for release, page in after.public {
    for entry in page.known_issues.flat_map(issue => copy issue.advice) {
      expect @entries.get((release.channel, entry.bug)) == entry
      expect not after.model.is_private([entry.bug])
    }
  }
}

// Rule 11.
fn check_upgrading_helps(now: Snapshot, release: Release, page: Page) {
  for issue in page.known_issues {
    named = issue.fixed_in else continue
    version = named.to_int() else panic("the model's versions are whole numbers")
    expect version > release.version and now.public.has(Release { ..release, version })
    expect not now.public.any((other, _) => {
      other.channel == release.channel and other.version >= version and now.lists(other, issue.id)
    })
  }
}

// Rules 5 and 12: the public can't tell of any work on drafts, or anything that a writer does.
fn is_draft_work(model: Model, request: Request) -> Bool {
  match request {
    :plan(_) | :cancel(_) | :add_note(_, _) | :delete_note(_) => true
    :translate(_, _, _, _) | :delete_translation(_, _) => true
    :advise(_, _) | :translate_advice(_, _, _, _) | :untranslate_advice(_, _) => true
    :edit_note(_, _, _, :writer) | :delete_advice(_, :writer) => true
    :edit_note(id, _, bugs, :manager) =>
      model.notes[id].bugs == bugs or model.notes[id].publications.is_empty()
    :record(_, release, _) | :forget(_, release) => model.state(release) != :published
    else => false
  }
}

// Nor can it tell of any work on restricted bugs or their notes, even those that were published.
fn is_restricted_work(model: Model, request: Request) -> Bool {
  match request {
    :add_change(bug)
      | :retitle(bug, _)
      | :report(bug, _)
      | :retract(bug, _)
      | :delete_advice(bug, _) => model.is_private([bug])
    :record(change, _, _) | :forget(change, _) | :set_obsolete(change, _) =>
      model.is_private([model.changes[change].bug])
    :merge(bug, into) => model.is_private([bug]) and model.is_private([into])
    :edit_note(id, _, bugs, _) => model.is_private(model.notes[id].bugs) and model.is_private(bugs)
    else => false
  }
}

// Rule 6, for the release in which users first get a fix.
fn check_no_fix_ships_silently(model: Model, release: Release, page: Page, bug: Int) {
  fix = model.needs([bug])
  shipped_with_it = model.releases.keys().filter(other => {
    other.channel == release.channel
      and model.state(other) == :published
      and fix.all(change => model.contains(other, change))
  })

  if fix.is_empty() or shipped_with_it.min_by(other => other.version) != release { return }

  main = model.main_bug(bug)
  has_note = page.notes.any(note => note.bugs.any(named => model.main_bug(named) == main))
  is_in_a_list = page.lacking_text().has(main) or page.unannounced().has(main)
  told_earlier = model.notes.values()
    .filter_map(note => copy note.publications.get(release.channel))
    .filter(publication => publication.home.version < release.version)
    .flat_map(publication => copy publication.changes)

  expect has_note or is_in_a_list or fix.all(change => told_earlier.has(change))
}

// Writers are only asked for text if there's a change that no note has told readers of.
fn check_text_is_really_missing(model: Model, release: Release, page: Page) {
  told = model.notes.values()
    .flat_map(note => { copy note.publications.get(release.channel)?.changes else [] })

  for bug in page.lacking_text() { expect model.needs([bug]).any(id => not told.has(id)) }
}

// So if a fix lacks text after a merge, one of its bugs already did, somewhere in that channel.
fn check_merge_loses_no_text(before: Snapshot, after: Snapshot) {
  for release, page in after.team {
    for bug in page.lacking_text() {
      expect before.team.any((other, earlier) => {
        other.channel == release.channel
          and earlier.lacking_text().any(part => after.model.main_bug(part) == bug)
      })
    }
  }
}

fn Page.lacking_text(self) -> List<Int> { (@fixes_without_text else []).map(fix => fix.id) }

fn Page.unannounced(self) -> List<Int> { (@unannounced_fixes else []).map(fix => fix.id) }

// Rule 7. If a bug is newly listed where a note stood, something besides the change accounts for
// it.
fn check_fixed_bug_stays_fixed(
  before: Snapshot,
  request: Request,
  after: Snapshot,
  release: Release,
  bug: Int,
) {
  standing = before.model.standing(release, bug)
  if standing.is_empty() or before.lists(release, bug) { return }

  now = after.model
  has_newer_report =
    now.reports_up_to(release, bug).any(seen => standing.all(note => seen.time > note.time))
  if request is :add_change(_) {
    expect not after.lists(release, bug) or has_newer_report
    return
  }

  // A duplicate can bring a change that users lost, or that the note promised and they lack.
  brought = now.changes_of(bug).filter(id => not before.model.changes_of(bug).has(id))
  is_missed = brought.any(id => {
    is_promised = standing.any(note => note.changes.has(id))
    (is_promised and not now.contains(release, id))
      or (now.has_lost(release, id) and not now.changes[id].is_obsolete)
  })

  expect not after.lists(release, bug) or has_newer_report or is_missed
}

fn is_replacement_work(request: Request, release: Release) -> Bool {
  match request {
    :add_change(_) | :set_obsolete(_, _) => true
    :record(_, other, _) | :publish(other) => other.version > release.version
    else => false
  }
}

// Rule 8.
fn check_lost_fix_stays_listed(before: Snapshot, after: Snapshot, release: Release, bug: Int) {
  had_lost = before.model.changes_of(bug).any(id => before.model.has_lost(release, id))
  now = after.model
  lacks_replacement = now.needs([bug]).any(id => not now.contains(release, id))
  if had_lost and lacks_replacement and now.standing(release, bug).is_empty() {
    expect after.lists(release, bug) == (now.state(release) != :canceled)
  }
}
