// A slow, plain model of the service, which calls none of its code. It says how each request is
// answered, and what each page then shows.
import json { Json }

pub data Release { channel: Text, version: Int }

pub fn Release.path(self) -> Text { "{@channel}/{@version}" }

pub type State = planned | published | canceled
pub data Plan { id: Int, state: State = :planned }
pub type Presence = landed | backed_out | absent
pub type Kind = backed_out | not_included | restored
pub data Told { version: Int, kind: Kind, is_published: Bool }
pub data Report { bug: Int, release: Release, time: Int }

pub data Change {
  bug: Int,
  is_obsolete: Bool = false,
  entered: Map<Release, Presence> = Map(),  // By engineers.
  shipments: Map<Release, Shipment> = Map(),
  records: Map<Release, Presence> = Map(),  // Those that were entered, and the service's.
  copies: Map<Release, Release> = Map(),    // The records that say what another release contains.
}

// What was below a published release when it shipped, down to the published one before it.
pub data Shipment {
  below: Release?,
  records: Map<Release, Presence>,
  closed: Set<Release> = Set(),  // Those that were since published with another record.
  has_record: Bool,
}

fn is_between(below: Release?, release: Release, above: Release) -> Bool {
  release.channel == above.channel and (below?.version else -1) < release.version < above.version
}

pub data Publication {
  home: Release,
  text: Text,
  bugs: List<Int>,
  changes: List<Int>,
  time: Int,
  corrections: List<Told> = [],
  translations: Map<Text, Text> = Map(),
}

pub data Translation { locale: Text, text: Text, original: Text }

pub data Note {
  text: Text,
  bugs: List<Int>,
  translations: List<Translation> = [],  // Every one that was sent and not deleted, in order.
  publications: Map<Text, Publication> = Map(),  // By channel.
}

pub data Advice { text: Text, translations: List<Translation> = [] }

// By locale.
fn translations_of(words: Str, sent: [Translation]) -> Map<Text, Text> {
  var found = Map<Text, Text>()
  for translation in sent {
    if translation.original == words { found[translation.locale] = translation.text }
  }

  found
}

// Bugs are numbered from 1.
pub data Model {
  bug_count: Size,
  time: Int = 0,  // Counts the requests that were accepted.
  releases: Map<Release, Plan> = Map(),
  restricted: Set<Int> = Set(),
  duplicate_of: Map<Int, Int> = Map(),
  titles: Map<Int, Text> = Map(),
  reports: List<Report> = [],
  changes: Map<Int, Change> = Map(),
  notes: Map<Int, Note> = Map(),
  advice: Map<Int, Advice> = Map(),
  published_advice: Map<Text, Map<Int, Advice>> = Map(),  // By channel, and then by bug.
}

pub fn Model.all_bugs(self) -> List<Int> { List.filled_by(@bug_count, at => at + 1) }

pub fn Model.state(self, release: Release) -> State? { @releases.get(release)?.state }

// From the lowest version up.
fn Model.releases_in(self, channel: Str, states: [State]) -> List<Release> {
  @releases.keys()
    .filter(release => release.channel == channel and states.has(@releases[release].state))
    .sorted_by(release => release.version)
}

fn Model.shipped(self, channel: Str) -> List<Release> { @releases_in(channel, [:published]) }

fn Model.live(self, channel: Str) -> List<Release> { @releases_in(channel, [:planned, :published]) }

pub fn Model.main_bug(self, bug: Int) -> Int { @main_bug(@duplicate_of.get(bug) else return bug) }

fn Model.is_linked(self, bugs: [Int], other: Int) -> Bool {
  bugs.any(bug => @main_bug(bug) == @main_bug(other))
}

pub fn Model.is_private(self, bugs: [Int]) -> Bool { @restricted.any(bug => @is_linked(bugs, bug)) }

pub fn Model.changes_of(self, bug: Int) -> List<Int> {
  @changes.keys().filter(id => @is_linked([bug], @changes[id].bug))
}

pub fn Model.needs(self, bugs: [Int]) -> List<Int> {
  @changes.keys().filter(id => not @changes[id].is_obsolete and @is_linked(bugs, @changes[id].bug))
}

fn Model.nearest_record(self, release: Release, change: Int) -> Presence? {
  if release.version < 0 { return none }
  @changes[change].records.get(release)
    else @nearest_record(Release { ..release, version: release.version - 1 }, change)
}

// A copy counts as whatever the nearest record of its original says.
fn Model.was_backed_out(self, release: Release, change: Int) -> Bool {
  if release.version < 0 { return false }
  if @changes[change].copies.get(release) is some(original) {
    return @was_backed_out(original, change)
  }

  if @changes[change].records.get(release) is some(said) { return said == :backed_out }
  @was_backed_out(Release { ..release, version: release.version - 1 }, change)
}

pub fn Model.contains(self, release: Release, change: Int) -> Bool {
  @nearest_record(release, change) == :landed
}

pub fn Model.has_lost(self, release: Release, change: Int) -> Bool {
  not @contains(release, change)
    and @shipped(release.channel)
      .any(past => past.version < release.version and @contains(past, change))
}

fn Model.is_fixed(self, release: Release, bug: Int) -> Bool {
  @needs([bug]).size > 0 and @needs([bug]).all(change => @contains(release, change))
}

fn Model.first_fixed(self, channel: Str, bugs: [Int]) -> Release? {
  copy @live(channel).first_where(release => bugs.all(bug => @is_fixed(release, bug)))
}

fn Model.place(self, note: Note, channel: Str) -> Release? {
  if note.publications.get(channel) is some(publication) { return publication.home }
  @first_fixed(channel, note.bugs)
}

fn Model.notes_in(self, release: Release) -> List<Int> {
  @notes.keys().filter(id => @place(@notes[id], release.channel) == release).sorted()
}

fn Model.covers(self, note: Note, channel: Str, change: Int) -> Bool {
  if not @is_linked(note.bugs, @changes[change].bug) { return false }
  publication = note.publications.get(channel) else return true
  publication.changes.has(change)
}

fn Model.lacks_text(self, release: Release, bug: Int) -> Bool {
  @first_fixed(release.channel, [bug]) == release
    and not @needs([bug])
      .all(change => @notes.any((_, note) => @covers(note, release.channel, change)))
}

fn Model.is_unannounced(self, release: Release, bug: Int) -> Bool {
  channel = release.channel
  first_shipped = copy @shipped(channel).first_where(other => @is_fixed(other, bug))
  if @first_fixed(channel, [bug]) != release and first_shipped != release { return false }
  if @lacks_text(release, bug) { return false }

  notes = @notes.values().filter(note => {
    @place(note, channel) == release
      or note.publications.get(channel) is some(earlier) and earlier.home.version < release.version
  })

  @needs([bug]).any(change => not notes.any(note => @covers(note, channel, change)))
}

pub fn Model.standing(self, release: Release, bug: Int) -> List<Publication> {
  @notes.values().filter_map(note => {
    publication = try note.publications.get(release.channel)
    changes = publication.changes.filter(id => @is_linked([bug], @changes[id].bug))
    has_them = changes.size > 0 and changes.all(change => @contains(release, change))
    if publication.home.version <= release.version and has_them { copy publication } else { none }
  })
}

// The bug's reports in this release and those below it.
pub fn Model.reports_up_to(self, release: Release, bug: Int) -> List<Report> {
  @reports.filter(seen => {
    seen.release.channel == release.channel
      and seen.release.version <= release.version
      and @is_linked([bug], seen.bug)
  })
}

fn Model.is_known_issue(self, release: Release, bug: Int) -> Bool {
  standing = @standing(release, bug)
  was_seen = @reports_up_to(release, bug).any(seen => {
    standing.all(note => seen.release.version >= note.home.version and seen.time > note.time)
  })

  losable = if standing.is_empty() and @needs([bug]).size > 0 {
    @changes_of(bug)
  } else {
    @needs([bug])
  }

  was_pulled = losable.any(change => @has_lost(release, change))
  (was_seen or was_pulled) and @state(release) != :canceled and not @is_fixed(release, bug)
}

fn Model.is_clear(self, release: Release, bug: Int) -> Bool {
  @is_fixed(release, bug)
    or (@standing(release, bug).size > 0 and not @is_known_issue(release, bug))
}

fn Model.fixed_in(self, release: Release, bug: Int) -> Release? {
  higher = @shipped(release.channel).filter(other => other.version > release.version)
  copy higher.first_where(first => {
    higher.all(other => other.version < first.version or @is_clear(other, bug))
  })
}

fn Model.record(edit self, change: Int, release: Release, presence: Presence?) {
  if @state(release) != :published { @remember_shipment(change, release) }
  if presence is some(value) {
    @changes[change].entered[release] = value
  } else if @changes[change].entered.swap_remove(release) is none {
    _ = @changes[change].shipments.swap_remove(release)
  }

  @settle(change)
}

// Call this before work on an unpublished release.
fn Model.remember_shipment(edit self, change: Int, release: Release) {
  shipped = @shipped(release.channel)
  above = shipped.first_where(other => other.version > release.version) else return
  if @changes[change].shipments.has(above) { return }
  below = copy shipped.last_where(other => other.version < release.version)
  var records = copy @changes[change].entered
  records.retain((other, _) => is_between(below, other, above))
  has_record = below is not none and records.is_empty()
  @changes[change].shipments[above] = Shipment { below, records, has_record }
}

// The nearest late record or record that was shipped, and the release that has it now.
fn Model.inheritance(self, change: Int, release: Release) -> (Presence, Release?) {
  shipment = @changes[change].shipments[release]
  for version in reverse (shipment.below?.version else -1) + 1..release.version {
    lower = Release { ..release, version }
    current = @changes[change].entered.get(lower)
    is_open = @state(lower) == :published and not shipment.closed.has(lower)
    if is_open and current is some(late) { return (late, lower) }
    shipped = shipment.records.get(lower) else continue
    return (
      shipped,
      if current == shipped and not shipment.closed.has(lower) { lower } else { none },
    )
  }

  below = shipment.below else return (:absent, none)
  (@nearest_record(below, change) else :absent, below)
}

// Works out the service's records afresh.
fn Model.settle(edit self, change: Int) {
  @changes[change].records = @changes[change].entered
  @changes[change].copies = Map()
  for release in @changes[change].shipments.keys().sorted_by(release => release.version) {
    (said, original) = @inheritance(change, release)
    previous = Release { ..release, version: release.version - 1 }
    differs = said != (@nearest_record(previous, change) else :absent)
    edit own = @changes[change]
    if differs { own.shipments[release].has_record = true }
    if own.entered.has(release) or not own.shipments[release].has_record { continue }
    own.records[release] = if said == :landed { :landed } else { :absent }
    if original is some(lower) { own.copies[release] = lower }
  }
}

fn Model.renumber(edit self, from: Release, to: Release) {
  plan = @releases.swap_remove(from) else panic("a missing release is refused")
  @releases[to] = plan
  for edit seen in @reports {
    if seen.release == from { seen.release = to }
  }

  for change in @changes.keys() {
    presence = @changes[change].entered.get(from) else continue
    if from == to { continue }
    for release in [to, from] { @remember_shipment(change, release) }
    _ = @changes[change].entered.swap_remove(from)
    @changes[change].entered[to] = presence
    @settle(change)
  }
}

// A release's own record only counts for a higher one that shipped with just that record.
fn Change.ship(edit self, release: Release) {
  own = @entered.get(release) else return
  for above, edit shipment in @shipments {
    if not is_between(shipment.below, release, above) { continue }
    if shipment.records.get(release) == own {
      _ = shipment.records.swap_remove(release)
    } else {
      shipment.closed.add(release)
    }
  }
}

fn Model.publish(edit self, release: Release) {
  if @state(release) == :planned {
    for _, edit change in @changes { change.ship(release) }
  }

  @releases[release].state = :published
  for id in @notes_in(release) {
    note = @notes[id]
    if @is_private(note.bugs) { continue }
    var publication = copy note.publications.get(release.channel) else Publication {
      home: release,
      text: note.text,
      bugs: note.bugs,
      changes: @needs(note.bugs),
      time: @time,
    }

    for locale, text in translations_of(publication.text, note.translations) {
      if not publication.translations.has(locale) { publication.translations[locale] = text }
    }

    @notes[id].publications[release.channel] = publication
  }

  for bug, draft in @advice {
    if @is_known_issue(release, @main_bug(bug)) and not @is_private([bug]) {
      @published_advice.get_or_insert(release.channel, Map())[bug] = draft
    }
  }
}

// A note's corrections, once those are added that the readers of these releases need.
fn Model.corrected(self, note: Publication, releases: [Release], is_published: Bool) -> List<Told> {
  var told = note.corrections
  for release in releases.filter(release => release.version >= note.home.version) {
    believed =
      told.last_where(entry => entry.version <= release.version)?.kind is none | some(:restored)
    missing = note.changes.filter(change => not @contains(release, change))
    if believed != missing.is_empty() {
      kind: Kind = if missing.is_empty() {
        :restored
      } else if missing.any(change => @was_backed_out(release, change)) {
        :backed_out
      } else {
        :not_included
      }

      told.push(Told { version: release.version, kind, is_published })
    }

    told.sort_by(entry => entry.version)
  }

  told
}

// ## Requests

pub type Editor = writer | manager

pub type Request =
  | plan(release: Release)
  | record(change: Int, release: Release, presence: Presence)
  | forget(change: Int, release: Release)
  | add_change(bug: Int)
  | set_obsolete(change: Int, is_obsolete: Bool)
  | add_note(text: Text, bugs: List<Int>)
  | edit_note(note: Int, text: Text, bugs: List<Int>, by: Editor)
  | delete_note(note: Int)
  | translate(note: Int, locale: Text, text: Text, original: Text?)
  | delete_translation(note: Int, locale: Text)
  | advise(bug: Int, text: Text)
  | delete_advice(bug: Int, by: Editor)
  | translate_advice(bug: Int, locale: Text, text: Text, original: Text?)
  | untranslate_advice(bug: Int, locale: Text)
  | merge(bug: Int, into: Int)
  | restrict(bug: Int, is_restricted: Bool)
  | retitle(bug: Int, title: Text)
  | report(bug: Int, release: Release)
  | retract(bug: Int, release: Release)
  | renumber(release: Release, version: Int)
  | cancel(release: Release)
  | publish(release: Release)

pub fn Model.status(self, request: Request) -> Int {
  match request {
    :plan(release) => if @releases.has(release) { 409 } else { 201 }
    :record(_, release, _) | :report(_, release) => @refusal(release, :canceled) else 204
    :forget(change, release) => if @changes[change].records.has(release) { 204 } else { 404 }
    :retract(bug, release) => if @reports.any(seen => @is_report_of(seen, bug, release)) {
      204
    } else {
      404
    }
    :add_change(_) | :add_note(_, _) => 201
    :edit_note(id, _, bugs, by) => @edit_refusal(id, bugs, by) else 200
    :delete_note(id) => if @notes.get(id) is some(note) {
      if note.publications.is_empty() { 204 } else { 409 }
    } else {
      404
    }
    :translate(id, _, _, _) => if @notes.has(id) { 204 } else { 404 }
    :delete_translation(id, locale) => if @notes.get(id) is some(note)
        and note.translations.any(stored => stored.locale == locale) {
      204
    } else {
      404
    }
    :advise(_, _) => 204
    :delete_advice(bug, :writer) if @published_advice.any((_, copies) => copies.has(bug)) => 403
    :delete_advice(bug, _) | :translate_advice(bug, _, _, _) => if @advice.has(bug) {
      204
    } else {
      404
    }
    :untranslate_advice(bug, locale) => if @advice.get(bug) is some(draft)
        and draft.translations.any(stored => stored.locale == locale) {
      204
    } else {
      404
    }
    :set_obsolete(_, _) | :restrict(_, _) | :retitle(_, _) => 200
    :merge(bug, into) => if @may_merge(bug, into) { 200 } else { 409 }
    :renumber(release, version) => {
      is_taken = version != release.version and @releases.has(Release { ..release, version })
      match @state(release) {
        none => 404
        some(:planned) if not is_taken => 200
        else => 409
      }
    }
    :cancel(release) => @refusal(release, :published) else 200
    :publish(release) => @refusal(release, :canceled) else 200
  }
}

fn Model.refusal(self, release: Release, forbidden: State) -> Int? {
  state = @state(release) else return 404
  if state == forbidden { 409 } else { none }
}

fn Model.edit_refusal(self, id: Int, bugs: [Int], by: Editor) -> Int? {
  note = @notes.get(id) else return 404
  if note.publications.is_empty() { return none }
  if by == :writer and Set.of(bugs) != Set.of(note.bugs) { return 403 }
  if note.publications.all((_, first) => first.bugs.all(bug => bugs.has(bug))) { none } else { 409 }
}

fn Model.is_report_of(self, report: Report, bug: Int, release: Release) -> Bool {
  report.release == release and @is_linked([bug], report.bug)
}

fn Model.may_merge(self, bug: Int, into: Int) -> Bool {
  if @duplicate_of.has(bug) { @is_linked([bug], into) } else { @main_bug(into) != bug }
}

// The service chooses the id of what a request adds.
pub fn Model.apply(edit self, request: Request, new_id: Int) {
  if @status(request) >= 400 { return }
  @time += 1
  match request {
    :plan(release) => @releases[release] = Plan { id: new_id }
    :record(change, release, presence) => @record(change, release, presence)
    :forget(change, release) => @record(change, release, none)
    :add_change(bug) => @changes[new_id] = Change { bug }
    :set_obsolete(change, is_obsolete) => @changes[change].is_obsolete = is_obsolete
    :add_note(text, bugs) => @notes[new_id] = Note { text, bugs }
    :edit_note(id, text, bugs, _) => @notes[id] = Note { ..@notes[id], text, bugs }
    :delete_note(id) => _ = @notes.swap_remove(id)
    :translate(id, locale, text, original) => {
      translation = Translation { locale, text, original: original else @notes[id].text }
      @notes[id].translations.push(translation)
    }
    :delete_translation(id, locale) =>
      @notes[id].translations.retain(stored => stored.locale != locale)
    :advise(bug, text) => @advice.get_or_insert(bug, Advice { text }).text = text
    :delete_advice(bug, _) => {
      _ = @advice.swap_remove(bug)
      for _, edit copies in @published_advice { _ = copies.swap_remove(bug) }
    }
    :translate_advice(bug, locale, text, original) => {
      translation = Translation { locale, text, original: original else @advice[bug].text }
      @advice[bug].translations.push(translation)
    }
    :untranslate_advice(bug, locale) =>
      @advice[bug].translations.retain(stored => stored.locale != locale)
    :merge(bug, into) => @duplicate_of[bug] = @main_bug(into)
    :restrict(bug, true) => @restricted.add(bug)
    :restrict(bug, false) => _ = @restricted.swap_remove(bug)
    :retitle(bug, title) => @titles[bug] = title
    :report(bug, release) => @reports.push(Report { bug, release, time: @time })
    :retract(bug, release) =>
      @reports = @reports.filter(seen => not @is_report_of(seen, bug, release))
    :renumber(release, version) => @renumber(release, Release { ..release, version })
    :cancel(release) => @releases[release].state = :canceled
    :publish(release) => @publish(release)
  }

  private = @all_bugs().filter(bug => @is_private([bug]))
  for _, edit copies in @published_advice { copies.retain((bug, _) => not private.has(bug)) }

  for id, note in copy @notes {
    for channel, publication in note.publications {
      @notes[id].publications[channel].corrections =
        @corrected(publication, @shipped(channel), is_published: true)
    }
  }
}

// ## Pages

pub data Heading { id: Int, channel: Text, version: Text, state: Text }
pub data BugEntry is Json { id: Int, title: Text, is_private: Bool }

pub data AdviceEntry { bug: Int, text: Text, locale: Text? = none }

pub data Issue {
  id: Int,
  title: Text,
  is_private: Bool,
  advice: List<AdviceEntry>,
  fixed_in: Text? = none,
  draft_advice: List<AdviceEntry>? = none,
}

pub data NoteEntry {
  id: Int,
  text: Text,
  locale: Text? = none,
  bugs: List<Int>,
  is_private: Bool,
  is_published: Bool,
}

pub data Correction {
  note_id: Int,
  note_text: Text,
  note_locale: Text? = none,
  note_version: Text,
  version: Text,
  kind: Text,
  is_private: Bool,
  is_published: Bool,
}

pub data Page is Json {
  release: Heading,
  notes: List<NoteEntry>,
  corrections: List<Correction>,
  known_issues: List<Issue>,
  fixes_without_text: List<BugEntry>? = none,
  unannounced_fixes: List<BugEntry>? = none,
  issues_without_advice: List<BugEntry>? = none,
}

// Returns what a reader gets, and its locale if it's a translation.
fn in_language(words: Str, translations: Map<Text, Text>, asked: Str) -> (Text, Text?) {
  tags: List<Text> = [asked, asked.cut('-').0]
  locale = tags.first_where(tag => translations.has(tag)) else return (words, none)
  (translations[locale], locale)
}

fn Model.note_entry(self, id: Int, channel: Str, asked: Str) -> NoteEntry {
  note = @notes[id]
  (words, translations) = if note.publications.get(channel) is some(publication) {
    (copy publication.text, copy publication.translations)
  } else {
    (copy note.text, translations_of(note.text, note.translations))
  }

  (text, locale) = in_language(words, translations, asked)
  NoteEntry {
    id,
    text,
    locale,
    bugs: Set.of(note.bugs).keys().sorted(),
    is_private: @is_private(note.bugs),
    is_published: note.publications.has(channel),
  }
}

// What a draft would become, if this release were published now.
fn Model.if_published(self, note: Note, release: Release) -> Publication? {
  if @place(note, release.channel) != release or @is_private(note.bugs) { return none }
  Publication {
    home: release,
    text: note.text,
    bugs: note.bugs,
    changes: @needs(note.bugs),
    time: @time,
  }
}

fn Model.corrections_in(self, release: Release, asked: Str) -> List<Correction> {
  var shown = List<Correction>()
  for note_id, note in @notes {
    publication =
      copy note.publications.get(release.channel) else @if_published(note, release) else continue
    quoted = @note_entry(note_id, release.channel, asked)
    told_of = if quoted.is_published { @live(release.channel) } else { @shipped(release.channel) }
    foreseen = @corrected(publication, told_of, is_published: false)

    // Drafts follow what's published, even where a higher version was published first.
    for told in foreseen.sorted_by(entry => not entry.is_published) {
      if told.version != release.version and publication.home != release { continue }
      shown.push(Correction {
        note_id,
        note_text: quoted.text,
        note_locale: quoted.locale,
        note_version: "{publication.home.version}",
        version: "{told.version}",
        kind: told.kind.name,
        is_private: @is_private(note.bugs),
        is_published: told.is_published,
      })
    }
  }

  shown.sorted_by(entry => entry.note_id)
}

fn Model.advice_under(self, main: Int, advice: Map<Int, Advice>, asked: Str) -> List<AdviceEntry> {
  @all_bugs().filter(bug => @main_bug(bug) == main).filter_map(bug => {
    own = try advice.get(bug)
    (text, locale) = in_language(own.text, translations_of(own.text, own.translations), asked)
    AdviceEntry { bug, text, locale }
  })
}

fn Model.issue(self, release: Release, bug: BugEntry, asked: Str) -> Issue {
  Issue {
    id: bug.id,
    title: bug.title,
    is_private: bug.is_private,
    advice: @advice_under(bug.id, @published_advice.get(release.channel) else Map(), asked),
    fixed_in: @fixed_in(release, bug.id).map(fixed => "{fixed.version}"),
    draft_advice: @advice_under(bug.id, @advice, asked),
  }
}

pub fn Model.team_page(self, release: Release, locale: Str) -> Page? {
  plan = try @releases.get(release)
  notes = @notes_in(release).map(id => @note_entry(id, release.channel, locale))
  main_bugs = @all_bugs().filter(bug => not @duplicate_of.has(bug)).map(id => BugEntry {
    id,
    title: @titles.get(id) else "Bug {id}",
    is_private: @is_private([id]),
  })

  listed = main_bugs.filter(bug => @is_known_issue(release, bug.id))
  Page {
    release: Heading {
      id: plan.id,
      channel: release.channel,
      version: "{release.version}",
      state: plan.state.name,
    },
    notes: notes.sorted_by(note => not note.is_published),
    corrections: @corrections_in(release, locale),
    known_issues: listed.map(bug => @issue(release, bug, locale)),
    fixes_without_text: main_bugs.filter(bug => @lacks_text(release, bug.id)),
    unannounced_fixes: main_bugs.filter(bug => @is_unannounced(release, bug.id)),
    issues_without_advice: listed.filter(bug => @advice_under(bug.id, @advice, locale).is_empty()),
  }
}

pub fn Model.public_page(self, release: Release, locale: Str) -> Page? {
  if @state(release) != :published { return none }
  page = try @team_page(release, locale)
  Page {
    release: page.release,
    notes: page.notes.filter(note => note.is_published and not note.is_private),
    corrections: page.corrections.filter(entry => entry.is_published and not entry.is_private),
    known_issues: page.known_issues
      .filter(bug => not bug.is_private)
      .map(issue => Issue { ..issue, draft_advice: none }),
  }
}

// ## Other replies

pub data Landing is Json { channel: Text, version: Text, state: Presence }

pub fn Model.landings(self, change: Int) -> List<Landing> {
  @changes[change].records
    .map((release, state) => Landing {
      channel: release.channel,
      version: "{release.version}",
      state,
    })
    .sorted_by(landing => (landing.channel[..], landing.version[..]))
}

pub data Place is Json { channel: Text, version: Text, is_published: Bool }

pub fn Model.places(self, id: Int) -> List<Place> {
  @releases.keys()
    .filter(release => @place(@notes[id], release.channel) == release)
    .map(release => Place {
      channel: release.channel,
      version: "{release.version}",
      is_published: @notes[id].publications.has(release.channel),
    })
    .sorted_by(place => place.channel[..])
}

pub data Listed is Json { locale: Text, text: Text, is_outdated: Bool }

pub fn listed_translations(words: Str, sent: [Translation]) -> List<Listed> {
  var listed = Map<Text, Listed>()
  for stored in sent {
    listed[stored.locale] = Listed { locale: stored.locale, text: stored.text, is_outdated: true }
  }

  for locale, text in translations_of(words, sent) {
    listed[locale] = Listed { locale, text, is_outdated: false }
  }

  listed.values().sorted_by(entry => entry.locale[..])
}

// The drafts that publishing the release would either publish or withhold.
pub fn Model.drafts(self, release: Release, is_private: Bool) -> List<Int> {
  @notes_in(release).filter(id => {
    not @notes[id].publications.has(release.channel) and @is_private(@notes[id].bugs) == is_private
  })
}
