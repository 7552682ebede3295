// A slow, plain model of the service, which calls none of its code. It says how each request is
// answered, and what each page then shows.
import json { Json }

pub data Release { channel: Text, version: Int }

pub fn Release.path(self) -> Text { "{@channel}/{@version}" }

pub type State = planned | published | canceled
pub data Plan { id: Int, state: State = :planned }
pub data Change { bug: Int, is_obsolete: Bool = false, records: Map<Release, Bool> = Map() }
pub data Told { version: Int, is_fixed: Bool, is_published: Bool }

pub data Publication {
  home: Release,
  changes: List<Int>,
  earlier_sightings: Int,  // How many there were when it was published.
  corrections: List<Told> = [],
}

pub data Note { bugs: List<Int>, publications: Map<Text, Publication> = Map() }

// Bugs are numbered from 1.
pub data Model {
  bug_count: Size,
  releases: Map<Release, Plan> = Map(),
  restricted: Set<Int> = Set(),
  duplicate_of: Map<Int, Int> = Map(),
  sightings: List<(Int, Release)> = [],
  changes: Map<Int, Change> = Map(),
  notes: Map<Int, Note> = Map(),
}

pub fn Model.all_bugs(self) -> List<Int> { List.filled_by(@bug_count, at => at + 1) }

fn Model.state(self, release: Release) -> State? { @releases.get(release)?.state }

// From the lowest version up.
fn Model.releases_in(self, channel: Str, states: [State]) -> List<Release> {
  @releases.keys()
    .filter(release => release.channel == channel and states.has(@releases[release].state))
    .sorted_by(release => release.version)
}

fn Model.shipped(self, channel: Str) -> List<Release> { @releases_in(channel, [:published]) }

fn Model.live(self, channel: Str) -> List<Release> { @releases_in(channel, [:planned, :published]) }

fn Model.main_bug(self, bug: Int) -> Int { @main_bug(@duplicate_of.get(bug) else return bug) }

fn Model.is_linked(self, bugs: [Int], other: Int) -> Bool {
  bugs.any(bug => @main_bug(bug) == @main_bug(other))
}

fn Model.is_private(self, bugs: [Int]) -> Bool { @restricted.any(bug => @is_linked(bugs, bug)) }

pub fn Model.needs(self, bugs: [Int]) -> List<Int> {
  @changes.keys().filter(id => not @changes[id].is_obsolete and @is_linked(bugs, @changes[id].bug))
}

fn Model.contains(self, release: Release, change: Int) -> Bool {
  if release.version < 0 { return false }
  below = Release { ..release, version: release.version - 1 }
  @changes[change].records.get(release) else @contains(below, change)
}

fn Model.is_fixed(self, release: Release, bug: Int) -> Bool {
  @needs([bug]).size > 0 and @needs([bug]).all(change => @contains(release, change))
}

fn Model.first_fixed(self, channel: Str, bugs: [Int]) -> Release? {
  copy @live(channel).first_where(release => bugs.all(bug => @is_fixed(release, bug)))
}

fn Model.place(self, note: Note, channel: Str) -> Release? {
  if note.publications.get(channel) is some(publication) { return publication.home }
  @first_fixed(channel, note.bugs)
}

fn Model.notes_in(self, release: Release) -> List<Int> {
  @notes.keys().filter(id => @place(@notes[id], release.channel) == release).sorted()
}

fn Model.lacks_text(self, release: Release, bug: Int) -> Bool {
  @first_fixed(release.channel, [bug]) == release and not @notes.any((_, note) => {
    if not @is_linked(note.bugs, bug) { return false }
    publication = note.publications.get(release.channel) else return true
    @needs([bug]).all(id => publication.changes.has(id))
  })
}

fn Model.standing(self, release: Release, bug: Int) -> List<Publication> {
  @notes.values().filter_map(note => {
    publication = try note.publications.get(release.channel)
    changes = publication.changes.filter(id => @is_linked([bug], @changes[id].bug))
    has_them = changes.size > 0 and changes.all(change => @contains(release, change))
    if publication.home.version <= release.version and has_them { copy publication } else { none }
  })
}

fn Model.is_known_issue(self, release: Release, bug: Int) -> Bool {
  standing = @standing(release, bug)
  var was_seen = false
  for order, (seen, since) in @sightings {
    is_news =
      standing.all(note => since.version >= note.home.version and order >= note.earlier_sightings)
    is_so_far = since.channel == release.channel and since.version <= release.version
    if is_news and is_so_far and @is_linked([bug], seen) { was_seen = true }
  }

  losable = if standing.is_empty() and @needs([bug]).size > 0 {
    @changes.keys().filter(id => @is_linked([bug], @changes[id].bug))
  } else {
    @needs([bug])
  }

  earlier = @shipped(release.channel).filter(past => past.version < release.version)
  was_pulled = losable.any(change => {
    not @contains(release, change) and earlier.any(past => @contains(past, change))
  })

  (was_seen or was_pulled) and @state(release) != :canceled and not @is_fixed(release, bug)
}

fn Model.record(edit self, change: Int, release: Release, is_landed: Bool?) {
  shipped = @shipped(release.channel).map(other => (copy other, @contains(other, change)))
  if is_landed is some(value) {
    @changes[change].records[release] = value
  } else {
    _ = @changes[change].records.swap_remove(release)
  }

  if @state(release) == :published { return }
  for (other, had) in shipped {
    if @contains(other, change) != had { @changes[change].records[other] = had }
  }
}

fn Model.publish(edit self, release: Release) {
  @releases[release].state = :published
  for id in @notes_in(release) {
    note = @notes[id]
    if note.publications.has(release.channel) or @is_private(note.bugs) { continue }
    @notes[id].publications[release.channel] = Publication {
      home: release,
      changes: @needs(note.bugs),
      earlier_sightings: @sightings.size,
    }
  }
}

// A note's corrections, once those are added that the readers of these releases need.
fn Model.corrected(self, note: Publication, releases: [Release], is_published: Bool) -> List<Told> {
  var told = note.corrections
  for release in releases.filter(release => release.version >= note.home.version) {
    believed = told.last_where(entry => entry.version <= release.version)?.is_fixed else true
    is_fixed = note.changes.all(change => @contains(release, change))
    if believed != is_fixed {
      told.push(Told { version: release.version, is_fixed, is_published })
    }

    told.sort_by(entry => entry.version)
  }

  told
}

// ## Requests

pub type Request =
  | plan(release: Release)
  | record(change: Int, release: Release, is_landed: Bool)
  | forget(change: Int, release: Release)
  | add_change(bug: Int)
  | make_obsolete(change: Int)
  | add_note(bugs: List<Int>)
  | merge(bug: Int, into: Int)
  | restrict(bug: Int, is_restricted: Bool)
  | report(bug: Int, release: Release)
  | cancel(release: Release)
  | publish(release: Release)

pub fn Model.status(self, request: Request) -> Int {
  match request {
    :plan(release) => if @releases.has(release) { 409 } else { 201 }
    :record(_, release, _) | :report(_, release) => @refusal(release, :canceled) else 204
    :forget(change, release) => if @changes[change].records.has(release) { 204 } else { 404 }
    :add_change(_) | :add_note(_) => 201
    :make_obsolete(_) | :restrict(_, _) => 200
    :merge(bug, into) => if @may_merge(bug, into) { 200 } else { 409 }
    :cancel(release) => @refusal(release, :published) else 200
    :publish(release) => @refusal(release, :canceled) else 200
  }
}

fn Model.refusal(self, release: Release, forbidden: State) -> Int? {
  state = @state(release) else return 404
  if state == forbidden { 409 } else { none }
}

fn Model.may_merge(self, bug: Int, into: Int) -> Bool {
  if @duplicate_of.has(bug) { @is_linked([bug], into) } else { @main_bug(into) != bug }
}

// The service chooses the id of what a request adds.
pub fn Model.apply(edit self, request: Request, new_id: Int) {
  if @status(request) >= 400 { return }
  match request {
    :plan(release) => @releases[release] = Plan { id: new_id }
    :record(change, release, is_landed) => @record(change, release, is_landed)
    :forget(change, release) => @record(change, release, none)
    :add_change(bug) => @changes[new_id] = Change { bug }
    :make_obsolete(change) => @changes[change].is_obsolete = true
    :add_note(bugs) => @notes[new_id] = Note { bugs }
    :merge(bug, into) => @duplicate_of[bug] = @main_bug(into)
    :restrict(bug, true) => @restricted.add(bug)
    :restrict(bug, false) => _ = @restricted.swap_remove(bug)
    :report(bug, release) => @sightings.push((bug, release))
    :cancel(release) => @releases[release].state = :canceled
    :publish(release) => @publish(release)
  }

  for id, note in copy @notes {
    for channel, publication in note.publications {
      @notes[id].publications[channel].corrections =
        @corrected(publication, @shipped(channel), is_published: true)
    }
  }
}

// ## Pages

pub data Heading { id: Int, channel: Text, version: Text, state: Text }
pub data BugEntry { id: Int, title: Text, is_private: Bool }
pub data NoteEntry { id: Int, text: Text, bugs: List<Int>, is_private: Bool, is_published: Bool }

pub data Correction {
  note_id: Int,
  note_version: Text,
  version: Text,
  kind: Text,
  is_private: Bool,
  is_published: Bool,
}

pub data Page is Json {
  release: Heading,
  notes: List<NoteEntry>,
  corrections: List<Correction>,
  known_issues: List<BugEntry>,
  fixes_without_text: List<BugEntry>? = none,
}

fn Model.note_entry(self, id: Int, channel: Str) -> NoteEntry {
  note = @notes[id]
  NoteEntry {
    id,
    text: "Words",
    bugs: Set.of(note.bugs).keys().sorted(),
    is_private: @is_private(note.bugs),
    is_published: note.publications.has(channel),
  }
}

fn Model.corrections_in(self, release: Release) -> List<Correction> {
  var shown = List<Correction>()
  for note_id, note in @notes {
    publication = note.publications.get(release.channel) else continue
    foreseen = @corrected(publication, @live(release.channel), is_published: false)

    // Drafts follow what's published, even where a higher version was published first.
    for told in foreseen.sorted_by(entry => not entry.is_published) {
      if told.version != release.version and publication.home != release { continue }
      shown.push(Correction {
        note_id,
        note_version: "{publication.home.version}",
        version: "{told.version}",
        kind: if told.is_fixed { "restored" } else { "backed_out" },
        is_private: @is_private(note.bugs),
        is_published: told.is_published,
      })
    }
  }

  shown.sorted_by(entry => entry.note_id)
}

pub fn Model.team_page(self, release: Release) -> Page? {
  plan = try @releases.get(release)
  notes = @notes_in(release).map(id => @note_entry(id, release.channel))
  main_bugs = @all_bugs()
    .filter(bug => not @duplicate_of.has(bug))
    .map(id => BugEntry { id, title: "Bug {id}", is_private: @is_private([id]) })

  Page {
    release: Heading {
      id: plan.id,
      channel: release.channel,
      version: "{release.version}",
      state: plan.state.name,
    },
    notes: notes.sorted_by(note => not note.is_published),
    corrections: @corrections_in(release),
    known_issues: main_bugs.filter(bug => @is_known_issue(release, bug.id)),
    fixes_without_text: main_bugs.filter(bug => @lacks_text(release, bug.id)),
  }
}

pub fn Model.public_page(self, release: Release) -> Page? {
  if @state(release) != :published { return none }
  page = try @team_page(release)
  Page {
    release: page.release,
    notes: page.notes.filter(note => note.is_published and not note.is_private),
    corrections: page.corrections.filter(entry => entry.is_published and not entry.is_private),
    known_issues: page.known_issues.filter(bug => not bug.is_private),
  }
}
