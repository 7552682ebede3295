// A slow, plain model of one channel, which calls none of the service's code. It says how each
// request is answered, and what each page then shows.
import json { Json }

// A release's version is its index. Bugs, changes and notes are numbered from 1.
pub const release_count = 5

pub data Change { bug: Int, is_obsolete: Bool = false, records: Map<Int, Bool> = Map() }
pub data Told { version: Int, is_fixed: Bool, is_published: Bool }

pub data Note {
  bugs: List<Int>,
  published_in: Int? = none,
  published_changes: List<Int> = [],
  earlier_sightings: Int = 0,  // How many there were when it was published.
  corrections: List<Told> = [],
}

pub data Model {
  bug_count: Size,
  published: Set<Int> = Set(),
  canceled: Set<Int> = Set(),
  restricted: Set<Int> = Set(),
  duplicate_of: Map<Int, Int> = Map(),
  sightings: List<(Int, Int)> = [],
  changes: Map<Int, Change> = Map(),
  notes: Map<Int, Note> = Map(),
}

pub fn all_versions() -> List<Int> { List.filled_by(release_count, at => at) }

pub fn Model.all_bugs(self) -> List<Int> { List.filled_by(@bug_count, at => at + 1) }

fn Model.main_bug(self, bug: Int) -> Int { @main_bug(@duplicate_of.get(bug) else return bug) }

fn Model.is_linked(self, bugs: [Int], other: Int) -> Bool {
  bugs.any(bug => @main_bug(bug) == @main_bug(other))
}

fn Model.is_private(self, bugs: [Int]) -> Bool { @restricted.any(bug => @is_linked(bugs, bug)) }

pub fn Model.needs(self, bugs: [Int]) -> List<Int> {
  @changes.keys().filter(id => not @changes[id].is_obsolete and @is_linked(bugs, @changes[id].bug))
}

fn Model.contains(self, version: Int, change: Int) -> Bool {
  version >= 0 and (@changes[change].records.get(version) else @contains(version - 1, change))
}

fn Model.is_fixed(self, version: Int, bug: Int) -> Bool {
  @needs([bug]).size > 0 and @needs([bug]).all(change => @contains(version, change))
}

fn Model.first_fixed(self, bugs: [Int]) -> Int? {
  all_versions().find_where(version => {
    not @canceled.has(version) and bugs.all(bug => @is_fixed(version, bug))
  })
}

fn Model.notes_in(self, version: Int) -> List<Int> {
  @notes.keys()
    .filter(id => (@notes[id].published_in else @first_fixed(@notes[id].bugs)) == version)
}

fn Model.lacks_text(self, version: Int, bug: Int) -> Bool {
  @first_fixed([bug]) == version and not @notes.any((_, note) => {
    is_current =
      note.published_in is none or @needs([bug]).all(id => note.published_changes.has(id))
    is_current and @is_linked(note.bugs, bug)
  })
}

fn Model.stands(self, note: Note, version: Int, bug: Int) -> Bool {
  home = note.published_in else return false
  changes = note.published_changes.filter(id => @is_linked([bug], @changes[id].bug))
  home <= version and changes.size > 0 and changes.all(change => @contains(version, change))
}

fn Model.is_known_issue(self, version: Int, bug: Int) -> Bool {
  standing = @notes.values().filter(note => @stands(note, version, bug))
  var was_seen = false
  for order, (seen, since) in @sightings {
    is_news = standing.all(note => {
      note.published_in is some(home) and since >= home and order >= note.earlier_sightings
    })

    if is_news and since <= version and @is_linked([bug], seen) { was_seen = true }
  }

  losable = if standing.is_empty() and @needs([bug]).size > 0 {
    @changes.keys().filter(id => @is_linked([bug], @changes[id].bug))
  } else {
    @needs([bug])
  }

  was_pulled = losable.any(change => {
    not @contains(version, change)
      and @published.any(past => past < version and @contains(past, change))
  })

  (was_seen or was_pulled) and not @canceled.has(version) and not @is_fixed(version, bug)
}

fn Model.record(edit self, change: Int, version: Int, is_landed: Bool?) {
  shipped = all_versions()
    .filter(other => @published.has(other))
    .map(other => (other, @contains(other, change)))
  if is_landed is some(value) {
    @changes[change].records[version] = value
  } else {
    _ = @changes[change].records.swap_remove(version)
  }

  if @published.has(version) { return }
  for (other, had) in shipped {
    if @contains(other, change) != had { @changes[change].records[other] = had }
  }
}

fn Model.publish(edit self, version: Int) {
  @published.add(version)
  for id in @notes_in(version) {
    if @notes[id].published_in is not none or @is_private(@notes[id].bugs) { continue }
    @notes[id].published_changes = @needs(@notes[id].bugs)
    @notes[id].published_in = version
    @notes[id].earlier_sightings = @sightings.size
  }
}

// A note's corrections, once those are added that the readers of these versions need.
fn Model.corrected(self, note: Note, versions: [Int], is_published: Bool) -> List<Told> {
  home = note.published_in else return []
  var told = note.corrections
  for version in versions.filter(version => version >= home) {
    believed = told.last_where(entry => entry.version <= version)?.is_fixed else true
    is_fixed = note.published_changes.all(change => @contains(version, change))
    if believed != is_fixed { told.push(Told { version, is_fixed, is_published }) }
    told.sort_by(entry => entry.version)
  }

  told
}

// ## Requests

pub type Request =
  | record(change: Int, version: Int, is_landed: Bool)
  | forget(change: Int, version: Int)
  | add_change(bug: Int)
  | make_obsolete(change: Int)
  | add_note(bugs: List<Int>)
  | merge(bug: Int, into: Int)
  | restrict(bug: Int, is_restricted: Bool)
  | report(bug: Int, version: Int)
  | cancel(version: Int)
  | publish(version: Int)

pub fn Model.status(self, request: Request) -> Int {
  match request {
    :record(_, version, _) | :report(_, version) => if @canceled.has(version) { 409 } else { 204 }
    :forget(change, version) => if @changes[change].records.has(version) { 204 } else { 404 }
    :add_change(_) | :add_note(_) => 201
    :make_obsolete(_) | :restrict(_, _) => 200
    :merge(bug, into) => if @may_merge(bug, into) { 200 } else { 409 }
    :cancel(version) => if @published.has(version) { 409 } else { 200 }
    :publish(version) => if @canceled.has(version) { 409 } else { 200 }
  }
}

fn Model.may_merge(self, bug: Int, into: Int) -> Bool {
  if @duplicate_of.has(bug) { @is_linked([bug], into) } else { @main_bug(into) != bug }
}

// The service chooses the id of what a request adds.
pub fn Model.apply(edit self, request: Request, new_id: Int) {
  if @status(request) >= 400 { return }
  match request {
    :record(change, version, is_landed) => @record(change, version, is_landed)
    :forget(change, version) => @record(change, version, none)
    :add_change(bug) => @changes[new_id] = Change { bug }
    :make_obsolete(change) => @changes[change].is_obsolete = true
    :add_note(bugs) => @notes[new_id] = Note { bugs }
    :merge(bug, into) => @duplicate_of[bug] = @main_bug(into)
    :restrict(bug, true) => @restricted.add(bug)
    :restrict(bug, false) => _ = @restricted.swap_remove(bug)
    :report(bug, version) => @sightings.push((bug, version))
    :cancel(version) => @canceled.add(version)
    :publish(version) => @publish(version)
  }

  for id in @notes.keys() {
    @notes[id].corrections = @corrected(@notes[id], @published.keys().sorted(), is_published: true)
  }
}

// ## Pages

pub data Heading { id: Int, channel: Text, version: Text, state: Text }
pub data BugEntry { id: Int, title: Text, is_private: Bool }
pub data NoteEntry { id: Int, text: Text, bugs: List<Int>, is_private: Bool, is_published: Bool }

pub data Correction {
  note_id: Int,
  note_version: Text,
  version: Text,
  kind: Text,
  is_private: Bool,
  is_published: Bool,
}

pub data Page is Json {
  release: Heading,
  notes: List<NoteEntry>,
  corrections: List<Correction>,
  known_issues: List<BugEntry>,
  fixes_without_text: List<BugEntry>? = none,
}

fn Model.note_entry(self, id: Int) -> NoteEntry {
  note = @notes[id]
  NoteEntry {
    id,
    text: "Words",
    bugs: Set.of(note.bugs).keys().sorted(),
    is_private: @is_private(note.bugs),
    is_published: note.published_in is not none,
  }
}

fn Model.corrections_in(self, version: Int) -> List<Correction> {
  live = all_versions().filter(other => not @canceled.has(other))
  var shown = List<Correction>()
  for note_id, note in @notes {
    home = note.published_in else continue

    // Drafts follow what's published, even where a higher version was published first.
    for told in @corrected(note, live, false).sorted_by(entry => not entry.is_published) {
      if told.version != version and home != version { continue }
      shown.push(Correction {
        note_id,
        note_version: "{home}",
        version: "{told.version}",
        kind: if told.is_fixed { "restored" } else { "backed_out" },
        is_private: @is_private(note.bugs),
        is_published: told.is_published,
      })
    }
  }

  shown
}

fn Model.state(self, version: Int) -> Text {
  if @published.has(version) { return "published" }
  if @canceled.has(version) { "canceled" } else { "planned" }
}

pub fn Model.team_page(self, version: Int) -> Page {
  main_bugs = @all_bugs()
    .filter(bug => not @duplicate_of.has(bug))
    .map(id => BugEntry { id, title: "Bug {id}", is_private: @is_private([id]) })

  Page {
    release: Heading {
      id: version + 1,
      channel: "stable",
      version: "{version}",
      state: @state(version),
    },
    notes: @notes_in(version).map(id => @note_entry(id)).sorted_by(note => not note.is_published),
    corrections: @corrections_in(version),
    known_issues: main_bugs.filter(bug => @is_known_issue(version, bug.id)),
    fixes_without_text: main_bugs.filter(bug => @lacks_text(version, bug.id)),
  }
}

pub fn Model.public_page(self, version: Int) -> Page? {
  if not @published.has(version) { return none }
  page = @team_page(version)
  Page {
    release: page.release,
    notes: page.notes.filter(note => note.is_published and not note.is_private),
    corrections: page.corrections.filter(entry => entry.is_published and not entry.is_private),
    known_issues: page.known_issues.filter(bug => not bug.is_private),
  }
}
