// A published note is never changed, so its readers get a correction when a release lacks its
// fix, and another if it's restored. Like a note, a correction is a draft that follows the landings
// until the release where it takes effect is published. It's then stored for good.
import json { Json }
import sql { Row }
import server/db { Tx }
import server/row_ids { Id }
import ./access { Notes, Publications, Releases }
import ./channels { Channel, Location }
import ./correction_rules
import ./links { LinkedNote }
import ./locales { Language }
import ./published_notes { PublishedNote }
import ./records
import ./timeline { History, Presence, Scope, State }
import ./translations { Words }

pub table Kind | tells: Presence {
  backed_out   | :backed_out
  not_included | :absent
  restored     | :landed
}

pub Kind is Json
pub Kind is Row

table kind_of(told: Presence) -> Kind {
  :backed_out => :backed_out
  :absent     => :not_included
  :landed     => :restored
}

claim every told: Presence { kind_of(told).tells == told }

pub data Correction is Json {
  note_id: Id<Notes>,
  note_text: Text,
  note_locale: Text?,  // Set if the text is a translation.
  note_version: Text,  // Where the note was published, or would be.
  version: Text,       // Where the correction takes effect.
  kind: Kind,
  is_private: Bool,
  is_published: Bool,
}

data Stored is Row { note_id: Id<Notes>, channel: Text, release_id: Id<Releases>, kind: Kind }
data Event is Row { row: Stored, note_release_id: Id<Releases> }

// The publications that may have a correction coming. Any other is true of its own release, or it
// would have been corrected, and has no change that's taken out later.
pub fn at_risk() -> sql.Rows<Publications> {
  access.publications().where("""
    exists (
      select 1 from {access.landings()}
      where landing.change_id = any(publication.needs) and landing.state <> 'landed')
    or exists (select 1 from {access.corrections()} where correction.note_id = publication.note_id)
    """)
}

// Stores the corrections that published releases call for, to any of these publications.
pub fn publish_due(edit tx: Tx, channel: Channel, among: sql.Rows<Publications>) {
  notes = published_notes.among(edit tx, channel.name, among)
  rows = due(edit tx, channel, channel.states, notes, :shipped).map(event => event.row)
  _ = tx.insert_all(access.edit_corrections(), rows)
}

// A release shows the corrections to its own notes, and those that take effect in it.
pub fn published(edit tx: Tx, here: Location, language: Language) -> List<Correction> {
  events = tx.all<Event>("""
    select correction.*, publication.release_id as note_release_id
    from {access.corrections()} join {access.publications()} using (note_id, channel)
    where {here.release().id} in (correction.release_id, publication.release_id)
    order by correction.id
    """)

  quotes = quote_published(edit tx, events, here.channel.name, language)
  describe(edit tx, here.channel, events, quotes, is_published: true)
}

// The same, for those that will be published if the planned releases ship as they are.
pub fn drafts(edit tx: Tx, here: Location, language: Language) -> List<Correction> {
  id = here.release().id
  notes = published_notes.among(edit tx, here.channel.name, at_risk())
  events = due(edit tx, here.channel, here.channel.states, notes, :upcoming)
    .filter(event => event.row.release_id == id or event.note_release_id == id)

  quotes = quote_published(edit tx, events, here.channel.name, language)
  describe(edit tx, here.channel, events, quotes, is_published: false)
}

// Those that publishing the release now would add for its draft notes.
pub fn foreseen(
  edit tx: Tx,
  here: Location,
  drafts: [LinkedNote],
  language: Language,
) -> List<Correction> {
  // A draft's own release has its fix, so only a higher one that has shipped can lack it.
  var states = copy here.channel.states
  if not states[here.at + 1..].has(:published) { return [] }
  states[here.at] = :published

  // A draft has no serial yet, and no correction depends on one.
  public = drafts.filter(note => not note.is_private)
  notes = public.map(note => {
    PublishedNote { note_id: note.id, release_id: here.release().id, needs: note.needs, serial: 0 }
  })

  events = due(edit tx, here.channel, states, notes, :shipped)
  translated = translations.of_drafts(edit tx, events.map(event => event.row.note_id), language)
  quotes = Map.of(public, note => (note.id, translated.words(note.id, note.text)))
  describe(edit tx, here.channel, events, quotes, is_published: false)
}

fn due(
  edit tx: Tx,
  channel: Channel,
  states: [State],
  notes: [PublishedNote],
  scope: Scope,
) -> List<Event> {
  histories = records.histories(edit tx, channel, notes.flat_map(note => note.needs))
  var told = what_readers_know(edit tx, channel, notes), events = List<Event>()
  for note in notes {
    fix = note.needs.map(change => correction_rules.traced(histories[change], states))
    edit story = told[note.note_id]
    corrected =
      correction_rules.correct(edit story, states, fix, channel.position(note.release_id), scope)
    for at in corrected {
      row = Stored {
        note_id: note.note_id,
        channel: channel.name,
        release_id: channel.releases[at].id,
        kind: kind_of(story.presence(at)),
      }

      events.push(Event { row, note_release_id: note.release_id })
    }
  }

  events
}

// A note says that its fix is in its release. Of two corrections in one release, the later stands.
fn what_readers_know(
  edit tx: Tx,
  channel: Channel,
  notes: [PublishedNote],
) -> Map<Id<Notes>, History> {
  stored = tx.all<Stored>("""
    select * from {access.corrections()}
    where channel = {channel.name} and note_id = any({notes.map(note => note.note_id)}) order by id
    """)

  var told = Map.of(notes, note => (note.note_id, History {}))
  for note in notes {
    told[note.note_id].marks[channel.position(note.release_id)] = :landed
  }

  for row in stored {
    told[row.note_id].marks[channel.position(row.release_id)] = row.kind.tells
  }

  told
}

fn describe(
  edit tx: Tx,
  channel: Channel,
  events: [Event],
  quotes: Map<Id<Notes>, Words>,
  is_published: Bool,
) -> List<Correction> {
  ids = events.map(event => event.row.note_id)
  public = Set.of(
    tx.all<Id<Notes>>(
      "select id from {links.notes()} linked where id = any({ids}) and not is_private"
    )
  )
  events.sorted_by(event => channel.position(event.row.release_id)).map(event => Correction {
    note_id: event.row.note_id,
    note_text: quotes[event.row.note_id].text,
    note_locale: quotes[event.row.note_id].locale,
    note_version: channel.version(event.note_release_id),
    version: channel.version(event.row.release_id),
    kind: event.row.kind,
    is_private: not public.has(event.row.note_id),
    is_published,
  })
}

data Original is Row { note_id: Id<Notes>, text: Text }

// Each note's words, as the channel's readers have them in this language.
fn quote_published(
  edit tx: Tx,
  events: [Event],
  channel: Str,
  language: Language,
) -> Map<Id<Notes>, Words> {
  ids = events.map(event => event.row.note_id)
  originals = tx.all<Original>("""
    select note_id, text from {access.publications()}
    where note_id = any({ids}) and channel = {channel}
    """)

  translated = translations.of_published(edit tx, ids, channel, language)
  Map.of(originals, note => (note.note_id, translated.words(note.note_id, note.text)))
}
