// Writers translate notes and advice. A language has a translation for each wording, which is only
// shown or published beside those same words.
import json { Json }
import sql { Row }
import server/db { Page, Tx }
import server/http
import server/owned
import server/row_ids { Id }
import server/verbs { Verbs }
import ./access { Bugs, Manager, Member, Notes, Releases, Writable, Writer }
import ./advice
import ./links
import ./locales { Language, Locale }
import ./notes { Wording }

pub fn add_routes(edit router: http.Router<Text>) {
  router.query("GET /notes/:id/translations", list_for_note)
  router.change("PUT /notes/:id/translations/:locale", set_for_note)
  router.change("DELETE /notes/:id/translations/:locale", delete_for_note)
  router.query("GET /bugs/:id/advice/translations", list_for_advice)
  router.change("PUT /bugs/:id/advice/translations/:locale", set_for_advice)
  router.change("DELETE /bugs/:id/advice/translations/:locale", delete_for_advice)
}

// ## Handlers
// Each only names its table and finds its current words. The rules are in the next section.

type Paging = owned.Wanted<100>

fn list_for_note(_: Member, edit tx: Tx, id: Id<Notes>, paging: Paging) -> Page<Translation> {
  list(edit tx, access.translations().where("note_id = {id}"), notes.find(edit tx, id).text, paging)
}

fn list_for_advice(_: Member, edit tx: Tx, id: Id<Bugs>, paging: Paging) -> Page<Translation> {
  stored = access.advice_translations().where("bug_id = {id}")
  list(edit tx, stored, advice.find(edit tx, id).text, paging)
}

fn set_for_note(writer: Writer, edit tx: Tx, id: Id<Notes>, locale: Locale, new: NewTranslation) {
  sent = new.row(locale, current: notes.find(edit tx, id).text)
  tx.execute("""
    insert into {access.edit_translations(writer)} (note_id, locale, text, original, original_hash)
    select {id}, locale, text, original, original_hash from {sent} sent
    on conflict (note_id, locale, original_hash) {replace_earlier}
    """)
}

fn set_for_advice(writer: Writer, edit tx: Tx, id: Id<Bugs>, locale: Locale, new: NewTranslation) {
  sent = new.row(locale, current: advice.find(edit tx, id).text)
  tx.execute("""
    insert into {access.edit_advice_translations(writer)} (bug_id, locale, text, original, original_hash)
    select {id}, locale, text, original, original_hash from {sent} sent
    on conflict (bug_id, locale, original_hash) {replace_earlier}
    """)
}

fn delete_for_note(writer: Writer, edit tx: Tx, id: Id<Notes>, locale: Locale) {
  delete(edit tx, access.edit_translations(writer).where("note_id = {id}"), locale)
}

fn delete_for_advice(writer: Writer, edit tx: Tx, id: Id<Bugs>, locale: Locale) {
  delete(edit tx, access.edit_advice_translations(writer).where("bug_id = {id}"), locale)
}

// ## The rules for both

data Translation is Json, Row { locale: Text, text: Text, is_outdated: Bool }

// For each language, the current wording's translation, or else the last one stored.
fn list<T: sql.Named>(
  edit tx: Tx,
  stored: sql.Rows<T>,
  current: Str,
  paging: Paging,
) -> Page<Translation> {
  rows: sql.Rows<Translation> = """
    select distinct on (locale) locale, text, original <> {current} as is_outdated from {stored}
    order by locale, is_outdated, serial desc
    """

  tx.page<Translation>(rows, "locale", paging.page())
}

// Without `original`, it's taken to translate the current text.
data NewTranslation is Json { text: Wording, original: Wording? = none }

data Stored is Row { locale: Text, text: Text, original: Text, original_hash: List<u8> }

fn NewTranslation.row(self, locale: Locale, current: Wording) -> sql.Rows<Stored> {
  original = @original else current
  """
    select {locales.normalize(locale)} as locale, {@text} as text, {original} as original,
      sha256(convert_to({original}, 'UTF8')) as original_hash
    """
}

// One that's sent again also becomes the last one stored.
const replace_earlier: Sql = "do update set text = excluded.text, serial = excluded.serial"

// Removes the language for every wording.
fn delete<T: sql.Named>(edit tx: Tx, stored: Writable<T>, locale: Locale) {
  tx.must_change("delete from {stored} where locale = {locales.normalize(locale)}")
}

// ## Notes in a reader's language

// Gives each of the release's public notes the languages that it doesn't have yet.
pub fn publish_new(manager: Manager, edit tx: Tx, release: Id<Releases>) {
  tx.execute("""
    insert into {access.edit_published_translations(manager)} (note_id, channel, locale, text)
    select publication.note_id, publication.channel, translation.locale, translation.text
    from {access.publications()}
    join {links.notes()} linked on linked.id = publication.note_id
    join {access.translations()} on translation.note_id = publication.note_id
    where publication.release_id = {release} and not linked.is_private
      and translation.original = publication.text
    on conflict (note_id, channel, locale) do nothing
    """)
}

// A note's text in the most specific locale that suits a reader.
pub data Words { text: Text, locale: Text? = none }  // The locale is set if it's a translation.

// The translations that one reader gets of some notes.
pub type Translated { by_note: Map<Id<Notes>, Words> }

pub fn Translated.words(self, note: Id<Notes>, take original: Text) -> Words {
  copy @by_note.get(note) else Words { text: original }
}

data Found is Row { note_id: Id<Notes>, locale: Text, text: Text }

fn index(take rows: List<Found>) -> Translated {
  var by_note = Map<Id<Notes>, Words>()
  for row in take rows {
    by_note[row.note_id] = Words { text: row.text, locale: row.locale }
  }

  Translated { by_note }
}

pub fn of_drafts(edit tx: Tx, ids: [Id<Notes>], language: Language) -> Translated {
  found = tx.all<Found>("""
    select distinct on (note_id) note_id, locale, translation.text
    from {access.translations()} join {access.notes()} on note.id = note_id
    where note_id = any({ids}) and locale = any({language.tags()}) and original = note.text
    order by note_id, length(locale) desc
    """)

  index(found)
}

pub fn of_published(edit tx: Tx, ids: [Id<Notes>], channel: Str, language: Language) -> Translated {
  found = tx.all<Found>("""
    select distinct on (note_id) note_id, locale, text from {access.published_translations()}
    where note_id = any({ids}) and locale = any({language.tags()}) and channel = {channel}
    order by note_id, length(locale) desc
    """)

  index(found)
}
