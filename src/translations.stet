// Writers translate notes. A language has a translation for each wording, which is only shown or
// published beside those same words.
import json { Json }
import sql { Row }
import server/db { Page, Tx }
import server/http
import server/owned
import server/row_ids { Id }
import server/verbs { Verbs }
import ./access { Manager, Member, Notes, Releases, Writer }
import ./links
import ./locales { Language, Locale }
import ./notes { Wording }

pub fn add_routes(edit router: http.Router<Text>) {
  router.query("GET /notes/:id/translations", list_translations)
  router.change("PUT /notes/:id/translations/:locale", set_translation)
  router.change("DELETE /notes/:id/translations/:locale", delete_translation)
}

pub data Translation is Json, Row { locale: Text, text: Text, is_outdated: Bool }

// For each language, the current wording's translation, or else the last one stored.
fn list_translations(
  _: Member,
  edit tx: Tx,
  id: Id<Notes>,
  paging: owned.Wanted<100>,
) -> Page<Translation> {
  note = notes.find(edit tx, id)
  rows: sql.Rows<Translation> = """
    select distinct on (locale) locale, text, original <> {note.text} as is_outdated
    from {access.translations()} where note_id = {id}
    order by locale, is_outdated, serial desc
    """

  tx.page<Translation>(rows, "locale", paging.page())
}

// Without `original`, it's taken to translate the current text.
pub data NewTranslation is Json { text: Wording, original: Wording? = none }

fn set_translation(
  writer: Writer,
  edit tx: Tx,
  id: Id<Notes>,
  locale: Locale,
  new: NewTranslation,
) {
  note = notes.find(edit tx, id)
  original = new.original else note.text
  tx.execute("""
    insert into {access.edit_translations(writer)}
      (note_id, locale, text, original, original_hash)
    values (
      {id}, {locales.normalize(locale)}, {new.text}, {original},
      sha256(convert_to({original}, 'UTF8')))
    on conflict (note_id, locale, original_hash)
    do update set text = excluded.text, serial = excluded.serial
    """)
}

// Removes the language for every wording.
fn delete_translation(writer: Writer, edit tx: Tx, id: Id<Notes>, locale: Locale) {
  tx.must_change("""
    delete from {access.edit_translations(writer)}
    where note_id = {id} and locale = {locales.normalize(locale)}
    """)
}

// Gives each of the release's public notes the languages that it doesn't have yet.
pub fn publish_new(manager: Manager, edit tx: Tx, release: Id<Releases>) {
  tx.execute("""
    insert into {access.edit_published_translations(manager)} (note_id, channel, locale, text)
    select publication.note_id, publication.channel, translation.locale, translation.text
    from {access.publications()}
    join {links.notes()} linked on linked.id = publication.note_id
    join {access.translations()} on translation.note_id = publication.note_id
    where publication.release_id = {release} and not linked.is_private
      and translation.original = publication.text
    on conflict (note_id, channel, locale) do nothing
    """)
}

// A note's text in the most specific locale that suits a reader.
pub data Translated is Row { note_id: Id<Notes>, locale: Text, text: Text }

pub fn of_drafts(edit tx: Tx, ids: [Id<Notes>], language: Language) -> List<Translated> {
  tx.all<Translated>("""
    select distinct on (note_id) note_id, locale, translation.text
    from {access.translations()} join {access.notes()} on note.id = note_id
    where note_id = any({ids}) and locale = any({language.tags()}) and original = note.text
    order by note_id, length(locale) desc
    """)
}

pub fn of_published(
  edit tx: Tx,
  ids: [Id<Notes>],
  channel: Str,
  language: Language,
) -> List<Translated> {
  tx.all<Translated>("""
    select distinct on (note_id) note_id, locale, text from {access.published_translations()}
    where note_id = any({ids}) and locale = any({language.tags()}) and channel = {channel}
    order by note_id, length(locale) desc
    """)
}
