// Writers translate advice. These routes have to work just as those in translations.stet do.
import sql
import server/db { Page, Tx }
import server/http
import server/owned
import server/row_ids { Id }
import server/verbs { Verbs }
import ./access { Bugs, Member, Writer }
import ./advice
import ./locales { Locale }
import ./translations { NewTranslation, Translation }

pub fn add_routes(edit router: http.Router<Text>) {
  router.query("GET /bugs/:id/advice/translations", list_translations)
  router.change("PUT /bugs/:id/advice/translations/:locale", set_translation)
  router.change("DELETE /bugs/:id/advice/translations/:locale", delete_translation)
}

// For each language, the current wording's translation, or else the last one stored.
fn list_translations(
  _: Member,
  edit tx: Tx,
  id: Id<Bugs>,
  paging: owned.Wanted<100>,
) -> Page<Translation> {
  draft = advice.find(edit tx, id)
  rows: sql.Rows<Translation> = """
    select distinct on (locale) locale, text, original <> {draft.text} as is_outdated
    from {access.advice_translations()} where bug_id = {id}
    order by locale, is_outdated, serial desc
    """

  tx.page<Translation>(rows, "locale", paging.page())
}

fn set_translation(writer: Writer, edit tx: Tx, id: Id<Bugs>, locale: Locale, new: NewTranslation) {
  draft = advice.find(edit tx, id)
  original = new.original else draft.text
  tx.execute("""
    insert into {access.edit_advice_translations(writer)}
      (bug_id, locale, text, original, original_hash)
    values (
      {id}, {locales.normalize(locale)}, {new.text}, {original},
      sha256(convert_to({original}, 'UTF8')))
    on conflict (bug_id, locale, original_hash)
    do update set text = excluded.text, serial = excluded.serial
    """)
}

// Removes the language for every wording.
fn delete_translation(writer: Writer, edit tx: Tx, id: Id<Bugs>, locale: Locale) {
  tx.must_change("""
    delete from {access.edit_advice_translations(writer)}
    where bug_id = {id} and locale = {locales.normalize(locale)}
    """)
}
