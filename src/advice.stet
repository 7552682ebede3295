// Writers tell readers what a bug breaks, and how to get around it. They edit a draft, and the
// public reads the copy that a manager last published in its channel.
import error
import json { Json }
import sql { Row }
import server/db { Tx }
import server/http
import server/row_ids { Id }
import server/verbs { Verbs }
import ./access { Bugs, Engineer, Manager, Member, Writer }
import ./bugs
import ./known_issues { Issue }
import ./links { Fix }
import ./locales { Language }
import ./notes { Wording }

pub fn add_routes(edit router: http.Router<Text>) {
  router.query("GET /bugs/:id/advice", show_advice)
  router.change("PUT /bugs/:id/advice", set_advice)
  router.change("DELETE /bugs/:id/advice", delete_advice)
}

pub data Draft is Json, Row { text: Wording }

// Fails with 404 if there's no such bug, or it has no advice of its own.
pub fn find(edit tx: Tx, bug: Id<Bugs>) -> Draft {
  error.found(tx.one<Draft>("select text from {access.advice()} where bug_id = {bug}"))
}

fn show_advice(_: Member, edit tx: Tx, id: Id<Bugs>) -> Draft { find(edit tx, id) }

fn set_advice(writer: Writer, edit tx: Tx, id: Id<Bugs>, draft: Draft) {
  bug = bugs.find(edit tx, id)
  tx.execute("""
    insert into {access.edit_advice(writer)} (bug_id, text) values ({bug.id}, {draft.text})
    on conflict (bug_id) do update set text = excluded.text
    """)
}

fn delete_advice(writer: Writer, edit tx: Tx, id: Id<Bugs>) {
  if tx.one<Int>("select 1 from {access.published_advice()} where bug_id = {id} limit 1")
      is not none {
    tx.execute("delete from {access.withdraw_published_advice(writer)} where bug_id = {id}")
  }

  tx.must_change("delete from {access.edit_advice(writer)} where bug_id = {id}")
}

// Replaces the channel's copies for the issues that aren't private.
pub fn replace_copies(manager: Manager, edit tx: Tx, channel: Str, issues: [Issue]) {
  public = issues.filter(issue => not issue.bug.is_private).map(issue => issue.bug.id)
  advised = tx.all<Id<Bugs>>("""
    select bug.id from {access.bugs()} join {access.advice()} on advice.bug_id = bug.id
    where bug.main_id = any({public})
    """)

  copies = access.edit_published_advice(manager)
  tx.execute("delete from {copies} where channel = {channel} and bug_id = any({advised})")
  tx.execute("""
    insert into {copies} (bug_id, channel, locale, text)
    select bug_id, {channel}, '', text from {access.advice()} where bug_id = any({advised})
    """)

  tx.execute("""
    insert into {copies} (bug_id, channel, locale, text)
    select bug_id, {channel}, translated.locale, translated.text
    from {access.advice()} join {access.advice_translations()} translated using (bug_id)
    where bug_id = any({advised}) and translated.original = advice.text
    """)
}

// A private bug keeps no published advice, so lifting its restriction can't bring any back. Call
// this after a restriction or a merge, or the database's private_bug_keeps_no_advice will refuse
// it.
pub fn withdraw_if_private(engineer: Engineer, edit tx: Tx, main_id: Id<Bugs>) {
  tx.execute("""
    delete from {access.published_advice_to_hide(engineer)}
    where bug_id in (select bug.id from {access.bugs()} where bug.main_id = {main_id})
      and exists (select 1 from {access.bugs()} where bug.main_id = {main_id} and bug.is_restricted)
    """)
}

// One bug's advice, in the most specific locale that suits a reader.
pub data Entry is Json, Row {
  bug: Id<Bugs>,
  text: Text,
  locale: Text?,  // Set if the text is a translation.
}

// For each main bug, its advice and that of its duplicates, in order of bug number.
pub type ByMainBug = Map<Id<Bugs>, List<Entry>>

data Found is Row { main_id: Id<Bugs>, entry: Entry }

fn group(main_bugs: [Id<Bugs>], take rows: List<Found>) -> ByMainBug {
  var grouped = Map.of(main_bugs, bug => (bug, List<Entry>()))
  for row in take rows { grouped[row.main_id].push(row.entry) }
  grouped
}

pub fn drafts(edit tx: Tx, main_bugs: [Id<Bugs>], language: Language) -> ByMainBug {
  rows = tx.all<Found>("""
    select distinct on (bug.id)
      bug.main_id, bug.id as bug, coalesce(translated.text, advice.text) as text, translated.locale
    from {access.bugs()} join {access.advice()} on advice.bug_id = bug.id
    left join {access.advice_translations()} translated on translated.bug_id = bug.id
      and translated.original = advice.text and translated.locale = any({language.tags()})
    where bug.main_id = any({main_bugs})
    order by bug.id, length(translated.locale) desc
    """)

  group(main_bugs, rows)
}

pub fn published(
  edit tx: Tx,
  main_bugs: [Id<Bugs>],
  channel: Str,
  language: Language,
) -> ByMainBug {
  usable: List<Text> = language.tags() + [""]  // The empty locale has the untranslated words.
  rows = tx.all<Found>("""
    select distinct on (bug.id) bug.main_id, bug.id as bug, text, nullif(locale, '') as locale
    from {access.bugs()} join {access.published_advice()} on bug_id = bug.id
    where bug.main_id = any({main_bugs}) and channel = {channel} and locale = any({usable})
    order by bug.id, length(published_advice.locale) desc
    """)

  group(main_bugs, rows)
}

// The issues with no draft on any of their bugs.
pub fn lacking(edit tx: Tx, issues: [Issue]) -> List<Fix> {
  advised = Set.of(tx.all<Id<Bugs>>("""
    select bug.main_id from {access.bugs()} join {access.advice()} on advice.bug_id = bug.id
    where bug.main_id = any({issues.map(issue => issue.bug.id)})
    """))

  issues.filter(issue => not advised.has(issue.bug.id)).map(issue => issue.bug)
}
