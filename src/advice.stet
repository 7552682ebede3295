// Writers tell readers what a bug breaks, and how to get around it.
import error
import json { Json }
import sql { Row }
import server/db { Tx }
import server/http
import server/row_ids { Id }
import server/verbs { Verbs }
import ./access { Bugs, Member, Writer }
import ./bugs
import ./notes { Wording }

pub fn add_routes(edit router: http.Router<Text>) {
  router.query("GET /bugs/:id/advice", show_advice)
  router.change("PUT /bugs/:id/advice", set_advice)
  router.change("DELETE /bugs/:id/advice", delete_advice)
}

pub data Draft is Json, Row { text: Wording }

// Fails with 404 if there's no such bug, or it has no advice of its own.
pub fn find(edit tx: Tx, bug: Id<Bugs>) -> Draft {
  error.found(tx.one<Draft>("select text from {access.advice()} where bug_id = {bug}"))
}

fn show_advice(_: Member, edit tx: Tx, id: Id<Bugs>) -> Draft { find(edit tx, id) }

fn set_advice(writer: Writer, edit tx: Tx, id: Id<Bugs>, draft: Draft) {
  bug = bugs.find(edit tx, id)
  tx.execute("""
    insert into {access.edit_advice(writer)} (bug_id, text) values ({bug.id}, {draft.text})
    on conflict (bug_id) do update set text = excluded.text
    """)
}

fn delete_advice(writer: Writer, edit tx: Tx, id: Id<Bugs>) {
  tx.must_change("delete from {access.edit_advice(writer)} where bug_id = {id}")
}
