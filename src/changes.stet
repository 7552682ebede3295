// Engineers record the changes that make up a bug's fix.
import error
import json { Json }
import sql { Row }
import server/db { Page, Tx }
import server/http { Created }
import server/owned
import server/row
import server/row_ids { Id }
import server/verbs { Verbs }
import ./access { Bugs, Changes, Engineer, Member }
import ./bugs { Title }

pub fn add_routes(edit router: http.Router<Text>) {
  router.query("GET /bugs/:id/changes", list_changes)
  router.change("POST /bugs/:id/changes", add_change)
  router.change("PATCH /changes/:id", edit_change)
}

// An obsolete change was abandoned or replaced, so its bug's fix doesn't wait for it.
pub data Change is Json, Row {
  id: Id<Changes>,
  bug_id: Id<Bugs>,
  summary: Title,
  is_obsolete: Bool,
}

// Fails with 404 if there's no such change.
pub fn find(edit tx: Tx, id: Id<Changes>) -> Change {
  error.found(tx.find<Change>(access.changes(), id))
}

// Includes the changes of the bugs that it has been merged with.
fn list_changes(_: Member, edit tx: Tx, id: Id<Bugs>, paging: owned.Wanted<100>) -> Page<Change> {
  main_id = bugs.find(edit tx, id).main_id()
  rows = access.changes()
    .where("bug_id in (select bug.id from {access.bugs()} where bug.main_id = {main_id})")
  tx.page<Change>(rows, "id", paging.page())
}

data NewChange is Json { summary: Title }

fn add_change(engineer: Engineer, edit tx: Tx, id: Id<Bugs>, new: NewChange) -> Created<Change> {
  bug = bugs.find(edit tx, id)
  Created(row.required(tx.execute_one<Change>("""
    insert into {access.edit_changes(engineer)} (bug_id, summary) values ({bug.id}, {new.summary})
    returning *
    """)))
}

data Editable is Json { summary: Title, is_obsolete: Bool }

fn edit_change(
  engineer: Engineer,
  edit tx: Tx,
  id: Id<Changes>,
  patch: http.Patch<Editable>,
) -> Change {
  change = find(edit tx, id)
  wanted = patch.applied_to(Editable { summary: change.summary, is_obsolete: change.is_obsolete })
  edited = Change { ..change, summary: wanted.summary, is_obsolete: wanted.is_obsolete }
  tx.save(access.edit_changes(engineer), change, edited)
  edited
}
