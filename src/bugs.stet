// Engineers record bugs under their tracker's numbers, restrict them and merge duplicates.
import error
import json { Json }
import sql { Row }
import server/db { Page, Tx }
import server/http { Created }
import server/owned
import server/row_ids { Id }
import server/verbs { Verbs }
import ./access { Bugs, Engineer, Member }
import ./advice

pub fn add_routes(edit router: http.Router<Text>) {
  router.read("GET /bugs", list_bugs)
  router.change("POST /bugs", add_bug)
  router.query("GET /bugs/:id", show_bug)
  router.change("PATCH /bugs/:id", edit_bug)
  router.change("POST /bugs/:id/merge", merge_bug)
}

pub type Title = Text
  where not it.is_blank() and it.char_count() <= 500, "must be 1 to 500 characters"

pub data Bug is Json, Row {
  id: Id<Bugs>,
  title: Title,
  is_restricted: Bool,
  duplicate_of: Id<Bugs>?,
}

// The bug that stands for this one and all that it has been merged with.
pub fn Bug.main_id(self) -> Id<Bugs> { @duplicate_of else @id }

// Fails with 404 if there's no such bug.
pub fn find(edit tx: Tx, id: Id<Bugs>) -> Bug { error.found(tx.find<Bug>(access.bugs(), id)) }

fn list_bugs(_: Member, paging: owned.Wanted<100>) -> Page<Bug> {
  db.page<Bug>(access.bugs(), "id", paging.page())
}

fn show_bug(_: Member, edit tx: Tx, id: Id<Bugs>) -> Bug { find(edit tx, id) }

type BugNumber = Int where it >= 1

// is_restricted has no default, so that forgetting it can't make a bug public.
data NewBug is Json { id: BugNumber, title: Title, is_restricted: Bool }

fn add_bug(engineer: Engineer, edit tx: Tx, new: NewBug) -> Created<Bug> {
  added = tx.execute_one<Bug>("""
    insert into {access.edit_bugs(engineer)} (id, title, is_restricted)
    values ({new.id}, {new.title}, {new.is_restricted})
    on conflict (id) do nothing returning *
    """)

  Created(added else fail error.conflict("That bug is already recorded.", code: "bug_exists"))
}

data Editable is Json { title: Title, is_restricted: Bool }

fn edit_bug(engineer: Engineer, edit tx: Tx, id: Id<Bugs>, patch: http.Patch<Editable>) -> Bug {
  bug = find(edit tx, id)
  wanted = patch.applied_to(Editable { title: bug.title, is_restricted: bug.is_restricted })
  edited = Bug { ..bug, title: wanted.title, is_restricted: wanted.is_restricted }
  tx.save(access.edit_bugs(engineer), bug, edited)
  if edited.is_restricted { advice.withdraw_if_private(engineer, edit tx, bug.main_id()) }
  edited
}

data Merge is Json { into: Id<Bugs> }

// The bug's own duplicates go with it.
fn merge_bug(engineer: Engineer, edit tx: Tx, id: Id<Bugs>, merge: Merge) -> Bug {
  bug = find(edit tx, id)
  target =
    error.check_field("into", tx.find<Bug>(access.bugs(), merge.into), "must be a recorded bug")
  main_id = target.main_id()
  if main_id == id {
    fail error.conflict("A bug can't be a duplicate of itself.", code: "merge_cycle")
  }

  if bug.duplicate_of is some(current) and current != main_id {
    fail error.conflict("The bug is already a duplicate of another.", code: "already_merged")
  }

  tx.execute(
    "update {access.edit_bugs(engineer)} set duplicate_of = {main_id} where main_id = {id}"
  )
  advice.withdraw_if_private(engineer, edit tx, main_id)
  Bug { ..bug, duplicate_of: main_id }
}
