// Writers attach notes to bugs.
import error
import format
import json { Json }
import sql { Row }
import server/db { Page, Tx }
import server/http { Created }
import server/owned
import server/row
import server/row_ids { Id }
import server/verbs { Verbs }
import ./access { Bugs, Member, Notes, Writer }
import ./channels
import ./links { LinkedNote }
import ./placement

pub fn add_routes(edit router: http.Router<Text>) {
  router.read("GET /notes", list_notes)
  router.change("POST /notes", add_note)
  router.query("GET /notes/:id", show_note)
  router.change("PATCH /notes/:id", edit_note)
  router.change("DELETE /notes/:id", delete_note)
}

pub type Wording = Text
  where not it.is_blank() and it.char_count() <= 5000, "must be 1 to 5000 characters"

type BugList = List<Id<Bugs>> where 1 <= it.size <= 200

pub data Note is Json, Row { id: Id<Notes>, text: Wording, bugs: BugList, is_private: Bool }
data Editable is Json { text: Wording, bugs: BugList }

// Fails with 404 if there's no such note.
pub fn find(edit tx: Tx, id: Id<Notes>) -> Note { error.found(tx.find<Note>(links.notes(), id)) }

fn list_notes(_: Member, paging: owned.Wanted<100>) -> Page<Note> {
  db.page<Note>(links.notes(), "id", paging.page())
}

data Place is Json { channel: Text, version: Text, is_published: Bool }
data NoteWithPlaces is Json { note: format.Flat<Note>, places: List<Place> }

fn show_note(_: Member, edit tx: Tx, id: Id<Notes>) -> NoteWithPlaces {
  linked = [error.found(tx.find<LinkedNote>(links.notes(), id))]
  var places = List<Place>()
  for name in channels.names(edit tx) {
    channel = channels.load(edit tx, name)
    for placed in placement.place(edit tx, channel, linked) {
      version = channel.releases[placed.at].version
      places.push(Place { channel: name, version, is_published: placed.is_published })
    }
  }

  NoteWithPlaces { note: format.Flat(find(edit tx, id)), places }
}

fn add_note(writer: Writer, edit tx: Tx, new: Editable) -> Created<Note> {
  id = row.required(
    tx.execute_one<Id<Notes>>(
      "insert into {access.edit_notes(writer)} (text) values ({new.text}) returning id"
    )
  )

  attach(writer, edit tx, id, new.bugs, prior_publications: 0)
  Created(find(edit tx, id))
}

fn edit_note(writer: Writer, edit tx: Tx, id: Id<Notes>, patch: http.Patch<Editable>) -> Note {
  note = find(edit tx, id)
  wanted = patch.applied_to(Editable { text: note.text, bugs: note.bugs })
  tx.must_change("update {access.edit_notes(writer)} set text = {wanted.text} where id = {id}")
  if Set.of(wanted.bugs) != Set.of(note.bugs) { change_bugs(writer, edit tx, note, wanted.bugs) }
  find(edit tx, id)
}

// Only a manager may change a published note's bugs. One stays for good once the note has been
// published with it, which is when the note has more publications than when the bug was added.
fn change_bugs(writer: Writer, edit tx: Tx, note: Note, wanted: [Id<Bugs>]) {
  publications = count_publications(edit tx, note.id)
  if publications > 0 { writer.require_manager() }

  dropped = note.bugs.filter(bug => not wanted.has(bug))
  pinned = tx.all<Id<Bugs>>("""
    select bug_id from {access.note_bugs()}
    where note_id = {note.id} and prior_publications < {publications}
    """)

  if dropped.any(bug => pinned.has(bug)) {
    fail error.conflict(
      "A note can't lose a bug that it was published with.",
      code: "note_published",
    )
  }

  tx.execute("""
    delete from {access.edit_note_bugs(writer)} where note_id = {note.id} and bug_id = any({dropped})
    """)

  added = wanted.filter(bug => not note.bugs.has(bug))
  attach(writer, edit tx, note.id, added, prior_publications: publications)
}

data NoteBug is Row { note_id: Id<Notes>, bug_id: Id<Bugs>, prior_publications: Int }

fn attach(
  writer: Writer,
  edit tx: Tx,
  note_id: Id<Notes>,
  bugs: [Id<Bugs>],
  prior_publications: Int,
) {
  recorded = tx.all<Id<Bugs>>("select id from {access.bugs()} where id = any({bugs})")
  if recorded.size != Set.of(bugs).size {
    fail error.bad_request("Each of a note's bugs has to be recorded first.", code: "unknown_bug")
  }

  _ = tx.insert_all(
    access.edit_note_bugs(writer),
    recorded.map(bug_id => NoteBug { note_id, bug_id, prior_publications }),
  )
}

fn delete_note(writer: Writer, edit tx: Tx, id: Id<Notes>) {
  if count_publications(edit tx, id) > 0 {
    fail error.conflict("A published note can't be deleted.", code: "note_published")
  }

  tx.must_change("delete from {access.edit_notes(writer)} where id = {id}")
}

fn count_publications(edit tx: Tx, id: Id<Notes>) -> Int {
  row.required(tx.one<Int>("select count(*) from {access.publications()} where note_id = {id}"))
}
