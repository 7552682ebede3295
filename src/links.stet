// How notes, bugs and changes are tied together once merges are followed. Bugs that were merged
// count as one, whichever of them a note or a change names.
import sql { Row }
import server/db { Tx }
import server/row_ids { Id }
import ./access { Bugs, Changes, Notes, Releases }

data Link is Row { note_id: Id<Notes>, bug_id: Id<Bugs>, is_restricted: Bool }

// A note is linked to the bugs that it names, and to all that were merged with those.
fn links() -> sql.Rows<Link> {
  """
    select note_bug.note_id, merged.id as bug_id, merged.is_restricted
    from {access.note_bugs()}
    join {access.bugs()} named on named.id = note_bug.bug_id
    join {access.bugs()} merged on merged.main_id = named.main_id
    """
}

pub data LinkedNote is Row {
  id: Id<Notes>,
  text: Text,
  bugs: List<Id<Bugs>>,  // Those that its writer named.
  is_private: Bool,
  needs: List<Id<Changes>>,
  has_unfixed_bug: Bool,  // One of its bugs has no change yet, so `needs` is incomplete.
}

pub fn notes() -> sql.Rows<LinkedNote> {
  """
    select note.id, note.text,
      array(
        select note_bug.bug_id from {access.note_bugs()} where note_bug.note_id = note.id
        order by note_bug.bug_id
      ) as bugs,
      exists (
        select 1 from {links()} link where link.note_id = note.id and link.is_restricted
      ) as is_private,
      array(
        select distinct change.id
        from {links()} link join {access.changes()} on change.bug_id = link.bug_id
        where link.note_id = note.id and not change.is_obsolete
      ) as needs,
      exists (
        select 1 from {access.note_bugs()} join {access.bugs()} named on named.id = note_bug.bug_id
        where note_bug.note_id = note.id and not exists (
          select 1 from {access.bugs()} join {access.changes()} on change.bug_id = bug.id
          where bug.main_id = named.main_id and not change.is_obsolete)
      ) as has_unfixed_bug
    from {access.notes()}
    """
}

// A main bug, together with its duplicates.
pub data Fix is Row { id: Id<Bugs>, title: Text, is_private: Bool, needs: List<Id<Changes>> }

// `needs` isn't a join, since with no statistics yet, Postgres would scan every change for each
// bug.
pub fn fixes() -> sql.Rows<Fix> {
  """
    select main.id, main.title,
      exists (
        select 1 from {access.bugs()} where bug.main_id = main.id and bug.is_restricted
      ) as is_private,
      array(
        select unnest(array(
          select change.id from {access.changes()}
          where change.bug_id = bug.id and not change.is_obsolete))
        from {access.bugs()} where bug.main_id = main.id
      ) as needs
    from {access.bugs()} main where main.duplicate_of is null
    """
}

pub fn notes_of(edit tx: Tx, main_bugs: [Id<Bugs>]) -> List<Id<Notes>> {
  tx.all<Id<Notes>>("""
    select distinct note_id from {access.bugs()} join {access.note_bugs()} on bug_id = bug.id
    where bug.main_id = any({main_bugs})
    """)
}

// The main bugs that had a change land in any of these releases.
pub fn landed_in(edit tx: Tx, releases: [Id<Releases>]) -> List<Id<Bugs>> {
  tx.all<Id<Bugs>>("""
    select distinct bug.main_id from {access.landings()}
    join {access.changes()} on change.id = landing.change_id
    join {access.bugs()} on bug.id = change.bug_id
    where landing.release_id = any({releases}) and landing.state = 'landed'
    """)
}
