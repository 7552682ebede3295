// Finds where notes belong. A draft's place is never stored. It's worked out from the landings each
// time, so no write has to remember to move it.
import sql { Row }
import server/db { Tx }
import server/row_ids { Id }
import ./access { Bugs, Changes, Notes, Releases }
import ./channels { Channel, Location }
import ./links { Fix, LinkedNote }
import ./placement_rules
import ./published_notes
import ./records
import ./timeline { History, Scope }

pub data Placed { note: LinkedNote, at: Size, is_published: Bool }

// Leaves out the notes that no release of the channel shows yet.
pub fn place(edit tx: Tx, channel: Channel, notes: [LinkedNote]) -> List<Placed> {
  pinned = published_notes.of(edit tx, channel.name, notes.map(note => note.id))
  published = Map.of(pinned, note => (note.note_id, channel.position(note.release_id)))

  // A published note's place doesn't depend on its changes, so those aren't read.
  needed = notes.flat_map(note => if published.has(note.id) { [] } else { copy note.needs })
  histories = records.histories(edit tx, channel, needed)
  notes.filter_map(note => {
    fix: List<History> = if note.has_unfixed_bug or published.has(note.id) {
      []
    } else {
      note.needs.map(change => histories[change])
    }

    at = try placement_rules.place_note(channel.states, fix, published.get(note.id))
    Placed { note, at, is_published: published.has(note.id) }
  })
}

pub fn drafts_at(edit tx: Tx, here: Location) -> List<LinkedNote> {
  ids = links.notes_of(edit tx, possible_arrivals(edit tx, here, :upcoming))
  notes =
    tx.all<LinkedNote>("select * from {links.notes()} linked where id = any({ids}) order by id")
  place(edit tx, here.channel, notes)
    .filter(placed => placed.at == here.at and not placed.is_published)
    .map(placed => placed.note)
}

// The fixes that arrive in a release with a change that its readers aren't told of.
pub data Gaps { without_text: List<Fix> = [], unannounced: List<Fix> = [] }

// `drafts` are the ones that the release shows.
pub fn gaps(edit tx: Tx, here: Location, drafts: [Id<Notes>]) -> Gaps {
  channel = here.channel
  ids = possible_arrivals(edit tx, here, placement_rules.scope_of(here.release().state))
  shown = Set.of(drafts)
  var with_text = Set<Id<Changes>>(), told = Set<Id<Changes>>()
  for cover in covers(edit tx, channel, ids) {
    with_text.add(cover.change_id)
    is_out = cover.published_in is some(release) and channel.position(release) <= here.at
    if is_out or shown.has(cover.note_id) { told.add(cover.change_id) }
  }

  untold = tx.all<Fix>("select * from {links.fixes()} fix where id = any({ids}) order by id")
    .filter(fix => not fix.needs.all(change => told.has(change)))
  histories = records.histories(edit tx, channel, untold.flat_map(fix => fix.needs))
  var found = Gaps {}
  for fix in untold {
    changes = fix.needs.map(change => histories[change])
    has_text = fix.needs.all(change => with_text.has(change))
    match placement_rules.gap_in(channel.states, changes, has_text, here.at) else continue {
      :without_text => found.without_text.push(fix)
      :unannounced => found.unannounced.push(fix)
    }
  }

  found
}

data Cover is Row { change_id: Id<Changes>, note_id: Id<Notes>, published_in: Id<Releases>? }

// A draft covers all of its bugs' changes, and a published note those that it was published with.
fn covers(edit tx: Tx, channel: Channel, main_bugs: [Id<Bugs>]) -> List<Cover> {
  tx.all<Cover>("""
    select change.id as change_id, note_bug.note_id, publication.release_id as published_in
    from {access.bugs()} named join {access.note_bugs()} on note_bug.bug_id = named.id
    join {access.bugs()} merged on merged.main_id = named.main_id
    join {access.changes()} on change.bug_id = merged.id
    left join {access.publications()}
      on publication.note_id = note_bug.note_id and publication.channel = {channel.name}
    where named.main_id = any({main_bugs})
      and (publication.needs is null or change.id = any(publication.needs))
    """)
}

fn possible_arrivals(edit tx: Tx, here: Location, scope: Scope) -> List<Id<Bugs>> {
  start = timeline.arrivals_start(here.channel.states, here.at, scope)
  links.landed_in(edit tx, here.channel.releases[start..here.at + 1].map(release => release.id))
}
