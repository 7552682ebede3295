// Finds where notes belong. A draft's place is never stored. It's worked out from the landings each
// time, so no write has to remember to move it.
import sql { Row }
import server/db { Tx }
import server/row_ids { Id }
import ./access { Bugs, Notes, Releases }
import ./channels { Channel, Location }
import ./links { Fix, LinkedNote }
import ./timeline { History }

pub data Placed { note: LinkedNote, at: Size, is_published: Bool }

data Pinned is Row { note_id: Id<Notes>, release_id: Id<Releases> }

// Leaves out the notes that no release of the channel shows yet.
pub fn place(edit tx: Tx, channel: Channel, notes: [LinkedNote]) -> List<Placed> {
  histories = channel.histories(edit tx, notes.flat_map(note => note.needs))
  pinned = tx.all<Pinned>("""
    select note_id, release_id from {access.publications()}
    where channel = {channel.name} and note_id = any({notes.map(note => note.id)})
    """)

  published = Map.of(pinned, pin => (pin.note_id, channel.position(pin.release_id)))
  notes.filter_map(note => {
    fix: List<History> = if note.has_unfixed_bug {
      []
    } else {
      note.needs.map(change => histories[change])
    }

    at = try timeline.place_note(channel.states, fix, published.get(note.id))
    Placed { note, at, is_published: published.has(note.id) }
  })
}

pub fn drafts_at(edit tx: Tx, here: Location) -> List<LinkedNote> {
  ids = links.notes_of(edit tx, possible_arrivals(edit tx, here))
  notes =
    tx.all<LinkedNote>("select * from {links.notes()} linked where id = any({ids}) order by id")
  place(edit tx, here.channel, notes)
    .filter(placed => placed.at == here.at and not placed.is_published)
    .map(placed => placed.note)
}

// The fixes that first appear in this release, and have a change that no note covers. A draft
// covers all of its bugs' changes, and a published note those that it was published with.
pub fn fixes_without_text(edit tx: Tx, here: Location) -> List<Fix> {
  ids = possible_arrivals(edit tx, here)
  fixes = tx.all<Fix>("""
    select * from {links.fixes()} fix
    where id = any({ids}) and exists (
      select 1 from unnest(fix.needs) needed (id) where not exists (
        select 1 from {access.bugs()} join {access.note_bugs()} on note_bug.bug_id = bug.id
        left join {access.publications()}
          on publication.note_id = note_bug.note_id and publication.channel = {here.channel.name}
        where bug.main_id = fix.id
          and (publication.needs is null or needed.id = any(publication.needs))))
    order by id
    """)

  histories = here.channel.histories(edit tx, fixes.flat_map(fix => fix.needs))
  fixes.filter(fix => {
    timeline.first_with(here.channel.states, fix.needs.map(change => histories[change])) == here.at
  })
}

fn possible_arrivals(edit tx: Tx, here: Location) -> List<Id<Bugs>> {
  start = timeline.arrivals_start(here.channel.states, here.at)
  links.landed_in(edit tx, here.channel.releases[start..here.at + 1].map(release => release.id))
}
