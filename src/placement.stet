// Finds where notes belong. A draft's place is never stored. It's worked out from the landings each
// time, so no write has to remember to move it.
import server/db { Tx }
import server/row_ids { Id }
import ./access { Bugs }
import ./channels { Channel, Location }
import ./links { Fix, LinkedNote }
import ./timeline { History }

pub data Placed { note: LinkedNote, at: Size }

// Leaves out the notes that no release of the channel shows yet.
pub fn place(edit tx: Tx, channel: Channel, notes: [LinkedNote]) -> List<Placed> {
  histories = channel.histories(edit tx, notes.flat_map(note => note.needs))
  notes.filter_map(note => {
    fix: List<History> = if note.has_unfixed_bug {
      []
    } else {
      note.needs.map(change => histories[change])
    }

    Placed { note, at: try timeline.place_note(channel.states, fix, none) }
  })
}

pub fn notes_at(edit tx: Tx, here: Location) -> List<Placed> {
  ids = links.notes_of(edit tx, possible_arrivals(edit tx, here))
  notes =
    tx.all<LinkedNote>("select * from {links.notes()} linked where id = any({ids}) order by id")
  place(edit tx, here.channel, notes).filter(placed => placed.at == here.at)
}

// The fixes that first appear in this release, and have no note.
pub fn fixes_without_text(edit tx: Tx, here: Location) -> List<Fix> {
  ids = possible_arrivals(edit tx, here)
  fixes = tx.all<Fix>(
    "select * from {links.fixes()} fix where id = any({ids}) and not has_note order by id"
  )
  histories = here.channel.histories(edit tx, fixes.flat_map(fix => fix.needs))
  fixes.filter(fix => {
    timeline.first_with(here.channel.states, fix.needs.map(change => histories[change])) == here.at
  })
}

fn possible_arrivals(edit tx: Tx, here: Location) -> List<Id<Bugs>> {
  start = timeline.arrivals_start(here.channel.states, here.at)
  links.landed_in(edit tx, here.channel.releases[start..here.at + 1].map(release => release.id))
}
