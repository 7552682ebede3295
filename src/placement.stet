// Finds where notes belong. A draft's place is never stored. It's worked out from the landings each
// time, so no write has to remember to move it.
import server/db { Tx }
import ./channels { Channel }
import ./links { LinkedNote }
import ./timeline

pub data Placed { note: LinkedNote, at: Size }

// Leaves out the notes that no release of the channel shows yet.
pub fn place(edit tx: Tx, channel: Channel, notes: [LinkedNote]) -> List<Placed> {
  histories = channel.histories(edit tx, notes.flat_map(note => note.needs))
  notes.filter_map(note => {
    fix = note.needs.map(change => histories[change])
    Placed { note, at: try timeline.place_note(channel.states, fix, none) }
  })
}
