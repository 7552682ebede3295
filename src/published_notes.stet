// Reads where a channel's notes were published, and with which changes. publishing.stet adds them.
import sql { Row }
import server/db { Tx }
import server/row_ids { Id }
import ./access { Changes, Notes, Publications, Releases }

pub data PublishedNote is Row {
  note_id: Id<Notes>,
  release_id: Id<Releases>,
  needs: List<Id<Changes>>,
  serial: Int,  // Higher for one that was published later in the channel.
}

// This joins no other table. A publishing can add thousands of rows at once, and a join that
// Postgres had planned for a few would then take many seconds.
pub fn among(edit tx: Tx, channel: Str, rows: sql.Rows<Publications>) -> List<PublishedNote> {
  tx.all<PublishedNote>("""
    select note_id, release_id, needs, serial from {rows} where channel = {channel} order by note_id
    """)
}

// Leaves out the notes that the channel hasn't published.
pub fn of(edit tx: Tx, channel: Str, notes: [Id<Notes>]) -> List<PublishedNote> {
  among(edit tx, channel, access.publications().where("note_id = any({notes})"))
}
