// A release's view.
import json { Json }
import server/db { Tx }
import server/http
import server/row_ids { Id }
import server/verbs { Verbs }
import ./access { Bugs, Member, Notes }
import ./channels { ChannelName, Location, Release }
import ./links { Fix }
import ./placement
import ./versions { Version }

pub fn add_routes(edit router: http.Router<Text>) {
  router.query("GET /releases/:channel/:version", show_release)
}

pub data NoteEntry is Json { id: Id<Notes>, text: Text, bugs: List<Id<Bugs>>, is_private: Bool }
pub data BugEntry is Json { id: Id<Bugs>, title: Text, is_private: Bool }

data View is Json { release: Release, notes: List<NoteEntry>, fixes_without_text: List<BugEntry> }

fn show_release(_: Member, edit tx: Tx, channel: ChannelName, version: Version) -> View {
  here = channels.locate(edit tx, channel, version)
  View {
    release: here.release(),
    notes: draft_notes(edit tx, here),
    fixes_without_text: placement.fixes_without_text(edit tx, here).map(bug_entry),
  }
}

fn draft_notes(edit tx: Tx, here: Location) -> List<NoteEntry> {
  placement.notes_at(edit tx, here).map(placed => {
    note = placed.note
    NoteEntry { id: note.id, text: note.text, bugs: note.bugs, is_private: note.is_private }
  })
}

fn bug_entry(fix: Fix) -> BugEntry {
  BugEntry { id: fix.id, title: fix.title, is_private: fix.is_private }
}
