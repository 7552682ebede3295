// A release manager publishes a release, which pins its draft notes there for good, and gives the
// channel the current advice for its known issues.
import json { Json }
import sql { Row }
import server/db { Tx }
import server/http
import server/row_ids { Id }
import server/verbs { Verbs }
import ./access { Changes, Manager, Notes, Releases }
import ./advice
import ./channels { ChannelName, Release }
import ./corrections
import ./entries { BugEntry }
import ./known_issues
import ./placement
import ./translations
import ./versions { Version }

pub fn add_routes(edit router: http.Router<Text>) {
  router.change("POST /releases/:channel/:version/publish", publish_release)
}

data NewPublication is Row {
  note_id: Id<Notes>,
  channel: Text,
  release_id: Id<Releases>,
  text: Text,
  needs: List<Id<Changes>>,
}

data Outcome is Json {
  release: Release,
  published: List<Id<Notes>>,
  withheld: List<Id<Notes>>,
  unannounced_fixes: List<BugEntry>,
  issues_without_advice: List<BugEntry>,
}

// Private notes stay drafts. Publishing again adds the drafts that have come or been cleared since.
fn publish_release(
  manager: Manager,
  edit tx: Tx,
  channel: ChannelName,
  version: Version,
) -> Outcome {
  here = channels.locate(edit tx, channel, version)
  here.require_not_canceled()
  release_id = here.release().id
  drafts = placement.drafts_at(edit tx, here)
  publications = drafts.filter(note => not note.is_private).map(note => {
    NewPublication { note_id: note.id, channel, release_id, text: note.text, needs: note.needs }
  })

  tx.must_change(
    "update {access.edit_releases(manager)} set state = 'published' where id = {release_id}"
  )
  _ = tx.insert_all(access.edit_publications(manager), publications)
  translations.publish_new(manager, edit tx, release_id)

  // The channel is read again, since this release now counts as published.
  shipped = channels.locate(edit tx, channel, version)
  corrections.publish_due(edit tx, shipped.channel, corrections.at_risk())

  // These come after the notes, since a new note can answer a report.
  issues = known_issues.of(edit tx, shipped)
  advice.replace_copies(manager, edit tx, channel, issues)

  withheld = drafts.filter(note => note.is_private).map(note => note.id)
  Outcome {
    release: shipped.release(),
    published: publications.map(publication => publication.note_id),
    withheld,
    unannounced_fixes: placement.gaps(edit tx, shipped, withheld).unannounced.map(entries.of_bug),
    issues_without_advice: advice.lacking(edit tx, issues).map(entries.of_bug),
  }
}
