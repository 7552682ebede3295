// All that can be read without an account. package.stet allows a public route in no other module.
import error
import json { Json }
import server/db { Page, Tx }
import server/http { Anyone }
import server/owned
import server/verbs { Verbs }
import ./access
import ./channels { ChannelName, Release }
import ./corrections { Correction }
import ./known_issues
import ./locales { Language }
import ./releases { Filter }
import ./versions { Version }
import ./views { BugEntry, NoteEntry }

pub fn add_routes(edit router: http.Router<Text>) {
  router.read("GET /public/releases", list_releases)
  router.query("GET /public/releases/:channel/:version", show_release)
}

fn list_releases(_: Anyone, filter: Filter, paging: owned.Wanted<100>) -> Page<Release> {
  releases.page_of(access.releases().where("state = 'published'"), filter, paging.page())
}

type PublicView {
  release: Release,
  notes: List<NoteEntry>,
  corrections: List<Correction>,
  known_issues: List<BugEntry>,
}
  claim @release.state == :published
  claim every note in @notes { note.is_published and not note.is_private }
  claim every correction in @corrections { correction.is_published and not correction.is_private }
  claim every issue in @known_issues { not issue.is_private }

PublicView is Json

fn show_release(
  _: Anyone,
  edit tx: Tx,
  channel: ChannelName,
  version: Version,
  language: Language,
) -> PublicView {
  here = channels.locate(edit tx, channel, version)
  release = here.release()
  if release.state != :published { fail error.not_found() }

  PublicView {
    release,
    notes: views.published_notes(edit tx, here, language)
      .filter(note => note.is_published and not note.is_private),
    corrections: corrections.published(edit tx, here)
      .filter(entry => entry.is_published and not entry.is_private),
    known_issues: known_issues.of(edit tx, here)
      .map(views.bug_entry)
      .filter(issue => not issue.is_private),
  }
}
