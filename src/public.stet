// All that can be read without an account. package.stet allows a public route in no other module.
import error
import json { Json }
import server/db { Page, Tx }
import server/http { Anyone }
import server/owned
import server/verbs { Verbs }
import ./access
import ./channels { ChannelName, Release }
import ./corrections { Correction }
import ./entries { IssueEntry, NoteEntry }
import ./known_issues
import ./locales { Language }
import ./releases { Filter }
import ./versions { Version }

pub fn add_routes(edit router: http.Router<Text>) {
  router.read("GET /public/releases", list_releases)
  router.query("GET /public/releases/:channel/:version", show_release)
}

fn list_releases(_: Anyone, filter: Filter, paging: owned.Wanted<100>) -> Page<Release> {
  releases.page_of(access.releases().where("state = 'published'"), filter, paging.page())
}

type PublicView {
  release: Release,
  notes: List<NoteEntry>,
  corrections: List<Correction>,
  known_issues: List<IssueEntry>,
}
  claim @release.state == :published
  claim every note in @notes { note.is_published and not note.is_private }
  claim every correction in @corrections { correction.is_published and not correction.is_private }
  claim every issue in @known_issues { not issue.is_private }

PublicView is Json

// What's read of a published release, with its private entries still in it.
pub data Contents {
  release: Release,
  notes: List<NoteEntry>,
  corrections: List<Correction>,
  known_issues: List<IssueEntry>,
}

fn show_release(
  _: Anyone,
  edit tx: Tx,
  channel: ChannelName,
  version: Version,
  language: Language,
) -> PublicView {
  claim if succeeds {
    any redact(_) returned view { identical(result, view) }
  }

  here = channels.locate(edit tx, channel, version)
  release = here.release()
  if release.state != :published { fail error.not_found() }

  issues = known_issues.of(edit tx, here)
  redact(Contents {
    release,
    notes: entries.of_published_notes(edit tx, here, language),
    corrections: corrections.published(edit tx, here, language),
    known_issues: entries.of_issues(edit tx, issues, channel, language),
  })
}

// Keep all that's done with the entries in here, where the proof below covers it.
fn redact(contents: Contents) -> PublicView {
  proved require contents.release.state == :published

  // Nothing that's public is held back.
  claim every note in contents.notes {
    if note.is_published and not note.is_private { result.notes.has(note) }
  }

  claim every entry in contents.corrections {
    if entry.is_published and not entry.is_private { result.corrections.has(entry) }
  }

  claim every issue in contents.known_issues { issue.is_private or result.known_issues.has(issue) }

  PublicView {
    release: contents.release,
    notes: contents.notes.filter(note => note.is_published and not note.is_private),
    corrections: contents.corrections.filter(entry => entry.is_published and not entry.is_private),
    known_issues: contents.known_issues.filter(issue => not issue.is_private),
  }
}

pub type Entry = note(NoteEntry) | correction(Correction) | known_issue(IssueEntry)

// A private entry or a draft makes no difference to the view, whatever it says and wherever it is
// in its list. Nothing calls this. `fails nothing` rules out a refusal that could give one away.
pub fn hidden_entry_changes_nothing(contents: Contents, entry: Entry, at: Size) -> ProofOnly<Bool>
    fails nothing {
  claim result

  if contents.release.state != :published { return proof_only(true) }
  var other = copy contents
  match entry {
    :note(note) => if (note.is_private or not note.is_published) and at <= other.notes.size {
      other.notes.insert(at, note)
    }
    :correction(told) => if (told.is_private or not told.is_published)
        and at <= other.corrections.size {
      other.corrections.insert(at, told)
    }
    :known_issue(issue) => if issue.is_private and at <= other.known_issues.size {
      other.known_issues.insert(at, issue)
    }
  }

  without = redact(contents)
  with_entry = redact(other)
  proof_only(identical(without, with_entry))
}
