// A release as the team sees it, with its drafts and all that's private.
import format
import json { Json }
import sql { Row }
import server/db { Tx }
import server/http
import server/row_ids { Id }
import server/verbs { Verbs }
import ./access { Bugs, Member, Notes }
import ./advice
import ./channels { ChannelName, Location, Release }
import ./corrections { Correction }
import ./known_issues { Issue }
import ./links { Fix, LinkedNote }
import ./locales { Language }
import ./placement
import ./translations { Translated }
import ./versions { Version }

pub fn add_routes(edit router: http.Router<Text>) {
  router.query("GET /releases/:channel/:version", show_release)
}

pub data NoteEntry is Json {
  id: Id<Notes>,
  text: Text,
  locale: Text? = none,  // Set if the text is a translation.
  bugs: List<Id<Bugs>>,
  is_private: Bool,
  is_published: Bool,
}

NoteEntry is Row { skip locale }

pub data BugEntry is Json { id: Id<Bugs>, title: Text, is_private: Bool }

pub data IssueEntry is Json {
  id: Id<Bugs>,
  title: Text,
  is_private: Bool,
  advice: List<advice.Entry>,
  fixed_in: Text?,
}

data TeamIssue is Json { entry: format.Flat<IssueEntry>, draft_advice: List<advice.Entry> }

data View is Json {
  release: Release,
  notes: List<NoteEntry>,
  corrections: List<Correction>,
  known_issues: List<TeamIssue>,
  fixes_without_text: List<BugEntry>,
  unannounced_fixes: List<BugEntry>,
  issues_without_advice: List<BugEntry>,
}

fn show_release(
  _: Member,
  edit tx: Tx,
  channel: ChannelName,
  version: Version,
  language: Language,
) -> View {
  // Postgres keeps a plan until it next analyzes the tables, and one that was made for a few drafts
  // takes seconds on thousands. Planning afresh would slow a small public page by a quarter.
  _ = tx.one<Text>("select set_config('plan_cache_mode', 'force_custom_plan', true)")

  here = channels.locate(edit tx, channel, version)
  drafts = placement.drafts_at(edit tx, here)
  gaps = placement.gaps(edit tx, here, drafts.map(note => note.id))
  issues = known_issues.of(edit tx, here)
  View {
    release: here.release(),
    notes: published_notes(edit tx, here, language) + draft_notes(edit tx, drafts, language),
    corrections: corrections.published(edit tx, here, language)
      + corrections.drafts(edit tx, here, language)
      + corrections.foreseen(edit tx, here, drafts, language),
    known_issues: team_issues(edit tx, issues, channel, language),
    fixes_without_text: gaps.without_text.map(bug_entry),
    unannounced_fixes: gaps.unannounced.map(bug_entry),
    issues_without_advice: advice.lacking(edit tx, issues).map(bug_entry),
  }
}

pub fn published_notes(edit tx: Tx, here: Location, language: Language) -> List<NoteEntry> {
  notes = tx.all<NoteEntry>("""
    select linked.id, publication.text, linked.bugs, linked.is_private, true as is_published
    from {access.publications()} join {links.notes()} linked on linked.id = publication.note_id
    where publication.release_id = {here.release().id} order by linked.id
    """)

  ids = notes.map(note => note.id)
  translate(notes, translations.of_published(edit tx, ids, here.channel.name, language))
}

fn draft_notes(edit tx: Tx, drafts: [LinkedNote], language: Language) -> List<NoteEntry> {
  notes = drafts.map(note => {
    NoteEntry {
      id: note.id,
      text: note.text,
      bugs: note.bugs,
      is_private: note.is_private,
      is_published: false,
    }
  })

  ids = notes.map(note => note.id)
  translate(notes, translations.of_drafts(edit tx, ids, language))
}

fn translate(take notes: List<NoteEntry>, found: [Translated]) -> List<NoteEntry> {
  by_note = Map.of(found, translated => (translated.note_id, translated))
  for edit note in notes {
    translated = by_note.get(note.id) else continue
    note.text = translated.text
    note.locale = translated.locale
  }

  notes
}

pub fn issue_entries(
  edit tx: Tx,
  issues: [Issue],
  channel: Str,
  language: Language,
) -> List<IssueEntry> {
  copies = advice.published(edit tx, issues.map(issue => issue.bug.id), channel, language)
  issues.map(issue => IssueEntry {
    id: issue.bug.id,
    title: issue.bug.title,
    is_private: issue.bug.is_private,
    advice: copies[issue.bug.id],
    fixed_in: issue.fixed_in,
  })
}

fn team_issues(edit tx: Tx, issues: [Issue], channel: Str, language: Language) -> List<TeamIssue> {
  entries = issue_entries(edit tx, issues, channel, language)
  drafts = advice.drafts(edit tx, entries.map(entry => entry.id), language)
  entries.map(entry => TeamIssue { entry: format.Flat(entry), draft_advice: drafts[entry.id] })
}

pub fn bug_entry(fix: Fix) -> BugEntry {
  BugEntry { id: fix.id, title: fix.title, is_private: fix.is_private }
}
