// A release as the team sees it, with its drafts and all that's private.
import format
import json { Json }
import server/db { Tx }
import server/http
import server/verbs { Verbs }
import ./access { Member }
import ./advice
import ./channels { ChannelName, Release }
import ./corrections { Correction }
import ./entries { BugEntry, IssueEntry, NoteEntry }
import ./known_issues { Issue }
import ./locales { Language }
import ./placement
import ./versions { Version }

pub fn add_routes(edit router: http.Router<Text>) {
  router.query("GET /releases/:channel/:version", show_release)
}

data TeamIssue is Json { entry: format.Flat<IssueEntry>, draft_advice: List<advice.Entry> }

data View is Json {
  release: Release,
  notes: List<NoteEntry>,
  corrections: List<Correction>,
  known_issues: List<TeamIssue>,
  fixes_without_text: List<BugEntry>,
  unannounced_fixes: List<BugEntry>,
  issues_without_advice: List<BugEntry>,
}

fn show_release(
  _: Member,
  edit tx: Tx,
  channel: ChannelName,
  version: Version,
  language: Language,
) -> View {
  // Postgres keeps a plan until it next analyzes the tables, and one that was made for a few drafts
  // takes seconds on thousands. Planning afresh would slow a small public page by a quarter.
  _ = tx.one<Text>("select set_config('plan_cache_mode', 'force_custom_plan', true)")

  here = channels.locate(edit tx, channel, version)
  drafts = placement.drafts_at(edit tx, here)
  gaps = placement.gaps(edit tx, here, drafts.map(note => note.id))
  issues = known_issues.of(edit tx, here)
  View {
    release: here.release(),
    notes: entries.of_published_notes(edit tx, here, language)
      + entries.of_drafts(edit tx, drafts, language),
    corrections: corrections.published(edit tx, here, language)
      + corrections.drafts(edit tx, here, language)
      + corrections.foreseen(edit tx, here, drafts, language),
    known_issues: team_issues(edit tx, issues, channel, language),
    fixes_without_text: gaps.without_text.map(entries.of_bug),
    unannounced_fixes: gaps.unannounced.map(entries.of_bug),
    issues_without_advice: advice.lacking(edit tx, issues).map(entries.of_bug),
  }
}

fn team_issues(edit tx: Tx, issues: [Issue], channel: Str, language: Language) -> List<TeamIssue> {
  shown = entries.of_issues(edit tx, issues, channel, language)
  drafts = advice.drafts(edit tx, shown.map(entry => entry.id), language)
  shown.map(entry => TeamIssue { entry: format.Flat(entry), draft_advice: drafts[entry.id] })
}
