# Release Notes That Follow

An HTTP service, on Postgres, that keeps each release note attached to the right browser version.

Engineers record bugs, their changes and the releases that those land in. Writers attach notes to
bugs. In each channel, a draft shows in the first version that has all of its bugs' changes, so it
follows uplifts, backouts, merges, renumberings and cancellations by itself. Publishing a release pins
its notes in place, and a later backout adds a correction. A known issue has the advice that a manager
last published for it, and says which version fixes it.

## Running it

It needs Postgres 14 or later. `stet release` builds it into out/, to run with DATABASE_URL and
ADMIN_TOKEN set (and optionally HOST, PORT and HOSTS). To try it on a development database:

    export ADMIN_TOKEN=$(openssl rand -hex 16)
    stet run

Then, in a shell with the same ADMIN_TOKEN:

    api() { curl -s -X "$1" "127.0.0.1:8080$2" -H "Authorization: Bearer $ADMIN_TOKEN" \
      -H 'Content-Type: application/json' -d "$3"; echo; }

    api POST /releases '{"channel": "stable", "version": "128.0"}'
    api POST /releases '{"channel": "stable", "version": "129.0"}'
    api POST /bugs '{"id": 4001, "title": "Tabs are slow", "is_restricted": false}'
    api POST /bugs/4001/changes '{"summary": "Cache the tab strip"}'
    api POST /notes '{"text": "Tabs open faster.", "bugs": [4001]}'
    api PUT /notes/1/translations/de '{"text": "Tabs öffnen schneller."}'

    api PUT /releases/stable/129.0/changes/1 '{"state": "landed"}'
    api GET /notes/1    # It's in 129.0.
    api PUT /releases/stable/128.0/changes/1 '{"state": "landed"}'
    api GET /notes/1    # Now it's in 128.0.

    api POST /releases/stable/128.0/publish
    api PUT /releases/stable/128.0/changes/1 '{"state": "backed_out"}'
    curl -s '127.0.0.1:8080/public/releases/stable/128.0?locale=de'    # It has a correction.

Stop older builds before you upgrade. They won't start on the migrated database. The upgrade removes
the published advice of bugs that are private.

**Old records don't say whether they were made before a release shipped,** so the upgrade takes one
rule. If a published release has a record of a change, it shipped before any of the records between it
and the published release that it follows. If it has none, it shipped with them. No public page
changes, but there are limits:

- Deleting an engineer's record from before the upgrade leaves the release like the published one
  below, even if it had shipped with a planned or canceled release's record.
- A dot release's record that didn't reach a higher release before the upgrade never will.
- An old record of the service's that followed no lower release counts as an engineer's, so it stops
  late records until it's deleted.

In each case, record what the release really contains.

## Routes

An account is a `writer`, an `engineer` or a `manager`. A manager may do everything, and ADMIN_TOKEN
signs in as one. Below, R stands for `/releases/:channel/:version`.

| Who | Route | Body, or what it does |
|-|-|-|
| Anyone | `GET /public/releases?channel=` | The published releases |
| | `GET /public/releases/:channel/:version?locale=` | `notes`, `corrections` and `known_issues`, with no drafts and nothing private |
| Any account | `GET R?locale=` | All of those, `fixes_without_text`, `unannounced_fixes` and `issues_without_advice` |
| | `GET /notes/:id` | The note, and its place in each channel |
| | `GET /releases?channel=`, `/bugs`, `/bugs/:id`, `/bugs/:id/advice`, `/bugs/:id/advice/translations`, `/bugs/:id/changes`, `/changes/:id/landings`, `/notes`, `/notes/:id/translations` | |
| Engineer | `POST /bugs`, `PATCH /bugs/:id` | `id` (when adding), `title`, `is_restricted` |
| | `POST /bugs/:id/merge` | `into`: the bug that this one duplicates |
| | `POST /bugs/:id/changes`, `PATCH /changes/:id` | `summary`, and later `is_obsolete` if the fix no longer needs it |
| | `PUT`, `DELETE R/changes/:id` | `state`: `landed`, `backed_out` or `absent`. It holds for higher versions too, up to the next record |
| | `PUT`, `DELETE R/known-issues/:bug` | Reports that the bug was seen in this release. Repeating it makes it newer than the notes published so far |
| Writer | `POST /notes`, `PATCH`, `DELETE /notes/:id` | `text`, `bugs` |
| | `PUT`, `DELETE /notes/:id/translations/:locale` | `text`, and optionally the `original` text that it translates |
| | `PUT`, `DELETE /bugs/:id/advice` | `text`: the bug's draft advice. Deleting removes its translations and published copies too, and takes a manager if there's a copy |
| | `PUT`, `DELETE /bugs/:id/advice/translations/:locale` | As for a note |
| Manager | `POST /releases` | `channel`, and a `version` such as 128, 128.0.1, 129.0a1, 129.0b3 or 129.0rc1 |
| | `POST R/publish` | Publishes the drafts that aren't private. Repeat it to add late notes and languages, or to revise advice. Returns `published`, `withheld`, `unannounced_fixes` and `issues_without_advice` |
| | `POST R/renumber` | `version`: a planned release's new number, or another spelling of its own. A 409 is `release_published`, `release_canceled` or else `version_taken`, even by a canceled release |
| | `POST R/cancel` | |
| | `GET`, `POST /accounts` | `name`, `role`. The list also says whether each `has_token` |
| | `POST`, `DELETE /accounts/:id/token` | Replaces or revokes the account's token. For `admin`, that's a 409, `admin_account` |

- **A published release contains** what it shipped with, whatever is done later in unpublished ones.
  For that, the service may add a `landed` or `absent` record of its own there. Deleting an engineer's
  record leaves the release as if they had never made one. Deleting the service's makes it inherit
  from the releases below as they now are, even unpublished ones.
- **A late record,** made in a published release, reaches the higher ones too. But a dot release that's
  published with its own record of a change doesn't pass that, or later ones, to a higher release which
  shipped first, unless that shipped with the very same record.
- **A renumbered release** keeps its id, landings, backouts and reports, and takes the new number's
  place in the order. Its old number is free again. Published releases contain just what they did, so
  if a higher one did ship with its changes, record them there. Its reports count from the new number
  up, even in published releases, and renumbering it back undoes that.
- **A fix lacks text** in the first release that isn't canceled and has all of it, if no note covers
  one of its changes. A draft covers all of its bugs' changes, and a published note those that it was
  published with.
- **A fix is unannounced** in that release, and in the first published one that has all of it, if it
  isn't listed there as lacking text, and one of its changes isn't covered by a note that the release
  shows the team or that was published in a lower version. That doesn't stop the publishing.
- **A correction** says that a release lacks a published note's fix, or that it's `restored`. A missing
  fix is `backed_out` if, for one of its missing changes, the nearest record at or below that release
  says so, and otherwise it's `not_included`. A record of the service's that follows a lower release
  counts as that release's nearest. A correction shows in its note's release and in the one where it
  takes effect, and is a draft until the latter is published. Its `note_text` has the note's words as
  published in that channel, and `note_locale` is set if those are a translation.
- **A draft's corrections** are in its release's team view alone: those that publishing the release now
  would add for it, because a higher one has shipped without its fix. They have `is_published` false,
  quote the draft as the view shows it, and come last. A private draft has none. They don't stop the
  publishing, so look first, and record the fix in the higher release if that has it.
- **A published note's bugs** can only be changed by a manager. A writer gets 403, but may send the
  same bugs with new text. A manager can take a bug off, unless the note named it when it was first
  published in some channel, which is a 409, `note_published`.
- **A published note stands** for a bug in a release if it was published in that version or a lower
  one of the channel, with at least one of the bug's changes, and the release has all of the bug's
  changes that it was published with. Merged bugs count as one. A private note can stand too.
- **A known issue** is listed in a release that isn't canceled and lacks the bug's whole fix, if:
  - It was reported as seen there or earlier. The report has to name the version of each note that
    stands, or a higher one, and have been recorded, or recorded again, after that note was published
    in the channel. Publishing a release again doesn't cancel a report.
  - Or the release has lost a change that an earlier published release had. If that change is
    obsolete, it only counts where no note stands, and while the bug has a change that isn't obsolete.
- **A known issue's `fixed_in`** is the channel's lowest higher published version that's clear of the
  bug, with every published version above it clear too. It's left out if there's none. A release is
  clear if it has the whole fix, or if a note stands there and it doesn't list the bug.
- **To warn readers that a shipped fix didn't work,** an engineer does two things. Report the bug in
  that release (`PUT R/known-issues/:bug`), even if it was reported there before. And record the change
  that's still needed (`POST /bugs/:id/changes`), even before it lands anywhere. The report alone isn't
  enough, since a release with the whole fix stays clear.
- **Draft advice** shows in the team's view alone, as each known issue's `draft_advice`. That's a list of
  `bug`, `text` and, for a translation, `locale`, for the bug and its duplicates in order of number.
  Where it's empty, the issue is in `issues_without_advice`, which doesn't stop the publishing.
- **Published advice** is each known issue's `advice`, in the same form. Publishing a release replaces
  the channel's copy, for each issue that it lists and that isn't private, with the draft and that
  wording's translations. The copy shows in every release of the channel that lists the bug. When
  a bug becomes private, by a restriction or a merge, every channel's copy goes and the draft stays. So
  once it's public again, it has no advice in a channel until that's next published there.
- **A translation** is kept for each language and wording, and only used beside its own words.
  `de-AT` falls back to `de`, and then to the original. The list has one entry for each language: the
  current wording's, or else the last one stored, with `is_outdated`. Deleting a language removes it
  for every wording, but not from where it's published. Advice loses it when that's next published.
- Lists, apart from a change's landings, return `items` and `next`, and take `limit` and `after`.
  A write with an `Idempotency-Key` header is safe to retry. A 409 has a `code` that says why.
- A title may have 500 characters, advice 5,000, and a note 5,000 characters and 200 bugs.

## What's checked

NOTES.md lists the rules, and what was decided where the spec is silent.

**Proved** of the rules in src/timeline.stet, src/lineage.stet and the three src/*_rules.stet. These proofs
stop at the database: they take the releases, records, notes and reports that they're given to be right,
and in the right order. They also assume that the service's own records are up to date, and that a new
change, a merge or a replacement alters those lists in the expected way. All of that is only tested.

Notes and fixes:

- A draft's place is exactly the first release that isn't canceled and has all of its changes. A
  published note's place is where it was published.
- If readers haven't been told of all of a fix, it's in a list of fixes in the first release that has
  it and isn't canceled, in the first published one that has it, and nowhere else. Only the former can
  list it as lacking text.
- A release's view searches only some records, for speed. That misses no fix that first appears in the
  release, and no change that it has lost.

Corrections:

- A note and its corrections, read in order of version, rightly say whether each published release has
  the fix, from the note's release up. No correction is added that tells readers nothing new.
- A new correction says `backed_out` exactly as described above, and only if a backout is recorded in
  that version or a lower one.

Landings and backouts:

- A record never changes what a lower version contains, or any other record of an engineer's.
- Setting, removing or renumbering a record in an unpublished release never changes what a published
  one contains, either then or after any late records in other releases. That a late record gets
  through from the very release where work was undone is only tested.
- Setting or deleting an engineer's record in a published release never alters what the service
  remembers that any release shipped with. That the release then contains what it would have without
  that record is only tested.
- Renumbering loses or alters no engineer's record.
- With the service's own records, the landings say just what each release contains. Those only go in
  published releases, and are never backouts. Which releases get one is only tested.

Known issues:

- A bug is a known issue exactly as described above, and never in a canceled release.
- Where a note stands, it takes a newer report, or the loss of a change that isn't obsolete, to make the
  bug a known issue. So adding a change to the bug doesn't do it alone. Nor does a merge, if the bug's
  notes still stand afterward, but the duplicate's reports and lost changes count.
- Adding a change to a bug never stops it from being a known issue. It does take the bug off the two
  lists of fixes, until that change lands.
- Where no note stands, a release that lost a shipped change goes on listing the bug when the
  replacement lands only in a higher version. Where a note stands, it may not (see NOTES.md).
- `fixed_in` is exactly as described above. It's never an unpublished version, or one at or below a
  published version that lists the bug.

**Proved** of a release's public page, in src/public.stet: the release is published, and the page shows
each note, correction and known issue that was read for it, except those marked as private or as drafts.
A marked one makes no difference to the page, whatever it says. The proof doesn't cover reading and
marking the entries, a failure while doing so, the advice and `fixed_in` inside an entry, or the list of
releases.

**Enforced by the database,** at run time, on every write:

- A note is published once in a channel. It and its corrections are only stored for a published
  release.
- Published notes, their translations and corrections are never changed or deleted, and such a note
  keeps the bugs that it was published with. That goes by a count which the service stores with each
  bug that's added later.
- A channel has one copy of a bug's advice, and the draft can't be deleted while there's a copy.
- An update can't make a bug private and leave a copy of its advice.
- A release keeps its channel, and a published or canceled one keeps its version and its state.
- An update can't undo a merge, and leaves each duplicate pointing at its main bug.
- No token is stored for the `admin` account.

No route deletes a release or a bug, renumbers a bug or adds one as a duplicate, but the database
doesn't refuse those. Deleting a restricted duplicate by hand would make its notes public.

**Only tested:** all of the code and SQL that feeds those rules and saves their answers. That includes
which changes a note needs, which entries are marked private, which notes are examined for corrections,
which changes notes cover, what readers have been told, which reports, notes and changes are found for a
bug, and whether a report is newer than a note. So are roles, merges, translations, the words that a
correction quotes, all of advice, the order of versions, and that renumbering keeps reports and alters
no other channel. Beside the examples:

| In src/ | What it tests |
|-|-|
| mirror.tests | The server against a plain model (model.tests), over random histories in two channels. Every field of every release's page is compared after each request |
| rules.tests | Rules 3, 5 to 14, 17 and 18, what rule 4 says of `backed_out` and what rule 15 says of renumbering, from before each request to after it, that a correction quotes what its note's page shows, that no fix is wrongly said to lack text, that a translation affects no other wording, and that a manager can undo any edit of a note, in those histories and in more of the model alone |
| secrets.tests | That a stranger gets the same bytes with and without a restricted bug, a hidden note, a draft or an unpublished release |
| twins.tests | That published releases are the same with and without random work in planned ones, whether it's undone or left, and with and without a record that's since been deleted |
| accounts.tests | That a token works just until it's replaced or revoked, as random managers hand them out and ADMIN_TOKEN changes |
| races.tests | A restriction, a merge, an edit, a deletion, a cancellation or work on advice at the same time as a publishing. A renumbering at the same time as a plan, a publishing, a cancellation, a backout, a report or another renumbering. The gate tries only a few orders of each |

Other tests race landings and reports, and crash the server while it publishes or renumbers.
The scripts in test/ run it with 110,000 bugs and 10,000 reports, where a release of 10,000 fixes and
2,000 notes takes a few seconds to show or publish, and one of 10,000 landings about a second to
renumber. test/main/growth.py checks that no page stalls just after a table has grown, while Postgres still
has its old plans and statistics. slow/first_publishing.py, which the gate doesn't run, does so for a
first large release that's entered through the API.

**Public pages aren't cached.** At that size, with Postgres on the same four cores, the script
measures 15 to 20 pages a second over all the releases, 70 to 100 for the oldest, and 10 to 13 for the
latest, which have the most history to read. The build from before advice and `fixed_in` was once
measured at 30 to 40, but side by side the two are within a tenth. The gap grows with a page's known
issues, to as much as a third for hundreds, and nearly half for 9,000, where it takes about a second.

**Not hidden from the public:** gaps in the ids of notes and releases (see NOTES.md), that a page
has lost an entry which it used to show, that a hidden note stands for a public bug, and how long a
reply takes. A page reads its private entries before it drops them, so they also count towards its CPU
limit.
