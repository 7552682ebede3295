# Release Notes That Follow

This is an HTTP service for a team that prepares several versions of a browser at once. It keeps each
release note with the right version while fixes are copied to earlier releases, backed out or merged as
duplicates. Its data is in Postgres.

Engineers record bugs, the changes that fix them and the releases that those land in. Writers attach
notes to bugs. The service puts each draft in the first version that has all of its changes, and moves
it when they move. A manager then publishes a release, which gives it a public page and keeps its notes
there for good. If a fix is backed out after that, its readers get a correction.

## Try it

You need Stet, curl and an installed Postgres 14 or later. This starts the service on a development
database of its own. That's empty the first time, as the example expects.

    export ADMIN_TOKEN=[REDACTED]
    stet run

Once it says that it's listening, open another shell. Plan two releases, and record a bug with one
change and a translated note. The change and the note each get the id 1.

    api() { curl -s -X "$1" "127.0.0.1:8080$2" -H 'Authorization: Bearer [REDACTED]' \
      -H 'Content-Type: application/json' -d "$3"; echo; }

    api POST /releases '{"channel": "stable", "version": "128.0"}'
    api POST /releases '{"channel": "stable", "version": "129.0"}'
    api POST /bugs '{"id": 4001, "title": "Tabs are slow", "is_restricted": false}'
    api POST /bugs/4001/changes '{"summary": "Cache the tab strip"}'
    api POST /notes '{"text": "Tabs open faster.", "bugs": [4001]}'
    api PUT /notes/1/translations/de '{"text": "Tabs öffnen schneller."}'

Land the change in 129.0, and then copy it to 128.0.

    api PUT /releases/stable/129.0/changes/1 '{"state": "landed"}'
    api GET /notes/1
    api PUT /releases/stable/128.0/changes/1 '{"state": "landed"}'
    api GET /notes/1

The note follows it. The two replies end with these places:

    "places":[{"channel":"stable","version":"129.0","is_published":false}]}
    "places":[{"channel":"stable","version":"128.0","is_published":false}]}

Now publish 128.0, back the change out, and read the public page in German, which takes no token.

    api POST /releases/stable/128.0/publish
    api PUT /releases/stable/128.0/changes/1 '{"state": "backed_out"}'
    curl -s '127.0.0.1:8080/public/releases/stable/128.0?locale=de'

The note is still there, and it has a correction. The reply is one line, which is spread out here.

    {
      "release": {"id": 1, "channel": "stable", "version": "128.0", "state": "published"},
      "notes": [
        {"id": 1, "text": "Tabs öffnen schneller.", "locale": "de", "bugs": [4001],
         "is_private": false, "is_published": true}
      ],
      "corrections": [
        {"note_id": 1, "note_text": "Tabs öffnen schneller.", "note_locale": "de",
         "note_version": "128.0", "version": "128.0", "kind": "backed_out",
         "is_private": false, "is_published": true}
      ],
      "known_issues": []
    }

## How it works

A **channel**, such as stable or beta, is a line of releases in order of version. Each release is
planned at first, and is then published or canceled. They can be published in any order, so a dot
release such as 128.1 may ship after 129.

A bug's **fix** is all of its changes, apart from any that are marked obsolete. An engineer says where a
change is by making a **record** in a release: it `landed` there, was `backed_out`, or is `absent`. A
release with no record of its own inherits from the one below. So a change that lands in 128 is in 129
and 130 too, until another record says otherwise.

Publishing changes that in one way. Say that 128 and 129 are published, and a change then lands in the
planned 128.1. It can't be in 129, which has already shipped. So the service adds a record of its own to
129, which says `absent`. That's **a record of the service's**, and it's listed among the change's
landings like any other.

Engineers can still make a record in a release that's already published, to put right what's known of
it. That's a **late record**. If they find that the change was in 128 after all, they record it there,
and 129 then has it too.

A **report** says that a bug was seen in a release. The bug is then a **known issue** there and in higher
releases, until its fix arrives. Writers can give it **advice** for readers, such as a way around it.

Once a note has told readers that a bug is fixed, it **stands** in each release from there up that still
has the changes that it told of. It answers the earlier reports there, so planning more work on the bug
doesn't make it a known issue again. A new report can.

A bug can be **restricted**. It's then **private**, along with the bugs that it's merged with and all of
their notes, and only people with an account can see those.

## Routes

An account is a `writer`, an `engineer` or a `manager`. A manager may do everything, and ADMIN_TOKEN
signs in as one. Below, R stands for `/releases/:channel/:version`.

| Who | Route | Body, or what it does |
|-|-|-|
| Anyone | `GET /public/releases?channel=` | The published releases |
| | `GET /public/releases/:channel/:version?locale=` | `notes`, `corrections` and `known_issues`, with no drafts and nothing private |
| Any account | `GET R?locale=` | All of those, `fixes_without_text`, `unannounced_fixes` and `issues_without_advice` |
| | `GET /notes/:id` | The note, and its place in each channel |
| | `GET /releases?channel=`, `/bugs`, `/bugs/:id`, `/bugs/:id/advice`, `/bugs/:id/advice/translations`, `/bugs/:id/changes`, `/changes/:id/landings`, `/notes`, `/notes/:id/translations` | |
| Engineer | `POST /bugs`, `PATCH /bugs/:id` | `id` (when adding), `title`, `is_restricted` |
| | `POST /bugs/:id/merge` | `into`: the bug that this one duplicates |
| | `POST /bugs/:id/changes`, `PATCH /changes/:id` | `summary`, and later `is_obsolete` if the fix no longer needs it |
| | `PUT`, `DELETE R/changes/:id` | `state`: `landed`, `backed_out` or `absent`. It holds for higher versions too, up to the next record |
| | `PUT`, `DELETE R/known-issues/:bug` | Reports that the bug was seen in this release. Repeating it makes it newer than the notes published so far |
| Writer | `POST /notes`, `PATCH`, `DELETE /notes/:id` | `text`, `bugs` |
| | `PUT`, `DELETE /notes/:id/translations/:locale` | `text`, and optionally the `original` text that it translates |
| | `PUT`, `DELETE /bugs/:id/advice` | `text`: the bug's draft advice. Deleting removes its translations and published copies too, and takes a manager if there's a copy |
| | `PUT`, `DELETE /bugs/:id/advice/translations/:locale` | As for a note |
| Manager | `POST /releases` | `channel`, and a `version` such as 128, 128.0.1, 129.0a1, 129.0b3 or 129.0rc1 |
| | `POST R/publish` | Publishes the drafts that aren't private. Repeat it to add late notes and languages, or to revise advice. Returns `published`, `withheld`, `unannounced_fixes` and `issues_without_advice` |
| | `POST R/renumber` | `version`: a planned release's new number, or another spelling of its own. A 409 is `release_published`, `release_canceled` or else `version_taken`, even by a canceled release |
| | `POST R/cancel` | |
| | `GET`, `POST /accounts` | `name`, `role`. The list also says whether each `has_token` |
| | `POST`, `DELETE /accounts/:id/token` | Replaces or revokes the account's token. For `admin`, that's a 409, `admin_account` |

Lists, apart from a change's landings, return `items` and `next`, and take `limit` and `after`. A write
with an `Idempotency-Key` header is safe to retry. A 409 has a `code` that says why. A title may have 500
characters, advice 5,000, and a note 5,000 characters and 200 bugs.

## The rules in full

NOTES.md lists the rules that must always hold, and some smaller ones.

### What a release contains

- **A published release contains** what it shipped with, whatever is done later in unpublished ones.
  For that, the service may add a `landed` or `absent` record of its own there. Deleting an engineer's
  record leaves the release as if they had never made one. Deleting the service's makes it inherit
  from the releases below as they now are, even unpublished ones.
- **A late record,** made in a published release, reaches the higher ones too. But a dot release that's
  published with its own record of a change doesn't pass that, or later ones, to a higher release which
  shipped first, unless that shipped with the very same record.
- **A renumbered release** keeps its id, landings, backouts and reports, and takes the new number's
  place in the order. Its old number is free again. Published releases contain just what they did, so
  if a higher one did ship with its changes, record them there. Its reports count from the new number
  up, even in published releases, and renumbering it back undoes that.

### Notes and corrections

- **A fix lacks text** in the first release that isn't canceled and has all of it, if no note covers
  one of its changes. A draft covers all of its bugs' changes, and a published note those that it was
  published with.
- **A fix is unannounced** in that release, and in the first published one that has all of it, if it
  isn't listed there as lacking text, and one of its changes isn't covered by a note that the release
  shows the team or that was published in a lower version. That doesn't stop the publishing.
- **A correction** says that a release lacks a published note's fix, or that it's `restored`. A missing
  fix is `backed_out` if, for one of its missing changes, the nearest record at or below that release
  says so, and otherwise it's `not_included`. A record of the service's that follows a lower release
  counts as that release's nearest. A correction shows in its note's release and in the one where it
  takes effect, and is a draft until the latter is published. Its `note_text` has the note's words as
  published in that channel, and `note_locale` is set if those are a translation.
- **A draft's corrections** are in its release's team view alone: those that publishing the release now
  would add for it, because a higher one has shipped without its fix. They have `is_published` false,
  quote the draft as the view shows it, and come last. A private draft has none. They don't stop the
  publishing, so look first, and record the fix in the higher release if that has it.
- **A published note's bugs** can only be changed by a manager. A writer gets 403, but may send the
  same bugs with new text. A manager can take a bug off, unless the note named it when it was first
  published in some channel, which is a 409, `note_published`.

### Known issues

- **A published note stands** for a bug in a release if it was published in that version or a lower
  one of the channel, with at least one of the bug's changes, and the release has all of the bug's
  changes that it was published with. Merged bugs count as one. A private note can stand too.
- **A known issue** is listed in a release that isn't canceled and lacks the bug's whole fix, if:
  - It was reported as seen there or earlier. The report has to name the version of each note that
    stands, or a higher one, and have been recorded, or recorded again, after that note was published
    in the channel. Publishing a release again doesn't cancel a report.
  - Or the release has lost a change that an earlier published release had. If that change is
    obsolete, it only counts where no note stands, and while the bug has a change that isn't obsolete.
- **A known issue's `fixed_in`** is the channel's lowest higher published version that's clear of the
  bug, with every published version above it clear too. It's left out if there's none. A release is
  clear if it has the whole fix, or if a note stands there and it doesn't list the bug.
- **To warn readers that a shipped fix didn't work,** an engineer does two things. First record the
  change that's still needed (`POST /bugs/:id/changes`), even before it lands anywhere. Then report the
  bug in that release (`PUT R/known-issues/:bug`), even if it was reported there before. The report
  alone isn't enough, since a release with the whole fix stays clear.

### Advice and translations

- **Draft advice** shows in the team's view alone, as each known issue's `draft_advice`. That's a list of
  `bug`, `text` and, for a translation, `locale`, for the bug and its duplicates in order of number.
  Where it's empty, the issue is in `issues_without_advice`, which doesn't stop the publishing.
- **Published advice** is each known issue's `advice`, in the same form. Publishing a release replaces
  the channel's copy, for each issue that it lists and that isn't private, with the draft and that
  wording's translations. The copy shows in every release of the channel that lists the bug. When
  a bug becomes private, by a restriction or a merge, every channel's copy goes and the draft stays. So
  once it's public again, it has no advice in a channel until that's next published there.
- **A translation** is kept for each language and wording, and only used beside its own words.
  `de-AT` falls back to `de`, and then to the original. The list has one entry for each language: the
  current wording's, or else the last one stored, with `is_outdated`. Deleting a language removes it
  for every wording, but not from where it's published. Advice loses it when that's next published.

## Limits to watch for

- **A warning that a fix didn't work can send readers to the same fix.** Say that a note is published in
  129, and its change is then copied to 128.1. If you warn of it in 128.1 alone, `fixed_in` there says
  129, which has just the same change. So also report the bug in each higher version that has a note
  for it.
- **A late note cancels that warning.** If the bug's note is published between the report and the new
  change, it answers the report, and the bug isn't listed. So add the change first. If the note is
  already out, report the bug again.
- **A planned dot release holds the notes of a higher release that ships first.** If a fix is in both
  128.1 and 129, its draft waits in 128.1, and the team's view of the planned 129 doesn't mention it.
  Publishing 129 leaves the note out, and only then lists the fix as unannounced. So read the views of
  the planned releases below before you publish. To have the note in 129, cancel 128.1, or delete the
  landing there and record it again once the note is out. If 129 has already shipped, publish it again
  to add the note. That's no longer possible once 128.1 has published it.
- **It holds an older note's draft correction too, which the higher release then gets unseen.** If a
  fix that was noted in 128 is backed out of the planned 128.1, the views of 128 and 128.1 show the
  correction, and that of 129 doesn't. But 129 inherits the backout, so publishing it first adds a
  `backed_out` correction there for good. Read the view of 128.1 first, and if 129 does have the fix,
  record it as `landed` in 129 before you publish.
- **A late translation goes out unseen, and for good.** A release's view doesn't show a new language of
  a note that's already published, and publishing again makes it public without saying so. Nothing can
  mend it afterward, though a corrected one is accepted and listed. So check
  `GET /notes/:id/translations` before you publish a release again.
- **A late translation needs `original` once the note has been edited.** Without that, it's taken to
  translate the new words, and it never reaches readers of the published ones. Send the published text
  as `original`. The note's list of translations won't show it if that language also has one of the
  new words, so check it before you send it.
- **A withheld note takes publishing its own release again.** Lifting its bug's restriction doesn't
  publish it, and a later release neither includes it nor mentions it. After you lift a restriction,
  find the note's release with `GET /notes/:id`, and publish that again.
- **Revoking a manager's token may not lock them out.** They could first have made a token for any
  other account, or added an account, and with a manager's token they can give themselves a new one.
  To be sure, sign in with ADMIN_TOKEN and revoke tokens until `GET /accounts` shows that only `admin`
  has one, and then hand out new ones. If they knew ADMIN_TOKEN, first restart the server with another.

Some things aren't hidden from the public. The ids of notes and releases have gaps where something isn't
listed. A reader can also tell that a page has lost an entry which it used to show, that a hidden note
stands for a public bug, and how long a reply takes. A page reads its private entries before it drops
them, so they also count towards its CPU limit.

## What's proved, and what's only tested

The compiler proves the rules that place notes, add corrections and list known issues, for every input.
It also proves that a public page drops each entry that's marked as private. The SQL that feeds those
rules and saves their answers is only tested, and so are roles, merges, translations and advice. To check
it all, run `stet prove --thorough` and then `stet test --thorough --scripts`.

### Proved

These are proved of src/timeline.stet, src/lineage.stet and the three src/*_rules.stet. The proofs stop
at the database: they take the releases, records, notes and reports that they're given to be right, and
in the right order. They also assume that the service's own records are up to date, and that a new
change, a merge or a replacement alters those lists in the expected way. All of that is only tested.

Notes and fixes:

- A draft's place is exactly the first release that isn't canceled and has all of its changes. A
  published note's place is where it was published.
- If readers haven't been told of all of a fix, it's in a list of fixes in the first release that has
  it and isn't canceled, in the first published one that has it, and nowhere else. Only the former can
  list it as lacking text.
- A release's view searches only some records, for speed. That misses no fix that first appears in the
  release, and no change that it has lost.

Corrections:

- A note and its corrections, read in order of version, rightly say whether each published release has
  the fix, from the note's release up. No correction is added that tells readers nothing new.
- A new correction says `backed_out` exactly as described above, and only if a backout is recorded in
  that version or a lower one.

Landings and backouts:

- A record never changes what a lower version contains, or any other record of an engineer's.
- Setting, removing or renumbering a record in an unpublished release never changes what a published
  one contains, either then or after any late records in other releases. That a late record gets
  through from the very release where work was undone is only tested.
- Setting or deleting an engineer's record in a published release never alters what the service
  remembers that any release shipped with. That the release then contains what it would have without
  that record is only tested.
- Renumbering loses or alters no engineer's record.
- With the service's own records, the landings say just what each release contains. Those only go in
  published releases, and are never backouts. Which releases get one is only tested.

Known issues:

- A bug is a known issue exactly as described above, and never in a canceled release.
- Where a note stands, it takes a newer report, or the loss of a change that isn't obsolete, to make the
  bug a known issue. So adding a change to the bug doesn't do it alone. Nor does a merge, if the bug's
  notes still stand afterward, but the duplicate's reports and lost changes count.
- Adding a change to a bug never stops it from being a known issue. It does take the bug off the two
  lists of fixes, until that change lands.
- Where no note stands, a release that lost a shipped change goes on listing the bug when the
  replacement lands only in a higher version. Where a note stands, it may not (rule 8 in NOTES.md).
- `fixed_in` is exactly as described above. It's never an unpublished version, or one at or below a
  published version that lists the bug.

Of a release's public page, src/public.stet proves that the release is published, and that the page
shows each note, correction and known issue that was read for it, except those marked as private or as
drafts. A marked one makes no difference to the page, whatever it says. The proof doesn't cover reading
and marking the entries, a failure while doing so, the advice and `fixed_in` inside an entry, or the
list of releases.

### Enforced by the database

Postgres checks these at run time, on every write:

- A note is published once in a channel. It and its corrections are only stored for a published
  release.
- Published notes, their translations and corrections are never changed or deleted, and such a note
  keeps the bugs that it was published with. That goes by a count which the service stores with each
  bug that's added later.
- A channel has one copy of a bug's advice, and the draft can't be deleted while there's a copy.
- An update can't make a bug private and leave a copy of its advice.
- A release keeps its channel, and a published or canceled one keeps its version and its state.
- An update can't undo a merge, and leaves each duplicate pointing at its main bug.
- No token is stored for the `admin` account.

No route deletes a release or a bug, renumbers a bug or adds one as a duplicate, but the database
doesn't refuse those. Deleting a restricted duplicate by hand would make its notes public.

### Only tested

All of the code and SQL that feeds those rules and saves their answers is only tested. That includes
which changes a note needs, which entries are marked private, which notes are examined for corrections,
which changes notes cover, what readers have been told, which reports, notes and changes are found for a
bug, and whether a report is newer than a note. So are roles, merges, translations, the words that a
correction quotes, all of advice, the order of versions, and that renumbering keeps reports and alters
no other channel. Beside the tests of single cases, there are these:

| In src/ | What it tests |
|-|-|
| mirror.tests | The server against a plain model (model.tests), over random histories in two channels. Every field of every release's page is compared after each request |
| rules.tests | Rules 3, 5 to 14, 17 and 18, what rule 4 says of `backed_out` and what rule 15 says of renumbering, from before each request to after it, that a correction quotes what its note's page shows, that no fix is wrongly said to lack text, that a translation affects no other wording, and that a manager can undo any edit of a note, in those histories and in more of the model alone |
| secrets.tests | That a stranger gets the same bytes with and without a restricted bug, a hidden note, a draft or an unpublished release |
| twins.tests | That published releases are the same with and without random work in planned ones, whether it's undone or left, and with and without a record that's since been deleted |
| accounts.tests | That a token works just until it's replaced or revoked, as random managers hand them out and ADMIN_TOKEN changes |
| races.tests | A restriction, a merge, an edit, a deletion, a cancellation or work on advice at the same time as a publishing. A renumbering at the same time as a plan, a publishing, a cancellation, a backout, a report or another renumbering. The gate tries only a few orders of each |

Other tests race landings and reports, and crash the server while it publishes or renumbers. The scripts
in test/ run the built server with 110,000 bugs and 10,000 reports. test/main/growth.py checks that no
page stalls just after a table has grown, while Postgres still has its old plans and statistics.
slow/first_publishing.py does so for a first large release that's entered through the API. It takes a
few minutes, so it's only run by hand.

## Running it for real

`stet release` builds the server into out/. Run it with DATABASE_URL, and with a random ADMIN_TOKEN of at
least 16 bytes, such as one from `openssl rand -hex 16`. HOST, PORT and HOSTS are optional. It creates
and migrates its own tables.

With 110,000 bugs, and Postgres on the same four cores, a release of 10,000 fixes and 2,000 notes takes
up to a few seconds to show or publish. One of 10,000 landings takes up to about a second to renumber.
Public pages aren't cached, since a restriction has to hide things at once. On the machines that we've
tried, the server gives 70 to 200 pages a second for the oldest of 200 releases, and 10 to 30 for the
latest, which have the most history to read. A page with 9,000 known issues takes up to about a second.

### Upgrading an older database

Stop the older build first. If its database has no `basis` table, it won't start again after the
upgrade, which also removes the published advice of bugs that are private.

Such a database doesn't say whether a record was made before a release shipped, so the upgrade follows
one rule. If a published release has a record of a change, it shipped before any of the records between
it and the published release that it follows. If it has none, it shipped with them. No public page
changes, but there are limits:

- Deleting an engineer's record from before the upgrade leaves the release like the published one
  below, even if it had shipped with a planned or canceled release's record.
- A dot release's record that didn't reach a higher release before the upgrade never will.
- An old record of the service's that followed no lower release counts as an engineer's, so it stops
  late records until it's deleted.

In each case, record what the release really contains.
