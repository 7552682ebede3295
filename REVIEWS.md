# Reviews

## 2027-01-08, at 155c81d

I read all the code, and ran the built server on Postgres. I tried:

- Renumbering up, down and back, past planned, canceled and published releases, followed by late
  records, backouts, reports and merges. Odd versions, ids, text, locales and cursors.
- Strangers and each role, repeats with an `Idempotency-Key`, and 150 races between two copies of the
  server, of renumbering, planning, canceling, landing and publishing. A `kill -9` while publishing.
- A release of 10,000 fixes and 2,000 notes entered through the API, once with the longest text and
  once with four callers writing. A channel of 3,000 releases.

I found two bugs. Each example has one channel, and public bugs unless it says otherwise.

### Bug 1: undone work on a planned release later causes a false, permanent correction

1. Plan 128, 128.1, 128.2, 129 and 130. A bug has a note, and its only change C lands in 130.
2. Publish 128 and 129.
3. Renumber 130 to 128.3 by mistake, and then back to 130.
4. Publish 128.1. Record C as `landed` in 128.1, and publish 128.1 again.

**Right:** the note is in 128.1, with no correction and no known issue. That's what happens without
step 3. NOTES.md says that higher versions inherit a record in a published release. README.md said
that work on an unpublished release doesn't stop a published one "from inheriting late reports from
the published release below it", and that after a renumbering each "goes on inheriting late reports".
No engineer said that 129 lacks C. NOTES.md does say that the service's records stay after a
renumbering is undone, but not that they then shut out the release just below.

**Seen:** the public pages of 128.1 and 129 both have a `not_included` correction for 129, which can
never be erased, and 129 lists the bug as a known issue. No reply warns of it.

It's the same if step 3 is to land C in the planned 128.2 and then delete that record. It also goes
the other way. Land C in both 128 and 130 in step 1, and record it as `backed_out` of 128.1 in step 4.
Without step 3, 129 lists the bug. With it, the public reads that the fix is `restored` in 129.

### Bug 2: after the first large publishing, an older public page takes 17 s or more, or times out

On a new database, through the API alone:

1. Plan 128 and 129, and publish 128.
2. Add 10,000 bugs, each with a change that lands in 129. Give 2,000 of them a note, and report those
   in 128. Wait 65 s, so that Postgres has analyzed the tables.
3. Get `/public/releases/stable/128` 30 times, as readers would. Each takes about 0.1 s.
4. Publish 129, and get that page again.

**Right:** about 0.1 s again, as it takes if step 3 is left out. This is the size of release that
README.md gives, and it only warns of slow pages "after a large import by SQL".

**Seen:** 17 s, and 20 s in a second run. A similar run, with 18 notes already published, got a 504
after 30 s. Each time the page recovered within a minute. It didn't happen for a second release of that
size, or with 2,000 bugs and 500 notes. In the run with the 504, the team's view of 129 also took 17 to
22 s just after the bugs were entered, and later under a second.

### For the owner to decide

README.md or NOTES.md allows each of these, and I saw each. They could still hurt a user.

1. **The ticket's own typo can publish a false correction.** A noted fix lands in 1290, and 130 is
   published. Renumber 1290 to 129, and publish it. The public reads for good that the fix is
   `not_included` in 130. README.md says to record it in 130 first, but neither the reply to renumbering
   nor any team view shows that there's something to do.
2. **The warning that a fix didn't work can send readers to the same broken fix.** A note is published
   in 129, and its change is then copied to 128.1, which ships. Follow README.md for 128.1: report the
   bug there, and add a change. 128.1 says `fixed_in` "129", which has just the same change.
3. **A late note cancels that warning.** Report the bug in 128, which has its fix. If its note is
   published in 128 before the engineer adds the change, 128 doesn't list the bug.
4. **A slip in renumbering makes a report public** (the open question in NOTES.md). A bug is reported
   in the planned 129. Renumber that to 12, and the public page of 128 lists its title at once.
5. **A late record in a dot release alters a higher version that shipped first.** Publish 128, 129 and
   then 128.0.1. Back one of 128's changes out of 128.0.1, and 129 lists its bug as a known issue.
6. **A writer alone can make a private draft public.** They take the restricted bug off the note and
   keep its words. The next publishing includes it, and its reply gives only the note's id.
7. **A wrong merge can't be undone.** Merge a restricted bug into one with a published note, and the
   public loses the note for as long as the restriction lasts. Deleting the duplicate by hand shows it.
8. **A fix can ship with no note and in no list.** A noted fix is whole in 128. Merge in a duplicate
   with a change that never landed, and publish 128. The note doesn't go out, and nothing says so.
9. **Two losses aren't known issues.** One is a backout that replaces a change's only landing, which
   gets just the correction. The other is a shipped follow-up that's backed out and then replaced in a
   higher version, where an earlier note stands. That gets neither.

## 2027-01-08, at 7edb909

A second look at the same code, where the review above didn't look. I didn't try its two bugs again.
I read all the code, and ran the built server on Postgres. I tried:

- Taking back records in published releases, and 200 random pairs of channels, with and without work
  in unpublished releases that are also renumbered and canceled. 900 late records on 60 notes.
- Upgrading 80 random channels from each of two older builds (cce88dd and f553874), with three copies
  starting at once. No public page changed. Then `pg_dump` and `pg_restore`.
- Cutting the database's connections during reads and a publishing, which I retried with its key.
- 64 writers at once, and 200 readers during a restriction and a publishing at README.md's size.
- A bug with 1,000 duplicates, notes with 200 bugs and 4,000 changes, and 1,500 nightly releases with
  notes and backouts. Renumbering 10,000 landings down past 180 published releases, and back.
- Unknown, null and repeated fields, `HEAD`, and stray query parameters.

I found one bug. Each example has one channel, and public bugs unless it says otherwise.

### Bug 3: removing one's own record from a published release lets an unshipped one rewrite it

1. Plan 128, 128.1 and 129. A bug has a note, and its only change C lands in 128.
2. Publish 128 and 129. Record C as `landed` in 129 too, which is true, and changes no page.
3. Record C as `backed_out` of the planned 128.1. 129 rightly stays as it was.
4. Delete the needless record of step 2: `DELETE /releases/stable/129/changes/C`.

**Right:** no public page changes, as when step 3 is left out, or the record is never added and
deleted. 129 shipped with C, and the only backout was entered later, in a release that hasn't shipped.
NOTES.md says "A record in an unpublished release never alters a published one", and rule 4 says that
readers aren't otherwise told of a backout. NOTES.md does let an engineer remove a record of the
service's, but here they only remove their own.

**Seen:** the public pages of 128 and 129 both get a permanent `backed_out` correction for 129, and 129
lists the bug as a known issue. No reply warns of it. Deleting the backout from 128.1 doesn't help: no
`restored` follows, and 129 gets an `absent` record.

It also goes the other way, and hides a bug:

1. Plan the same releases. The bug is reported in 128, and C hasn't landed. Publish 128 and 129.
2. Land C in the planned 128.1. Record it as `landed` in 129 by mistake, and delete that record.

**Right:** as before the mistake. 129 lists the bug, 128 gives no `fixed_in`, and publishing 128.1 adds
`not_included` for 129.

**Seen:** 129 stops listing the bug, and 128 says `fixed_in` "129". Publishing 128.1 adds no correction.
If C's record in 128.1 is deleted instead, 129 is recorded as `landed`, though no engineer's record of C
is left anywhere.

### More for the owner to decide

README.md or NOTES.md allows each of these, and I saw each. They could still hurt a user.

10. **Lifting a restriction brings back the advice that it hid.** Published advice gives away an
    exploit, so the bug is restricted. A writer rewrites the advice, and a manager publishes the release
    again. Once the restriction is lifted, the public reads the old words.
11. **Canceling a release doesn't cancel its backouts.** A note is published in 128, and its change is
    backed out of the planned 128.1, which is then canceled. Publishing 129 tells the public for good
    that the fix was `backed_out`.
12. **A planned dot release takes notes from a release that ships first.** Two fixes land in both 128.1
    and 129, and one has a note. The team's view of the planned 129 shows no note, and neither fix in
    any list. Only once 129 is published are they `unannounced_fixes`, and its page never gets the note.
13. **A late translation goes out unseen, and can't be mended.** Translate a published note. The team's
    view of the release doesn't show that, and publishing again makes it public without saying so. A
    corrected one is accepted and listed as current, but readers keep the first for good.
14. **After a writer edits a published note, new translations miss its readers.** One that's sent with
    no `original` is listed as current, but publishing again doesn't add it, and nothing says so.
15. **Deleting a mistaken backout doesn't undo it.** A note is published in 128, where its change landed.
    Record a backout there by mistake, and delete it. The landing is gone too, so no `restored` follows.
16. **A withheld note is easily forgotten.** A restricted bug's note is withheld from 128, and the
    restriction is lifted. Publishing 129 neither includes it nor mentions it. It takes publishing 128
    again, and only 128's own view shows that.
17. **Revoking a manager's token may not lock them out.** They can first take a token for another
    manager's account, and later use it to give themselves a new one.
