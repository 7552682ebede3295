# Notes

## Rules that must always hold

1. Nobody reads the same note in two versions of one channel.
2. A draft is in the first version that has all the changes it needs, and never in a canceled one.
3. What was published stays where it is, in the same words. Only advice can be revised or removed.
4. If a published note's fix is backed out, or isn't in a higher version, its readers are told, and
   they aren't told so otherwise. No new correction says `backed_out` unless an engineer recorded a
   backout.
5. The public never sees a restricted bug, a note that's linked to one, or a draft.
6. No fix goes out unnoticed: if no note covers it, its release lists it as lacking text. The first
   published release with a whole fix shows a note for it or lists it, unless earlier notes told of
   all its changes.
7. Recording a change, or merging in a duplicate's change, never by itself makes a bug a known issue
   where a published note stands for it. README.md says when a note stands.
8. Where no note stands, a release that lost a shipped fix goes on listing the bug when a replacement
   lands only in a higher version. Where one does, rule 7 wins, and it takes a new report.
9. A published note never loses a bug that it was published with.
10. The public reads only advice that a manager published in that channel since its bug was last
    private, or a translation of those same words that was published with them. So it reads none for a
    private bug, and lifting a restriction brings none back.
11. `fixed_in` never names an unpublished version, or one at or below a published version that lists
    the bug.
12. Nothing that a writer does changes a public page.
13. A published or canceled release keeps its number for good.
14. Renumbering loses nothing that engineers recorded, and alters no other channel.
15. Renumbering never changes which changes a published release contains. Nor does what it contains
    ever depend on later work that's still unpublished, or that was undone while unpublished, unless an
    engineer deletes a record of the service's.
16. Deleting an engineer's record from a published release leaves it containing what it would if no
    engineer had ever recorded that change there.
17. Publishing a note adds no correction for it that its release's team view didn't show just before.
18. A report counts from its release's number upward, as if it had been entered there. So renumbering
    a release with reports may change a public page, and renumbering it back undoes that.

## Other rules

These are the ones that neither SPEC.md nor README.md gives.

Releases and records:

- 128, 128.0 and 128.0.0 are one version. A canceled version can't be planned again, and a published
  one can't be canceled.
- A canceled release passes its landings and its backouts on. It takes no new record or report, but its
  old ones can be removed.
- A late record in a dot release reaches a higher release that shipped with that release's own record.
  It doesn't if the own record was made or altered after the higher one shipped, or if the dot release
  has had another number since. That lasts even if the record is deleted and entered again. It only
  covers the dot release's own records, so late ones in a lower release still pass it.
- A published release gets a record of the service's at the first work between it and the published
  release below, if there were no records there, and whenever it would otherwise inherit the wrong
  thing. That record stays if the work is undone. An engineer's record hides it, and deleting theirs
  shows it again.
- A backout replaces an engineer's landing in the same release, and deleting it doesn't bring that back.
  If it was the change's only landing, the note is corrected, but the bug isn't a known issue until
  someone reports it.
- Renumbering gives published releases the records that they'd get if the release's own were entered
  at the new number and then removed from the old. So for one that has shipped, they go on counting
  from the old number. It makes no report newer than a note.

Bugs and notes:

- A bug with no changes, or only obsolete ones, isn't fixed anywhere, and its notes wait for it.
- A merge is final. A note needs the changes of all the bugs that its own are merged with. Both bugs'
  notes are kept, and go on naming the bugs that their writers chose, but known issues and both lists of
  fixes name only the main bug.
- Editing a published note's text only alters its drafts in other channels. The public sees a manager's
  change to its bugs at once.
- A published note that becomes private shows again in the same place once it no longer is. Until then,
  it gets no new language when its release is published again.
- A note that was published before bugs could be taken off keeps all that it named then.
- A draft counts as text for each of its bugs, even while it's private or waits for another bug. A
  private note that a release shows the team also keeps its fix from being unannounced there.

Corrections:

- A published note answers for the changes that it needed then. Only those cause corrections, even if
  they're made obsolete, and one that was backed out and replaced still makes its correction
  `backed_out`. So record a relanding on the same change.
- A backout shows through any number of records of the service's that follow one another. One that stands
  for a backout which has since been removed counts as `absent`.
- A published correction keeps its kind, and no new one is added only because the kind would differ.

Known issues and advice:

- A known issue in a published release is public at once, by its bug's current title.
- A report that was stored before publications had serials is older than every note, until it's
  recorded again.
- A duplicate brings its reports and its lost changes into a merge, and those can list the main bug
  even where a note stands. A note that was published for both bugs needs the changes of both once
  they're merged, so it stops standing in a release that lacks any of those.
- `fixed_in` follows the records at once. A private note counts towards it, and so does a report in
  an unpublished release, where that lists the bug in a published one.
- Advice belongs to the bug that it was written for, even a duplicate. `/bugs/:id/advice` never
  reaches the advice of the bugs that it's merged with.
- Publishing a release only replaces a bug's advice if it still lists the bug once its notes are out.
- A copy of advice is kept while its bug isn't listed, and shows again when that ends. Deleting the advice
  takes a manager even while no page shows the copy.

Access:

- A missing release and an unpublished one look the same to the public.
- A token outlasts the token of the manager who made it.
- ADMIN_TOKEN is the only token of the `admin` account. That account is number 1, and a later one with the
  same name is like any other.
