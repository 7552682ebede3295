# Notes

## Open questions about the spec

- **Does a version inherit the changes of earlier ones?** Here it does, within its channel, until a
  backout is recorded. A canceled release passes its landings and its backouts on.
- **What if a published note's bug is restricted later?** "Never erased" and "stays private" pull
  apart. Privacy wins: the public stops seeing the note, and sees it again in the same place once
  the restriction is lifted.
- **What if a fix is copied to an earlier version after its note was published?** "Never moved" wins
  over "the first version", so the note stays.
- **Private from whom?** From the public. Everyone with an account is trusted with restricted bugs.
- **Is a note linked to its bugs' duplicates?** Here it is, in both directions. It needs their
  changes too, and it's private if any of them is restricted.
- **What's a known issue?** Here it's a bug, shown by its title, in each release that it affects and
  that lacks its fix. It isn't a note, since a note appears only once.

## Rules that must always hold

1. Nobody reads the same note in two versions of one channel.
2. A draft is in the first version that has all the changes it needs, and never in a canceled one.
3. What was published stays where it is, in the same words.
4. If a published note's fix is backed out, its readers are told, and they aren't told so otherwise.
5. The public never sees a restricted bug, a note that's linked to one, or a draft.
6. No fix goes out unnoticed: if no note covers it, its release lists it as lacking text.
