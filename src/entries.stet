// The entries that the team's view, the public page and the reply to publishing are made of.
// Private ones are only marked here, and public.stet leaves them out.
import json { Json }
import sql { Row }
import server/db { Tx }
import server/row_ids { Id }
import ./access { Bugs, Notes }
import ./advice
import ./channels { Location }
import ./known_issues { Issue }
import ./links { Fix, LinkedNote }
import ./locales { Language }
import ./translations { Translated }

pub data NoteEntry is Json {
  id: Id<Notes>,
  text: Text,
  locale: Text?,  // Set if the text is a translation.
  bugs: List<Id<Bugs>>,
  is_private: Bool,
  is_published: Bool,
}

pub data BugEntry is Json { id: Id<Bugs>, title: Text, is_private: Bool }

pub data IssueEntry is Json {
  id: Id<Bugs>,
  title: Text,
  is_private: Bool,
  advice: List<advice.Entry>,
  fixed_in: Text?,
}

data Untranslated is Row { id: Id<Notes>, text: Text, bugs: List<Id<Bugs>>, is_private: Bool }

pub fn of_published_notes(edit tx: Tx, here: Location, language: Language) -> List<NoteEntry> {
  notes = tx.all<Untranslated>("""
    select linked.id, publication.text, linked.bugs, linked.is_private
    from {access.publications()} join {links.notes()} linked on linked.id = publication.note_id
    where publication.release_id = {here.release().id} order by linked.id
    """)

  ids = notes.map(note => note.id)
  translated = translations.of_published(edit tx, ids, here.channel.name, language)
  of_notes(notes, translated, is_published: true)
}

pub fn of_drafts(edit tx: Tx, drafts: [LinkedNote], language: Language) -> List<NoteEntry> {
  notes = drafts.map(note => {
    Untranslated { id: note.id, text: note.text, bugs: note.bugs, is_private: note.is_private }
  })

  translated = translations.of_drafts(edit tx, notes.map(note => note.id), language)
  of_notes(notes, translated, is_published: false)
}

fn of_notes(
  take notes: List<Untranslated>,
  translated: Translated,
  is_published: Bool,
) -> List<NoteEntry> {
  var found = List<NoteEntry>()
  for note in take notes {
    Untranslated { id, text, bugs, is_private } = take note
    words = translated.words(id, text)
    found.push(NoteEntry {
      id,
      text: words.text,
      locale: words.locale,
      bugs,
      is_private,
      is_published,
    })
  }

  found
}

pub fn of_issues(
  edit tx: Tx,
  issues: [Issue],
  channel: Str,
  language: Language,
) -> List<IssueEntry> {
  copies = advice.published(edit tx, issues.map(issue => issue.bug.id), channel, language)
  issues.map(issue => IssueEntry {
    id: issue.bug.id,
    title: issue.bug.title,
    is_private: issue.bug.is_private,
    advice: copies[issue.bug.id],
    fixed_in: issue.fixed_in,
  })
}

pub fn of_bug(fix: Fix) -> BugEntry {
  BugEntry { id: fix.id, title: fix.title, is_private: fix.is_private }
}
