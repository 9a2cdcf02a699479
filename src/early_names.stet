// Spotting a note that uses a name before the chapter where the guide introduces it. That's only a
// hint, since the book may give the name sooner than anyone has written about it.
import server/backend { User }
import ../share/subjects { Kind, Subject }
import ./guide { Guide }
import ./state { Note, State }
import ./words

pub data EarlyName { subject: Subject, first_chapter: Int }

// Those of `subjects` that have no note by `chapter`, once each.
fn among(guide: Guide, subjects: [Subject], chapter: Int) -> List<EarlyName> {
  var early = Map<Text, EarlyName>()
  for subject in subjects {
    first_chapter = guide.entry_of(subject).first_chapter()
    if first_chapter > chapter { early[subject.key] = EarlyName { subject, first_chapter } }
  }

  early.values()
}

pub fn in_note(guide: Guide, note: Note) -> List<EarlyName> {
  among(guide, guide.subjects_named(note.text), note.chapter())
}

// For a note that's being typed. This knows only the names that its writer has reached.
export query in_draft(
  user: User,
  db: State,
  kind: Kind,
  name: Text,
  text: Text,
  chapter: Int,
) -> List<EarlyName> {
  guide = Guide(db.reading(user))
  key = words.key_of(name)
  var subjects = guide.subjects_named(text).filter(it => it.key != key)

  // If only the other kind has this name, the note would still bring the name forward.
  namesakes = guide.subjects().filter(it => it.key == key)
  if (namesakes.first_where(it => it.kind == kind) else namesakes.first()) is some(own) {
    subjects.insert(0, own)
  }

  among(guide, subjects, chapter)
}
