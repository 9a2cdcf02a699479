// Spotting a note that uses a name before the chapter where the guide introduces it. That's only a
// hint, since the book may give the name sooner than anyone has written about it.
import server/backend { User }
import ../share/subjects { Kind, NameId }
import ./guide { Guide, Name }
import ./state { Note, State }
import ./words

// Those of `names` that haven't entered the guide by `chapter`, once each.
fn among(names: [Name], chapter: Int) -> List<Name> {
  var early = Map<Text, Name>()
  for name in names {
    if name.first_chapter > chapter { early[name.subject.key] = name }
  }

  early.values()
}

pub fn in_note(guide: Guide, note: Note) -> List<Name> {
  among(guide.names_given(note.text), note.chapter())
}

// For a note that's being typed. This knows only the names that its writer has reached.
export query in_draft(
  user: User,
  db: State,
  kind: Kind,
  name: Text,
  text: Text,
  chapter: Int,
  other_name: Text = "",
) -> List<Name> {
  guide = Guide(db.reading(user))
  keys = [words.key_of(name), words.key_of(other_name)]

  // If only the other kind has one of its names, the note would still bring that name forward.
  other_kind = if kind is :character { Kind.place } else { Kind.character }
  own = keys.filter_map(key => guide.name(NameId { kind, key })
    else guide.name(NameId { kind: other_kind, key }))
  among(own + guide.names_given(text).filter(it => not keys.has(it.subject.key)), chapter)
}
