// Spotting a note that uses a name before the chapter where the guide introduces it. That's only a
// hint, since the book may give the name sooner than anyone has written about it.
import server/backend { User }
import ../share/subjects { Kind, NameId }
import ./guide { Guide, Introduction }
import ./state { Note, State }
import ./words

// Those that come after `chapter`, once each.
fn later_than(introductions: [Introduction], chapter: Int) -> List<Introduction> {
  var early = Map<Text, Introduction>()
  for it in introductions {
    if it.first_chapter > chapter { early[it.name.key] = it }
  }

  early.values()
}

pub fn in_note(guide: Guide, note: Note) -> List<Introduction> {
  later_than(guide.introductions_for(note.text), note.chapter())
}

// For a note that's being typed. This knows only the names that its writer has reached.
export query in_draft(
  user: User,
  db: State,
  kind: Kind,
  name: Text,
  text: Text,
  chapter: Int,
  other_name: Text = "",
) -> List<Introduction> {
  guide = Guide(db.reading(user))
  keys = [words.key_of(name), words.key_of(other_name)]

  // If only the other kind has one of its names, the note would still bring that name forward.
  other_kind = if kind is :character { Kind.place } else { Kind.character }
  own = keys.filter_map(
    key => guide.introduction_of(NameId { kind, key })
      else guide.introduction_of(NameId { kind: other_kind, key })
  )
  later_than(own + guide.introductions_for(text).filter(it => not keys.has(it.name.key)), chapter)
}
