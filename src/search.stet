// Searching the guide as it stands at the reader's bookmark.
import text_search
import server/backend { User }
import ./cards { Card }
import ./entries { Summary }
import ./guide { Guide, in_story_order }
import ./state { State }

const most_notes = 50

pub type Terms = Text where it.char_count() <= 100, "Search for up to 100 characters."

// `notes` has the first of the notes that match, and `note_count` counts them all.
pub data Results { entries: List<Summary> = [], notes: List<Card> = [], note_count: Int = 0 }

// Every word has to be in a name, or else in a note and its subject's name.
export query find(user: User, db: State, terms: Terms) -> Results {
  wanted = text_search.fold(terms).words().list().map(word => Text(word))
  if wanted.is_empty() { return Results {} }

  guide = Guide(db.reading(user))
  named = guide.entries.values().filter(it => has_all(it.subject.name, wanted))
  matches = guide.reading.notes.filter(
    it => not it.is_replaced and has_all("{it.note.name} {it.note.text}", wanted)
  )
  Results {
    entries: named.map(it => Summary(it)),
    notes: in_story_order(matches)[..min(matches.size, most_notes)].map(it => Card(guide, it)),
    note_count: matches.size,
  }
}

fn has_all(text: Str, wanted: [Text]) -> Bool {
  folded = text_search.fold(text)
  wanted.all(word => folded.contains(word))
}
