// The guide's list of characters and places.
import server/backend { User }
import ../share/subjects { Subject }
import ./guide { Entry, Guide }
import ./state { State }

// `gist` is the first note, which usually says who or where this is.
pub data Summary {
  subject: Subject,
  gist: Text,
  note_count: Int,
  first_chapter: Int,
  latest_chapter: Int,
}

pub fn Summary.new(entry: Entry) -> Summary {
  Summary {
    subject: entry.subject,
    gist: entry.notes[0].note.text,
    note_count: entry.notes.size,
    first_chapter: entry.first_chapter(),
    latest_chapter: entry.notes[entry.notes.size - 1].note.chapter(),
  }
}

export query list(user: User, db: State) -> List<Summary> {
  Guide(db.reading(user)).entries.map((_, entry) => Summary(entry))
}
