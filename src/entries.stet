// The guide's list of characters and places, and the page of each.
import calls
import server/backend { User }
import ../share/subjects { Kind, Subject }
import ./cards { Card }
import ./guide { Entry, Guide }
import ./state { State }

// `gist` is the first note that stands, which usually says who or where this is.
pub data Summary {
  subject: Subject,
  gist: Text?,
  note_count: Int,
  first_chapter: Int,
  latest_chapter: Int,
}

pub fn Summary.new(entry: Entry) -> Summary {
  standing = entry.standing()
  Summary {
    subject: entry.subject,
    gist: standing.first()?.note.text,
    note_count: standing.size,
    first_chapter: entry.first_chapter(),
    latest_chapter: entry.notes[entry.notes.size - 1].note.chapter(),
  }
}

export query list(user: User, db: State) -> List<Summary> {
  Guide(db.reading(user)).entries.map((_, entry) => Summary(entry))
}

export query names(user: User, db: State) -> List<Subject> {
  Guide(db.reading(user)).entries.map((_, entry) => entry.subject)
}

pub data EntryPage { summary: Summary, notes: List<Card>, earlier_beliefs: List<Card> }

export query one(user: User, db: State, kind: Kind, key: Text) -> EntryPage {
  guide = Guide(db.reading(user))
  entry = guide.entries.get((kind, key))
    else fail calls.not_found("There's nobody and nowhere by that name in your guide.")
  EntryPage {
    summary: Summary(entry),
    notes: entry.standing().map(it => Card(guide, it)),
    earlier_beliefs: entry.notes.filter(it => it.is_replaced).map(it => Card(guide, it)),
  }
}
