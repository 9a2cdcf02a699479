// The guide's list of characters and places, and the page of each.
import calls
import server/backend { User }
import ../share/subjects { Kind, Subject }
import ./cards { Card }
import ./guide { Entry, Guide }
import ./state { State }

// `gist` is the first note that stands, which usually says who or where this is.
pub data Summary {
  subject: Subject,
  gist: Text?,
  note_count: Int,
  first_chapter: Int,
  latest_chapter: Int,
}

pub fn Summary.new(entry: Entry) -> Summary {
  standing = entry.standing()
  Summary {
    subject: entry.subject,
    gist: standing.first()?.note.text,
    note_count: standing.size,
    first_chapter: entry.first_chapter(),
    latest_chapter: entry.notes[entry.notes.size - 1].note.chapter(),
  }
}

export query list(user: User, db: State) -> List<Summary> {
  Guide(db.reading(user)).entries.map((_, entry) => Summary(entry))
}

export query names(user: User, db: State) -> List<Subject> { Guide(db.reading(user)).subjects() }

// `mentioned_in` are other subjects' notes that name this one. `connections` are their subjects,
// and those that this one's notes name. Neither draws on a note that has been replaced.
pub data EntryPage {
  summary: Summary,
  notes: List<Card>,
  earlier_beliefs: List<Card>,
  mentioned_in: List<Card>,
  connections: List<Subject>,
}

export query one(user: User, db: State, kind: Kind, key: Text) -> EntryPage {
  guide = Guide(db.reading(user))
  entry = guide.entries.get((kind, key))
    else fail calls.not_found("There's nobody and nowhere by that name in your guide.")
  notes = entry.standing().map(it => Card(guide, it))
  mentioned_in = cards.matching(guide, it => {
    not it.is_replaced
      and guide.mentions_in(it.note).any(mention => mention.subject == entry.subject)
  })

  named = notes.flat_map(card => card.passages.filter_map(it => it.subject))
  connected = Set.of(named + mentioned_in.map(card => card.subject))
  EntryPage {
    summary: Summary(entry),
    notes,
    earlier_beliefs: entry.notes.filter(it => it.is_replaced).map(it => Card(guide, it)),
    mentioned_in,
    connections: guide.subjects().filter(it => connected.has(it)),
  }
}
