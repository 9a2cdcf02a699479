// What each chapter adds to the guide.
import calls
import server/backend { User }
import ../share/subjects { Subject }
import ./cards { Card }
import ./guide { Guide }
import ./state { State }

// `note_counts` has a number for each chapter up to the bookmark, starting with the first.
pub data Recap {
  number: Int,
  note_counts: List<Int>,
  introduces: List<Subject>,
  notes: List<Card>,
  earlier_beliefs: List<Card>,
}

// With no number, this is the last chapter that she has finished, or none if there isn't one.
export query recap(user: User, db: State, number: Int?) -> Recap? {
  guide = Guide(db.reading(user))
  bookmark = guide.reading.bookmark
  if number is none and bookmark == 0 { return none }
  chapter = number else bookmark
  if not (1 <= chapter <= bookmark) {
    fail calls.not_found("That isn't a chapter that you've finished.")
  }

  Recap {
    number: chapter,
    note_counts: note_counts(guide),
    introduces: guide.subjects().filter(it => guide.entry_of(it).first_chapter() == chapter),
    notes: cards.matching(guide, it => it.note.chapter() == chapter and not it.is_replaced),
    earlier_beliefs: cards.matching(guide, it => it.note.chapter() == chapter and it.is_replaced),
  }
}

fn note_counts(guide: Guide) -> List<Int> {
  var counts = List.filled(guide.reading.bookmark, 0)
  for reached in guide.reading.notes {
    if not reached.is_replaced { counts[reached.note.chapter() - 1] += 1 }
  }

  counts
}
