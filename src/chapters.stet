// What each chapter adds to the guide.
import calls
import server/backend { User }
import ../share/subjects { Subject }
import ./cards { Card }
import ./guide { Guide }
import ./state { State }

// `note_counts` has a number for each chapter up to the bookmark, starting with the first.
pub data Recap {
  number: Int,
  note_counts: List<Int>,
  introduces: List<Subject>,
  notes: List<Card>,
  earlier_beliefs: List<Card>,
}

// With no number, this is the last chapter that she has finished, or none if there isn't one.
export query recap(user: User, db: State, number: Int?) -> Recap? {
  spec reached = db.reached_by(user.id)
  spec finished = db.bookmark_of(user.id)
  claim succeeds == (number is none or 1 <= (number else 0) <= finished)
  claim if succeeds {
    result?.number == if finished == 0 { none } else { some(number else finished) }
  }

  claim if succeeds and result is some(shown) {
    cards.show_just(
      shown.notes,
      reached,
      it => it.note.chapter() == shown.number and not it.is_replaced,
    )
      and cards.show_just(
        shown.earlier_beliefs,
        reached,
        it => it.note.chapter() == shown.number and it.is_replaced,
      )
  }

  claim if succeeds and result is some(shown) {
    shown.note_counts.size == finished and every i, count in shown.note_counts {
      count == reached.count(it => it.note.chapter() == i + 1 and not it.is_replaced)
    }
  }

  guide = Guide(db.reading(user))
  bookmark = guide.reading.bookmark
  if number is none and bookmark == 0 { return none }
  chapter = number else bookmark
  if not (1 <= chapter <= bookmark) {
    fail calls.not_found("That isn't a chapter that you've finished.")
  }

  Recap {
    number: chapter,
    note_counts: note_counts(guide),
    introduces: guide.subjects().filter(it => guide.entry_of(it).first_chapter() == chapter),
    notes: cards.matching(guide, it => it.note.chapter() == chapter and not it.is_replaced),
    earlier_beliefs: cards.matching(guide, it => it.note.chapter() == chapter and it.is_replaced),
  }
}

fn note_counts(guide: Guide) -> List<Int> {
  claim result.size == guide.reading.bookmark
  claim every i, count in result {
    count == guide.reading.notes.count(it => it.note.chapter() == i + 1 and not it.is_replaced)
  }

  var counts = List.filled(guide.reading.bookmark, 0)
  for reached in guide.reading.notes {
    if not reached.is_replaced { counts[reached.note.chapter() - 1] += 1 }
  }

  counts
}
