// The notes that a librarian may need to move, since they give things away.
import server/backend { User }
import ./cards { Card }
import ./early_names
import ./guide { Guide }
import ./state { Reading, State }

pub data Work { reported: List<Card>, early: List<Card>, moved: List<Card> }

export query work(user: User, db: State) -> Work {
  state.check_is_librarian(user)
  guide = Guide(db.reading(user))
  reported = reported_ids(guide.reading)
  Work {
    reported: cards.matching(guide, it => reported.has(it.id)),
    early: cards.matching(
      guide,
      it => not reported.has(it.id) and not early_names.in_note(guide, it.note).is_empty(),
    ),
    moved: cards.matching(guide, it => it.note.chapter() > it.note.written_for),
  }
}

// How many reported notes are waiting for this user. It's 0 unless she's a librarian.
export query waiting(user: User, db: State) -> Int {
  if state.is_librarian(user) { reported_ids(db.reading(user)).size } else { 0 }
}

fn reported_ids(reading: Reading) -> Set<Text> { Set.of(reading.reports.map(it => it.note_id)) }
