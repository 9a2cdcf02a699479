// What a librarian does about notes that give things away.
import calls { Seen }
import server/backend { Staff, User }
import ./cards { Card }
import ./early_names
import ./guide { Guide }
import ./notes { Version }
import ./state { Chapter, Note, Reading, State }

pub data Work { reported: List<Card>, early: List<Card>, moved: List<Card> }

export query work(staff: Staff, db: State) -> Work {
  guide = Guide(db.reading(User.of_staff(staff)))
  reported = reported_ids(guide.reading)
  Work {
    reported: cards.matching(guide, it => reported.has(it.id)),
    early: cards.matching(
      guide,
      it => not reported.has(it.id) and not early_names.in_note(guide, it.note).is_empty(),
    ),
    moved: cards.matching(guide, it => it.note.chapter() > it.note.written_for),
  }
}

// How many reported notes are waiting for this user. It's 0 unless she's a librarian.
export query waiting(user: User, db: State) -> Int {
  if state.is_librarian(user) { reported_ids(db.reading(user)).size } else { 0 }
}

fn reported_ids(reading: Reading) -> Set<Text> { Set.of(reading.reports.map(it => it.note_id)) }

// The chapter may be beyond her own bookmark, and the note then leaves her guide too.
export mutation move(user: User, edit db: State, seen: Seen<Version>, to: Chapter) {
  // Afterwards, it's in the guide of just those readers who have reached that chapter.
  claim if succeeds {
    every reader_id: Text {
      (db.known(reader_id, seen.value.id) is not none) == (db.bookmark_of(reader_id) >= to)
    }
  }

  claim db.keeps_all_but(old db, seen.value.id)

  note = notes.as_seen(db, user, seen, :move)
  db.check_in_book(to)
  if to < note.written_for {
    fail calls.invalid(
      "Its writer chose chapter {note.written_for}, so it can't appear sooner.",
      field: "to",
    )
  }

  db.put_note(seen.value.id, moved(note, to))
  if to > note.chapter() { db.answer_reports(seen.value.id, to) }
}

fn moved(note: Note, to: Chapter) -> Note {
  claim if to >= note.written_for { result.chapter() == to }

  Note { ..note, held_until: if to > note.written_for { some(to) } else { none } }
}
