// What a librarian does about notes that give things away.
import calls { Seen }
import server/backend { User }
import ./notes { Version }
import ./state { Chapter, Note, State }

// The chapter may be beyond her own bookmark, and the note then leaves her guide too.
export mutation move(user: User, edit db: State, seen: Seen<Version>, to: Chapter) {
  note = notes.as_seen(db, user, seen, :move)
  db.check_in_book(to)
  if to < note.written_for {
    fail calls.invalid(
      "Its writer chose chapter {note.written_for}, so it can't appear sooner.",
      field: "to",
    )
  }

  db.put_note(seen.value.id, moved(note, to))
  if to > note.chapter() { db.answer_reports(seen.value.id, to) }
}

fn moved(note: Note, to: Chapter) -> Note {
  claim if to >= note.written_for { result.chapter() == to }

  Note { ..note, held_until: if to > note.written_for { some(to) } else { none } }
}
