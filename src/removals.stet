// Removing all that a disabled reader has left in the guide, as far as the librarian has read.
import calls { Seen }
import server/backend { Staff, Tx, User }
import ./state { State }

// What she confirms. `stops_short` goes by her bookmark, and not by whether anything is further on.
pub data Extent { note_count: Int, bookmark: Int, stops_short: Bool }

export query extent(user: User, db: State, id: Text) -> Extent {
  claim if succeeds {
    result.note_count == db.reached_by(user.id).count(it => it.note.writer_id == id)
  }

  state.check_is_librarian(user)
  reading = db.reading(user)
  Extent {
    note_count: reading.notes.count(it => it.note.writer_id == id),
    bookmark: reading.bookmark,
    stops_short: reading.bookmark < db.last_chapter(),
  }
}

export mutation remove_work(
  staff: Staff,
  edit db: State,
  edit tx: Tx,
  id: Text,
  seen: Seen<Extent>,
) {
  if not state.account_to_change(staff, tx.members, id).disabled {
    fail calls.invalid("Only a disabled reader's work can be removed.")
  }

  user = User.of_staff(staff)
  seen.check_unchanged(extent(user, db, id))
  db.remove_work(user, id)
}
