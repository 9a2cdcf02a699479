// Removing all that a disabled reader has left in the guide, as far as the librarian has read.
import calls { Seen }
import server/backend { Tx, User }
import ./state { State }

// What she confirms. `stops_short` goes by her bookmark, and not by whether anything is further on.
pub data Extent { note_count: Int, bookmark: Int, stops_short: Bool }

export query extent(user: User, db: State, id: Text) -> Extent {
  claim if succeeds {
    result.note_count == db.reached_by(user.id).count(it => it.note.writer_id == id)
  }

  state.check_is_librarian(user)
  reading = db.reading(user)
  Extent {
    note_count: reading.notes.count(it => it.note.writer_id == id),
    bookmark: reading.bookmark,
    stops_short: reading.bookmark < db.last_chapter(),
  }
}

export mutation remove_work(user: User, edit db: State, edit tx: Tx, id: Text, seen: Seen<Extent>) {
  claim if succeeds { db.lacks_work_of(old db, user.id, id) }
  claim if succeeds {
    (old tx).members.get(id) is some(member) and member.disabled and state.may_change(user, member)
  }

  // She was told how many notes would go.
  claim if succeeds {
    seen.value.note_count == (old db).reached_by(user.id).count(it => it.note.writer_id == id)
  }

  if not state.account_to_change(user, tx.members, id).disabled {
    fail calls.invalid("Only a disabled reader's work can be removed.")
  }

  seen.check_unchanged(extent(user, db, id))
  db.remove_work(user, id)
}
