// Marking one note as replacing an earlier belief. Any number of notes may replace the same one,
// since refusing a second would give away a first that's still hidden.
import calls { Seen }
import server/backend { User }
import ./notes { Version }
import ./state { State }

export query earlier_note(user: User, db: State, id: Text) -> Version {
  Version(id, db.note(user, id, :read))
}

export mutation mark(user: User, edit db: State, earlier: Seen<Version>, later: Seen<Version>) {
  _ = notes.as_seen(db, user, earlier, :read)
  _ = notes.as_seen(db, user, later, :read)
  db.mark_replacement(user, earlier.value.id, later.value.id)
}

export mutation unmark(user: User, edit db: State, earlier_id: Text, later_id: Text) {
  db.unmark_replacement(user, earlier_id, later_id)
}
