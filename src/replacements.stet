// Marking one note as replacing an earlier belief. Any number of notes may replace the same one,
// since refusing a second would give away a first that's still hidden.
import calls { Seen }
import graph
import server/backend { User }
import ./notes { Version }
import ./state { Reading, State }

export query earlier_note(user: User, db: State, id: Text) -> Version {
  Version(id, db.note(user, id, :read))
}

export mutation mark(user: User, edit db: State, earlier: Seen<Version>, later: Seen<Version>) {
  claim if succeeds { db.has_mark(earlier.value.id, later.value.id) }

  _ = notes.as_seen(db, user, earlier, :read)
  _ = notes.as_seen(db, user, later, :read)

  // The chapters don't rule this out, since a belief may have been moved past its replacement.
  if leads_to(db.reading(user), later.value.id, earlier.value.id) {
    fail calls.invalid("These are marked the other way round, so neither would be left.")
  }

  db.mark_replacement(user, earlier.value.id, later.value.id)
}

// Whether one note is replaced by the other, directly or by way of others that she has reached.
fn leads_to(reading: Reading, from_id: Text, to_id: Text) -> Bool {
  var replaced_by = Map<Text, List<Text>>()
  for mark in reading.replacements {
    replaced_by.get_or_insert(mark.earlier_id, []).push(mark.later_id)
  }

  first = replaced_by.get(from_id) else return false
  graph.reachable(first, id => replaced_by.get(id) else []).has(to_id)
}

export mutation unmark(user: User, edit db: State, earlier_id: Text, later_id: Text) {
  claim if succeeds { not db.has_mark(earlier_id, later_id) }

  db.unmark_replacement(user, earlier_id, later_id)
}
