// A librarian's move of a note to another chapter.
import calls { Seen }
import server/backend { User }
import ./left_behind
import ./notes { Version }
import ./state { Chapter, State }

// `ticked` are the notes that go along with it, as she saw them. The chapter may be beyond her own
// bookmark, and they then leave her guide too.
export mutation move(
  user: User,
  edit db: State,
  seen: Seen<Version>,
  to: Chapter,
  ticked: List<Version> = [],
) {
  // Afterwards, each is in the guide of just those readers who have reached that chapter.
  claim if succeeds {
    appears_from(db, seen.value.id, to) and every it in ticked { appears_from(db, it.id, to) }
  }

  // Each is held there, and `notes.revise` claims to keep that, whatever chapter its writer
  // chooses.
  claim if succeeds {
    db.hold_on(seen.value.id) == to and every it in ticked { db.hold_on(it.id) == to }
  }

  // Nothing moves unless every one of them is in her guide, just as she saw it.
  claim if succeeds {
    is_as_seen(old db, user, seen.value) and every it in ticked { is_as_seen(old db, user, it) }
  }

  claim if succeeds { state.is_librarian(user) }
  spec ids = [seen.value.id] + ticked.map(it => it.id)
  claim if succeeds { db.has_moved(old db, ids, to) } else { identical(db, old db) }

  note = notes.as_seen(db, user, seen, :move)
  db.check_in_book(to)
  if to < note.written_for {
    fail calls.invalid(
      "Its writer chose chapter {note.written_for}, so it can't appear sooner.",
      field: "to",
    )
  }

  if not ticked.is_empty() {
    left_behind.check_listed(db.reading(user), seen.value, to, ticked)
  }

  db.move_notes([seen.value.id] + ticked.map(it => it.id), to)
}

spec fn appears_from(db: State, id: Str, chapter: Int) -> Bool {
  every reader_id: Text {
    (db.known(reader_id, id) is not none) == (db.bookmark_of(reader_id) >= chapter)
  }
}

spec fn is_as_seen(db: State, user: User, version: Version) -> Bool {
  db.known(user.id, version.id) is some(note) and Version(version.id, note) == version
}
