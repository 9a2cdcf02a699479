// A reader's report to the librarians that a note gives something away. It has no words of its
// own, since those could spoil the book for a librarian who is still reading it.
import calls { Seen }
import server/backend { User }
import ./notes { Version }
import ./state { Chapter, State }

// Reporting a note again replaces her earlier report.
export mutation send(user: User, edit db: State, seen: Seen<Version>, belongs_in: Chapter?) {
  note = notes.as_seen(db, user, seen, :read)
  if belongs_in is some(chapter) {
    db.check_in_book(chapter)
    if chapter <= note.chapter() {
      fail calls.invalid(
        "Choose a chapter after {note.chapter()}, or leave this blank.",
        field: "belongs_in",
      )
    }
  }

  db.add_report(user, seen.value.id, belongs_in)
}

// The reporter withdraws it, or a librarian dismisses it.
export mutation close(user: User, edit db: State, note_id: Text, reporter_id: Text) {
  db.close_report(user, note_id, reporter_id)
}
