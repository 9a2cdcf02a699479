// A reader's report to the librarians that a note gives something away. It has no words of its
// own, since those could spoil the book for a librarian who is still reading it.
import calls { Seen }
import server/backend { Tx, User }
import ./notes { Version }
import ./report_mail
import ./state { Chapter, ReportRef, State }

// Reporting a note again replaces her earlier report.
export mutation send(
  user: User,
  edit db: State,
  edit tx: Tx,
  seen: Seen<Version>,
  belongs_in: Chapter?,
) {
  note = notes.as_seen(db, user, seen, :read)
  if belongs_in is some(chapter) {
    db.check_in_book(chapter)
    if chapter <= note.chapter() {
      fail calls.invalid(
        "Choose a chapter after {note.chapter()}, or leave this blank.",
        field: "belongs_in",
      )
    }
  }

  report = ReportRef { note_id: seen.value.id, reporter_id: user.id, id: tx.new_id() }
  is_first = db.add_report(user, report.note_id, belongs_in, report.id)
  if is_first { report_mail.queue(edit db, edit tx, report) }
}

// The reporter withdraws it, or a librarian dismisses it.
export mutation close(user: User, edit db: State, note_id: Text, reporter_id: Text) {
  db.close_report(user, note_id, reporter_id)
}
