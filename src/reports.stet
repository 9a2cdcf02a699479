// A reader's report to the librarians that a note gives something away. It has no words of its
// own, since those could spoil the book for a librarian who is still reading it.
import calls { CallError, Seen }
import server/backend { Tx, User }
import ./notes { Version }
import ./report_mail
import ./state { Chapter, ReportRef, State }

// Reporting a note again replaces her earlier report.
export mutation send(
  user: User,
  edit db: State,
  edit tx: Tx,
  seen: Seen<Version>,
  belongs_in: Chapter?,
) {
  // The answer comes from `check_report` alone, which knows nothing of mail.
  claim if check_report(old db, user, seen, belongs_in) succeeds { succeeds }
  claim if check_report(old db, user, seen, belongs_in) fails refusal {
    fails CallError(it) and identical(it, refusal)
  }

  claim if succeeds {
    db.has_added(old db, next_report(user, old tx, seen), belongs_in)
  }

  // Mail is queued just for a report that's accepted, on a note that had none open.
  claim (report_mail.queue called) == (succeeds and not (old db).is_reported(seen.value.id))

  check_report(db, user, seen, belongs_in)
  report = ReportRef { note_id: seen.value.id, reporter_id: user.id, id: tx.new_id() }
  is_first = db.add_report(user, report.note_id, belongs_in, report.id)
  if is_first { report_mail.queue(edit db, edit tx, report) }
}

// The report that `send` would make in this change.
pub spec fn next_report(user: User, given_tx: Tx, seen: Seen<Version>) -> ReportRef {
  var tx = copy given_tx
  id = tx.new_id()
  ReportRef { note_id: seen.value.id, reporter_id: user.id, id }
}

pub fn check_report(db: State, user: User, seen: Seen<Version>, belongs_in: Chapter?) {
  note = notes.as_seen(db, user, seen, :read)
  if belongs_in is some(chapter) {
    db.check_in_book(chapter)
    if chapter <= note.chapter() {
      fail calls.invalid(
        "Choose a chapter after {note.chapter()}, or leave this blank.",
        field: "belongs_in",
      )
    }
  }
}

// The reporter withdraws it, or a librarian dismisses it.
export mutation close(user: User, edit db: State, note_id: Text, reporter_id: Text) {
  db.close_report(user, note_id, reporter_id)
}
