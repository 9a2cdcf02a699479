// The rules that every change has to follow, whichever mutation, job or sign-up makes it. If one is
// broken, nothing is saved. `stet prove` shows that no mutation breaks a `keeps_rule`.
part of state

pub State is saved_state.Stored {
  keeps_members = true
  keeps_jobs = true
  staff_role = Role.librarian.rank()  // The lowest rank for an export that takes `Staff`.

  fn rules(before: State, after: State, edit tx: saved_state.Tx) {
    State { names, book, bookmarks, notes, marks, reports, report_mails } = after
    by_librarian = tx.role >= Role.librarian.rank()
    bookmark = before.bookmark_of(tx.user_id)

    only_own_name = names.all_changes(before.names, (member_id, _, _) => member_id == tx.user_id)
    tx.guard_rule("only a librarian can set someone else's name", only_own_name or by_librarian)

    kept_book =
      tx.keeps_rule("only a librarian changes the book", book == before.book or by_librarian)
    proved require kept_book

    only_own_bookmark =
      bookmarks.all_changes(before.bookmarks, (reader_id, _, _) => reader_id == tx.user_id)
    kept_own_bookmark = tx.keeps_rule("only she can move her bookmark", only_own_bookmark)
    proved require kept_own_bookmark

    only_read_chapters = notes.all_old_rows(before.notes, note => note.chapter() <= bookmark)
      and notes.all_new_values(before.notes, note => note.written_for, it => it <= bookmark)
    kept_read_chapters =
      tx.keeps_rule("nobody writes or touches a note beyond her bookmark", only_read_chapters)
    proved require kept_read_chapters

    // A belief's marks go with it, even those whose replacements she hasn't reached. Refusing would
    // tell her that it has one.
    only_reached_marks = marks.all_changes(before.marks, (key, _, mark) => {
      (mark is none and not (notes.has(key.0) and notes.has(key.1)))
        or not (before.is_beyond(key.0, bookmark) or before.is_beyond(key.1, bookmark))
    })

    kept_reached_marks =
      tx.keeps_rule("nobody touches a mark on a note beyond her bookmark", only_reached_marks)
    proved require kept_reached_marks

    only_reached_reports = reports.all_changes(before.reports, (key, _, report) => {
      not before.is_beyond(key.0, bookmark) and (report is none or notes.has(key.0))
    })

    kept_reached_reports =
      tx.keeps_rule("nobody touches a report on a note beyond her bookmark", only_reached_reports)
    proved require kept_reached_reports

    only_own_words = notes.all_changes(before.notes, (_, old_note, new_note) => {
      respects_writer(old_note, new_note, tx.user_id, by_librarian)
    })

    kept_own_words = tx.keeps_rule("a note's words are its writer's own", only_own_words)
    proved require kept_own_words

    moves_nothing = notes.all_changes(before.notes, (_, old_note, new_note) => {
      new_note is none or new_note?.held_until == old_note?.held_until
    })

    kept_moves = tx.keeps_rule("only a librarian moves a note", moves_nothing or by_librarian)
    proved require kept_moves

    lifts_no_hold = notes.all_changes(before.notes, (_, old_note, new_note) => {
      new_note is none or old_note?.held_until is none or new_note?.held_until is not none
    })

    kept_holds = tx.keeps_rule("a note that has been moved is always held", lifts_no_hold)
    proved require kept_holds

    only_earlier_beliefs = marks.all_changes(before.marks, (key, _, mark) => {
      mark is none or (mark?.marked_by == tx.user_id and after.are_in_order(key.0, key.1, bookmark))
    })

    kept_earlier_beliefs =
      tx.keeps_rule("a reader marks a note as replacing an earlier one", only_earlier_beliefs)
    proved require kept_earlier_beliefs

    only_own_marks = marks.all_changes(before.marks, (key, mark, _) => {
      mark is none
        or mark?.marked_by == tx.user_id
        or by_librarian
        or not notes.has(key.0)
        or not notes.has(key.1)
    })

    kept_own_marks = tx.keeps_rule("only its maker or a librarian undoes a mark", only_own_marks)
    proved require kept_own_marks

    only_own_reports = reports.all_changes(before.reports, (key, _, report) => {
      key.1 == tx.user_id or (report is none and (by_librarian or not notes.has(key.0)))
    })

    kept_own_reports =
      tx.keeps_rule("a report is its reporter's, until a librarian closes it", only_own_reports)
    proved require kept_own_reports

    // With the ten places that their type allows, this is the limit on a reader's mails.
    keeps_counting = report_mails.all_changes(before.report_mails, (_, was, counted) => {
      (was else []).all(mail => {
        not mail.is_recent(tx.now) or (counted else []).any(it => it.report == mail.report)
      })
    })

    kept_counting =
      tx.keeps_rule("a mail keeps its place for 24 hours after it's sent", keeps_counting)
    proved require kept_counting
  }

  fn invariants(before: State, after: State, edit checks: saved_state.Checks) {
    // This can be broken by moving a bookmark, or by shortening the book.
    last = after.last_chapter()
    is_in_book = after.bookmarks.all_new_values(before.bookmarks, it => it, it => it <= last)
      and (last >= before.last_chapter() or after.furthest_bookmark() <= last)
    kept_in_book = checks.keeps_rule("no bookmark is past the end of the book", is_in_book)
    proved require kept_in_book
  }
}

// A note is none before it's written, and after it's removed.
fn respects_writer(old_note: Note?, new_note: Note?, user_id: Str, by_librarian: Bool) -> Bool {
  match (old_note, new_note) {
    (none, some(now)) => now.writer_id == user_id
    (some(was), some(now)) => {
      is_only_moved = now == Note { ..was, held_until: now.held_until }
      is_only_moved or (was.writer_id == user_id and now.writer_id == user_id)
    }
    (some(was), none) => was.writer_id == user_id or by_librarian
    (none, none) => true
  }
}

fn State.is_beyond(self, note_id: Str, bookmark: Int) -> Bool {
  @notes.get(note_id) is some(note) and note.chapter() > bookmark
}

fn State.are_in_order(self, earlier_id: Str, later_id: Str, bookmark: Int) -> Bool {
  @notes.get(earlier_id) is some(earlier)
    and @notes.get(later_id) is some(later)
    and earlier.chapter() < later.chapter() <= bookmark
}
