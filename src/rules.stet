// The rules that every change has to follow, whichever mutation, job or sign-up makes it. If one is
// broken, nothing is saved. `stet prove` shows that no mutation breaks a `keeps_rule`.
part of state

pub State is saved_state.Stored {
  keeps_members = true
  keeps_jobs = true
  staff_role = Role.librarian.rank()  // The lowest rank for an export that takes `Staff`.

  fn rules(before: State, after: State, edit tx: saved_state.Tx) {
    // A new table won't compile until it's listed here, as a reminder to give it rules.
    State { names: _, book: _, bookmarks: _, notes: _, marks: _, reports: _, report_mails: _ } =
      after

    rules_for_notes(before, after, edit tx)
    rules_for_marks(before, after, edit tx)
    rules_for_reports(before, after, edit tx)
    rules_for_mails(before, after, edit tx)

    // The rest are about readers' names, the book and bookmarks. They stay here, since the prover
    // only takes the rules above on to each mutation if this has a `proved require` of its own.
    tx.guard_rule(
      "only a librarian can set someone else's name",
      after.names.all_changes(before.names, (member_id, _, _) => member_id == tx.user_id)
        or is_by_librarian(tx),
    )

    may_change_book = tx.keeps_rule(
      "only a librarian changes the book",
      after.book == before.book or is_by_librarian(tx),
    )
    proved require may_change_book

    is_own_bookmark = tx.keeps_rule(
      "only she can move her bookmark",
      after.bookmarks.all_changes(before.bookmarks, (reader_id, _, _) => reader_id == tx.user_id),
    )
    proved require is_own_bookmark
  }

  fn invariants(before: State, after: State, edit checks: saved_state.Checks) {
    // This can be broken by moving a bookmark, or by shortening the book.
    last = after.last_chapter()
    is_in_book = checks.keeps_rule(
      "no bookmark is past the end of the book",
      after.bookmarks.all_new_values(before.bookmarks, it => it, it => it <= last)
        and (last >= before.last_chapter() or after.furthest_bookmark() <= last),
    )
    proved require is_in_book
  }
}

fn is_by_librarian(tx: saved_state.Tx) -> Bool { tx.role >= Role.librarian.rank() }

fn State.is_beyond(self, note_id: Str, bookmark: Int) -> Bool {
  @notes.get(note_id) is some(note) and note.chapter() > bookmark
}

// ## Notes

fn rules_for_notes(before: State, after: State, edit tx: saved_state.Tx) {
  bookmark = before.bookmark_of(tx.user_id)

  is_reached = tx.keeps_rule(
    "nobody writes or touches a note beyond her bookmark",
    after.notes.all_old_rows(before.notes, note => note.chapter() <= bookmark)
      and after.notes.all_new_values(before.notes, note => note.written_for, it => it <= bookmark),
  )
  proved require is_reached

  is_own_words = tx.keeps_rule(
    "a note's words are its writer's own",
    after.notes.all_changes(before.notes, (_, old_note, new_note) => {
      respects_writer(old_note, new_note, tx.user_id, is_by_librarian(tx))
    }),
  )
  proved require is_own_words

  may_move = tx.keeps_rule(
    "only a librarian moves a note",
    after.notes.all_changes(before.notes, (_, old_note, new_note) => {
      new_note is none or new_note?.held_until == old_note?.held_until
    }) or is_by_librarian(tx),
  )
  proved require may_move

  stays_held = tx.keeps_rule(
    "a note that has been moved is always held",
    after.notes.all_changes(before.notes, (_, old_note, new_note) => {
      new_note is none or old_note?.held_until is none or new_note?.held_until is not none
    }),
  )
  proved require stays_held
}

// A note is none before it's written, and after it's removed.
fn respects_writer(old_note: Note?, new_note: Note?, user_id: Str, by_librarian: Bool) -> Bool {
  match (old_note, new_note) {
    (none, some(now)) => now.writer_id == user_id
    (some(was), some(now)) => {
      is_only_moved = now == Note { ..was, held_until: now.held_until }
      is_only_moved or (was.writer_id == user_id and now.writer_id == user_id)
    }
    (some(was), none) => was.writer_id == user_id or by_librarian
    (none, none) => true
  }
}

// ## Marks

fn rules_for_marks(before: State, after: State, edit tx: saved_state.Tx) {
  bookmark = before.bookmark_of(tx.user_id)

  // A belief's marks go with it, even those whose replacements she hasn't reached. Refusing would
  // tell her that it has one.
  is_reached = tx.keeps_rule(
    "nobody touches a mark on a note beyond her bookmark",
    after.marks.all_changes(before.marks, (key, _, new_mark) => {
      (new_mark is none and not (after.notes.has(key.0) and after.notes.has(key.1)))
        or not (before.is_beyond(key.0, bookmark) or before.is_beyond(key.1, bookmark))
    }),
  )
  proved require is_reached

  may_mark = tx.keeps_rule(
    "a reader marks a note as replacing an earlier one",
    after.marks.all_changes(before.marks, (key, _, new_mark) => {
      new_mark is none
        or (new_mark?.marked_by == tx.user_id and after.are_in_order(key.0, key.1, bookmark))
    }),
  )
  proved require may_mark

  may_undo = tx.keeps_rule(
    "only its maker or a librarian undoes a mark",
    after.marks.all_changes(before.marks, (key, old_mark, _) => {
      old_mark is none
        or old_mark?.marked_by == tx.user_id
        or is_by_librarian(tx)
        or not after.notes.has(key.0)
        or not after.notes.has(key.1)
    }),
  )
  proved require may_undo
}

fn State.are_in_order(self, earlier_id: Str, later_id: Str, bookmark: Int) -> Bool {
  @notes.get(earlier_id) is some(earlier)
    and @notes.get(later_id) is some(later)
    and earlier.chapter() < later.chapter() <= bookmark
}

// ## Reports and their mails

fn rules_for_reports(before: State, after: State, edit tx: saved_state.Tx) {
  bookmark = before.bookmark_of(tx.user_id)

  is_reached = tx.keeps_rule(
    "nobody touches a report on a note beyond her bookmark",
    after.reports.all_changes(before.reports, (key, _, new_report) => {
      not before.is_beyond(key.0, bookmark) and (new_report is none or after.notes.has(key.0))
    }),
  )
  proved require is_reached

  is_own_report = tx.keeps_rule(
    "a report is its reporter's, until a librarian closes it",
    after.reports.all_changes(before.reports, (key, _, new_report) => {
      key.1 == tx.user_id
        or (new_report is none and (is_by_librarian(tx) or not after.notes.has(key.0)))
    }),
  )
  proved require is_own_report
}

fn rules_for_mails(before: State, after: State, edit tx: saved_state.Tx) {
  // With the ten places that their type allows, this is the limit on a reader's mails.
  still_counts = tx.keeps_rule(
    "a mail keeps its place for 24 hours after it's sent",
    after.report_mails.all_changes(before.report_mails, (_, was, counted) => {
      (was else []).all(mail => {
        not mail.is_recent(tx.now) or (counted else []).any(it => it.report == mail.report)
      })
    }),
  )
  proved require still_counts
}
