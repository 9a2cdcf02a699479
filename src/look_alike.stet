// What it means for two stores to differ only beyond someone's bookmark, and the proof that she
// then gets the same Reading from both. None of this runs. no_spoilers.stet builds on it.
part of state

// The two may have any different notes beyond her bookmark, and any marks and reports about those.
// Unless she's a librarian, they may also differ in all that other readers have reported.
pub spec fn State.looks_like(self, other: State, user: User) -> Bool {
  identical(@names, other.names)
    and identical(@book, other.book)
    and identical(@bookmarks, other.bookmarks)
    and (every id: Text { identical(@known(user.id, id), other.known(user.id, id)) })
    and (every key: (Text, Text) {
      if @known(user.id, key.0) is not none and @known(user.id, key.1) is not none {
        identical(@marks.row(key), other.marks.row(key))
      }
    })
    and (every key: (Text, Text) {
      if @known(user.id, key.0) is not none
          and (key.1 == user.id or user.role >= Role.librarian.rank()) {
        identical(@reports.row(key), other.reports.row(key))
      }
    })
}

proof fn notes_are_in_order(db: State, reader_id: Str) {
  claim db.notes_reached(reader_id).strictly_sorted((a, b) => a.0 < b.0)

  prove db.notes.entries().strictly_sorted((a, b) => a.0 < b.0)
}

proof fn same_notes(one: State, other: State, user: User) {
  require one.looks_like(other, user)
  claim identical(one.notes_reached(user.id), other.notes_reached(user.id))

  notes_are_in_order(one, user.id)
  notes_are_in_order(other, user.id)
  same_members_sorted(one.notes_reached(user.id), other.notes_reached(user.id), (a, b) => a.0 < b.0)
}

proof fn same_marks(one: State, other: State, user: User) {
  require one.looks_like(other, user)
  claim identical(one.marks_reached(user.id), other.marks_reached(user.id))

  same_members_sorted(one.marks_reached(user.id), other.marks_reached(user.id), (a, b) => a.0 < b.0)
}

proof fn same_reports(one: State, other: State, user: User) {
  require one.looks_like(other, user)
  claim identical(one.reports_reached(user), other.reports_reached(user))

  same_members_sorted(one.reports_reached(user), other.reports_reached(user), (a, b) => a.0 < b.0)
}

pub proof fn same_reading(one: State, other: State, user: User) {
  require one.looks_like(other, user)
  claim identical(one.reading(user), other.reading(user))

  same_notes(one, other, user)
  same_marks(one, other, user)
  same_reports(one, other, user)
}

pub proof fn alike_after_move(
  one: State,
  other: State,
  after: State,
  other_after: State,
  user: User,
  ids: [Text],
  to: Chapter,
) {
  require one.looks_like(other, user)
  require every id in ids { one.known(user.id, id) is not none }
  require after.has_moved(one, ids, to) and other_after.has_moved(other, ids, to)
  claim after.looks_like(other_after, user)
}

pub proof fn alike_after_removal(
  one: State,
  other: State,
  after: State,
  other_after: State,
  user: User,
  id: Str,
) {
  require one.looks_like(other, user)
  require after.lacks_work_of(one, user.id, id) and other_after.lacks_work_of(other, user.id, id)
  claim after.looks_like(other_after, user)
}

pub proof fn alike_after_report(
  one: State,
  other: State,
  after: State,
  other_after: State,
  user: User,
  report: ReportRef,
  belongs_in: Chapter?,
) {
  require one.looks_like(other, user) and report.reporter_id == user.id
  require after.has_added(one, report, belongs_in)
  require other_after.has_added(other, report, belongs_in)
  claim after.looks_like(other_after, user)
}
