// What it means for two stores to differ only beyond someone's bookmark, and the proof that she
// then gets the same Reading from both. None of this runs. no_spoilers.stet builds on it.
part of state

// The two may have any different notes beyond her bookmark, and any marks and reports about those.
// Unless she's a librarian, they may also differ in all that other readers have reported.
pub spec fn State.looks_like(self, other: State, user: User) -> Bool {
  identical(@names, other.names)
    and identical(@book, other.book)
    and identical(@bookmarks, other.bookmarks)
    and (every id: Text { identical(@known(user.id, id), other.known(user.id, id)) })
    and (every key: (Text, Text) {
      if @known(user.id, key.0) is not none and @known(user.id, key.1) is not none {
        identical(@marks.row(key), other.marks.row(key))
      }
    })
    and (every key: (Text, Text) {
      if @known(user.id, key.0) is not none
          and (key.1 == user.id or user.role >= Role.librarian.rank()) {
        identical(@reports.row(key), other.reports.row(key))
      }
    })
}

// No row has this id, as is true of one that has just been drawn at random.
pub spec fn State.is_unused(self, id: Str) -> Bool {
  @notes.row(id) is none
    and (every key: (Text, Text) {
      if key.0 == id or key.1 == id { @marks.row(key) is none }
    })
    and (every key: (Text, Text) {
      if key.0 == id { @reports.row(key) is none }
    })
}

// This doesn't call the code's own tests, or a mistake in one would change the rule along with it.
pub spec fn State.known(self, reader_id: Str, id: Str) -> Note? {
  note = try @notes.row(id)
  bookmark = @bookmarks.row(reader_id) else 0
  if note.written_for <= bookmark and (note.held_until else 0) <= bookmark { note } else { none }
}

pub spec fn State.hold_on(self, id: Str) -> Chapter? { @notes.row(id)?.held_until }

pub spec fn State.has_mark(self, earlier_id: Str, later_id: Str) -> Bool {
  @marks.row((earlier_id, later_id)) is not none
}

pub spec fn State.is_reported(self, note_id: Str) -> Bool {
  any reporter_id: Text { @reports.row((note_id, reporter_id)) is not none }
}

// This report is saved, under its earlier id if it's only been changed. Apart from the mails,
// nothing else has changed.
pub spec fn State.has_added(self, before: State, report: ReportRef, belongs_in: Chapter?) -> Bool {
  key = (report.note_id, report.reporter_id)
  id = if before.reports.row(key) is some(earlier) { earlier.id } else { some(report.id) }
  identical(self, State { ..before, reports: @reports, report_mails: @report_mails })
    and @reports.differs_only_at(before.reports, key)
    and identical(@reports.row(key), some(Report { belongs_in, id }))
}

// Every mark is as it was, and so is every note but this one.
pub spec fn State.keeps_all_but(self, before: State, id: Str) -> Bool {
  @notes.differs_only_at(before.notes, id) and identical(@marks, before.marks)
}

// All of the writer's work that the librarian had reached is gone, and so are other people's marks
// and reports on those notes. Nothing else has changed.
pub spec fn State.lacks_work_of(self, before: State, librarian_id: Str, writer_id: Str) -> Bool {
  identical(self, State { ..before, notes: @notes, marks: @marks, reports: @reports })
    and (every id: Text {
      is_gone = before.known(librarian_id, id)?.writer_id == writer_id
      identical(@notes.row(id), if is_gone { none } else { before.notes.row(id) })
    })
    and (every key: (Text, Text) {
      was = before.marks.row(key)
      (earlier, later) = (before.known(librarian_id, key.0), before.known(librarian_id, key.1))
      is_gone = earlier?.writer_id == writer_id
        or later?.writer_id == writer_id
        or (earlier is not none and later is not none and was?.marked_by == writer_id)
      identical(@marks.row(key), if is_gone { none } else { was })
    })
    and (every key: (Text, Text) {
      is_gone = before.known(librarian_id, key.0) is some(note)
        and (note.writer_id == writer_id or key.1 == writer_id)
      identical(@reports.row(key), if is_gone { none } else { before.reports.row(key) })
    })
}

proof fn notes_are_in_order(db: State, reader_id: Str) {
  claim db.notes_reached(reader_id).strictly_sorted((a, b) => a.0 < b.0)

  prove db.notes.entries().strictly_sorted((a, b) => a.0 < b.0)
}

proof fn same_notes(one: State, other: State, user: User) {
  require one.looks_like(other, user)
  claim identical(one.notes_reached(user.id), other.notes_reached(user.id))

  notes_are_in_order(one, user.id)
  notes_are_in_order(other, user.id)
  same_members_sorted(one.notes_reached(user.id), other.notes_reached(user.id), (a, b) => a.0 < b.0)
}

proof fn same_marks(one: State, other: State, user: User) {
  require one.looks_like(other, user)
  claim identical(one.marks_reached(user.id), other.marks_reached(user.id))

  same_members_sorted(one.marks_reached(user.id), other.marks_reached(user.id), (a, b) => a.0 < b.0)
}

proof fn same_reports(one: State, other: State, user: User) {
  require one.looks_like(other, user)
  claim identical(one.reports_reached(user), other.reports_reached(user))

  same_members_sorted(one.reports_reached(user), other.reports_reached(user), (a, b) => a.0 < b.0)
}

pub proof fn same_reading(one: State, other: State, user: User) {
  require one.looks_like(other, user)
  claim identical(one.reading(user), other.reading(user))

  same_notes(one, other, user)
  same_marks(one, other, user)
  same_reports(one, other, user)
}

pub proof fn alike_after_move(
  one: State,
  other: State,
  after: State,
  other_after: State,
  user: User,
  ids: [Text],
  to: Chapter,
) {
  require one.looks_like(other, user)
  require every id in ids { one.known(user.id, id) is not none }
  require after.has_moved(one, ids, to) and other_after.has_moved(other, ids, to)
  claim after.looks_like(other_after, user)
}

pub proof fn alike_after_removal(
  one: State,
  other: State,
  after: State,
  other_after: State,
  user: User,
  id: Str,
) {
  require one.looks_like(other, user)
  require after.lacks_work_of(one, user.id, id) and other_after.lacks_work_of(other, user.id, id)
  claim after.looks_like(other_after, user)
}

pub proof fn alike_after_report(
  one: State,
  other: State,
  after: State,
  other_after: State,
  user: User,
  report: ReportRef,
  belongs_in: Chapter?,
) {
  require one.looks_like(other, user) and report.reporter_id == user.id
  require after.has_added(one, report, belongs_in)
  require other_after.has_added(other, report, belongs_in)
  claim after.looks_like(other_after, user)
}
