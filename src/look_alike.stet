// What it means for two stores to differ only beyond someone's bookmark, and the proof that she
// then gets the same Reading from both. None of this runs. no_spoilers.stet builds on it.
part of state

// The two may have any different notes beyond her bookmark, and any marks and reports about those.
// Unless she's a librarian, they may also differ in all that other readers have reported.
pub spec fn State.looks_like(self, other: State, user: User) -> Bool {
  identical(@names, other.names)
    and identical(@book, other.book)
    and identical(@bookmarks, other.bookmarks)
    and (every id: Text { identical(@known(user.id, id), other.known(user.id, id)) })
    and (every key: (Text, Text) {
      if @known(user.id, key.0) is not none and @known(user.id, key.1) is not none {
        identical(@marks.row(key), other.marks.row(key))
      }
    })
    and (every key: (Text, Text) {
      if @known(user.id, key.0) is not none
          and (key.1 == user.id or user.role >= Role.librarian.rank()) {
        identical(@reports.row(key), other.reports.row(key))
      }
    })
}

// No row has this id, as is true of one that has just been drawn at random.
pub spec fn State.is_unused(self, id: Str) -> Bool {
  @notes.row(id) is none
    and (every key: (Text, Text) {
      if key.0 == id or key.1 == id { @marks.row(key) is none }
    })
    and (every key: (Text, Text) {
      if key.0 == id { @reports.row(key) is none }
    })
}

// This doesn't call the code's own tests, or a mistake in one would change the rule along with it.
pub spec fn State.known(self, reader_id: Str, id: Str) -> Note? {
  note = try @notes.row(id)
  bookmark = @bookmarks.row(reader_id) else 0
  if note.written_for <= bookmark and (note.held_until else 0) <= bookmark { note } else { none }
}

pub spec fn State.has_mark(self, earlier_id: Str, later_id: Str) -> Bool {
  @marks.row((earlier_id, later_id)) is not none
}

// Every mark is as it was, and so is every note but these.
pub spec fn State.keeps_all_but(self, before: State, ids: [Text]) -> Bool {
  identical(@marks, before.marks) and every id: Text {
    ids.has(id) or identical(@notes.row(id), before.notes.row(id))
  }
}

proof fn notes_are_in_order(db: State, reader_id: Str) {
  claim db.notes_reached(reader_id).strictly_sorted((a, b) => a.0 < b.0)

  prove db.notes.entries().strictly_sorted((a, b) => a.0 < b.0)
}

proof fn same_notes(one: State, other: State, user: User) {
  require one.looks_like(other, user)
  claim identical(one.notes_reached(user.id), other.notes_reached(user.id))

  notes_are_in_order(one, user.id)
  notes_are_in_order(other, user.id)
  same_members_sorted(one.notes_reached(user.id), other.notes_reached(user.id), (a, b) => a.0 < b.0)
}

proof fn same_marks(one: State, other: State, user: User) {
  require one.looks_like(other, user)
  claim identical(one.marks_reached(user.id), other.marks_reached(user.id))

  same_members_sorted(one.marks_reached(user.id), other.marks_reached(user.id), (a, b) => a.0 < b.0)
}

proof fn same_reports(one: State, other: State, user: User) {
  require one.looks_like(other, user)
  claim identical(one.reports_reached(user), other.reports_reached(user))

  same_members_sorted(one.reports_reached(user), other.reports_reached(user), (a, b) => a.0 < b.0)
}

pub proof fn same_reading(one: State, other: State, user: User) {
  require one.looks_like(other, user)
  claim identical(one.reading(user), other.reading(user))

  same_notes(one, other, user)
  same_marks(one, other, user)
  same_reports(one, other, user)
}
