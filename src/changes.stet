// Every change to the private tables of notes, marks and reports. Each is followed by the spec
// functions in which it, or the mutation that calls it, claims what has changed and what hasn't.
part of state

// ## Writing and revising a note

pub fn State.add_note(edit self, id: Str, take note: Note) { @notes.insert(id, note) }

// No row has this id, as is true of one that has just been drawn at random.
pub spec fn State.is_unused(self, id: Str) -> Bool {
  @notes.row(id) is none
    and (every key: (Text, Text) {
      if key.0 == id or key.1 == id { @marks.row(key) is none }
    })
    and (every key: (Text, Text) {
      if key.0 == id { @reports.row(key) is none }
    })
}

pub fn State.put_note(edit self, id: Str, take note: Note) { @notes.put(id, note) }

// Every mark is as it was, and so is every note but this one.
pub spec fn State.keeps_all_but(self, before: State, id: Str) -> Bool {
  @notes.differs_only_at(before.notes, id) and identical(@marks, before.marks)
}

// ## Moving notes

pub fn State.move_notes(edit self, ids: [Text], to: Chapter) {
  claim @has_moved(old self, ids, to)

  for done, id in ids {
    invariant @has_moved(old self, ids[..done], to)

    note = @notes.get(id) else panic("the caller has found each of them")
    @notes.put(id, moved(note, to))
    if to > note.chapter() { @answer_reports(id, to) }
  }
}

// These notes are moved, the reports that this answers are closed, and nothing else has changed.
pub spec fn State.has_moved(self, before: State, ids: [Text], to: Chapter) -> Bool {
  identical(self, State { ..before, notes: @notes, reports: @reports })
    and (every id: Text {
      was = before.notes.row(id)
      identical(
        @notes.row(id),
        if ids.has(id) and was is some(note) { some(moved(note, to)) } else { was },
      )
    })
    and (every key: (Text, Text) {
      was = before.reports.row(key)
      is_answered = ids.has(key.0)
        and before.notes.row(key.0) is some(note)
        and note.chapter() < to
        and (was?.belongs_in else to) <= to
      identical(@reports.row(key), if is_answered { none } else { was })
    })
}

pub spec fn State.hold_on(self, id: Str) -> Chapter? { @notes.row(id)?.held_until }

fn moved(note: Note, to: Chapter) -> Note {
  claim if to >= note.written_for { result.chapter() == to }

  Note { ..note, held_until: some(to) }
}

// Closes the reports that asked for no later a chapter than this.
fn State.answer_reports(edit self, note_id: Str, chapter: Chapter) {
  claim identical(self, State { ..old self, reports: @reports })
  claim every key: (Text, Text) {
    was = (old @reports).row(key)
    is_answered = key.0 == note_id and (was?.belongs_in else chapter) <= chapter
    identical(@reports.row(key), if is_answered { none } else { was })
  }

  open = @reports.all().under(note_id).to_list()
  for done, (key, report) in open {
    invariant every it: (Text, Text) {
      is_closed = any (k, r) in open[..done] { k == it and (r.belongs_in else chapter) <= chapter }
      identical(@reports.row(it), if is_closed { none } else { (old @reports).row(it) })
    }

    if (report.belongs_in else chapter) <= chapter { @reports.remove(key) }
  }
}

// ## Removing notes

pub fn State.remove_note(edit self, id: Text) {
  claim @has_lost(old self, it => it == id)

  @remove_notes([id])
}

// This goes through the marks and the reports once, however many notes there are.
fn State.remove_notes(edit self, ids: [Text]) {
  claim @has_lost(old self, it => ids.has(it))

  gone = Set.of(ids)
  marked = @marks.all().keys().filter(key => gone.has(key.0) or gone.has(key.1))
  reported = @reports.all().keys().filter(key => gone.has(key.0))
  remove_rows(edit @notes, ids)
  remove_rows(edit @marks, marked)
  remove_rows(edit @reports, reported)
}

// These notes are gone, with their marks and reports, and nothing else has changed.
spec fn State.has_lost(self, before: State, is_gone: fn(Text) -> Bool) -> Bool {
  identical(self, State { ..before, notes: @notes, marks: @marks, reports: @reports })
    and (every id: Text {
      identical(@notes.row(id), if is_gone(id) { none } else { before.notes.row(id) })
    })
    and (every key: (Text, Text) {
      was = before.marks.row(key)
      identical(@marks.row(key), if is_gone(key.0) or is_gone(key.1) { none } else { was })
    })
    and (every key: (Text, Text) {
      identical(@reports.row(key), if is_gone(key.0) { none } else { before.reports.row(key) })
    })
}

fn remove_rows<K: store.SavedKey + Equal, V: Copy + Owned>(
  edit rows: store.Table<K, V>,
  keys: [K],
) {
  claim every key: K {
    identical(rows.row(key), if keys.has(key) { none } else { (old rows).row(key) })
  }

  for done, key in keys {
    invariant every it: K {
      identical(rows.row(it), if keys[..done].has(it) { none } else { (old rows).row(it) })
    }

    rows.remove(key)
  }
}

// ## Removing a reader's work

// Removes someone's notes, marks and reports, but only those that `user` has reached.
pub fn State.remove_work(edit self, user: User, writer_id: Str) {
  claim @lacks_work_of(old self, user.id, writer_id)

  marked = @marks.all().keys().filter(key => {
    @marks.get(key)?.marked_by == writer_id
      and @has_reached(user.id, key.0)
      and @has_reached(user.id, key.1)
  })

  reported =
    @reports.all().keys().filter(key => key.1 == writer_id and @has_reached(user.id, key.0))
  written = @notes.all()
    .keys()
    .filter(id => @notes.get(id)?.writer_id == writer_id and @has_reached(user.id, id))
  prove every id: Text {
    written.has(id) == (@known(user.id, id)?.writer_id == writer_id)
  }

  prove every key: (Text, Text) {
    marked.has(key)
      == (@marks.row(key)?.marked_by == writer_id
        and @known(user.id, key.0) is not none
        and @known(user.id, key.1) is not none)
  }

  prove every key: (Text, Text) {
    reported.has(key)
      == (@reports.row(key) is not none
        and key.1 == writer_id
        and @known(user.id, key.0) is not none)
  }

  remove_rows(edit @marks, marked)
  remove_rows(edit @reports, reported)
  @remove_notes(written)
}

// All of the writer's work that the librarian had reached is gone, and so are other people's marks
// and reports on those notes. Nothing else has changed.
pub spec fn State.lacks_work_of(self, before: State, librarian_id: Str, writer_id: Str) -> Bool {
  identical(self, State { ..before, notes: @notes, marks: @marks, reports: @reports })
    and (every id: Text {
      is_gone = before.known(librarian_id, id)?.writer_id == writer_id
      identical(@notes.row(id), if is_gone { none } else { before.notes.row(id) })
    })
    and (every key: (Text, Text) {
      was = before.marks.row(key)
      (earlier, later) = (before.known(librarian_id, key.0), before.known(librarian_id, key.1))
      is_gone = earlier?.writer_id == writer_id
        or later?.writer_id == writer_id
        or (earlier is not none and later is not none and was?.marked_by == writer_id)
      identical(@marks.row(key), if is_gone { none } else { was })
    })
    and (every key: (Text, Text) {
      is_gone = before.known(librarian_id, key.0) is some(note)
        and (note.writer_id == writer_id or key.1 == writer_id)
      identical(@reports.row(key), if is_gone { none } else { before.reports.row(key) })
    })
}

// ## Marks

pub fn State.mark_replacement(edit self, user: User, earlier_id: Str, later_id: Str) {
  // Any reader may mark two notes that she has reached, if they're in order.
  claim succeeds
    == ((old self).known(user.id, earlier_id) is some(earlier)
      and (old self).known(user.id, later_id) is some(later)
      and earlier.chapter() < later.chapter())
  claim if succeeds { @marks.row((earlier_id, later_id)) is not none }

  begins = @note(user, earlier_id, :read).chapter()
  if @note(user, later_id, :read).chapter() <= begins {
    fail calls.invalid("A replacement has to come after chapter {begins}, where the belief begins.")
  }

  if @marks.has((earlier_id, later_id)) { return }
  @marks.insert((earlier_id, later_id), Mark { marked_by: user.id })
}

pub fn State.unmark_replacement(edit self, user: User, earlier_id: Str, later_id: Str) {
  claim if succeeds { @marks.row((earlier_id, later_id)) is none }

  _ = @note(user, earlier_id, :read)
  _ = @note(user, later_id, :read)
  mark = @marks.get((earlier_id, later_id)) else return
  check_may_unmark(user, mark)
  @marks.remove((earlier_id, later_id))
}

pub spec fn State.has_mark(self, earlier_id: Str, later_id: Str) -> Bool {
  @marks.row((earlier_id, later_id)) is not none
}

// ## Reports

// Returns true if the note had no open report, which the reporter mustn't be told. If she's
// changing her report, it keeps its id.
pub fn State.add_report(
  edit self,
  user: User,
  note_id: Str,
  belongs_in: Chapter?,
  new_id: Text,
) -> Bool {
  claim if succeeds { result != (old self).is_reported(note_id) }

  _ = @note(user, note_id, :read)
  open = @reports.all().under(note_id).keys()
  prove every reporter_id: Text {
    open.has((note_id, reporter_id)) == (@reports.row((note_id, reporter_id)) is not none)
  }

  prove if open.first() is some(key) { @reports.row((note_id, key.1)) is not none }
  id = if @reports.get((note_id, user.id)) is some(earlier) { earlier.id } else { some(new_id) }
  @reports.put((note_id, user.id), Report { belongs_in, id })
  open.is_empty()
}

pub spec fn State.is_reported(self, note_id: Str) -> Bool {
  any reporter_id: Text { @reports.row((note_id, reporter_id)) is not none }
}

// This report is saved, under its earlier id if it's only been changed. Apart from the mails,
// nothing else has changed.
pub spec fn State.has_added(self, before: State, report: ReportRef, belongs_in: Chapter?) -> Bool {
  key = (report.note_id, report.reporter_id)
  id = if before.reports.row(key) is some(earlier) { earlier.id } else { some(report.id) }
  identical(self, State { ..before, reports: @reports, report_mails: @report_mails })
    and @reports.differs_only_at(before.reports, key)
    and identical(@reports.row(key), some(Report { belongs_in, id }))
}

// The answer doesn't depend on whether there's such a report, so it can't be used to look for one.
pub fn State.close_report(edit self, user: User, note_id: Str, reporter_id: Str) {
  _ = @note(user, note_id, :read)
  check_may_close_report(user, reporter_id)
  @reports.remove((note_id, reporter_id))
}
