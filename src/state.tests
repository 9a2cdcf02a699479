// These tests break each rule on purpose. The mutations never do, so nothing else would notice if a
// rule were weakened or removed.

// For other modules' tests, which can't build a State.
pub fn empty_state() -> State { State {} }

// Everyone has finished chapter 10 of 20. Ann has written notes for chapters 2, 3, 5, 8 and 15.
// Bo has marked the one for 8 as replacing the one for 2, and has reported it. While she was
// further on, she also marked the one for 15 as replacing the one for 5, and reported that.
fn sample_state() -> State {
  var sample = State { book: book_of(20) }
  for id in ["ann", "bo", "liv"] { sample.bookmarks.put(id, 10) }
  for chapter in [2, 3, 5, 8, 15] { sample.notes.put("{chapter}", note_by("ann", chapter)) }
  sample.marks.put(("2", "8"), Mark { marked_by: "bo" })
  sample.reports.put(("8", "bo"), Report { belongs_in: none })
  sample.marks.put(("5", "15"), Mark { marked_by: "bo" })
  sample.reports.put(("15", "bo"), Report { belongs_in: none })
  sample
}

fn book_of(chapters: Chapter) -> Book { Book { title: "Salt", author: "Vik", chapters } }

fn note_by(writer_id: Str, written_for: Chapter, text: NoteText = "Rows.") -> Note {
  Note { writer_id, written_at: Moment.epoch(), kind: :character, name: "Nils", text, written_for }
}

// Liv is the librarian, and everyone else is a reader.
fn is_allowed(user_id: Str, make_edit: fn(edit State)) -> Bool {
  before = sample_state()
  role = if user_id == "liv" { Role.librarian } else { Role.reader }
  var after = copy before, tx = saved_state.fake_tx(user_id, Moment.epoch(), role.rank())
  make_edit(edit after)
  saved_state.run_rules(before, after, edit tx)
  tx.broken_rule is none
}

test "only a librarian can set someone else's name" {
  expect is_allowed(each("ann", "liv"), current => current.names.put("ann", "Ann"))
  expect not is_allowed("bo", current => current.names.put("ann", "Ann"))
}

test "only a librarian changes the book" {
  longer = book_of(30)
  expect is_allowed("liv", current => { current.book = longer })
  expect not is_allowed("ann", current => { current.book = longer })
}

test "only she can move her bookmark" {
  expect is_allowed("ann", current => current.bookmarks.put("ann", 6))
  expect not is_allowed(each("bo", "liv"), current => current.bookmarks.put(each("ann", "cy"), 6))
  expect not is_allowed("liv", current => current.bookmarks.remove("ann"))
}

test "no bookmark is past the end of the book" {
  expect is_allowed("ann", current => current.bookmarks.put("ann", 20))
  expect not is_allowed("ann", current => current.bookmarks.put("ann", 21))
  expect is_allowed("liv", current => { current.book = book_of(10) })
  expect not is_allowed("liv", current => { current.book = book_of(9) })
}

test "nobody writes or touches a note beyond her bookmark" {
  expect is_allowed("ann", current => current.notes.put(each("new", "3"), note_by("ann", 10)))
  expect not is_allowed("ann", current => current.notes.put(each("new", "3"), note_by("ann", 11)))
  expect not is_allowed("ann", current => current.notes.put("15", note_by("ann", 10)))
  expect not is_allowed(each("ann", "liv"), current => current.notes.remove("15"))
}

test "a note's words are its writer's own" {
  other = each("bo", "liv")
  expect is_allowed("ann", current => current.notes.put("3", note_by("ann", 3, "Sails.")))
  expect not is_allowed(other, current => current.notes.put("3", note_by("ann", 3, "Sails.")))
  expect not is_allowed(other, current => current.notes.put("3", note_by(other, 3)))
  expect not is_allowed(other, current => current.notes.put("new", note_by("ann", 3)))
  expect not is_allowed("ann", current => current.notes.put("3", note_by(other, 3)))
}

test "only its writer or a librarian removes a note" {
  expect is_allowed(each("ann", "liv"), current => current.notes.remove("3"))
  expect not is_allowed("bo", current => current.notes.remove("3"))
}

test "a reader marks a note as replacing an earlier one" {
  mark = Mark { marked_by: "bo" }
  expect is_allowed("bo", current => current.marks.put(("3", "8"), mark))
  expect not is_allowed("ann", current => current.marks.put(("3", "8"), mark))
  expect not is_allowed(
    "bo",
    current => current.marks.put(("3", each("2", "3", "15", "gone")), mark),
  )
}

test "only its maker or a librarian undoes a mark, unless one of its notes goes" {
  expect is_allowed(each("bo", "liv"), current => current.marks.remove(("2", "8")))
  expect not is_allowed("ann", current => current.marks.remove(("2", "8")))
  expect is_allowed("ann", current => {
    current.remove_note(each("2", "8"))
    expect current.marks.all().keys() == [("5", "15")]
  })
}

test "only a librarian moves a note, and that's all that she changes" {
  moved = Note { ..note_by("ann", 3), held_until: 12 }
  expect is_allowed("liv", current => current.notes.put("3", moved))
  expect not is_allowed(each("ann", "bo"), current => current.notes.put("3", moved))
  expect not is_allowed("ann", current => current.notes.put("new", moved))
  expect not is_allowed("liv", current => current.notes.put("3", Note { ..moved, text: "Sails." }))
  joining = Note { ..note_by("ann", 3), other_name: "Holm" }
  expect is_allowed("ann", current => current.notes.put("3", joining))
  expect not is_allowed(each("bo", "liv"), current => current.notes.put("3", joining))
  expect not is_allowed("liv", current => current.notes.put("3", note_by("ann", 1)))
}

test "a note that has been moved is always held" {
  (held_until, is_kept) = each<(Chapter?, Bool)>((3, true), (none, false))
  var before = sample_state()
  before.notes.put("3", Note { ..note_by("ann", 3), held_until: 9 })
  var after = copy before, tx = saved_state.fake_tx("liv", Moment.epoch(), Role.librarian.rank())
  after.notes.put("3", Note { ..note_by("ann", 3), held_until })
  saved_state.run_rules(before, after, edit tx)
  expect (tx.broken_rule is none) == is_kept
}

test "a report is its reporter's, until a librarian closes it or its note goes" {
  report = Report { belongs_in: 12 }
  expect is_allowed("bo", current => current.reports.put((each("3", "8"), "bo"), report))
  expect not is_allowed(
    each("ann", "liv"),
    current => current.reports.put((each("3", "8"), "bo"), report),
  )
  expect is_allowed(each("bo", "liv"), current => current.reports.remove(("8", "bo")))
  expect not is_allowed("ann", current => current.reports.remove(("8", "bo")))
  expect is_allowed("ann", current => {
    current.remove_note("8")
    expect current.reports.all().keys() == [("15", "bo")]
  })
}

test "nobody touches a mark on a note beyond her bookmark, unless its other note goes" {
  expect not is_allowed(each("bo", "liv"), current => current.marks.remove(("5", "15")))
  expect is_allowed(each("ann", "liv"), current => current.remove_note("5"))
}

test "nobody touches a report on a note beyond her bookmark" {
  report = Report { belongs_in: 18 }
  expect not is_allowed(each("bo", "liv"), current => current.reports.remove(("15", "bo")))
  expect not is_allowed("bo", current => current.reports.put((each("15", "gone"), "bo"), report))
  expect not is_allowed("ann", current => current.reports.put(("15", "ann"), report))
}

test "a librarian closes a note's reports as she moves it beyond her own bookmark" {
  expect is_allowed("liv", current => {
    current.notes.put("8", Note { ..note_by("ann", 8), held_until: 12 })
    current.reports.remove(("8", "bo"))
  })
}

test "a mail keeps its place for 24 hours after it's sent" {
  (age, is_kept) = each((24h - 1ms, true), (24h, false), (-1h, true))
  sent = CountedMail {
    report: ReportRef { note_id: "8", reporter_id: "bo", id: "first" },
    sent_at: Moment.epoch(),
  }

  var before = sample_state()
  before.report_mails.put(("liv", "bo"), [sent])
  var after = copy before, tx = saved_state.fake_tx("bo", Moment.epoch() + age)
  if each(true, false) {
    after.report_mails.remove(("liv", "bo"))
  } else {
    after.report_mails.put(("liv", "bo"), [])
  }

  saved_state.run_rules(before, after, edit tx)
  expect (tx.broken_rule is not none) == is_kept
}

test "a report from before they were mailed keeps later ones from being a first" {
  var db = sample_state()
  expect not db.add_report(backend.fake_user(each("ann", "bo")), "8", 9, "new")
  expect db.reports.get(("8", "bo"))?.id is none
}

test "moving a bookmark doesn't open a note to the rest of the same change" {
  expect not is_allowed("bo", current => {
    current.bookmarks.put("bo", 15)
    if each(true, false) {
      current.marks.remove(("5", "15"))
    } else {
      current.reports.remove(("15", "bo"))
    }
  })
}
