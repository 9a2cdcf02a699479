// Who may see and do what. The tables about notes are private, so queries and mutations can only
// get their rows from these functions, and none of them gives out a note that's beyond the
// bookmark.
part of state

pub fn is_librarian(user: User) -> Bool { user.role >= Role.librarian.rank() }

// A query about notes calls this, and doesn't take `Staff`. If it did, a page would get its news
// late, with the reply to `account.forget_screens`, and take someone else's change for her own.
pub fn check_is_librarian(user: User) {
  if not is_librarian(user) {
    fail calls.forbidden("You don't have permission to do that.")
  }
}

// ## Reading

pub data Reached { id: Text, note: Note, is_replaced: Bool }
pub data Replacement { earlier_id: Text, later_id: Text, marked_by: Text }
pub data OpenReport { note_id: Text, reporter_id: Text, belongs_in: Chapter? }

// All that one reader may know. Only this module can make one.
pub type Reading {
  pub readonly reader_id: Text,
  pub readonly is_librarian: Bool,
  pub readonly bookmark: Int,
  pub readonly reader_names: Map<Text, UserName>,
  pub readonly notes: List<Reached>,
  pub readonly replacements: List<Replacement>,
  pub readonly reports: List<OpenReport>,
}
  claim every it in @notes {
    it.is_replaced == any mark in @replacements { mark.earlier_id == it.id }
  }

pub fn Reading.reader_name(self, reader_id: Str) -> Text { @reader_names.get(reader_id) else "" }

// The note, if she has reached it. This doesn't call the code's own tests, or a mistake in one
// would change the rule along with it.
pub spec fn State.known(self, reader_id: Str, id: Str) -> Note? {
  note = try @notes.row(id)
  bookmark = @bookmarks.row(reader_id) else 0
  if note.written_for <= bookmark and (note.held_until else 0) <= bookmark { note } else { none }
}

// The notes that she has reached, each of which is replaced once she has also reached a note that's
// marked as replacing it. The queries' claims say what they show in terms of this.
pub spec fn State.reached_by(self, reader_id: Str) -> [Reached] {
  @notes.entries()
    .filter(((id, _)) => @known(reader_id, id) is not none)
    .map(((id, note)) => Reached {
      id,
      note,
      is_replaced: any (key, _) in @marks.entries() {
        key.0 == id and @known(reader_id, key.1) is not none
      },
    })
}

pub fn State.reading(self, user: User) -> Reading {
  claim identical(result.notes, @reached_by(user.id))
  claim result.bookmark == @bookmark_of(user.id)

  // A reader is shown no report but her own.
  claim every it in result.reports {
    it.reporter_id == user.id or user.role >= Role.librarian.rank()
  }

  marks = @marks_reached(user.id)
  Reading {
    reader_id: user.id,
    is_librarian: is_librarian(user),
    bookmark: @bookmark_of(user.id),
    reader_names: @names.all().to_map(),
    notes: with_replaced(@notes_reached(user.id), marks),
    replacements: marks.map(((key, mark)) => Replacement {
      earlier_id: key.0,
      later_id: key.1,
      marked_by: mark.marked_by,
    }),
    reports: @reports_reached(user).map(((key, report)) => OpenReport {
      note_id: key.0,
      reporter_id: key.1,
      belongs_in: report.belongs_in,
    }),
  }
}

fn with_replaced(notes: [(Text, Note)], marks: [((Text, Text), Mark)]) -> List<Reached> {
  claim result.size == notes.size
  claim every i, it in result { it.id == notes[i].0 and identical(it.note, notes[i].1) }
  claim every it in result {
    it.is_replaced == any (key, _) in marks { key.0 == it.id }
  }

  replaced = Set.of(marks.map(((key, _)) => key.0))
  notes.map(((id, note)) => Reached { id, note, is_replaced: replaced.has(id) })
}

fn State.notes_reached(self, reader_id: Str) -> List<(Text, Note)> {
  bookmark = @bookmark_of(reader_id)
  @notes.all().to_list().filter(((_, note)) => note.chapter() <= bookmark)
}

// A mark shows only once she has reached both of its notes.
fn State.marks_reached(self, reader_id: Str) -> List<((Text, Text), Mark)> {
  @marks.all()
    .to_list()
    .filter(((key, _)) => @has_reached(reader_id, key.0) and @has_reached(reader_id, key.1))
}

fn State.reports_reached(self, user: User) -> List<((Text, Text), Report)> {
  @reports.all()
    .to_list()
    .filter(((key, _)) => @has_reached(user.id, key.0) and may_handle_report(user, key.1))
}

// ## Acting on a note

pub type NoteAction = read | revise | remove | move | identify_writer

// Returns why someone may not do `action` to a note that she can see, or none if she may. The first
// row that matches wins.
table refusal(action: NoteAction, is_writer: Bool, is_librarian: Bool) -> Str? {
  :read              | _     | _     => none
  :revise or :remove | true  | _     => none
  :revise            | false | _     => "Only a note's writer can change it."
  :remove            | false | true  => none
  :remove            | false | false => "Only a note's writer or a librarian can remove it."
  :move              | _     | true  => none
  :move              | _     | false => "Only a librarian can move a note."
  :identify_writer   | _     | true  => none
  :identify_writer   | _     | false => "Only a librarian can see a writer's address."
}

// The page offers only what the server would allow.
pub fn Reading.may(self, action: NoteAction, note: Note) -> Bool {
  refusal(action, note.writer_id == @reader_id, @is_librarian) is none
}

// A note that's beyond the bookmark gets the same answer as one that doesn't exist.
pub fn State.note(self, user: User, id: Str, action: NoteAction) -> Note {
  claim if succeeds {
    @notes.row(id) == result and result.chapter() <= @bookmark_of(user.id)
  }

  spec is_writer = @notes.row(id)?.writer_id == user.id
  spec has_rank = user.role >= Role.librarian.rank()
  claim succeeds
    == (@known(user.id, id) is not none and match action {
      :read => true
      :revise => is_writer
      :remove => is_writer or has_rank
      :move | :identify_writer => has_rank
    })

  if not @has_reached(user.id, id) {
    fail calls.not_found("That note isn't in your guide. It may have been moved or removed.")
  }

  found = @notes.get(id) else panic("has_reached has just found it")
  if refusal(action, found.writer_id == user.id, is_librarian(user)) is some(reason) {
    fail calls.forbidden(reason)
  }

  found
}

fn State.has_reached(self, reader_id: Str, note_id: Str) -> Bool {
  @notes.get(note_id) is some(note) and note.chapter() <= @bookmark_of(reader_id)
}

pub fn State.check_has_finished(self, user: User, chapter: Chapter) {
  if chapter > @bookmark_of(user.id) {
    fail calls.invalid(
      "You can only write about a chapter that you've finished. Move your bookmark first."
    )
  }
}

// ## Acting on a mark

pub fn Reading.may_unmark(self, replacement: Replacement) -> Bool {
  replacement.marked_by == @reader_id or @is_librarian
}

fn check_may_unmark(user: User, mark: Mark) {
  if mark.marked_by != user.id and not is_librarian(user) {
    fail calls.forbidden("Only whoever marked this replacement, or a librarian, can undo it.")
  }
}

// ## Acting on a report

fn may_handle_report(user: User, reporter_id: Str) -> Bool {
  reporter_id == user.id or is_librarian(user)
}

fn check_may_close_report(user: User, reporter_id: Str) {
  if not may_handle_report(user, reporter_id) {
    fail calls.forbidden("Only a librarian can dismiss someone else's report.")
  }
}

pub data Reported { note: Note, belongs_in: Chapter? }

// What a mail may tell this member about a report, or none if she isn't to get one.
pub fn State.reported_to(self, member: Member, about: ReportRef) -> Reported? {
  spec open = @reports.row((about.note_id, about.reporter_id))
  claim (result is not none)
    == (member.role >= Role.librarian.rank()
      and not member.disabled
      and member.id != about.reporter_id
      and @known(member.id, about.note_id) is not none
      and open?.id == about.id)
  claim if result is some(told) {
    @known(member.id, about.note_id) == told.note and told.belongs_in == open?.belongs_in
  }

  if member.role < Role.librarian.rank() or member.disabled { return none }
  if member.id == about.reporter_id or not @has_reached(member.id, about.note_id) { return none }
  report = try @reports.get((about.note_id, about.reporter_id))
  if report.id != about.id { return none }
  Reported { note: try @notes.get(about.note_id), belongs_in: report.belongs_in }
}

// ## Acting on an account

// This is the rule that server/members has for disabling someone.
pub fn may_change(user: User, member: Member) -> Bool {
  member.role < user.role
    or (member.role == user.role and user.role >= Role.admin.rank() and member.id != user.id)
}

pub fn account_to_change(user: User, accounts: Members, id: Str) -> Member {
  check_is_librarian(user)
  member = accounts.get(id) else fail calls.not_found("There's no such account.")
  if not may_change(user, member) { fail calls.forbidden("You can't change that account.") }
  member
}
