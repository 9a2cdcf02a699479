// What the server saves. rules.stet says how it may change, and access.stet who may see what.
part access
part look_alike
part mail_limit
part rules

import calls
import json { Json }
import server/backend { User }
import server/members { Member, Members }
import server/saved_state
import server/store
import ../share/subjects { Kind }
import ./roles { Role }

// A form shows the message that follows each `where`.
pub type UserName = Text
  where not it.is_blank() and it.char_count() <= 100, "Enter a name of up to 100 characters."

pub type BookTitle = Text
  where not it.is_blank() and it.char_count() <= 150, "Enter a title of up to 150 characters."

pub type Chapter = Int where 1 <= it <= 500, "Enter a number from 1 to 500."

// The last chapter that a reader has finished, or 0 if there's none.
pub type Bookmark = Int where 0 <= it <= 500, "Enter a number from 0 to 500."

pub data Book { title: BookTitle, author: UserName, chapters: Chapter }

pub type SubjectName = Text
  where not it.is_blank() and it.char_count() <= 60, "Enter a name of up to 60 characters."

pub type NoteText = Text
  where not it.is_blank() and it.char_count() <= 500, "Write a note of up to 500 characters."

// Characters and places have no table. Each note carries the name of the one that it's about, so a
// name is hidden whenever its notes are, and writing about it can't clash with a hidden row.
pub data Note {
  writer_id: Text,
  written_at: Moment,
  kind: Kind,
  name: SubjectName,
  text: NoteText,
  written_for: Chapter,
  held_until: Chapter? = none,      // where a librarian last moved it
  other_name: SubjectName? = none,  // what its subject is also known as
}

// The chapter that a reader has to have finished to see this note.
pub fn Note.chapter(self) -> Chapter {
  claim result >= @written_for and result >= (@held_until else 0)
  claim result == @written_for or result == @held_until

  max(@written_for, @held_until else @written_for)
}

pub data Mark { marked_by: Text }

// The id tells it from its reporter's earlier ones on that note. It's none in a report that was
// saved before they were mailed.
pub data Report { belongs_in: Chapter?, id: Text? = none }
pub data ReportRef { note_id: Text, reporter_id: Text, id: Text }

pub ReportRef is Json

pub type State {
  // By user id. Show these to others, and not email addresses.
  pub names: store.Table<Text, UserName> = store.Table(),
  pub book: Book? = none,  // none until a librarian has described it
  pub bookmarks: store.Table<Text, Bookmark> = store.Table(),  // by user id
  notes: store.Table<Text, Note> = store.Table(),  // by id

  // By the id of the earlier note, and then of the one that replaces it.
  marks: store.Table<(Text, Text), Mark> = store.Table(),

  // By the id of the note, and then of the reader who has reported it.
  reports: store.Table<(Text, Text), Report> = store.Table(),

  // The mails that count toward a limit, by the id of the librarian and then of the reporter.
  report_mails: store.Table<(Text, Text), CountedMails> = store.Table(),
}

pub State is store.Tables

pub const database = saved_state.Database<State>.new()

// Users sign in with an email address that they've shown is theirs. Their session is in a cookie.
pub const store_options: saved_state.Options = saved_state.Options {
  members: members.Options {
    token_transport: :cookie,
    names: :confirmed_emails,
    // So that an admin who leaves can be removed by another. Any admin can then demote or disable
    // the rest, so say that in your README.
    top_role: Role.admin.rank(),
  },
}

pub fn State.last_chapter(self) -> Bookmark { @book?.chapters else 0 }

pub fn State.check_in_book(self, chapter: Int) {
  book = @book else fail calls.invalid("The librarian hasn't described the book yet.")
  if chapter > book.chapters {
    fail calls.invalid("The book ends at chapter {book.chapters}.")
  }
}

pub fn State.bookmark_of(self, reader_id: Str) -> Bookmark {
  // The rules and the code both call this, so only this claim would notice a mistake in it.
  claim result == (@bookmarks.row(reader_id) else 0)

  @bookmarks.get(reader_id) else 0
}

pub fn State.furthest_bookmark(self) -> Int { @bookmarks.all().values().max() else 0 }

// ## Changing the private tables

pub fn State.add_note(edit self, id: Str, take note: Note) { @notes.insert(id, note) }
pub fn State.put_note(edit self, id: Str, take note: Note) { @notes.put(id, note) }

pub fn State.remove_note(edit self, id: Text) {
  claim @has_lost(old self, it => it == id)

  @remove_notes([id])
}

// This goes through the marks and the reports once, however many notes there are.
fn State.remove_notes(edit self, ids: [Text]) {
  claim @has_lost(old self, it => ids.has(it))

  gone = Set.of(ids)
  marked = @marks.all().keys().filter(key => gone.has(key.0) or gone.has(key.1))
  reported = @reports.all().keys().filter(key => gone.has(key.0))
  remove_rows(edit @notes, ids)
  remove_rows(edit @marks, marked)
  remove_rows(edit @reports, reported)
}

// These notes are gone, with their marks and reports, and nothing else has changed.
spec fn State.has_lost(self, before: State, is_gone: fn(Text) -> Bool) -> Bool {
  identical(self, State { ..before, notes: @notes, marks: @marks, reports: @reports })
    and (every id: Text {
      identical(@notes.row(id), if is_gone(id) { none } else { before.notes.row(id) })
    })
    and (every key: (Text, Text) {
      was = before.marks.row(key)
      identical(@marks.row(key), if is_gone(key.0) or is_gone(key.1) { none } else { was })
    })
    and (every key: (Text, Text) {
      identical(@reports.row(key), if is_gone(key.0) { none } else { before.reports.row(key) })
    })
}

fn remove_rows<K: store.SavedKey + Equal, V: Copy + Owned>(
  edit rows: store.Table<K, V>,
  keys: [K],
) {
  claim every key: K {
    identical(rows.row(key), if keys.has(key) { none } else { (old rows).row(key) })
  }

  for done, key in keys {
    invariant every it: K {
      identical(rows.row(it), if keys[..done].has(it) { none } else { (old rows).row(it) })
    }

    rows.remove(key)
  }
}

pub fn State.move_notes(edit self, ids: [Text], to: Chapter) {
  claim @has_moved(old self, ids, to)

  for done, id in ids {
    invariant @has_moved(old self, ids[..done], to)

    note = @notes.get(id) else panic("the caller has found each of them")
    @notes.put(id, moved(note, to))
    if to > note.chapter() { @answer_reports(id, to) }
  }
}

// These notes are moved, the reports that this answers are closed, and nothing else has changed.
pub spec fn State.has_moved(self, before: State, ids: [Text], to: Chapter) -> Bool {
  identical(self, State { ..before, notes: @notes, reports: @reports })
    and (every id: Text {
      was = before.notes.row(id)
      identical(
        @notes.row(id),
        if ids.has(id) and was is some(note) { some(moved(note, to)) } else { was },
      )
    })
    and (every key: (Text, Text) {
      was = before.reports.row(key)
      is_answered = ids.has(key.0)
        and before.notes.row(key.0) is some(note)
        and note.chapter() < to
        and (was?.belongs_in else to) <= to
      identical(@reports.row(key), if is_answered { none } else { was })
    })
}

fn moved(note: Note, to: Chapter) -> Note {
  claim if to >= note.written_for { result.chapter() == to }

  Note { ..note, held_until: some(to) }
}

// Closes the reports that asked for no later a chapter than this.
fn State.answer_reports(edit self, note_id: Str, chapter: Chapter) {
  claim identical(self, State { ..old self, reports: @reports })
  claim every key: (Text, Text) {
    was = (old @reports).row(key)
    is_answered = key.0 == note_id and (was?.belongs_in else chapter) <= chapter
    identical(@reports.row(key), if is_answered { none } else { was })
  }

  open = @reports.all().under(note_id).to_list()
  for done, (key, report) in open {
    invariant every it: (Text, Text) {
      is_closed = any (k, r) in open[..done] { k == it and (r.belongs_in else chapter) <= chapter }
      identical(@reports.row(it), if is_closed { none } else { (old @reports).row(it) })
    }

    if (report.belongs_in else chapter) <= chapter { @reports.remove(key) }
  }
}
