// What the server saves. access.stet says who may see and do what, changes.stet makes the changes
// and says what each one promises, and rules.stet says what none of them may do.
part access
part changes
part look_alike
part mail_limit
part rules

import calls
import json { Json }
import server/backend { User }
import server/members { Member, Members }
import server/saved_state
import server/store
import ../share/subjects { Kind }
import ./roles { Role }

// A form shows the message that follows each `where`.
pub type UserName = Text
  where not it.is_blank() and it.char_count() <= 100, "Enter a name of up to 100 characters."

pub type BookTitle = Text
  where not it.is_blank() and it.char_count() <= 150, "Enter a title of up to 150 characters."

pub type Chapter = Int where 1 <= it <= 500, "Enter a number from 1 to 500."

// The last chapter that a reader has finished, or 0 if there's none.
pub type Bookmark = Int where 0 <= it <= 500, "Enter a number from 0 to 500."

pub data Book { title: BookTitle, author: UserName, chapters: Chapter }

pub type SubjectName = Text
  where not it.is_blank() and it.char_count() <= 60, "Enter a name of up to 60 characters."

pub type NoteText = Text
  where not it.is_blank() and it.char_count() <= 500, "Write a note of up to 500 characters."

// Characters and places have no table. Each note carries the name of the one that it's about, so a
// name is hidden whenever its notes are, and writing about it can't clash with a hidden row.
pub data Note {
  writer_id: Text,
  written_at: Moment,
  kind: Kind,
  name: SubjectName,
  text: NoteText,
  written_for: Chapter,
  held_until: Chapter? = none,      // where a librarian last moved it
  other_name: SubjectName? = none,  // what its subject is also known as
}

// The chapter that a reader has to have finished to see this note.
pub fn Note.chapter(self) -> Chapter {
  claim result >= @written_for and result >= (@held_until else 0)
  claim result == @written_for or result == @held_until

  max(@written_for, @held_until else @written_for)
}

pub data Mark { marked_by: Text }

// The id tells it from its reporter's earlier ones on that note. It's none in a report that was
// saved before they were mailed.
pub data Report { belongs_in: Chapter?, id: Text? = none }
pub data ReportRef { note_id: Text, reporter_id: Text, id: Text }

pub ReportRef is Json

pub type State {
  // By user id. Show these to others, and not email addresses.
  pub names: store.Table<Text, UserName> = store.Table(),
  pub book: Book? = none,  // none until a librarian has described it
  pub bookmarks: store.Table<Text, Bookmark> = store.Table(),  // by user id
  notes: store.Table<Text, Note> = store.Table(),  // by id

  // By the id of the earlier note, and then of the one that replaces it.
  marks: store.Table<(Text, Text), Mark> = store.Table(),

  // By the id of the note, and then of the reader who has reported it.
  reports: store.Table<(Text, Text), Report> = store.Table(),

  // The mails that count toward a limit, by the id of the librarian and then of the reporter.
  report_mails: store.Table<(Text, Text), CountedMails> = store.Table(),
}

pub State is store.Tables

pub const database = saved_state.Database<State>.new()

// Users sign in with an email address that they've shown is theirs. Their session is in a cookie.
pub const store_options: saved_state.Options = saved_state.Options {
  members: members.Options {
    token_transport: :cookie,
    names: :confirmed_emails,
    // So that an admin who leaves can be removed by another. Any admin can then demote or disable
    // the rest, so say that in your README.
    top_role: Role.admin.rank(),
  },
}

pub fn State.last_chapter(self) -> Bookmark { @book?.chapters else 0 }

pub fn State.check_in_book(self, chapter: Int) {
  book = @book else fail calls.invalid("The librarian hasn't described the book yet.")
  if chapter > book.chapters {
    fail calls.invalid("The book ends at chapter {book.chapters}.")
  }
}

pub fn State.bookmark_of(self, reader_id: Str) -> Bookmark {
  // The rules and the code both call this, so only this claim would notice a mistake in it.
  claim result == (@bookmarks.row(reader_id) else 0)

  @bookmarks.get(reader_id) else 0
}

pub fn State.furthest_bookmark(self) -> Int { @bookmarks.all().values().max() else 0 }
