// What the scenes share: a book, people who have read some of it, and the things that they do.
import calls { Edit, Seen }
import test_tabs { BrowserTab, css }
import server/scenarios { TestClient, becomes_true }
import ../share/subjects { Kind }
import ./account { joined, signed_in }
import ./book { Details }
import ./bookmarks
import ./guide
import ./moving
import ./notes { Version, Wording }
import ./people { invited }
import ./replacements
import ./reports
import ./roles { Role }
import ./state { Chapter, UserName }

// ## People

// Describes a book of 40 chapters, and returns the librarian.
pub fn open_library(bookmark: Int = 40) -> TestClient {
  librarian = signed_in("admin")
  details = Details { title: "The Salt Road", author: "Marit Vik", chapters: 40 }
  saved = librarian.send(Server.book.details())
  _ = librarian.send(Server.book.describe(Edit.of(saved, some(details))))
  read_to(librarian, bookmark)
  librarian
}

pub fn reader_at(name: Str, bookmark: Int) -> TestClient {
  reader = joined(name)
  read_to(reader, bookmark)
  reader
}

// For a scene that needs her account's id too, or a role.
pub fn invited_at(name: Str, bookmark: Int, role: Role = :reader) -> (TestClient, Text) {
  (reader, id) = invited(name, role)
  read_to(reader, bookmark)
  (reader, id)
}

// Someone at chapter 30 who calls herself Ann, whatever her address is.
pub fn another_ann(account_name: Str) -> (TestClient, Text) {
  (reader, id) = invited_at(account_name, 30)
  take_name(reader, "Ann")
  (reader, id)
}

pub fn take_name(reader: TestClient, name: UserName) {
  _ = reader.send(Server.account.rename(Edit.of(reader.send(Server.account.my_name()), name)))
}

pub fn bookmark_of(reader: TestClient) -> Int { reader.send(Server.bookmarks.mine()).bookmark }

pub fn read_to(reader: TestClient, chapter: Int) {
  reader.send(Server.bookmarks.move(Seen.of(bookmark_of(reader)), chapter))
}

// ## Notes

pub fn wording(name: Str, chapter: Int, text: Str, kind: Kind = :character) -> Wording {
  Wording { kind, name, chapter, text }
}

// A note that gives `other_name` for a character.
pub fn joining(name: Str, other_name: Str, chapter: Int, text: Str) -> Wording {
  Wording { ..wording(name, chapter, text), other_name: some(other_name) }
}

// Returns the new note's id.
pub fn write_note(
  writer: TestClient,
  name: Str,
  chapter: Int,
  text: Str,
  kind: Kind = :character,
) -> Text {
  writer.send(Server.notes.write(none, wording(name, chapter, text, kind))).id
}

pub fn replace_note(writer: TestClient, id: Str, name: Str, chapter: Int, text: Str) -> Text {
  writer.send(Server.notes.write(id, wording(name, chapter, text))).id
}

pub fn join_names(writer: TestClient, name: Str, other_name: Str, chapter: Int, text: Str) -> Text {
  writer.send(Server.notes.write(none, joining(name, other_name, chapter, text))).id
}

// A note as it is now, for a call that decides on it.
pub fn seen(reader: TestClient, id: Str) -> Seen<Version> {
  Seen.of(reader.send(Server.replacements.earlier_note(id)))
}

pub fn revise_note(writer: TestClient, id: Str, now: Wording) {
  _ = writer.send(Server.notes.revise(id, Edit.of(seen(writer, id).value.wording, now)))
}

pub fn move_note(librarian: TestClient, id: Str, to: Chapter) {
  librarian.send(Server.moving.move(seen(librarian, id), to))
}

pub fn report_note(reader: TestClient, id: Str, belongs_in: Chapter? = none) {
  reader.send(Server.reports.send(seen(reader, id), belongs_in))
}

// ## The page

pub const text_field = "What do we learn?"
pub const note_chapter_field = "Which chapter reveals it?"
pub const move_chapter_field = "Show it from chapter"
pub const bookmark_field = "The last chapter that I've finished"

// The button that opens the menu of the note with this text.
pub fn menu_of(text: Str) -> Text { "Options for “{text}”" }

pub fn choose(tab: BrowserTab, text: Str, choice: Str) {
  tab.click(menu_of(text))
  tab.click(choice)
}

pub fn tag_for(name: Str, kind: Kind = :character) -> Text { guide.id_of(kind, name).tag() }

pub fn page_for(name: Str, kind: Kind = :character) -> Text { "/guide/{tag_for(name, kind)}" }

// Moves her bookmark from another device, and gives the tab time to hear of it.
pub fn move_elsewhere(reader: TestClient, tab: BrowserTab, to: Int) {
  read_to(reader, to)
  expect becomes_true(15s, () => tab.texts(css(".ribbon")) == ["Chapter {to}"])
}

// ## A story with a disguise

// Ann has reached the surprise that Aksel Berg is The Stranger, and Bo hasn't. `ids` are by
// chapter.
pub data Disguise { librarian: TestClient, ann: TestClient, bo: TestClient, ids: Map<Int, Text> }

pub fn write_up_to_the_surprise() -> Disguise {
  (librarian, ann, bo) = (open_library(), reader_at("ann", 12), reader_at("bo", 11))
  story = [
    wording("Aksel Berg", 1, "A ferryman."),
    wording("Signe", 2, "Aksel's wife."),
    wording("Aksel Berg", 3, "Drowned."),
    wording("The Stranger", 5, "Watches Signe."),
    wording("Signe", 7, "Fears the Stranger."),
  ]

  var ids = Map<Int, Text>()
  for it in story { ids[it.chapter] = ann.send(Server.notes.write(none, it)).id }
  Disguise { librarian, ann, bo, ids }
}

pub fn Disguise.unmask(edit self) {
  surprise = joining("Aksel Berg", "The Stranger", 12, "Came back in disguise.")
  @ids[12] = @ann.send(Server.notes.write(@ids[3], surprise)).id
}

pub fn write_disguise() -> Disguise {
  var story = write_up_to_the_surprise()
  story.unmask()
  story
}
