// What the scenes share: a book, and people who have read some of it.
import calls { Edit, Seen }
import server/scenarios { TestClient }
import ../share/subjects { Kind, tag_of }
import ./account { joined, signed_in }
import ./book { Details }
import ./bookmarks
import ./notes { Version, Wording }
import ./replacements
import ./words

// Describes a book of 40 chapters, and returns the librarian.
pub fn open_library(bookmark: Int = 40) -> TestClient {
  librarian = signed_in("admin")
  details = Details { title: "The Salt Road", author: "Marit Vik", chapters: 40 }
  saved = librarian.send(Server.book.details())
  _ = librarian.send(Server.book.describe(Edit.of(saved, some(details))))
  read_to(librarian, bookmark)
  librarian
}

pub fn reader_at(name: Str, bookmark: Int) -> TestClient {
  reader = joined(name)
  read_to(reader, bookmark)
  reader
}

pub fn bookmark_of(reader: TestClient) -> Int { reader.send(Server.bookmarks.mine()).bookmark }

pub fn read_to(reader: TestClient, chapter: Int) {
  reader.send(Server.bookmarks.move(Seen.of(bookmark_of(reader)), chapter))
}

pub fn wording(name: Str, chapter: Int, text: Str, kind: Kind = :character) -> Wording {
  Wording { kind, name, chapter, text }
}

// A note that gives `other_name` for a character.
pub fn joining(name: Str, other_name: Str, chapter: Int, text: Str) -> Wording {
  Wording { ..wording(name, chapter, text), other_name: some(other_name) }
}

// Returns the new note's id.
pub fn write_note(
  writer: TestClient,
  name: Str,
  chapter: Int,
  text: Str,
  kind: Kind = :character,
) -> Text {
  writer.send(Server.notes.write(none, wording(name, chapter, text, kind))).id
}

pub fn replace_note(writer: TestClient, id: Str, name: Str, chapter: Int, text: Str) -> Text {
  writer.send(Server.notes.write(id, wording(name, chapter, text))).id
}

pub fn join_names(writer: TestClient, name: Str, other_name: Str, chapter: Int, text: Str) -> Text {
  writer.send(Server.notes.write(none, joining(name, other_name, chapter, text))).id
}

// Ann has reached the surprise that Aksel Berg is The Stranger, and Bo hasn't. `ids` are by
// chapter.
pub data Disguise { librarian: TestClient, ann: TestClient, bo: TestClient, ids: Map<Int, Text> }

pub fn write_up_to_the_surprise() -> Disguise {
  (librarian, ann, bo) = (open_library(), reader_at("ann", 12), reader_at("bo", 11))
  story = [
    wording("Aksel Berg", 1, "A ferryman."),
    wording("Signe", 2, "Aksel's wife."),
    wording("Aksel Berg", 3, "Drowned."),
    wording("The Stranger", 5, "Watches Signe."),
    wording("Signe", 7, "Fears the Stranger."),
  ]

  var ids = Map<Int, Text>()
  for it in story { ids[it.chapter] = ann.send(Server.notes.write(none, it)).id }
  Disguise { librarian, ann, bo, ids }
}

pub fn Disguise.unmask(edit self) {
  surprise = joining("Aksel Berg", "The Stranger", 12, "Came back in disguise.")
  @ids[12] = @ann.send(Server.notes.write(@ids[3], surprise)).id
}

pub fn write_disguise() -> Disguise {
  var story = write_up_to_the_surprise()
  story.unmask()
  story
}

// A note as it is now, for a call that decides on it.
pub fn seen(reader: TestClient, id: Str) -> Seen<Version> {
  Seen.of(reader.send(Server.replacements.earlier_note(id)))
}

pub fn tag_for(name: Str, kind: Kind = :character) -> Text { tag_of(kind, words.key_of(name)) }

pub fn page_for(name: Str, kind: Kind = :character) -> Text { "/guide/{tag_for(name, kind)}" }
