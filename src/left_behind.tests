import calls { Edit }
import tasks
import test_tabs { BrowserTab, css }
import server/backend
import server/scenarios { TestClient, becomes_true, wait }
import ../share/subjects { Kind }
import ./desk
import ./entries
import ./fixtures {
  Disguise, choose, join_names, move_chapter_field, open_library, page_for, read_to, reader_at,
  replace_note, report_note, revise_note, seen, tag_for, wording, write_disguise, write_note,
}
import ./main { play }
import ./moving
import ./search

with scenarios, test_tabs

// Returns the librarian, who is at 10, the writer, and the ids of her notes in the story's order.
fn write_about_holm() -> (TestClient, TestClient, List<Text>) {
  (librarian, ann) = (open_library(10), reader_at("ann", 20))
  fear = write_note(ann, "Aksel", 3, "He fears Holm.")
  ids: List<Text> = [
    write_note(ann, "Holm", 2, "A smuggler."),
    fear,
    write_note(ann, "Holm", 6, "Owns a boat."),
    replace_note(ann, fear, "Aksel", 8, "He's at ease."),
    write_note(ann, "Eva", 9, "Holm's niece."),
    write_note(ann, "Holm", 20, "Is jailed."),
  ]

  (librarian, ann, ids)
}

fn begin_move(librarian: TestClient, text: Str, to: Int, about: Str = "Holm") -> BrowserTab {
  tab = librarian.open_tab(page_for(about))
  choose(tab, text, "Move to another chapter…")
  tab.type(move_chapter_field, "{to}")
  tab
}

fn listed_in(tab: BrowserTab) -> List<Text> { tab.texts(css(".left-behind small")) }

fn chapters_of(reader: TestClient, ids: [Text]) -> List<Int> {
  ids.map(id => Int(seen(reader, id).value.chapter))
}

test "the move dialog lists what would be left before the typed chapter, if the name enters here" {
  play(() => {
    (librarian, _, _) = write_about_holm()
    tab = begin_move(librarian, "A smuggler.", 15)
    expect listed_in(tab) == ["Aksel · Chapter 3", "Holm · Chapter 6", "Eva · Chapter 9"]
    expect tab.texts(css(".left-behind .story"))
      == ["He fears Holm.", "Owns a boat.", "Holm's niece."]
    expect tab.count(css("dialog :checked")) == 0
    tab.type(move_chapter_field, "6")
    expect listed_in(tab) == ["Aksel · Chapter 3"]
    expect listed_in(begin_move(librarian, "Owns a boat.", 15)) == []

    _ = write_note(librarian, "Signe", 1, "Awaits Holm.")
    expect listed_in(begin_move(librarian, "A smuggler.", 2)) == []
  })
}

test "a name that's moved with the notes that give it away is gone until its new chapter" {
  play(() => {
    (librarian, ann, _) = write_about_holm()
    tab = begin_move(librarian, "A smuggler.", 15)
    tab.click("All of them")
    tab.click(css("dialog .primary"))

    read_to(ann, 14)
    found = ann.send(Server.search.find("holm"))
    expect found.note_count == 0 and found.entries.is_empty()
    listed = ann.send(Server.entries.list())
    expect listed.map(it => (it.subject.name, it.first_chapter, it.note_count)) == [("Aksel", 8, 1)]

    read_to(ann, 15)
    pages = ["Holm", "Eva", "Aksel"].map(name => ann.send(Server.entries.one(tag_for(name))))
    expect pages.map(it => it.notes.size) == [2, 1, 1]
    expect pages[2].earlier_beliefs.map(it => it.version.wording.text) == ["He fears Holm."]
  })
}

// A note's kind, name and text, and whether it may give the character Holm away.
const samples: List<(Kind, Text, Text, Bool)> = [
  (:character, "HOLM", "Is rich.", true),
  (:character, "Eva", "Is Holm's niece.", true),
  (:place, "Skarvik", "Here lives (HOLM).", true),
  (:place, "Holm", "A farm.", true),
  (:character, "Holmsen", "Rows.", false),
  (:character, "Eva", "Loves Holmsen.", false),
]

// In each chapter there's one of every sample. Those before chapter 4 are earlier beliefs.
test "a move of all that's offered takes just the reached notes that give the name away" {
  set_time_limit(3m)
  play(() => {
    (bookmark, to) = (each(4, 40), each(3, 4, 15))
    (librarian, ann) = (open_library(bookmark), reader_at("ann", 40))
    _ = write_note(ann, "Holm", 2, "A smuggler.")
    var expected = List<(Text, Int)>()
    for chapter in [1, 2, 4, 5] {
      for (kind, name, text, spoils) in samples {
        if chapter == 1 and name.lower_ascii() == "holm" { continue }  // The name enters at 2.
        id = write_note(ann, name, chapter, text, kind: kind)
        if chapter < 4 { _ = replace_note(ann, id, "Nils", 4, "Knows better.") }
        expected.push((id, if spoils and chapter <= bookmark { max(chapter, to) } else { chapter }))
      }
    }

    tab = begin_move(librarian, "A smuggler.", to)
    tab.click("All of them")
    tab.click(css("dialog .primary"))
    expect chapters_of(ann, expected.map(it => it.0)) == expected.map(it => it.1)
  })
}

test "only the notes that are both listed and ticked move" {
  play(() => {
    (librarian, ann, ids) = write_about_holm()
    (all, last) = (Text("All of them"), css(".left-behind li:last-child input"))
    choices: List<(List<Text>, Int, List<Int>)> = [
      ([], 15, [15, 3, 6, 8, 9, 20]),
      ([last], 15, [15, 3, 6, 8, 15, 20]),
      ([all, last], 15, [15, 15, 15, 8, 9, 20]),
      ([all, all], 15, [15, 3, 6, 8, 9, 20]),
      ([all], 6, [6, 6, 6, 8, 9, 20]),
    ]

    (presses, to, expected) = each(choices)
    tab = begin_move(librarian, "A smuggler.", 15)
    for target in presses { tab.click(target) }
    tab.type(move_chapter_field, "{to}")
    tab.click(css("dialog .primary"))
    expect chapters_of(ann, ids) == expected
  })
}

test "the reports on the notes that go along close as for any move" {
  play(() => {
    (librarian, ann, ids) = write_about_holm()
    for (i, belongs_in) in [(1, none), (2, some(10)), (3, none), (4, some(11))] {
      report_note(ann, ids[i], belongs_in)
    }

    tab = begin_move(librarian, "A smuggler.", 10)
    tab.click("All of them")
    tab.click("Move 4 notes")
    expect tab.is_visible("The notes now appear from chapter 10.")
    expect librarian.send(Server.desk.work()).reported.map(it => it.id) == ids[3..5]
  })
}

test "if a ticked note changes, nothing moves until she has been told and presses again" {
  play(() => {
    (librarian, ann, ids) = write_about_holm()
    tab = begin_move(librarian, "A smuggler.", 15)
    tab.click("All of them")

    // The second of these takes it off the list, and her page may not have heard yet.
    (text, ends_in) = each(("Holm's daughter.", 15), ("A niece.", 9))
    has_heard = each(true, false)
    if not has_heard {
      tab.set_network(:late_request(2s), only: "/_calls/moving/move")
      tab.click("Move 4 notes")
    }

    revise_note(ann, ids[4], wording("Eva", 9, text))
    wait(15s)
    if has_heard { tab.click(css("dialog .primary")) }
    expect tab.has_text(css("dialog"), "has changed since you saw it, so nothing was moved")
    expect chapters_of(ann, ids) == [2, 3, 6, 8, 9, 20]

    wait(1s)
    tab.click(css("dialog .primary"))
    wait(15s)
    expect chapters_of(ann, ids) == [15, 15, 15, 8, ends_in, 20]
  })
}

test "nothing moves if a revision has brought a ticked note before the chapter that she then types" {
  play(() => {
    (librarian, ann, ids) = write_about_holm()
    tab = begin_move(librarian, "A smuggler.", 15)
    tab.click("All of them")
    revise_note(ann, ids[4], wording("Eva", 4, "Holm's niece."))
    wait(15s)
    tab.type(move_chapter_field, "6")
    tab.click("Move 3 notes")
    expect chapters_of(ann, ids) == [2, 3, 6, 8, 4, 20]
  })
}

test "the server takes no note along that the dialog wouldn't list" {
  play(() => {
    (librarian, ann, ids) = write_about_holm()
    shown = ids.map(id => seen(ann, id))
    ann.send(Server.notes.remove(shown[4]))

    // It's unrelated, gone, beyond her bookmark, not left behind, or not behind Holm's first note.
    (moved, other, to) = each((0, 3, 30), (0, 4, 30), (0, 5, 30), (0, 2, 5), (2, 1, 30))
    expect librarian.send(Server.moving.move(shown[moved], to, [
      shown[1].value,
      shown[other].value,
    ])) fails e and e.code == "ticked_note_changed"
    expect chapters_of(ann, ids[..4] + ids[5..]) == [2, 3, 6, 8, 20]
    expect ann.send(Server.left_behind.related(ids[0])) fails e and e.kind is :forbidden
  })
}

test "notes that are moved together all move or none does, whoever else acts at that moment" {
  play(() => {
    (librarian, ann, ids) = write_about_holm()
    shown = ids.map(id => seen(ann, id))
    moves = [
      Server.moving.move(shown[0], 15, [1, 2, 4].map(i => shown[i].value)),
      Server.moving.move(shown[4], 10),
    ]

    simulate(only: [], () => {
      is_made = tasks.map_index(2, i => librarian.post_call(moves[i]).status() == 200)
      expect is_made[0] != is_made[1]
      expect chapters_of(ann, ids)
        == if is_made[0] { [15, 15, 15, 8, 15, 20] } else { [2, 3, 6, 8, 10, 20] }
    })
  })
}

test "a move follows only its own note's name, and only where a text has it whole with a capital" {
  play(() => {
    (liv, ann, bo) = (open_library(), reader_at("ann", 30), reader_at("bo", 4))
    _ = write_note(ann, "Holm", 2, "A smuggler.")
    _ = write_note(ann, "Eva", 3, "Holm's niece.")
    for text in ["Loves Eva.", "Ror Holms båt.", "he fears holm"] {
      _ = write_note(ann, "Aksel", 4, text)
      wait(1s)
    }

    tab = begin_move(liv, "A smuggler.", 20)
    expect tab.texts(css(".left-behind .story")) == ["Holm's niece."]
    tab.click(css(".left-behind li input"))
    tab.click("Move 2 notes")
    expect bo.send(Server.entries.list()).map(it => (it.subject.name, it.note_count))
      == [("Aksel", 3)]
    expect bo.send(Server.search.find("holm")).notes.map(it => it.version.wording.text)
      == ["Ror Holms båt.", "he fears holm"]
    expect liv.open_tab("/desk").texts(css("#early .note > .story")) == ["Loves Eva."]
  })
}

// ## Inside longer names

test "a name isn't left behind inside longer ones" {
  play(() => {
    (librarian, ann) = (open_library(), reader_at("ann", 30))
    _ = write_note(ann, "Holm", 2, "A smuggler.")
    _ = write_note(ann, "Captain Holm", 3, "Sails north.")
    _ = write_note(ann, "Holm's farm", 3, "Lies by the river.", kind: :place)
    _ = write_note(ann, "Holmen", 3, "An islet.", kind: :place)
    _ = join_names(ann, "Signe", "Mrs Holm", 4, "A widow.")
    _ = write_note(ann, "Aksel", 6, "Fears Captain Holm.")
    _ = write_note(ann, "Aksel", 7, "Rows to Holmen.")

    tab = begin_move(librarian, "A smuggler.", 4)
    expect tab.texts(css(".left-behind .story")) == ["Sails north.", "Lies by the river."]
    tab.type(move_chapter_field, "20")
    expect tab.texts(css(".left-behind .story"))
      == ["Sails north.", "Lies by the river.", "A widow.", "Fears Captain Holm."]
    tab.click("All of them")
    tab.click("Move 5 notes")
    listed = reader_at("cara", 11).send(Server.entries.list())
    expect listed.map(it => (it.subject.name, it.note_count)) == [("Holmen", 1), ("Aksel", 1)]
  })
}

test "a move lists a text with a longer name, reached or not, and the text still links to that" {
  play(() => {
    (librarian, ann) = (open_library(10), reader_at("ann", 30))
    _ = write_note(ann, "Holm", 5, "A smuggler.")
    _ = write_note(ann, "Aksel", 6, "Fears Captain Holm.")
    _ = write_note(ann, "Captain Holm", 12, "Sails north.")
    expect listed_in(begin_move(librarian, "A smuggler.", 20)) == ["Aksel · Chapter 6"]

    read_to(librarian, 12)
    expect listed_in(begin_move(librarian, "A smuggler.", 20))
      == ["Aksel · Chapter 6", "Captain Holm · Chapter 12"]
    tab = librarian.open_tab(page_for("Aksel"))
    expect tab.attribute(css(".story a", text: "Captain Holm"), "href") == page_for("Captain Holm")
  })
}

// ## Other names

test "the move dialog goes by the name, and moving a join parts its names until the new chapter" {
  play(() => {
    Disguise { librarian, ann, .. } = write_disguise()
    open = ann.open_tab(page_for("Aksel Berg"))
    tab = begin_move(librarian, "Watches Signe.", 9, about: "Aksel Berg")
    expect listed_in(tab) == ["Signe · Chapter 7"]
    expect tab.is_visible("These notes would still give The Stranger away. Move them too?")
    tab.type(move_chapter_field, "15")
    expect listed_in(tab)
      == ["Signe · Chapter 7", "Aksel Berg · Chapter 12", "Also known as The Stranger"]
    tab.click("Cancel")

    choose(tab, "Came back in disguise.", "Move to another chapter…")
    tab.type(move_chapter_field, "15")
    expect listed_in(tab) == []
    tab.click("Move the note")
    expect becomes_true(15s, () => open.texts(css(".note > .story")) == ["A ferryman.", "Drowned."])
    expect not open.screen().contains("Stranger") and ann.send(Server.entries.list()).size == 3
  })
}

test "each name that enters with a note is followed, even into its own subject's notes" {
  play(() => {
    librarian = open_library()
    is_new = each(true, false)
    if not is_new { _ = write_note(librarian, "Holm", 1, "A smuggler.") }
    join = join_names(librarian, "Holm", "The Fox", 2, "Has a nickname.")
    _ = write_note(librarian, "Holm", 3, "Is proud to be the Fox.")
    _ = write_note(librarian, "Holm", 4, "Owns a boat.")
    _ = write_note(librarian, "Eva", 5, "Fears the Fox.")
    _ = join_names(librarian, "Nils", "THE FOX", 6, "Is him.")
    _ = write_note(librarian, "The Fox", 7, "An inn, called The Fox.", kind: :place)

    // Once the join is replaced, The Fox may have left her own guide.
    related = librarian.send(Server.left_behind.related(join))
    expect related.map(it => Int(it.version.chapter))
      == if is_new { [3, 4, 5, 6, 7] } else { [3, 5, 6, 7] }
    for id in [join, related[related.size - 2].version.id] {
      _ = replace_note(librarian, id, "Eva", 30, "Knows better.")
    }

    expect librarian.send(Server.left_behind.related(join)) == related
    tab = librarian.open_tab(page_for("Holm"))
    tab.click("What we used to believe")
    choose(tab, "Has a nickname.", "Move to another chapter…")
    tab.type(move_chapter_field, "9")
    names = if is_new { "Holm and The Fox" } else { "The Fox" }
    expect tab.is_visible("These notes would still give {names} away. Move them too?")
    tab.click("All of them")
    tab.click(css("dialog .primary"))
    expect chapters_of(librarian, related.map(it => it.version.id)).all(it => it == 9)
  })
}

// ## A plain model, on names and texts that are made of the same few words

table Stem | capitalized: Str {
  holm     | "Holm"
  holmen   | "Holmen"
  captain  | "Captain"
}

table Gap | text: Str {
  space   | " "
  hyphen  | "-"
  stop    | ". "
}

data Token { stem: Stem, has_capital: Bool, gap: Gap }
type Phrase = List<Token> where 1 <= it.size <= 3
data Sketch { kind: Kind, name: Phrase, other_name: Phrase?, text: Phrase }

fn spelled(phrase: Phrase) -> Text {
  phrase
    .map(it => "{if it.has_capital { it.stem.capitalized } else { it.stem.name }}{it.gap.text}")
    .join("")
}

fn note_from(sketch: Sketch, written_for: state.Chapter) -> Note {
  Note {
    writer_id: "ann",
    written_at: Moment.epoch(),
    kind: sketch.kind,
    name: spelled(sketch.name),
    other_name: if sketch.other_name is some(other) { some(spelled(other)) } else { none },
    text: spelled(sketch.text),
    written_for,
  }
}

fn has_in_a_row(phrase: Phrase, name: Phrase, needs_capital: Bool = false) -> Bool {
  for end in name.size..=phrase.size {
    is_same = phrase[end - name.size..end].map(it => it.stem) == name.map(it => it.stem)
    if is_same and (phrase[end - 1].has_capital or not needs_capital) { return true }
  }

  false
}

fn gives_away(sketch: Sketch, name: Phrase) -> Bool {
  has_in_a_row(sketch.name, name)
    or (sketch.other_name is some(other) and has_in_a_row(other, name))
    or has_in_a_row(sketch.text, name, needs_capital: name[name.size - 1].has_capital)
}

test "a note is listed just if it has a moved name's words in a row, whatever other names there are" (
  moved: Sketch,
  others: List<Sketch>,
) {
  // The server refuses a note's own name as its other one.
  if moved.other_name?.map(it => it.stem) == moved.name.map(it => it.stem) { return }

  var db = state.empty_state(), expected = List<Text>()
  db.bookmarks.put("liv", 2)
  db.add_note("moved", note_from(moved, 1))
  for i, sketch in others {
    db.add_note("{i}", note_from(sketch, 2))
    if gives_away(sketch, moved.name)
        or (moved.other_name is some(other) and gives_away(sketch, other)) {
      expected.push("{i}")
    }
  }

  listed = related_in(db.reading(backend.fake_user("liv")), "moved")
  expect listed.map(it => it.version.id).sorted() == expected.sorted()
}
