import test_tabs { BrowserTab, css }
import server/scenarios { TestClient }
import ../share/subjects { Kind }
import ./entries
import ./fixtures {
  open_library, page_for, read_to, reader_at, replace_note, seen, tag_for, write_note,
}
import ./main { play }
import ./search

with scenarios, test_tabs

const chapter_field = "Show it from chapter"

// Returns the librarian, who is at 10, the writer, and the ids of her notes in the story's order.
fn write_about_holm() -> (TestClient, TestClient, List<Text>) {
  (librarian, ann) = (open_library(10), reader_at("ann", 20))
  fear = write_note(ann, "Aksel", 3, "He fears Holm.")
  ids: List<Text> = [
    write_note(ann, "Holm", 2, "A smuggler."),
    fear,
    write_note(ann, "Holm", 6, "Owns a boat."),
    replace_note(ann, fear, "Aksel", 8, "He's at ease."),
    write_note(ann, "Eva", 9, "Holm's niece."),
    write_note(ann, "Holm", 20, "Is jailed."),
  ]

  (librarian, ann, ids)
}

fn begin_move(librarian: TestClient, text: Str, to: Int) -> BrowserTab {
  tab = librarian.open_tab(page_for("Holm"))
  tab.click("Options for “{text}”")
  tab.click("Move to another chapter…")
  tab.type(chapter_field, "{to}")
  tab
}

test "a name that's moved with the notes that give it away is gone until its new chapter" {
  play(() => {
    (librarian, ann, _) = write_about_holm()
    tab = begin_move(librarian, "A smuggler.", 15)
    if tab.is_visible("All of them") { tab.click("All of them") }
    tab.click(css("dialog .primary"))

    read_to(ann, 14)
    found = ann.send(Server.search.find("holm"))
    expect found.note_count == 0 and found.entries.is_empty()
    listed = ann.send(Server.entries.list())
    expect listed.map(it => (it.subject.name, it.first_chapter, it.note_count)) == [("Aksel", 8, 1)]

    read_to(ann, 15)
    pages = ["Holm", "Eva", "Aksel"].map(name => ann.send(Server.entries.one(tag_for(name))))
    expect pages.map(it => it.notes.size) == [2, 1, 1]
    expect pages[2].earlier_beliefs.map(it => it.version.wording.text) == ["He fears Holm."]
  })
}

// A note's kind, name and text, and whether it gives the character Holm away.
const samples: List<(Kind, Text, Text, Bool)> = [
  (:character, "HOLM", "Is rich.", true),
  (:character, "Eva", "Is Holm's niece.", true),
  (:place, "Skarvik", "Here lives (HOLM).", true),
  (:place, "Holm", "A farm.", false),
  (:character, "Holmsen", "Rows.", false),
  (:character, "Eva", "Loves Holmsen.", false),
]

// In each chapter there's one of every sample. Those before chapter 4 are earlier beliefs.
test "a move of all that's offered takes just the notes that she has reached which give him away" {
  set_time_limit(3m)
  play(() => {
    (bookmark, to) = (each(4, 40), each(3, 4, 15))
    (librarian, ann) = (open_library(bookmark), reader_at("ann", 40))
    _ = write_note(ann, "Holm", 2, "A smuggler.")
    var expected = List<(Text, Int)>()
    for chapter in [1, 2, 4, 5] {
      for (kind, name, text, spoils) in samples {
        if chapter == 1 and name.lower_ascii() == "holm" { continue }  // The name enters at 2.
        id = write_note(ann, name, chapter, text, kind: kind)
        if chapter < 4 { _ = replace_note(ann, id, "Nils", 4, "Knows better.") }
        expected.push((id, if spoils and chapter <= bookmark { max(chapter, to) } else { chapter }))
      }
    }

    tab = begin_move(librarian, "A smuggler.", to)
    if tab.is_visible("All of them") { tab.click("All of them") }
    tab.click(css("dialog .primary"))
    expect expected.map(((id, _)) => Int(seen(ann, id).value.chapter)) == expected.map(it => it.1)
  })
}
