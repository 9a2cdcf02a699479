import test_tabs { css }
import server/scenarios { TestClient }
import ./entries
import ./fixtures { menu_of, open_library, page_for, reader_at, replace_note, tag_for, write_note }
import ./main { play }

// What someone is offered for the one note on Signe that stands.
fn menu_for(reader: TestClient) -> List<Text> {
  tab = reader.open_tab(page_for("Signe"))
  tab.click(menu_of("Misses Aksel."))
  tab.texts(css("[role=menuitem]"))
}

fn card_for(reader: TestClient) -> Card {
  copy reader.send(Server.entries.one(tag_for("Signe"))).notes[0]
}

test "a note offers its writer, a librarian and anyone else just what each may do"
    with scenarios, test_tabs {
  play(() => {
    (librarian, ann, bo) = (open_library(), reader_at("ann", 20), reader_at("bo", 20))
    _ = write_note(bo, "Aksel", 12, "Her brother.")
    _ = replace_note(ann, write_note(bo, "Signe", 1, "Is content."), "Signe", 2, "Misses Aksel.")

    anyone: List<Text> = ["Write what replaces it", "It replaces an earlier note…"]
    expect menu_for(ann) == anyone + ["Revise", "Remove…"]
    expect menu_for(librarian) == anyone + ["Move to another chapter…", "Who wrote it?", "Remove…"]
    expect menu_for(bo) == anyone + ["Report a spoiler…"]

    shown = [card_for(ann), card_for(librarian), card_for(bo)]
    expect shown.map(it => it.replaces[0].may_unmark) == [true, true, false]
    expect shown.map(it => it.early_names.size) == [1, 1, 0]
  })
}
