import calls { Edit }
import test_tabs { BrowserTab, css }
import server/scenarios { TestClient }
import ./fixtures { open_library, page_for, read_to, reader_at, write_note }
import ./main { play }
import ./people { invited }
import ./account

with scenarios, test_tabs

// Returns a reader at chapter 30 who now calls herself Ann, and her account's id.
fn another_ann(name: Str) -> (TestClient, Text) {
  (reader, id) = invited(name)
  read_to(reader, 30)
  _ = reader.send(Server.account.rename(Edit.of(name, "Ann")))
  (reader, id)
}

fn writer_shown(tab: BrowserTab, text: Str) -> List<Text> {
  tab.click("Options for “{text}”")
  tab.click("Who wrote it?")
  shown = tab.texts(css("dialog [role=status]"))
  tab.click("Close")
  shown
}

test "a librarian can tell which of two Anns wrote a note, and a reader can't" {
  play(() => {
    (librarian, (ann, _), (bo, bo_id)) = (open_library(), another_ann("ann"), another_ann("bo"))
    _ = write_note(ann, "Eva", 2, "Sews.")
    _ = write_note(bo, "Eva", 2, "Is the killer.")
    librarian.send(Server.people.set_disabled(bo_id, each(false, true)))

    tab = librarian.open_tab(page_for("Eva"))
    expect writer_shown(tab, "Sews.") == ["Ann · ann@example.com"]
    expect writer_shown(tab, "Is the killer.") == ["Ann · bo@example.com"]

    cara = reader_at("cara", 5).open_tab(page_for("Eva"))
    cara.click("Options for “Sews.”")
    expect cara.texts(css(".writer")) == ["Ann", "Ann"] and not cara.is_visible("Who wrote it?")
  })
}
