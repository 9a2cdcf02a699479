import calls { Edit }
import test_tabs { BrowserTab, css }
import server/scenarios { TestClient, becomes_true }
import ./fixtures {
  another_ann, choose, invited_at, menu_of, move_note, open_library, page_for, reader_at,
  replace_note, report_note, take_name, write_note,
}
import ./main { play }
import ./people { invited }

with scenarios, test_tabs

fn writer_shown(tab: BrowserTab, text: Str) -> List<Text> {
  choose(tab, text, "Who wrote it?")
  shown = tab.texts(css("dialog dd"))
  tab.click("Close")
  shown
}

test "a librarian can tell which of two Anns wrote a note, and a reader can't" {
  play(() => {
    (librarian, (ann, _), (bo, bo_id)) = (open_library(), another_ann("ann"), another_ann("bo"))
    _ = write_note(ann, "Eva", 2, "Sews.")
    _ = write_note(bo, "Eva", 2, "Is the killer.")
    librarian.send(Server.people.set_disabled(bo_id, each(false, true)))

    tab = librarian.open_tab(page_for("Eva"))
    expect writer_shown(tab, "Sews.") == ["Ann", "ann@example.com"]
    expect writer_shown(tab, "Is the killer.") == ["Ann", "bo@example.com"]

    cara = reader_at("cara", 5).open_tab(page_for("Eva"))
    cara.click(menu_of("Sews."))
    expect cara.texts(css(".writer")) == ["Ann", "Ann"] and not cara.is_visible("Who wrote it?")
  })
}

test "on every screen, each note leads to its writer's address, though everyone has one name" {
  set_time_limit(3m)
  play(() => {
    (librarian, (ann, _), (bo, _)) = (open_library(3), another_ann("ann"), another_ann("bo"))
    take_name(librarian, "Ann")
    belief = write_note(ann, "Eva", 1, "Sews for Nils.")
    moved = replace_note(bo, belief, "Eva", 2, "Rows with Nils.")
    reported = write_note(librarian, "Nils", 3, "Loves Eva.")
    move_note(librarian, moved, 3)
    report_note(ann, reported)
    writers: List<(Text, Text)> = [
      ("Sews for Nils.", "ann"), ("Rows with Nils.", "bo"), ("Loves Eva.", "admin"),
    ]

    address = each(page_for("Eva"), "/", "/chapters", "/chapters?number=1", "/my-notes", "/desk")
    tab = librarian.open_tab(address)
    if address == "/" { tab.type("Search the guide", "nils") }
    if tab.is_visible("What we used to believe") { tab.click("What we used to believe") }
    shown = tab.texts(css(".note > .story"))
    expect not shown.is_empty()
    for text in shown {
      (_, account) = writers.first_where(it => it.0 == text) else panic("there's no other note")
      expect writer_shown(tab, text) == ["Ann", "{account}@example.com"]
    }
  })
}

test "an open dialog loses a writer's address if its librarian is made a reader" {
  play(() => {
    (admin, (liv, liv_id)) = (open_library(), invited_at("liv", 40, :librarian))
    _ = write_note(reader_at("ann", 30), "Eva", 2, "Sews.")
    tab = liv.open_tab(page_for("Eva"))
    choose(tab, "Sews.", "Who wrote it?")
    expect tab.screen().contains("ann@example.com")
    admin.send(Server.people.set_role(liv_id, :reader))
    expect becomes_true(40s, () => not tab.screen().contains("ann@example.com"))
  })
}
