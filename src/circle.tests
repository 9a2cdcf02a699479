import test_tabs { css }
import server/scenarios { becomes_true }
import ./fixtures {
  invited_at, move_note, open_library, page_for, read_to, reader_at, replace_note, write_note,
}
import ./main { play }
import ./people { invited }

test "the circle shows each bookmark, and counts only the notes that the viewer has reached"
    with scenarios, test_tabs {
  play(() => {
    (librarian, ann, _) = (open_library(), reader_at("ann", 10), reader_at("bo", 4))
    _ = reader_at("cy", 0)
    rumor = write_note(librarian, "Nils", 1, "Is rich.")
    _ = write_note(librarian, "Nils", 10, "Rows.")
    _ = write_note(librarian, "Nils", 11, "Drowns.")
    _ = replace_note(ann, rumor, "Nils", 2, "Is poor.")
    (leaver, leaver_id) = invited_at("di", 7)
    librarian.send(Server.people.set_disabled(leaver_id, true))

    tab = ann.open_tab("/circle")
    expect tab.texts(css(".reader b")) == ["Librarian", "ann", "bo", "cy"]
    expect tab.texts(css(".place-in-book > span")) == ["40 of 40", "10 of 40", "4 of 40", "0 of 40"]
    expect tab.texts(css(".safe"))
      == ["Up to chapter 10", "That's you", "Up to chapter 4", "Only the cover"]
    expect tab.texts(css(".written")) == ["1", "1", "0", "0"]
    read_to(ann, 40)
    expect becomes_true(15s, () => tab.texts(css(".safe")).has("The whole book"))
  })
}

test "a writer's own list loses a note that's moved beyond her bookmark" with scenarios, test_tabs {
  play(() => {
    (librarian, ann) = (open_library(), reader_at("ann", 10))
    tab = ann.open_tab("/my-notes")
    expect tab.is_visible("The notes that you write will be gathered here.")
    guess = write_note(ann, "Holm", 9, "Did it.")
    ferry = write_note(ann, "Nils", 1, "Rows.")
    _ = write_note(librarian, "Signe", 1, "Keeps the light.")
    expect becomes_true(15s, () => tab.texts(css("h3")) == ["Nils", "Holm"])
    move_note(librarian, guess, 11)
    expect becomes_true(15s, () => tab.texts(css("h3")) == ["Nils"])
    expect tab.texts(css("h1")) == ["Your notes 1"]

    _ = replace_note(librarian, ferry, "Nils", 2, "Sails.")
    expect becomes_true(15s, () => tab.texts(css("h1")) == ["Your notes 0"])
    tab.click("What we used to believe")
    expect tab.texts(css(".note > .story")) == ["Rows."]
  })
}

test "a new name shows on the notes that she has already written" with scenarios, test_tabs {
  play(() => {
    librarian = open_library()
    _ = write_note(librarian, "Nils", 1, "Rows.")
    tab = librarian.open_tab("/account")
    tab.type("Your name, as the circle sees it", "Liv")
    tab.click("Save name")
    expect reader_at("ann", 1).open_tab(page_for("Nils")).texts(css(".writer")) == ["Liv"]
  })
}
