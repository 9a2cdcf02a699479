import test_tabs { css }
import server/scenarios { becomes_true, wait }
import ./fixtures { choose, open_library, page_for, read_to, reader_at, replace_note, write_note }
import ./early_names
import ./left_behind
import ./main { play }

test "the guide lists and counts only what the reader has reached" with scenarios, test_tabs {
  play(() => {
    (librarian, ann) = (open_library(), reader_at("ann", 0))
    _ = write_note(librarian, "Signe", 2, "Keeps the light.")
    _ = write_note(librarian, "Signe", 6, "Hides a letter.")
    _ = write_note(librarian, "Utvær", 5, "An island.", kind: :place)
    _ = write_note(librarian, "Aksel", 6, "Her brother.")

    tab = ann.open_tab("/")
    expect tab.is_visible("It's all fog from here")
    read_to(ann, 1)
    expect becomes_true(15s, () => tab.is_visible("No notes up to chapter 1"))
    read_to(ann, 5)
    expect becomes_true(15s, () => tab.texts(css("h3")) == ["Signe", "Utvær"])
    expect tab.texts(css("main h2")) == ["Characters 1", "Places 1"]
    expect tab.texts(css(".entries small"))
      == ["Since chapter 2 · 1 note", "Since chapter 5 · 1 note"]
    read_to(ann, 6)
    expect becomes_true(15s, () => tab.texts(css("main h2")) == ["Characters 2", "Places 1"])
    expect tab.texts(css(".entries small"))[0] == "Since chapter 2 · 2 notes"
    expect tab.texts(css(".gist")) == ["Keeps the light.", "Her brother.", "An island."]
    expect tab.texts(css(".entry-name:has(.badge) h3")) == ["Aksel"]
    read_to(ann, 2)
    expect becomes_true(15s, () => tab.texts(css("h3")) == ["Signe"])
  })
}

test "the guide can be put in three orders" with scenarios, test_tabs {
  play(() => {
    librarian = open_library()
    for (name, chapter) in [("Signe", 3), ("Nils", 1), ("Aksel", 2), ("Nils", 2)] {
      _ = write_note(librarian, name, chapter, "A note.")
    }

    tab = librarian.open_tab("/")
    expect tab.texts(css("h3")) == ["Nils", "Aksel", "Signe"]
    tab.type("Order", "alphabetical")
    expect tab.texts(css("h3")) == ["Aksel", "Nils", "Signe"]
    tab.type("Order", "recent")
    expect tab.texts(css("h3")) == ["Signe", "Nils", "Aksel"]
  })
}

test "writing about a name that's still hidden works as if it were new, and they merge later"
    with scenarios {
  play(() => {
    (librarian, ann) = (open_library(), reader_at("ann", 3))
    _ = write_note(librarian, "OLD NILS", 9, "Drowns.")
    _ = write_note(librarian, "Old Nils", 1, "A farm.", kind: :place)
    _ = write_note(ann, "Old Nils", 3, "Rows the ferry.")
    expect ann.send(Server.entries.list()).map(it => it.note_count) == [1, 1]
    merged = librarian.send(Server.entries.list())
    expect merged.map(it => it.note_count) == [1, 2] and merged[1].subject.name == "Old Nils"
  })
}

test "a subject's page has its notes in the story's order, with their writers"
    with scenarios, test_tabs {
  play(() => {
    (librarian, ann) = (open_library(), reader_at("ann", 9))
    _ = write_note(librarian, "Åse Brekke", 9, "Sells the boat.")
    _ = write_note(librarian, "Åse Brekke", 10, "Leaves.")
    _ = write_note(ann, "Åse Brekke", 2, "A widow.")
    wait(1m)
    _ = write_note(librarian, "Åse Brekke", 2, "Has a dog.")

    tab = ann.open_tab("/")
    tab.click("Åse Brekke")
    expect tab.is_visible("Character · in the guide since chapter 2")
    expect tab.texts(css(".note > .story")) == ["A widow.", "Has a dog.", "Sells the boat."]
    expect tab.texts(css(".chapter")) == ["Chapter 2", "Chapter 2", "Chapter 9"]
    expect tab.texts(css(".writer")) == ["You", "Librarian", "Librarian"]

    choose(tab, "A widow.", "Remove…")
    tab.click("Remove")
    expect tab.texts(css(".note > .story")) == ["Has a dog.", "Sells the boat."]
  })
}

test "a link to someone who's still to come looks like a link to nobody" with scenarios, test_tabs {
  play(() => {
    (librarian, ann) = (open_library(), reader_at("ann", 6))
    _ = write_note(librarian, "Aksel", 6, "Her brother.")
    tab = ann.open_tab(page_for("Aksel"))
    expect tab.is_visible("Her brother.")
    read_to(ann, 5)
    expect becomes_true(15s, () => not tab.screen().contains("Aksel"))
    hidden = tab.texts(css("main"))
    tab.visit(page_for("Nobody"))
    expect tab.texts(css("main")) == hidden
    expect tab.is_visible("There's nobody and nowhere by that name in your guide.")
  })
}

test "a name is a link, and a connection, only once the reader has reached it"
    with scenarios, test_tabs {
  play(() => {
    (librarian, ann) = (open_library(), reader_at("ann", 4))
    _ = write_note(librarian, "Signe", 1, "Signe lives on Utvær with a cat, Mons.")
    _ = write_note(librarian, "Utvær", 2, "An island.", kind: :place)
    _ = write_note(librarian, "Mons", 5, "A cat.")
    _ = write_note(librarian, "Holm", 5, "Owes Signe money.")
    rumor = write_note(librarian, "Nils", 3, "Loves Signe.")
    _ = replace_note(librarian, rumor, "Nils", 5, "Loves nobody.")

    tab = ann.open_tab(page_for("Signe"))
    expect tab.texts(css(".with-aside > .stack > .notes .story a")) == ["Utvær"]
    expect tab.texts(css("aside a")) == ["Utvær", "Nils"]
    expect tab.texts(css("#mentions .story")) == ["Loves Signe."]

    read_to(ann, 5)
    expect becomes_true(15s, () => tab.texts(css("#mentions .story")) == ["Owes Signe money."])
    expect tab.texts(css("aside a")) == ["Utvær", "Mons", "Holm"]
    tab.click(css(".story a", text: "Mons"))
    expect tab.texts(css("h1")) == ["Mons"]
  })
}

test "a reply gives a name in the fields that a page from an earlier release reads" with scenarios {
  play(() => {
    librarian = open_library()
    first = write_note(librarian, "Holm", 2, "A smuggler.")
    _ = write_note(librarian, "Holm", 3, "Owns a boat.")
    holm = `{"kind":"character","key":"holm","name":"Holm"}`
    expect librarian.post_call(Server.entries.names()).body == "[{holm}]"
    expect librarian.post_call(Server.early_names.in_draft(:character, "Holm", "", 1)).body
      == "[\{\"subject\":{holm},\"first_chapter\":2}]"
    expect librarian.post_call(Server.left_behind.related(first)).contains("\"subject\":{holm}")
  })
}
