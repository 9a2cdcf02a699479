import test_tabs { BrowserTab, css }
import server/scenarios
import ./fixtures {
  bookmark_field, note_chapter_field, open_library, reader_at, replace_note, write_note,
}
import ./main { play }

fn has_contents(tab: BrowserTab, labels: [Str]) -> Bool {
  tab.count(css(".contents a")) == labels.size and labels.all(label => tab.is_visible(label))
}

test "a reader who moves on is shown what each new chapter adds" with scenarios, test_tabs {
  play(() => {
    librarian = open_library()
    rumor = write_note(librarian, "Nils", 1, "Is rich.")
    _ = write_note(librarian, "Signe", 1, "Keeps the light.")
    _ = replace_note(librarian, rumor, "Nils", 2, "Is poor.")
    _ = write_note(librarian, "Utvær", 2, "An island.", kind: :place)
    _ = write_note(librarian, "Holm", 4, "A smuggler.")

    tab = reader_at("ann", 1).open_tab("/chapters")
    expect tab.texts(css("aside li a")) == ["Nils", "Signe"]
    expect has_contents(tab, ["Chapter 1, 2 notes"]) and not tab.is_visible("Next chapter")

    tab.click(css(".ribbon"))
    tab.type(bookmark_field, "3")
    tab.click("Move it")
    tab.click("See what's new")
    expect tab.texts(css("h1")) == ["Chapter 2"] and tab.texts(css("aside li a")) == ["Utvær"]
    expect tab.texts(css(".note > .story")) == ["Is poor.", "An island."]
    expect has_contents(tab, ["Chapter 1, 1 note", "Chapter 2, 2 notes", "Chapter 3, 0 notes"])
    expect tab.count(css(".contents > span")) == 37

    tab.click("Previous chapter")
    expect tab.is_visible("Keeps the light.") and not tab.is_visible("Is rich.")
    tab.click("What we used to believe")
    expect tab.is_visible("Is rich.")
    tab.click("Write a note")
    expect tab.value(note_chapter_field) == "1"
  })
}

test "no chapter opens before it's finished" with scenarios, test_tabs {
  play(() => {
    (_, ann, bo) = (open_library(), reader_at("ann", 3), reader_at("bo", 0))
    expect ann.send(Server.chapters.recap(each(-1, 0, 4, 41))) fails e and e.kind is :not_found
    expect bo.open_tab("/chapters").is_visible("It's all fog from here")
  })
}
