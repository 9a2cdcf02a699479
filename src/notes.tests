import test_tabs { css }
import server/scenarios { anonymous, kill, start, wait }
import ./entries
import ./fixtures {
  choose, join_names, joining, note_chapter_field, open_library, page_for, read_to, reader_at,
  report_note, revise_note, seen, tag_for, text_field, wording, write_note,
}
import ./main { play }

test "a note is saved without stray spaces, and outlasts a restart" with scenarios {
  play(() => {
    (_, ann) = (open_library(), reader_at("ann", 5))
    written = ann.send(Server.notes.write(none, wording(" Old Nils ", 5, "Rows the ferry.\n")))
    expect written.tag == tag_for("Old Nils")
    kill()
    start([])
    expect seen(ann, written.id).value.wording == wording("Old Nils", 5, "Rows the ferry.")
  })
}

test "a note needs an account, a name and a finished chapter" with scenarios {
  play(() => {
    (_, ann) = (open_library(), reader_at("ann", 5))
    expect write_note(anonymous(), "Nils", 1, "Rows.") fails e and e.kind is :signed_out
    expect write_note(ann, "..", 1, "Rows.") fails e and e.message.contains("at least one letter")
    expect write_note(ann, "Nils", 6, "Rows.") fails e and e.message.contains("you've finished")

    id = write_note(ann, "Nils", 5, "Rows.")
    later = Edit.of(wording("Nils", 5, "Rows."), wording("Nils", 6, "Rows."))
    expect ann.send(Server.notes.revise(id, later)) fails e
      and e.message.contains("you've finished")
  })
}

test "only its writer revises a note, and only she or a librarian removes it" with scenarios {
  play(() => {
    (librarian, ann, bo) = (open_library(), reader_at("ann", 5), reader_at("bo", 5))
    id = write_note(ann, "Nils", 2, "Rows.")
    revise =
      Server.notes.revise(id, Edit.of(wording("Nils", 2, "Rows."), wording("Nils", 1, "Sails.")))
    expect bo.send(Server.notes.version(id)) fails e and e.kind is :forbidden
    expect bo.send(revise) fails e and e.kind is :forbidden
    expect librarian.send(revise) fails e and e.kind is :forbidden
    expect bo.send(Server.notes.remove(seen(ann, id))) fails e and e.kind is :forbidden

    first_version = seen(ann, id)
    expect ann.send(revise) == wording("Nils", 1, "Sails.")
    expect ann.send(revise) fails e and e.code == "changed_elsewhere"
    expect librarian.send(Server.notes.remove(first_version)) fails e
      and e.code == "changed_elsewhere"
    each(copy ann, librarian).send(Server.notes.remove(seen(ann, id)))
    expect seen(ann, id) fails e and e.kind is :not_found
  })
}

test "a writer who finds that her note comes too early can put it off" with scenarios {
  play(() => {
    (_, ann, bo) = (open_library(), reader_at("ann", 9), reader_at("bo", 8))
    id = write_note(ann, "Nils", 2, "Drowns.")
    later = Edit.of(wording("Nils", 2, "Drowns."), wording("Nils", 9, "Drowns."))
    expect ann.send(Server.notes.revise(id, later)).chapter == 9
    expect bo.send(Server.entries.list()).is_empty()
  })
}

test "a note beyond the bookmark can't be touched, even by its writer or a librarian"
    with scenarios {
  play(() => {
    (librarian, ann) = (open_library(4), reader_at("ann", 5))
    id = write_note(ann, "Nils", 5, "Rows.")
    removal = Server.notes.remove(seen(ann, id))
    read_to(ann, 4)
    expect librarian.send(removal) fails e and e.kind is :not_found
    expect ann.send(removal) fails e and e.kind is :not_found
    expect seen(ann, id) fails e and e.kind is :not_found
  })
}

test "ids don't count the notes, so gaps between them give nothing away" with scenarios {
  play(() => {
    librarian = open_library()
    ids = List.filled_by(12, _ => write_note(librarian, "Nils", 1, "Rows."))
    expect Set.of(ids.map(id => id.first_bytes(8))).size == 12 and ids != ids.sorted()
  })
}

// ## Through the page

test "a reader writes a note, adds another to the same name, and revises it"
    with scenarios, test_tabs {
  play(() => {
    _ = open_library()
    tab = reader_at("ann", 7).open_tab("/")
    tab.click("Write a note")
    expect tab.value(note_chapter_field) == "7"
    tab.click("Place")
    tab.type("Name", "Utvær")
    tab.type(text_field, "An island.")
    tab.type(note_chapter_field, "3")
    tab.click("Add to the guide")
    expect tab.is_visible("Place · in the guide since chapter 3")

    tab.click("Add a note")
    expect tab.value("Name") == "Utvær" and tab.is_checked("Place")
    tab.type(text_field, "x".repeat(501))
    tab.click("Add to the guide")
    expect tab.is_visible("Write a note of up to 500 characters.")
    tab.type(text_field, "Has a light.")
    tab.click("Add to the guide")
    expect tab.texts(css(".note > .story")) == ["An island.", "Has a light."]

    choose(tab, "Has a light.", "Revise")
    tab.type("Name", "The lighthouse")
    tab.click("Save")
    expect tab.address() == page_for("The lighthouse", kind: :place)
    expect tab.texts(css(".note > .story")) == ["Has a light."]
  })
}

test "the form suggests only the names that the writer has reached" with scenarios, test_tabs {
  play(() => {
    librarian = open_library()
    _ = write_note(librarian, "Skarvik", 2, "A village.", kind: :place)
    _ = write_note(librarian, "Skipper Holm", 8, "A smuggler.")
    tab = reader_at("ann", 7).open_tab("/write")
    tab.type("Name", "sk")
    expect tab.texts(css("[role=option]")) == ["Skarvik Place"]
    tab.click(css("[role=option]"))
    expect tab.value("Name") == "Skarvik" and tab.is_checked("Place")
  })
}

test "the form suggests at most eight names, in the order that they entered the guide"
    with scenarios, test_tabs {
  play(() => {
    (_, ann) = (open_library(), reader_at("ann", 30))
    for n in 1..=10 { _ = write_note(ann, "Nils {n}", 11 - n, "Rows.") }
    tab = ann.open_tab("/write")
    tab.type("Name", "nils")
    expect tab.texts(css("[role=option]"))
      == [10, 9, 8, 7, 6, 5, 4, 3].map(n => "Nils {n} Character")
  })
}

test "someone who hasn't finished a chapter is told why she can't write" with scenarios, test_tabs {
  play(() => {
    _ = open_library()
    tab = reader_at("ann", 0).open_tab("/write")
    expect tab.is_visible("You can write about a chapter once you've finished it.")
    tab.click("Move my bookmark")
    tab.click("Move it")
    expect tab.value(note_chapter_field) == "1"
  })
}

test "a note is added once, whatever the network does" with scenarios, test_tabs {
  play(() => {
    (_, ann) = (open_library(), reader_at("ann", 7))
    tab = ann.open_tab("/write")
    tab.type("Name", "Nils")
    tab.type(text_field, "Rows.")
    tab.set_network(each(:lost_request(1), :lost_reply(1), :repeat(5s)))
    tab.click("Add to the guide")
    wait(45s)
    expect ann.send(Server.entries.list()).map(it => it.note_count) == [1]
    expect tab.address() == page_for("Nils")
  })
}

test "on any screen, a decision about a note that has just been revised is stopped"
    with scenarios, test_tabs {
  set_time_limit(3m)
  play(() => {
    (librarian, ann) = (open_library(3), reader_at("ann", 30))
    id = write_note(librarian, "Aksel", 3, "Is alive.")
    report_note(ann, id, 12)
    tab = librarian.open_tab(each(page_for("Aksel"), "/", "/chapters", "/my-notes", "/desk"))
    if tab.address() == "/" { tab.type("Search the guide", "aksel") }
    (choice, button) = each(("Remove…", "Remove"), ("Move to another chapter…", "Move the note"))
    choose(tab, "Is alive.", choice)
    revise_note(librarian, id, wording("Aksel", 3, "Has red hair."))
    wait(15s)
    tab.click(button)
    expect tab.has_text(css("body"), "has changed since") and seen(ann, id).value.chapter == 3
  })
}

// ## Another name

test "a note's other name is saved with its words, and a change to it counts as a revision"
    with scenarios {
  play(() => {
    (librarian, ann) = (open_library(), reader_at("ann", 5))
    id = join_names(ann, "Nils", " Old Nils ", 5, "Rows.")
    kill()
    start([])
    shown = seen(ann, id)
    expect shown.value.wording == joining("Nils", "Old Nils", 5, "Rows.")

    revised = each(joining("Nils", "The Rower", 5, "Rows."), wording("Nils", 5, "Rows."))
    expect ann.send(Server.notes.revise(id, Edit.of(shown.value.wording, revised))) == revised
    expect librarian.send(Server.notes.remove(shown)) fails e and e.code == "changed_elsewhere"
  })
}

test "the other name has a name's limits, and can't be the note's own" with scenarios, test_tabs {
  play(() => {
    (_, ann) = (open_library(), reader_at("ann", 12))
    id = write_note(ann, "Aksel Berg", 1, "A ferryman.")
    (address, button) = each(("/write", "Add to the guide"), ("/notes/{id}", "Save"))
    tab = ann.open_tab(address)
    tab.type("Name", "Aksel Berg")
    tab.type(text_field, "Rows.")
    refusals: List<(Text, Text)> = [
      ("AKSEL-BERG", "That's the name that this note is written under."),
      ("?!", "A name needs at least one letter or digit."),
      ("å".repeat(61), "Enter a name of up to 60 characters."),
    ]

    for (other_name, refusal) in refusals {
      tab.type("Also known as", other_name)
      tab.click(button)
      expect tab.is_visible(refusal) and tab.is_focused("Also known as")
    }

    tab.type("Also known as", "å".repeat(60))
    tab.click(button)
    expect tab.texts(css(".note > .other-name")) == ["Also known as {"å".repeat(60)}"]
  })
}

test "the other name is suggested from her own guide, among the names of that kind"
    with scenarios, test_tabs {
  play(() => {
    librarian = open_library()
    _ = write_note(librarian, "Skarvik", 2, "A village.", kind: :place)
    for (name, chapter) in [("Skau", 1), ("Skjold", 7), ("Skipper Holm", 8)] {
      _ = write_note(librarian, name, chapter, "Rows.")
    }

    tab = reader_at("ann", 7).open_tab("/write")
    tab.type("Name", "skau")
    tab.type("Also known as", "sk")
    expect tab.texts(css("[role=option]")) == ["Skjold"]
    tab.click("Place")
    tab.type("Also known as", "s")
    tab.click(css("[role=option]"))
    expect tab.value("Also known as") == "Skarvik"
  })
}

test "the forms for revising and replacing a note have both names, and she can clear the second"
    with scenarios, test_tabs {
  play(() => {
    (_, ann) = (open_library(), reader_at("ann", 7))
    id = join_names(ann, "Nils", "Old Nils", 5, "Rows.")
    (address, button) = each(("/notes/{id}", "Save"), ("/notes/{id}/replace", "Add to the guide"))
    tab = ann.open_tab(address)
    expect tab.value("Name") == "Nils" and tab.value("Also known as") == "Old Nils"
    tab.type(text_field, "Sails.")
    typed = each("Old Nils", "", "  ")
    if typed != "Old Nils" { tab.type("Also known as", typed) }
    tab.click(button)
    saved = ann.send(Server.entries.one(tag_for("Nils"))).notes.map(it => it.version.wording)
    expect saved.map(it => it.text) == ["Sails."]
    expect saved[0].other_name == if typed.is_blank() { none } else { some("Old Nils") }
  })
}
