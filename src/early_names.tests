import test_tabs { css }
import server/scenarios
import ./desk
import ./fixtures {
  Disguise, join_names, move_chapter_field, note_chapter_field, open_library, reader_at,
  replace_note, report_note, tag_for, text_field, write_disguise, write_note,
}
import ./main { play }

test "a writer is warned of a name that comes before its chapter, if she has reached it"
    with scenarios, test_tabs {
  play(() => {
    librarian = open_library()
    _ = write_note(librarian, "Aksel", 12, "Her brother.")
    _ = write_note(librarian, "Holm", 21, "A smuggler.")

    tab = reader_at("ann", 20).open_tab("/write")
    tab.type(text_field, "Misses Aksel, and fears Holm and Aksel's debts.")
    tab.type(note_chapter_field, "12")
    expect tab.count(css(".early-name span")) == 0
    tab.type(note_chapter_field, "11")
    expect tab.texts(css(".early-name span")) == ["Aksel isn't in the guide until chapter 12."]
    tab.type(text_field, "Wears a hood.")
    expect tab.count(css(".early-name span")) == 0
    tab.type("Name", "aksel")
    expect tab.texts(css(".early-name span")) == ["Aksel isn't in the guide until chapter 12."]
  })
}

test "a note on a place isn't warned about a later character who shares its name"
    with scenarios, test_tabs {
  play(() => {
    librarian = open_library()
    _ = write_note(librarian, "Holm", 1, "A farm.", kind: :place)
    _ = write_note(librarian, "Holm", 9, "A smuggler.")

    tab = librarian.open_tab("/write?about={tag_for("Holm", kind: :place)}&chapter=2")
    expect tab.texts(css(".early-name span")) == []
    tab.click("Character")
    expect tab.texts(css(".early-name span")) == ["Holm isn't in the guide until chapter 9."]
  })
}

test "a draft is warned just when it would bring its subject, or a new name, forward"
    with scenarios, test_tabs {
  play(() => {
    librarian = open_library()
    (person, farm) = each((some(3), some(6)), (some(6), some(3)), (some(6), none), (none, some(6)))
    if person is some(first) { _ = write_note(librarian, "Holm", first, "A smuggler.") }
    if farm is some(first) {
      _ = write_note(librarian, "Holm", first, "A farm.", kind: :place)
    }

    tab = librarian.open_tab("/write")
    tab.type("Name", "Holm")
    for (kind, own, other) in [("Character", person, farm), ("Place", farm, person)] {
      tab.click(kind)
      begins = own else other else 0
      for chapter in [2, 3, 5, 6] {
        tab.type(note_chapter_field, "{chapter}")
        warning: Text = "Holm isn't in the guide until chapter {begins}."
        expect tab.texts(css(".early-name span")) == if chapter < begins { [warning] } else { [] }
      }
    }
  })
}

test "the desk lists a note with an early name until it's moved" with scenarios, test_tabs {
  play(() => {
    (librarian, ann) = (open_library(), reader_at("ann", 20))
    _ = write_note(ann, "Aksel", 12, "Her brother.")
    _ = write_note(ann, "Signe", 11, "Misses Aksel.")
    _ = write_note(ann, "Nils", 12, "Rows Aksel home.")

    tab = librarian.open_tab("/desk")
    expect tab.texts(css("#early h3")) == ["Signe"]
    expect tab.texts(css(".early-name span")) == ["Aksel isn't in the guide until chapter 12."]
    tab.click("Move “Misses Aksel.”")
    expect tab.value(move_chapter_field) == "12"
    tab.click("Move the note")
    expect tab.count(css("#early li")) == 0
  })
}

test "a note with an early name and a report is on the desk only once" with scenarios {
  play(() => {
    (librarian, ann) = (open_library(), reader_at("ann", 20))
    _ = write_note(librarian, "Aksel", 12, "Her brother.")
    id = write_note(librarian, "Signe", 11, "Misses Aksel.")
    report_note(ann, id)
    work = librarian.send(Server.desk.work())
    expect work.reported.size == 1 and work.early.is_empty()
  })
}

test "if the book does give the name sooner, a note on it clears the warning"
    with scenarios, test_tabs {
  play(() => {
    librarian = open_library()
    _ = write_note(librarian, "Utvær", 12, "Is abandoned.", kind: :place)
    _ = write_note(librarian, "Signe", 1, "Lives on Utvær.")

    tab = librarian.open_tab("/desk")
    tab.click("Introduce the name sooner")
    tab.type(text_field, "An island.")
    tab.click("Add to the guide")
    expect tab.is_visible("Place · in the guide since chapter 1")
    tab.visit("/desk")
    expect tab.is_visible("No note uses a name before the guide introduces it.")
  })
}

// ## Other names

test "a warning goes by the name, though its subject has been there for longer"
    with scenarios, test_tabs {
  play(() => {
    Disguise { librarian, ann, .. } = write_disguise()
    _ = join_names(ann, "Signe", "Fru Berg", 10, "Takes his name.")
    warning: List<Text> = ["Fru Berg isn't in the guide until chapter 10."]
    tab = ann.open_tab("/write?about={tag_for("Aksel Berg")}&chapter=6")
    tab.type("Name", "The Stranger")
    tab.type(text_field, "Asks after Fru Berg.")
    expect tab.texts(css(".early-name span")) == warning
    tab.click("Add to the guide")
    expect tab.texts(css(".early-name span")) == warning
    expect librarian.open_tab("/desk").texts(css("#early .early-name span")) == warning
    tab.click(css(".story a", text: "Fru Berg"))
    expect tab.texts(css("h1")) == ["Signe"]

    behind = reader_at("cy", 9).open_tab("/chapters?number=6")
    expect behind.is_visible("Asks after Fru Berg.") and behind.count(css(".story a")) == 0

    tab.back()
    tab.click("Introduce the name sooner")
    expect tab.value("Name") == "Fru Berg"
  })
}

test "a draft is warned if its other name would come forward" with scenarios, test_tabs {
  play(() => {
    Disguise { ann, .. } = write_disguise()
    tab = ann.open_tab("/write?about={tag_for("Signe")}&chapter=4")
    tab.type("Also known as", "the stranger")
    tab.type(text_field, "Is the Stranger.")
    expect tab.texts(css(".early-name span"))
      == ["The Stranger isn't in the guide until chapter 5."]
    tab.type(note_chapter_field, "5")
    expect tab.texts(css(".early-name span")) == []
  })
}

test "a name still enters with a note that has since been replaced" with scenarios, test_tabs {
  play(() => {
    librarian = open_library()
    _ = write_note(librarian, "Signe", 1, "Keeps the light.")
    wedding = join_names(librarian, "Signe", "Fru Berg", 10, "Takes his name.")
    _ = replace_note(librarian, wedding, "Signe", 15, "Never married.")
    for chapter in [9, 10] {
      _ = write_note(librarian, "Nils", chapter, "Sees Fru Berg in {chapter}.")
    }

    if each(true, false) {
      _ = write_note(librarian, "FRU BERG", 20, "Is someone else.")
    }

    tab = librarian.open_tab("/desk")
    expect tab.texts(css("#early .story")) == ["Sees Fru Berg in 9."]
    expect tab.texts(css(".early-name span")) == ["Fru Berg isn't in the guide until chapter 10."]
  })
}
