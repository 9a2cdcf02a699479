import tasks
import test_tabs { css }
import server/scenarios { TestClient }
import ./entries
import ./fixtures {
  choose, move_note, open_library, page_for, read_to, reader_at, replace_note, seen, tag_for,
  text_field, wording, write_note,
}
import ./main { play }

// What stands on Aksel's page, and what's folded away as an earlier belief.
fn beliefs(reader: TestClient) -> (List<Text>, List<Text>) {
  page = reader.send(Server.entries.one(tag_for("Aksel")))
  (
    page.notes.map(it => it.version.wording.text),
    page.earlier_beliefs.map(it => it.version.wording.text),
  )
}

test "each belief stands until the chapter of its replacement" with scenarios {
  play(() => {
    (librarian, ann) = (open_library(), reader_at("ann", 11))
    drowned = write_note(librarian, "Aksel", 3, "Drowned.")
    fled = replace_note(librarian, drowned, "Aksel", 12, "Fled.")
    _ = replace_note(librarian, fled, "Aksel", 20, "Jailed.")

    expect beliefs(ann) == (["Drowned."], [])
    read_to(ann, each(12, 19))
    expect beliefs(ann) == (["Fled."], ["Drowned."])
    read_to(ann, 20)
    expect beliefs(ann) == (["Jailed."], ["Drowned.", "Fled."])
    summary = copy ann.send(Server.entries.list())[0]
    expect summary.gist == "Jailed." and summary.note_count == 1 and summary.first_chapter == 3
    read_to(ann, 3)
    expect beliefs(ann) == (["Drowned."], [])
  })
}

test "the earliest of two replacements counts, and removing both brings the belief back"
    with scenarios {
  play(() => {
    (librarian, ann) = (open_library(), reader_at("ann", 12))
    drowned = write_note(librarian, "Aksel", 3, "Drowned.")
    jailed = replace_note(librarian, drowned, "Aksel", 20, "Jailed.")
    fled = replace_note(ann, drowned, "Aksel", 12, "Fled.")
    belief = copy librarian.send(Server.entries.one(tag_for("Aksel"))).earlier_beliefs[0]
    expect belief.replaced_by?.chapter == 12

    ann.send(Server.notes.remove(seen(ann, fled)))
    expect beliefs(ann) == (["Drowned."], []) and beliefs(librarian) == (["Jailed."], ["Drowned."])
    librarian.send(Server.notes.remove(seen(librarian, jailed)))
    expect beliefs(librarian) == (["Drowned."], [])
  })
}

test "a belief can be removed by a writer who hasn't reached its replacement" with scenarios {
  play(() => {
    (librarian, ann) = (open_library(), reader_at("ann", 3))
    drowned = write_note(ann, "Aksel", 3, "Drowned.")
    _ = replace_note(librarian, drowned, "Aksel", 12, "Fled.")
    ann.send(Server.notes.remove(seen(ann, drowned)))
    expect beliefs(librarian) == (["Fled."], [])
  })
}

test "a replacement has to come later, and a refused one isn't saved as a plain note"
    with scenarios {
  play(() => {
    (librarian, ann) = (open_library(), reader_at("ann", 8))
    drowned = write_note(librarian, "Aksel", 3, "Drowned.")
    hidden = write_note(librarian, "Aksel", 9, "Writes.")
    expect replace_note(ann, drowned, "Aksel", each(2, 3), "Fled.") fails e
      and e.message == "A replacement has to come after chapter 3, where the belief begins."
    expect replace_note(ann, hidden, "Aksel", 8, "Fled.") fails e and e.kind is :not_found
    expect beliefs(ann) == (["Drowned."], [])
  })
}

test "two notes can't replace each other, even once a move has turned them round" with scenarios {
  play(() => {
    (librarian, ann) = (open_library(), reader_at("ann", 20))
    drowned = write_note(librarian, "Aksel", 3, "Drowned.")
    fled = replace_note(librarian, drowned, "Aksel", 8, "Fled.")
    move_note(librarian, drowned, 15)
    marking = Server.replacements.mark(seen(ann, fled), seen(ann, drowned))
    reply = ann.post_call(marking)
    expect beliefs(ann) == (["Fled."], ["Drowned."])
    expect reply.status() == 400 and reply.contains("the other way round")

    librarian.send(Server.replacements.unmark(drowned, fled))
    ann.send(marking)
    expect beliefs(ann) == (["Drowned."], ["Fled."])
  })
}

test "three notes can't replace each other in a ring, though a mark that skips one is fine"
    with scenarios {
  play(() => {
    librarian = open_library()
    drowned = write_note(librarian, "Aksel", 3, "Drowned.")
    fled = replace_note(librarian, drowned, "Aksel", 8, "Fled.")
    jailed = replace_note(librarian, fled, "Aksel", 12, "Jailed.")
    librarian.send(Server.replacements.mark(seen(librarian, drowned), seen(librarian, jailed)))
    librarian.send(Server.replacements.unmark(drowned, jailed))
    move_note(librarian, drowned, 15)
    closing = Server.replacements.mark(seen(librarian, jailed), seen(librarian, drowned))
    expect librarian.send(closing) fails e and e.message.contains("the other way round")
  })
}

test "a ring can form through a note that she hasn't reached, and taking back a mark mends it"
    with scenarios {
  play(() => {
    (liv, ann) = (open_library(), reader_at("ann", 30))
    drowned = write_note(ann, "Aksel", 3, "Drowned.")
    fled = replace_note(ann, drowned, "Aksel", 8, "Fled.")
    jailed = replace_note(ann, fled, "Aksel", 12, "Jailed.")
    move_note(liv, drowned, 15)
    move_note(liv, fled, 35)
    ann.send(Server.replacements.mark(seen(ann, jailed), seen(ann, drowned)))
    expect beliefs(ann) == (["Drowned."], ["Jailed."])
    expect beliefs(liv) == ([], ["Jailed.", "Drowned.", "Fled."])

    liv.send(Server.replacements.unmark(jailed, drowned))
    expect beliefs(liv) == (["Jailed."], ["Drowned.", "Fled."])
  })
}

test "any reader marks two notes, and only she or a librarian takes it back" with scenarios {
  play(() => {
    (librarian, ann, bo) = (open_library(), reader_at("ann", 12), reader_at("bo", 12))
    drowned = write_note(bo, "Aksel", 3, "Drowned.")
    fled = write_note(bo, "Aksel", 12, "Fled.")
    marking = Server.replacements.mark(seen(bo, drowned), seen(bo, fled))
    ann.send(marking)
    bo.send(marking)  // It's still Ann's.
    expect beliefs(bo) == (["Fled."], ["Drowned."])

    unmarking = Server.replacements.unmark(drowned, fled)
    expect bo.send(unmarking) fails e and e.kind is :forbidden
    read_to(bo, 11)
    expect bo.send(each(marking, copy unmarking)) fails e and e.kind is :not_found
    each(copy ann, librarian).send(unmarking)
    expect beliefs(ann) == (["Drowned.", "Fled."], [])
  })
}

test "two readers replace a belief while its writer removes it, and each is told what was saved"
    with scenarios {
  play(() => {
    librarian = open_library()
    readers = ["ann", "bo", "cy"].map(name => reader_at(name, 12))
    drowned = write_note(readers[0], "Aksel", 3, "Drowned.")
    _ = write_note(librarian, "Aksel", 1, "A fisherman.")
    removal = Server.notes.remove(seen(librarian, drowned))
    writing = Server.notes.write(drowned, wording("Aksel", 12, "Fled."))
    simulate(only: [], () => {
      statuses = tasks.map_index(3, i => {
        if i == 0 {
          readers[i].post_call(removal).status()
        } else {
          readers[i].post_call(writing).status()
        }
      })

      expect statuses[0] == 200 and statuses.all(it => it == 200 or it == 404)
      (standing, replaced) = beliefs(librarian)
      expect standing.count(it => it == "Fled.") == statuses[1..].count(it => it == 200)
      expect replaced.is_empty() and not standing.has("Drowned.")
    })
  })
}

test "a replacement is saved whole and once, even if the server crashes or its disk fails"
    with scenarios {
  play(() => {
    librarian = open_library()
    drowned = write_note(librarian, "Aksel", 3, "Drowned.")
    retrying = librarian.with_header("idempotency-key", "first-try")
    writing = Server.notes.write(drowned, wording("Aksel", 12, "Fled."))
    _ = simulate(() => retrying.post_call(writing))
    _ = retrying.send(writing)
    expect beliefs(librarian) == (["Fled."], ["Drowned."])
  })
}

// ## Through the page

const standing_notes = ".with-aside > .stack > .notes .note > .story"

test "a reader writes a replacement, of which someone behind her sees no sign"
    with scenarios, test_tabs {
  play(() => {
    _ = write_note(open_library(), "The stranger", 3, "A peddler.")
    behind = reader_at("bo", 4).open_tab(page_for("The stranger"))
    before = behind.screen()

    tab = reader_at("ann", 5).open_tab(page_for("The stranger"))
    choose(tab, "A peddler.", "Write what replaces it")
    expect tab.texts(css("#note-chapter option")) == ["Chapter 5", "Chapter 4"]
    tab.type("Name", "Aksel")
    tab.type(text_field, "He was the stranger.")
    tab.click("Add to the guide")
    expect tab.texts(css(standing_notes)) == ["He was the stranger."]
    tab.click("Replaces what we believed in chapter 3")
    expect tab.is_visible("A peddler.")

    tab.visit(page_for("The stranger"))
    expect tab.is_visible("All that we believed has since been replaced.")
    expect not tab.is_visible("A peddler.")
    tab.click("What we used to believe")
    expect tab.is_visible("Replaced in chapter 5") and tab.is_visible("See Aksel")

    behind.reload()
    expect behind.screen() == before
  })
}

test "a reader marks a note that's already there, and takes that back" with scenarios, test_tabs {
  play(() => {
    librarian = open_library()
    for (chapter, text) in [(3, "Drowned."), (12, "Fled."), (12, "Is thin.")] {
      _ = write_note(librarian, "Aksel", chapter, text)
    }

    tab = reader_at("ann", 12).open_tab(page_for("Aksel"))
    choose(tab, "Fled.", "It replaces an earlier note…")
    expect tab.texts(css("dialog li .story")) == ["Drowned."]
    tab.click("Replace “Drowned.”")
    expect tab.texts(css(standing_notes)).sorted() == ["Fled.", "Is thin."]
    tab.click("Replaces what we believed in chapter 3")
    tab.click("It doesn't replace that")
    expect tab.texts(css(standing_notes)).sorted() == ["Drowned.", "Fled.", "Is thin."]

    choose(tab, "Fled.", "Write what replaces it")
    expect tab.is_visible("Only a later chapter can replace it, and you haven't finished one.")
  })
}
