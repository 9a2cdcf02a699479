import calls { Edit }
import tasks
import test_tabs { css }
import server/scenarios { TestClient, becomes_true, kill, start, wait }
import ./entries
import ./fixtures {
  choose, move_chapter_field, move_note, note_chapter_field, open_library, page_for, read_to,
  reader_at, replace_note, report_note, revise_note, seen, tag_for, wording, write_note,
}
import ./main { play }
import ./moving

fn gists(reader: TestClient) -> List<Text?> {
  reader.send(Server.entries.list()).map(it => it.gist)
}

test "a moved note takes its name out of the guide of a reader who is looking at it"
    with scenarios, test_tabs {
  play(() => {
    (librarian, ann) = (open_library(20), reader_at("ann", 30))
    _ = write_note(ann, "Aksel", 3, "Is alive.")
    behind = reader_at("bo", 11).open_tab("/")
    expect behind.is_visible("Aksel")

    tab = librarian.open_tab(page_for("Aksel"))
    choose(tab, "Is alive.", "Move to another chapter…")
    tab.type(move_chapter_field, "2")
    tab.click("Move the note")
    expect tab.is_visible("Its writer chose chapter 3, so it can't appear sooner.")
    tab.type(move_chapter_field, "21")
    expect tab.has_text(css("dialog"), "That's beyond your own bookmark")
    tab.type(move_chapter_field, "12")
    tab.click("Move the note")
    expect tab.texts(css(".chapter")) == ["Chapter 12"] and tab.is_visible("Moved from chapter 3")
    expect becomes_true(15s, () => not behind.screen().contains("Aksel"))
  })
}

test "a librarian who mistypes the chapter is told so, and can try again"
    with scenarios, test_tabs {
  play(() => {
    librarian = open_library()
    id = write_note(librarian, "Aksel", 3, "Is alive.")
    tab = librarian.open_tab(page_for("Aksel"))
    choose(tab, "Is alive.", "Move to another chapter…")
    tab.type(move_chapter_field, each("0", "-3", "1212"))
    tab.click("Move the note")
    expect tab.is_visible("Enter a number from 1 to 500.")
    tab.type(move_chapter_field, "12")
    tab.click("Move the note")
    expect seen(librarian, id).value.chapter == 12
  })
}

test "only a librarian moves a note, within the book, and can put it back" with scenarios {
  play(() => {
    (librarian, ann, bo) = (open_library(), reader_at("ann", 30), reader_at("bo", 3))
    id = write_note(ann, "Aksel", 3, "Is alive.")
    expect each(copy ann, copy bo).send(Server.moving.move(seen(ann, id), 12)) fails e
      and e.kind is :forbidden
    expect move_note(librarian, id, 41) fails e and e.message == "The book ends at chapter 40."
    move_note(librarian, id, 40)
    expect gists(ann).is_empty()

    move_note(librarian, id, 3)
    expect gists(bo) == [some("Is alive.")]
  })
}

test "revising a note doesn't undo the librarian's move" with scenarios {
  play(() => {
    (librarian, ann, bo) = (open_library(), reader_at("ann", 30), reader_at("bo", 11))
    id = write_note(ann, "Aksel", 3, "Is alive.")
    move_note(librarian, id, 12)
    revise_note(ann, id, wording("Aksel", 1, "Lives!"))
    expect gists(bo).is_empty()
    read_to(bo, 12)
    expect gists(bo) == [some("Lives!")]
  })
}

test "revising a note doesn't undo a move to the chapter that its writer had chosen"
    with scenarios, test_tabs {
  play(() => {
    (librarian, ann, bo) = (open_library(), reader_at("ann", 30), reader_at("bo", 4))
    id = write_note(ann, "Eva", 3, "Is the killer.")
    for (moved_to, revised_to) in [(12, 9), (9, 3)] {
      move_note(librarian, id, moved_to)
      revise_note(ann, id, wording("Eva", revised_to, "Is the killer."))
    }

    tab = ann.open_tab(page_for("Eva"))
    expect tab.texts(css(".chapter")) == ["Chapter 9"] and tab.is_visible("Moved from chapter 3")
    expect gists(bo).is_empty()
    kill()
    start([])
    expect gists(bo).is_empty()

    move_note(librarian, id, 3)
    expect gists(bo) == [some("Is the killer.")]
  })
}

test "a moved note's form keeps its writer's chapter, and its row dates from the librarian's"
    with scenarios, test_tabs {
  play(() => {
    (liv, ann) = (open_library(), reader_at("ann", 30))
    id = write_note(ann, "Eva", 3, "Sews.")
    move_note(liv, id, 12)
    tab = ann.open_tab("/notes/{id}")
    expect tab.value(note_chapter_field) == "3"
    expect tab.is_visible(
      "A librarian has moved this note to chapter 12. It won't appear before that, whichever chapter you choose."
    )

    _ = replace_note(ann, id, "Signe", 15, "Was Eva all along.")
    tab.visit("/")
    expect tab.texts(css("h3")) == ["Eva", "Signe"]
    expect tab.texts(css(".gist"))[0] == "What we believed has since been replaced."
    expect tab.texts(css(".entries small"))[0] == "Since chapter 12 · 0 notes"
  })
}

type Few = Int where 1 <= it <= 3
type Step = move(Few) | revise(Few)
type Steps = List<Step> where it.size <= 12

test "a note appears from the later of its writer's chapter and the last that it was moved to" (
  first: Few,
  is_her_own: Bool,
  steps: Steps,
) with scenarios {
  play(() => {
    librarian = open_library()
    writer = if is_her_own { copy librarian } else { reader_at("ann", 30) }
    id = write_note(writer, "Eva", first, "Rows.")
    var chosen: Int = first, moved_to = 0
    for step in steps {
      shown = seen(writer, id)
      match step {
        :move(to) => {
          expect (librarian.post_call(Server.moving.move(shown, to)).status() == 200)
            == (to >= chosen)
          if to >= chosen { moved_to = to }
        }
        :revise(to) => {
          revise_note(writer, id, wording("Eva", to, "Rows."))
          chosen = to
        }
      }

      expect seen(writer, id).value.chapter == max(chosen, moved_to)
    }
  })
}

test "a belief lasts longer if its replacement is moved, and stays replaced if it's moved itself"
    with scenarios {
  play(() => {
    (librarian, ann) = (open_library(), reader_at("ann", 10))
    drowned = write_note(librarian, "Aksel", 3, "Drowned.")
    fled = replace_note(librarian, drowned, "Aksel", 8, "Fled.")
    move_note(librarian, fled, 11)
    expect gists(ann) == [some("Drowned.")]

    move_note(librarian, drowned, 15)
    read_to(ann, 11)
    expect ann.send(Server.entries.one(tag_for("Aksel"))).notes[0].replaces.is_empty()
    read_to(ann, 15)
    expect gists(ann) == [some("Fled.")]
    expect ann.send(Server.entries.one(tag_for("Aksel"))).earlier_beliefs.size == 1
  })
}

test "of several moves of the same note at once, one is made and the rest are refused"
    with scenarios {
  play(() => {
    librarian = open_library()
    id = write_note(librarian, "Aksel", 3, "Is alive.")
    shown = seen(librarian, id)
    simulate(only: [], () => {
      replies = tasks.map_index(3, i => librarian.post_call(Server.moving.move(shown, 10 + i)))
      expect replies.count(reply => reply.status() == 200) == 1
      expect replies[seen(librarian, id).value.chapter - 10].status() == 200
    })
  })
}

test "a note isn't moved unread if its writer revises it while the dialog is open"
    with scenarios, test_tabs {
  play(() => {
    (librarian, ann) = (open_library(), reader_at("ann", 30))
    id = write_note(ann, "Aksel", 3, "Is alive.")
    report_note(ann, id)
    tab = librarian.open_tab(each(page_for("Aksel"), "/desk", "/"))
    if tab.address() == "/" { tab.type("Search the guide", "aksel") }
    choose(tab, "Is alive.", "Move to another chapter…")
    tab.type(move_chapter_field, "12")
    revise_note(ann, id, wording("Aksel", 3, "Has red hair."))
    expect becomes_true(15s, () => tab.has_text(css("dialog"), "Has red hair."))
    tab.click("Move the note")
    expect tab.has_text(css("body"), "has changed since") and seen(ann, id).value.chapter == 3
  })
}
