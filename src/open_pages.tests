// What a page that's already open still shows once its reader's bookmark has gone back, a spoiler
// has been taken out, or someone who is further behind has signed in on it. The server can't take
// back what it has sent. What becomes of her own typing is in unsaved_typing.tests.
import calls { Edit, Seen }
import test_tabs { BrowserTab, css }
import server/scenarios { TestClient, becomes_true, wait }
import ./account { sign_in_by_form, signed_in }
import ./entries
import ./fixtures {
  Disguise, bookmark_field, choose, joining, move_chapter_field, move_elsewhere, move_note,
  note_chapter_field, open_library, page_for, reader_at, replace_note, report_note, revise_note,
  seen, tag_for, text_field, wording, write_disguise, write_note,
}
import ./main { play }
import ./moving
import ./notes { Version, Wording }

with scenarios, test_tabs

// All that a reader at chapter 4 mustn't see.
const spoilers: List<Text> = ["holm", "fled", "smuggler"]

// Returns the librarian and Ann, who have both finished chapter 9.
fn read_to_the_twist() -> (TestClient, TestClient) {
  (librarian, ann) = (open_library(9), reader_at("ann", 9))
  belief = write_note(ann, "Aksel", 3, "Drowned.")
  fled = replace_note(ann, belief, "Aksel", 8, "Fled from Holm.")
  _ = write_note(ann, "Holm", 9, "A smuggler.")
  report_note(librarian, fled, 12)
  (librarian, ann)
}

// This looks at the address, the title and the fields too.
fn is_spoiled(tab: BrowserTab) -> Bool {
  shown = "{tab.title()} {tab.screen()}".lower_ascii()
  spoilers.any(word => shown.contains(word))
}

fn go_back_elsewhere(reader: TestClient, tab: BrowserTab) { move_elsewhere(reader, tab, 4) }

fn go_back_here(tab: BrowserTab) {
  tab.click(css(".ribbon"))
  tab.type(bookmark_field, "4")
  tab.click("Move it")
  expect tab.texts(css(".ribbon")) == ["Chapter 4"]
}

// ## Her bookmark goes back

test "each screen and its title lose what's now beyond her bookmark" {
  play(() => {
    (librarian, ann) = read_to_the_twist()
    (reader, address) = each(
      (copy ann, "/"),
      (copy ann, page_for("Aksel")),
      (copy ann, page_for("Holm")),
      (copy ann, "/chapters"),
      (copy ann, "/chapters?number=8"),
      (copy ann, "/my-notes"),
      (copy librarian, "/desk"),
    )

    tab = reader.open_tab(address)
    expect is_spoiled(tab)
    if each(true, false) { go_back_here(tab) } else { go_back_elsewhere(reader, tab) }
    expect not is_spoiled(tab)
  })
}

test "when her bookmark goes back, a search loses a later note and finds its belief again" {
  play(() => {
    (_, ann) = read_to_the_twist()
    tab = ann.open_tab("/")
    move_elsewhere(ann, tab, 4)
    tab.type("Search the guide", "aksel")
    move_elsewhere(ann, tab, 9)
    expect tab.texts(css(".note > .story")) == ["Fled from Holm."]
    if each(true, false) { go_back_here(tab) } else { go_back_elsewhere(ann, tab) }
    expect tab.texts(css(".note > .story")) == ["Drowned."] and not is_spoiled(tab)
  })
}

test "a search that she made further on is cleared, and one from earlier is kept" {
  play(() => {
    (_, ann) = read_to_the_twist()
    tab = ann.open_tab("/")
    tab.type("Search the guide", "holm")
    if each(true, false) { go_back_here(tab) } else { go_back_elsewhere(ann, tab) }
    expect not is_spoiled(tab) and tab.texts(css("h3")) == ["Aksel"]
    expect tab.address() == "/"

    tab.type("Search the guide", "aksel")
    move_elsewhere(ann, tab, 9)
    expect tab.value("Search the guide") == "aksel"
    expect tab.texts(css(".note > .story")) == ["Fled from Holm."]
  })
}

test "Back doesn't bring back a search that she made further on, even after a reload" {
  play(() => {
    (_, ann) = read_to_the_twist()
    tab = ann.open_tab("/")
    tab.type("Search the guide", "holm")
    tab.click("Circle")
    if each(true, false) { go_back_here(tab) } else { go_back_elsewhere(ann, tab) }
    if each(true, false) { tab.reload() }
    always(
      () => not is_spoiled(tab),
      () => {
        tab.back()
        wait(5s)
      },
    )

    expect tab.address() == "/" and tab.texts(css("h3")) == ["Aksel"]
  })
}

test "a form that she hasn't begun loses a name that's now beyond her bookmark" {
  play(() => {
    (_, ann) = read_to_the_twist()
    tab = ann.open_tab(page_for("Holm"))
    tab.click("Add a note")
    expect tab.value("Name") == "Holm"
    if each(true, false) { go_back_here(tab) } else { go_back_elsewhere(ann, tab) }
    expect not is_spoiled(tab) and tab.value(note_chapter_field) == "4"
  })
}

test "the open list of suggested names loses one that's now beyond her bookmark" {
  play(() => {
    (_, ann) = read_to_the_twist()
    tab = ann.open_tab("/write")
    tab.type("Name", "l")
    expect tab.texts(css("[role=option]")) == ["Aksel Character", "Holm Character"]
    go_back_elsewhere(ann, tab)
    expect tab.texts(css("[role=option]")) == ["Aksel Character"]
  })
}

test "when her bookmark goes back, each screen loses a join, and Back doesn't bring it back" {
  play(() => {
    Disguise { ann, .. } = write_disguise()
    tab = ann.open_tab(page_for("The Stranger"))
    tab.click("Guide")
    tab.click("Aksel Berg")
    tab.click("Add another name")
    tab.type(note_chapter_field, "6")
    expect tab.is_visible("Write under The Stranger")
    steps = each(0..4)
    for _ in 0..steps { tab.back() }
    move_elsewhere(ann, tab, 11)
    always(
      () => ["Also known as The", "Written under", "Write under"].all(
        it => not tab.screen().contains(it)
      ),
      () => {
        for _ in steps..3 {
          tab.back()
          wait(3s)
        }
      },
    )

    expect tab.texts(css("h1")) == ["The Stranger"]
  })
}

test "a dialog or a form about a note goes with the note" {
  play(() => {
    (librarian, ann) = read_to_the_twist()
    (reader, choice) = each(
      (copy ann, "Write what replaces it"),
      (copy ann, "It replaces an earlier note…"),
      (copy ann, "Revise"),
      (copy ann, "Remove…"),
      (copy librarian, "Move to another chapter…"),
      (copy librarian, "Who wrote it?"),
      (reader_at("cy", 9), "Report a spoiler…"),
    )

    tab = reader.open_tab(page_for("Aksel"))
    choose(tab, "Fled from Holm.", choice)
    expect is_spoiled(tab)
    if each(true, false) {
      go_back_elsewhere(reader, tab)
    } else {
      fled = copy reader.send(Server.entries.one(tag_for("Aksel"))).notes[0].id
      move_note(librarian, fled, 12)
      wait(15s)
    }

    expect not is_spoiled(tab) and tab.count(css("dialog")) == 0
  })
}

test "the move dialog loses a note that's now beyond her bookmark, even if it's ticked" {
  play(() => {
    (librarian, _) = read_to_the_twist()
    _ = write_note(librarian, "Aksel", 1, "Fishes.")
    tab = librarian.open_tab(page_for("Aksel"))
    choose(tab, "Fishes.", "Move to another chapter…")
    tab.type(move_chapter_field, "12")
    tab.click("All of them")
    expect tab.texts(css(".left-behind .story")) == ["Drowned.", "Fled from Holm."]
    go_back_elsewhere(librarian, tab)
    expect not is_spoiled(tab) and tab.is_visible("Move 2 notes")
  })
}

test "Back and Forward don't bring back a screen from further on, even for a moment" {
  set_time_limit(3m)
  play(() => {
    (_, ann) = read_to_the_twist()
    tab = ann.open_tab(page_for("Holm"))
    tab.click("Circle")
    tab.click("Guide")
    expect is_spoiled(tab)
    tab.back()
    if each(true, false) { go_back_here(tab) } else { go_back_elsewhere(ann, tab) }
    tab.set_network(each(:ok, :offline))
    always(
      () => not is_spoiled(tab),
      () => {
        if each(true, false) { tab.back() } else { tab.forward() }
        wait(40s)
      },
    )

    expect tab.address() != "/circle"
  })
}

// ## A spoiler is taken out of her guide

test "Back doesn't bring back a name that a librarian has moved" {
  play(() => {
    (librarian, ann) = (open_library(), reader_at("ann", 4))
    id = write_note(librarian, "Holm", 2, "A smuggler.")
    tab = ann.open_tab("/")
    tab.click("Circle")
    move_note(librarian, id, 12)
    wait(15s)
    tab.set_network(:offline)
    tab.back()
    wait(1m)
    expect not is_spoiled(tab)
  })
}

type Remedy = move | postpone | reword | rename | part | remove

test "whatever is done about a spoiler, Back doesn't show it again, even for a moment" {
  set_time_limit(3m)
  play(() => {
    (librarian, ann) = (open_library(), reader_at("ann", 4))
    remedy = each(Remedy.all)
    was = match remedy {
      :rename => wording("Holm", 2, "Rows.")
      :part => joining("Aksel", "Holm", 2, "Rows.")
      else => wording("Aksel", 2, "Fled.")
    }

    written = librarian.send(Server.notes.write(none, was))
    tab = ann.open_tab(each("/", "/chapters?number=2", "/guide/{written.tag}"))
    expect is_spoiled(tab)
    tab.click("Circle")

    shown = seen(librarian, written.id)
    match remedy {
      :move => librarian.send(Server.moving.move(shown, 12))
      :postpone => revise_note(librarian, written.id, wording("Aksel", 12, "Fled."))
      :reword => revise_note(librarian, written.id, wording("Aksel", 2, "Drowned."))
      :rename => revise_note(librarian, written.id, wording("A stranger", 2, "Rows."))
      :part => revise_note(librarian, written.id, wording("Aksel", 2, "Rows."))
      :remove => librarian.send(Server.notes.remove(shown))
    }

    // Another note takes its place, so no count of hers need change.
    if remedy is :move | :postpone | :remove { _ = write_note(librarian, "Aksel", 2, "Drowned.") }
    wait(15s)
    always(
      () => not is_spoiled(tab),
      () => {
        tab.back()
        wait(5s)
      },
    )

    expect tab.address() != "/circle"
  })
}

test "Back doesn't show a moved note again among a search's results" {
  play(() => {
    (librarian, ann) = (open_library(), reader_at("ann", 4))
    id = write_note(librarian, "Holm", 2, "Has a boat.")
    tab = ann.open_tab("/")
    tab.type("Search the guide", "boat")
    expect is_spoiled(tab)
    tab.click("Circle")
    move_note(librarian, id, 12)
    wait(15s)
    always(() => not is_spoiled(tab), () => tab.back())
    expect tab.value("Search the guide") == "boat" and tab.is_visible("Nothing up to chapter 4")
  })
}

test "if the call that makes Back forget is lost, it still forgets, and she gets no notice" {
  play(() => {
    (librarian, ann) = (open_library(), reader_at("ann", 4))
    id = write_note(librarian, "Holm", 2, "A smuggler.")
    tab = ann.open_tab("/")
    tab.click("Circle")
    tab.set_network(:lost_request(1000), only: "/_calls/account/forget_screens")
    move_note(librarian, id, 12)
    always(() => not tab.is_visible("Dismiss"), () => wait(1m))
    tab.set_network(:offline)
    tab.back()
    wait(1m)
    expect not is_spoiled(tab)
  })
}

// ## Someone who is behind her signs in

// Leaves a search, a page and a half-written note in the tab's history, and returns how many steps
// it has taken.
fn browse(tab: BrowserTab) -> Int {
  tab.type("Search the guide", "smuggler holm")
  tab.click(css("h3 a", text: "Holm"))
  tab.click("Add a note")
  tab.type(text_field, "Fled too.")
  tab.click("My notes")
  tab.click("Chapters")
  tab.click("Circle")
  5
}

test "after she signs out, neither a visitor nor the next reader finds anything with Back" {
  play(() => {
    (_, ann) = read_to_the_twist()
    _ = reader_at("bo", 4)
    tab = ann.open_tab("/")
    steps = browse(tab)
    tab.click("Your menu")
    tab.click("Sign out")
    is_bo = each(true, false)
    always(
      () => not is_spoiled(tab),
      () => {
        if is_bo { sign_in_by_form(tab, "bo", "a-password") }
        for _ in 0..steps {
          tab.back()
          wait(3s)
        }
      },
    )

    // That was all the way back to her search, which only a reader's page clears from the address.
    expect if is_bo { tab.address() == "/" } else { tab.address().starts_with("/?search_id=") }
    expect tab.texts(css("h3")) == if is_bo { ["Aksel"] } else { [] }
  })
}

// These tabs stay at their addresses, with whatever she had open in them.
test "a tab that she has left open shows nothing once her session ends, or to the next reader" {
  set_time_limit(3m)  // It needs Chromium.
  play(() => {
    (_, ann) = read_to_the_twist()
    _ = reader_at("bo", 4)
    tab = ann.open_tab("/")
    tab.type("Search the guide", "holm")
    depth = each(0..4)
    if depth > 0 { tab.click(css(".entries a")) }
    if depth == 2 {
      choose(tab, "A smuggler.", "Remove…")
    } else if depth == 3 {
      tab.click("Add a note")
      tab.type(text_field, "Fled too.")
    }

    expect is_spoiled(tab)
    if each(true, false) {
      other_tab = ann.open_tab("/circle")
      other_tab.click("Your menu")
      other_tab.click("Sign out")
    } else {
      signed_in("ann").send(Server.account.change_password("a-password", "another-password"))
    }

    expect becomes_true(40s, () => tab.is_visible("Sign in"))
    always(
      () => not is_spoiled(tab),
      () => {
        sign_in_by_form(tab, "bo", "a-password")
        wait(3s)
      },
    )

    expect tab.texts(css(".ribbon")) == ["Chapter 4"]
  })
}
