// What a page that's already open still shows once its reader's bookmark has gone back, or once
// someone who is further behind has signed in on it. The server can't take back what it has sent.
import test_tabs { BrowserTab, css }
import server/scenarios { TestClient, becomes_true, wait }
import ./desk
import ./entries
import ./fixtures { open_library, read_to, reader_at, replace_note, seen, write_note }
import ./main { play }
import ./reports

with scenarios, test_tabs

// All that a reader at chapter 4 mustn't see.
const spoilers: List<Text> = ["holm", "fled", "smuggler"]

// Returns the librarian and Ann, who have both finished chapter 9.
fn read_to_the_twist() -> (TestClient, TestClient) {
  (librarian, ann) = (open_library(9), reader_at("ann", 9))
  belief = write_note(ann, "Aksel", 3, "Drowned.")
  fled = replace_note(ann, belief, "Aksel", 8, "Fled from Holm.")
  _ = write_note(ann, "Holm", 9, "A smuggler.")
  librarian.send(Server.reports.send(seen(librarian, fled), 12))
  (librarian, ann)
}

// This looks at the title and the fields too. It skips the screen's first line, which is the
// address.
fn is_spoiled(tab: BrowserTab) -> Bool {
  shown = "{tab.title()} {tab.screen().cut('\n').1 else ""}".lower_ascii()
  spoilers.any(word => shown.contains(word))
}

// Moves her bookmark back to chapter 4 from another device, and gives the tab time to hear of it.
fn go_back_elsewhere(reader: TestClient, tab: BrowserTab) {
  read_to(reader, 4)
  expect becomes_true(15s, () => tab.texts(css(".ribbon")) == ["Chapter 4"])
  wait(3s)  // The desk is only asked for every two seconds.
}

fn go_back_here(tab: BrowserTab) {
  tab.click(css(".ribbon"))
  tab.type("The last chapter that I've finished", "4")
  tab.click("Move it")
  expect tab.texts(css(".ribbon")) == ["Chapter 4"]
}

// ## Her bookmark goes back

test "each screen and its title lose what's now beyond her bookmark" {
  play(() => {
    (librarian, ann) = read_to_the_twist()
    (reader, address) = each(
      (copy ann, "/"),
      (copy ann, "/guide/character/aksel"),
      (copy ann, "/guide/character/holm"),
      (copy ann, "/chapters"),
      (copy ann, "/chapters?number=8"),
      (copy ann, "/my-notes"),
      (copy librarian, "/desk"),
    )

    tab = reader.open_tab(address)
    expect is_spoiled(tab)
    if each(true, false) { go_back_here(tab) } else { go_back_elsewhere(reader, tab) }
    expect not is_spoiled(tab)
  })
}

test "a search's results lose it, and the belief that it replaced is found again" {
  play(() => {
    (_, ann) = read_to_the_twist()
    tab = ann.open_tab("/?find=aksel")
    expect tab.texts(css(".note > .story")) == ["Fled from Holm."]
    if each(true, false) { go_back_here(tab) } else { go_back_elsewhere(ann, tab) }
    expect tab.texts(css(".note > .story")) == ["Drowned."] and not is_spoiled(tab)
  })
}

test "the open list of suggested names loses it" {
  play(() => {
    (_, ann) = read_to_the_twist()
    tab = ann.open_tab("/write")
    tab.type("Name", "l")
    expect tab.texts(css("[role=option]")) == ["Aksel Character", "Holm Character"]
    go_back_elsewhere(ann, tab)
    expect tab.texts(css("[role=option]")) == ["Aksel Character"]
  })
}

test "what she's typing stays, but its warning goes, and it isn't given an earlier chapter" {
  play(() => {
    (_, ann) = read_to_the_twist()
    tab = ann.open_tab("/write")
    tab.type("Name", "Signe")
    tab.type("What do we learn?", "Fears Holm.")
    tab.type("Which chapter reveals it?", "7")
    expect tab.is_visible("Holm isn't in the guide until chapter 9.")
    go_back_elsewhere(ann, tab)
    expect tab.count(css(".early-name")) == 0 and tab.value("What do we learn?") == "Fears Holm."
    tab.click("Add to the guide")
    expect ann.send(Server.entries.names()).map(it => it.name) == ["Aksel"]
  })
}

test "a dialog or a form about a note goes with the note" {
  play(() => {
    (librarian, ann) = read_to_the_twist()
    (reader, choice) = each(
      (copy ann, "Write what replaces it"),
      (copy ann, "It replaces an earlier note…"),
      (copy ann, "Revise"),
      (copy ann, "Remove…"),
      (copy librarian, "Move to another chapter…"),
      (reader_at("cy", 9), "Report a spoiler…"),
    )

    tab = reader.open_tab("/guide/character/aksel")
    tab.click("Options for “Fled from Holm.”")
    tab.click(choice)
    expect is_spoiled(tab)
    if each(true, false) {
      go_back_elsewhere(reader, tab)
    } else {
      fled = copy reader.send(Server.entries.one(:character, "aksel")).notes[0].id
      librarian.send(Server.desk.move(seen(librarian, fled), 12))
      wait(15s)
    }

    expect not is_spoiled(tab) and tab.count(css("dialog")) == 0
  })
}

test "Back and Forward don't bring back a screen from further on, even for a moment" {
  play(() => {
    (_, ann) = read_to_the_twist()
    tab = ann.open_tab("/guide/character/holm")
    tab.click("Circle")
    tab.click("Guide")
    expect is_spoiled(tab)
    tab.back()
    if each(true, false) { go_back_here(tab) } else { go_back_elsewhere(ann, tab) }
    tab.set_network(each(:ok, :offline))
    always(
      () => not is_spoiled(tab),
      () => {
        if each(true, false) { tab.back() } else { tab.forward() }
        wait(40s)
      },
    )

    expect tab.address() != "/circle"
  })
}
