// What the browser's list of visited pages, or a link that she sends, tells someone else.
import calls { Edit }
import test_tabs { BrowserTab, css }
import server/scenarios { TestClient }
import ./fixtures {
  menu_of, open_library, page_for, reader_at, revise_note, seen, wording, write_note,
}
import ./main { play }
import ./notes { Wording }
import ./replacements

// It has a mention, a name that comes too early, and a belief that the next note replaces.
fn story(first: Str, second: Str, place: Str) -> List<Wording> {
  [
    wording(first, 1, "Lives at {place}."),
    wording(second, 2, "Was {first} all along."),
    wording(place, 3, "Is home to {second}.", kind: :place),
  ]
}

fn without_digits(address: Str) -> Text {
  var rest = ""
  for c in address.chars {
    if not c.is_digit() { rest.push_char(c) }
  }

  rest
}

// An attribute can only be read from one element at a time, so this walks down to each link.
fn links_in(tab: BrowserTab, parent: Str) -> List<Text> {
  var links = List<Text>(), position = 0
  total = tab.count(css("{parent} a"))
  while links.size < total {
    position += 1
    child: Text = "{parent} > :nth-child({position})"
    if tab.count(css("{child}[href]")) == 0 {
      links.append(links_in(tab, child))
    } else {
      links.push(tab.attribute(css(child), "href") else panic("it has just been found"))
    }
  }

  links
}

// The address and the title of every screen that links lead to, including any that's added later.
fn linked_screens(reader: TestClient) -> List<Text> {
  tab = reader.open_tab("/")
  var found: List<Text> = ["/"], screens = List<Text>()
  while screens.size < found.size {
    tab.visit(found[screens.size])
    screens.push(history_entry(tab))
    for link in links_in(tab, "body") {
      if not found.has(link) { found.push(link) }
    }
  }

  tab.close()
  screens.sorted()
}

// The same for where a search, a menu or a form takes her.
fn other_screens(reader: TestClient, note: Wording) -> List<Text> {
  tab = reader.open_tab("/")
  tab.type("Search the guide", note.name)
  var screens: List<Text> = [history_entry(tab)]
  menu = menu_of(note.text)
  presses: List<Text> = [
    css(".entries a"),
    menu,
    "Revise",
    "Cancel",
    menu,
    "Revise",
    "Save",
    menu,
    "Write what replaces it",
  ]
  for target in presses {
    tab.click(target)
    screens.push(history_entry(tab))
  }

  tab.close()
  screens
}

fn history_entry(tab: BrowserTab) -> Text { "{without_digits(tab.address())} {tab.title()}" }

test "whatever the names are, the titles are the same, and the addresses differ only in digits"
    with scenarios, test_tabs {
  set_time_limit(3m)
  play(() => {
    librarian = open_library(3)
    before = story("Signe", "Aksel", "Skarvik")
    after = each(story("Holm", "Old Nils", "Utvær"), story("Ada", "Иван", "St. Olav's"))
    ids = before.map(it => librarian.send(Server.notes.write(none, it)).id)
    librarian.send(Server.replacements.mark(seen(librarian, ids[0]), seen(librarian, ids[1])))
    (linked, others) = (linked_screens(librarian), other_screens(librarian, before[1]))
    expect linked.count(it => it.starts_with("/guide/")) == 3

    for i, id in ids { revise_note(librarian, id, after[i]) }
    expect linked_screens(librarian) == linked
    expect other_screens(librarian, after[1]) == others
  })
}

test "Holm's address is like a made-up one for Bo, and outlasts any of his notes for Ann"
    with scenarios, test_tabs {
  play(() => {
    (librarian, ann, bo) = (open_library(), reader_at("ann", 20), reader_at("bo", 5))
    first = write_note(librarian, "Holm", 12, "A smuggler.")
    second = write_note(librarian, "HOLM", 14, "Owns a boat.")
    tab = ann.open_tab("/")
    tab.click("Holm")

    (sent, made_up) =
      (bo.open_tab(tab.address()), bo.open_tab(each(page_for("Nobody"), "/guide/x")))
    expect sent.is_visible("There's nobody and nowhere by that name in your guide.")
    expect sent.title() == made_up.title() and sent.texts(css("body")) == made_up.texts(css("body"))

    (removed, spelling) = each((first, "HOLM"), (second, "Holm"))
    librarian.send(Server.notes.remove(seen(librarian, removed)))
    tab.reload()
    expect tab.texts(css("h1")) == [spelling]
  })
}

test "Holm's page, his form and a search for him leave no name in the browser's history"
    with scenarios, test_tabs {
  play(() => {
    (librarian, ann) = (open_library(), reader_at("ann", 20))
    _ = write_note(librarian, "Holm", 12, "A smuggler.")
    _ = write_note(librarian, "Holm", 14, "Owns a boat.")

    tab = ann.open_tab("/")
    always(
      () => not "{tab.address()} {tab.title()}".lower_ascii().contains("holm"),
      () => {
        tab.type("Search the guide", "holm")
        tab.click(css(".entries a"))
        tab.click("Add a note")
        expect tab.value("Name") == "Holm"
        tab.back()
        expect tab.texts(css("h1")) == ["Holm"]
        tab.back()
        expect tab.value("Search the guide") == "holm"
        expect tab.texts(css(".note > .story")) == ["A smuggler.", "Owns a boat."]
        tab.forward()
        tab.reload()
        expect tab.texts(css("h1")) == ["Holm"]
      },
    )
  })
}

// Otherwise someone who knows the farm's address could tell that a character is named after it.
expect page_for("Holm") != page_for("Holm", kind: :place)
