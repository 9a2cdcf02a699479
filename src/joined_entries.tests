// What readers see of a subject that goes by several names.
import calls { Edit }
import test_tabs { BrowserTab, css }
import server/scenarios { TestClient, becomes_true, wait }
import ./entries
import ./fixtures {
  Disguise, choose, join_names, joining, move_note, note_chapter_field, open_library, page_for,
  read_to, replace_note, revise_note, seen, tag_for, text_field, write_disguise, write_note,
  write_up_to_the_surprise,
}
import ./main { play }
import ./notes

with scenarios, test_tabs

const standing = ".with-aside > .stack > .notes"

fn headings(reader: TestClient) -> List<Text> {
  reader.send(Server.entries.list()).map(it => it.subject.name)
}

// The chapters of the notes that stand on a name's page, and of its earlier beliefs.
fn chapters_under(reader: TestClient, name: Str) -> (List<Int>, List<Int>) {
  page = reader.send(Server.entries.one(tag_for(name)))
  (
    page.notes.map(it => Int(it.version.chapter)),
    page.earlier_beliefs.map(it => Int(it.version.chapter)),
  )
}

test "a reader who has reached a join has one entry, with all of its story" {
  play(() => {
    Disguise { ann, .. } = write_disguise()
    tab = ann.open_tab("/")
    expect tab.texts(css("main h2")) == ["Characters 2"]
    expect tab.texts(css("h3")) == ["Aksel Berg", "Signe"]
    expect tab.texts(css(".entries .other-names")) == ["Also known as The Stranger"]
    expect tab.texts(css(".entries small"))[0] == "Since chapter 1 · 3 notes"
    tab.visit("/chapters?number=5")
    expect tab.texts(css("h3")) == ["Aksel Berg"] and not tab.is_visible("New in this chapter")
    expect tab.is_visible("Written under The Stranger")

    tab.visit(page_for(each("Aksel Berg", "The Stranger")))
    expect tab.texts(css("h1")) == ["Aksel Berg"]
    expect tab.is_visible("Character · in the guide since chapter 1")
    expect tab.texts(css(".other-names")) == ["Also known as The Stranger"]
    expect tab.texts(css("{standing} .note > .story"))
      == ["A ferryman.", "Watches Signe.", "Came back in disguise."]
    expect tab.texts(css(".written-under")) == ["Written under The Stranger"]
    expect tab.count(css("{standing} > :nth-child(2) .written-under")) == 1
    expect tab.texts(css("#mentions .story")) == ["Fears the Stranger."]
    expect tab.texts(css("aside a")) == ["Signe"]
    tab.click("What we used to believe")
    expect tab.texts(css(".earlier-beliefs .story")) == ["Drowned."]

    choose(tab, "Watches Signe.", "Revise")
    expect tab.value("Name") == "The Stranger" and tab.value("Also known as") == ""
  })
}

test "a reader who hasn't reached a join is shown just what he would be without it" {
  play(() => {
    var story = write_up_to_the_surprise()
    addresses: List<Text> = [
      "/", page_for("Aksel Berg"), page_for("The Stranger"), page_for("Signe"),
      "/chapters?number=5", "/circle",
    ]

    tab = story.bo.open_tab("/")
    before = screens(tab, addresses)
    story.unmask()
    expect screens(tab, addresses) == before
    expect headings(story.bo) == ["Aksel Berg", "Signe", "The Stranger"]
    tab.visit(page_for("The Stranger"))
    expect tab.texts(css("h1")) == ["The Stranger"]
  })
}

fn screens(tab: BrowserTab, addresses: [Text]) -> List<Text> {
  addresses.map(address => {
    tab.visit(address)
    tab.screen()
  })
}

test "a name with no notes links and opens only while it's joined" {
  play(() => {
    Disguise { ann, bo, .. } = write_disguise()
    id = join_names(ann, "Aksel Berg", "Aksel", 1, "Aksel to his friends.")
    tab = each(copy ann, bo).open_tab(page_for("Signe"))
    tab.click(css(".story a", text: "Aksel"))
    expect tab.address() == page_for("Aksel Berg")
    tab.visit(page_for("Aksel"))
    expect tab.texts(css("h1")) == ["Aksel Berg"] and tab.is_visible("Aksel to his friends.")
    expect not tab.texts(css("{standing} .story a")).has("Aksel")

    if each(true, false) {
      ann.send(Server.notes.remove(seen(ann, id)))
    } else {
      _ = replace_note(ann, id, "Aksel Berg", 2, "Has no friends.")
    }

    expect becomes_true(
      15s,
      () => tab.is_visible("There's nobody and nowhere by that name in your guide."),
    )
    gone = tab.texts(css("body"))
    tab.visit(page_for("Nobody"))
    expect tab.texts(css("body")) == gone
    tab.visit(page_for("Signe"))
    expect tab.texts(css("{standing} .story a")) == ["the Stranger"]
    expect ann.send(Server.entries.names()).map(it => it.spelling)
      == ["Aksel Berg", "Signe", "The Stranger"]
  })
}

test "a subject's page opens the form at the field for another name, with its heading filled in" {
  play(() => {
    Disguise { ann, bo, .. } = write_disguise()
    tab = ann.open_tab(page_for(each("Aksel Berg", "The Stranger")))
    tab.click("Add a note")
    expect tab.value("Name") == "Aksel Berg" and not tab.is_focused("Also known as")
    tab.back()
    tab.click("Add another name")
    expect tab.value("Name") == "Aksel Berg" and tab.is_focused("Also known as")
    tab.type("Also known as", "Aksel")
    tab.type(text_field, "Aksel to his friends.")
    tab.type(note_chapter_field, "1")
    tab.click("Add to the guide")
    expect tab.texts(css(".other-names")) == ["Also known as Aksel, The Stranger"]
    expect bo.open_tab(page_for("Aksel")).texts(css(".other-names")) == ["Also known as Aksel"]
  })
}

test "a join ends at its note's replacement, unless that joins them again" {
  play(() => {
    Disguise { librarian, ann, ids, .. } = write_disguise()
    twin = replace_note(librarian, ids[12], "The Stranger", 20, "Is Aksel Berg's twin.")
    read_to(ann, 19)
    expect headings(ann) == ["Aksel Berg", "Signe"]
    read_to(ann, 20)
    expect chapters_under(ann, "Aksel Berg") == ([1], [3, 12])
    expect chapters_under(ann, "The Stranger") == ([5, 20], [])
    tab = ann.open_tab(page_for("The Stranger"))
    expect tab.texts(css("{standing} .story a")) == ["Signe", "Aksel Berg"]

    revise_note(librarian, twin, joining("The Stranger", "Aksel Berg", 20, "Is Aksel Berg's twin."))
    expect headings(ann) == ["The Stranger", "Signe"]
    expect chapters_under(ann, "Aksel Berg") == ([1, 5, 20], [3, 12])
    expect becomes_true(15s, () => tab.texts(css("{standing} .story a")) == ["Signe"])
  })
}

test "joins chain, mend a misspelling, and leave a place of the same name apart" {
  play(() => {
    Disguise { librarian, ann, bo, .. } = write_disguise()
    _ = write_note(bo, "Askel", 4, "Is missed.")
    _ = join_names(ann, "Aksel Berg", "Askel", 4, "Is misspelled.")
    _ = join_names(ann, "The Stranger", "The Burned Man", 9, "Has scars.")
    _ = write_note(librarian, "The Stranger", 10, "An inn.", kind: :place)

    expect headings(bo) == ["Aksel Berg", "Signe", "The Stranger", "The Stranger"]
    expect bo.send(Server.entries.list()).map(it => it.other_names)
      == [["Askel"], [], ["The Burned Man"], []]
    listed = ann.send(Server.entries.list())
    expect listed.map(it => (it.subject.kind, it.note_count))
      == [(:character, 6), (:character, 2), (:place, 1)]
    expect listed[0].subject.name == "Aksel Berg"
    expect listed[0].other_names == ["Askel", "The Stranger", "The Burned Man"]
    expect bo.open_tab(page_for("Aksel Berg")).texts(css(".written-under"))
      == ["Written under Askel"]
  })
}

test "the last join heads a subject, by chapter and then by time, in its first note's spelling" {
  play(() => {
    librarian = open_library()
    _ = join_names(librarian, "Nils", "OLD NILS", 1, "Rows.")
    last = join_names(librarian, "Old Nils", "The Rower", 6, "Is old.")
    wait(1m)
    _ = join_names(librarian, "The Rower", "Nils", 5, "Is slow.")
    expect headings(librarian) == ["OLD NILS"]
    expect librarian.send(Server.entries.one(tag_for("Nils"))).notes.map(it => it.is_under_heading)
      == [false, false, true]

    _ = join_names(librarian, "the rower", "Nils", 6, "Is tired.")
    expect headings(librarian) == ["The Rower"]
    move_note(librarian, last, 7)
    expect headings(librarian) == ["OLD NILS"]
  })
}

test "a name that a place had first links to the place, except in the notes of the man who takes it" {
  play(() => {
    librarian = open_library()
    _ = write_note(librarian, "Nils", 1, "Rows to Holm.")
    _ = write_note(librarian, "Holm", 2, "A farm.", kind: :place)
    _ = join_names(librarian, "Nils", "Holm", 3, "Takes the farm's name.")
    _ = write_note(librarian, "Signe", 4, "Sees Holm.")
    tab = librarian.open_tab(page_for("Holm", kind: :place))
    expect tab.texts(css("#mentions .story")) == ["Sees Holm."]
  })
}

test "a ring of 1,000 names is one entry, whose row still fits a phone" {
  set_time_limit(3m)  // It needs Chromium.
  play(() => {
    Disguise { ann, .. } = write_disguise()
    for n in 0..1000 {
      _ = join_names(ann, "Alias {n}", "Alias {(n + 1) % 1000}", 1, "Is new.")
    }

    tab = ann.open_tab("/")
    tab.resize(390, 800)
    expect tab.texts(css("main h2")) == ["Characters 3"]
    expect tab.texts(css(".entries small"))[1] == "Since chapter 1 · 1,000 notes"
    expect tab.bounding_boxes(css(".entries > li")).all(it => it.width <= 390 and it.height <= 250)
    expect not tab.overflows_horizontally(css("html"))
  })
}
