import test_tabs { css }
import unicode
import server/backend
import server/scenarios { becomes_true }
import ./fixtures {
  Disguise, write_disguise, open_library, read_to, reader_at, replace_note, write_note,
}
import ./main { play }

test "a search finds what stands at the bookmark, and nothing beyond it" with scenarios, test_tabs {
  play(() => {
    (librarian, ann) = (open_library(), reader_at("ann", 5))
    _ = write_note(librarian, "Signe", 1, "Keeps the light.")
    _ = write_note(librarian, "The lighthouse", 2, "Is white.", kind: :place)
    _ = write_note(librarian, "Lightfoot", 6, "A smuggler.")
    rumor = write_note(librarian, "Nils", 3, "Put out the LIGHT.")
    _ = replace_note(librarian, rumor, "Nils", 6, "Is innocent.")

    tab = ann.open_tab("/")
    tab.type("Search the guide", "light")
    expect tab.texts(css("main h2")) == ["Names 1", "Notes 3"]
    expect tab.texts(css(".entries h3")) == ["The lighthouse"]
    expect tab.texts(css(".note > .story"))
      == ["Keeps the light.", "Is white.", "Put out the LIGHT."]
    expect tab.texts(css("mark")) == ["light", "LIGHT"]
    tab.type("Search the guide", "keeps signe")
    expect tab.texts(css("main h2")) == ["Notes 1"]
    tab.type("Search the guide", each("lightfoot", "innocent", "xyz"))
    expect tab.texts(css("main h2")) == ["Nothing up to chapter 5"]

    tab.type("Search the guide", "light")
    read_to(ann, 6)
    expect becomes_true(15s, () => tab.texts(css("main h2")) == ["Names 2", "Notes 3"])
    expect tab.texts(css(".note > .story")) == ["Keeps the light.", "Is white.", "A smuggler."]
  })
}

test "a search keeps what's typed on a slow connection, and is still there after Back"
    with scenarios, test_tabs {
  play(() => {
    librarian = open_library()
    _ = write_note(librarian, "Signe", 1, "Keeps the light.")
    _ = write_note(librarian, "Nils", 1, "Keeps goats.")
    tab = librarian.open_tab("/")
    tab.set_network(:late_reply(1s), only: "/_calls/search/find")
    tab.type("Search the guide", "keeps light")
    expect tab.value("Search the guide") == "keeps light"
    expect becomes_true(5s, () => tab.texts(css("h3")) == ["Signe"])
    tab.click("Signe")
    tab.back()
    expect tab.value("Search the guide") == "keeps light" and tab.texts(css("h3")) == ["Signe"]
  })
}

test "each search in the history comes back as it was, and the guide's link starts afresh"
    with scenarios, test_tabs {
  play(() => {
    librarian = open_library()
    names: List<Text> = ["Signe", "Nils"]
    for name in names { _ = write_note(librarian, name, 1, "Keeps goats.") }
    tab = librarian.open_tab("/")
    for name in names {
      tab.type("Search the guide", name)
      tab.click(css(".entries a"))
      tab.click("Guide")
      expect tab.value("Search the guide") == "" and tab.count(css(".entries a")) == 2
    }

    for name in names.reversed() {
      tab.back()
      tab.back()
      expect tab.value("Search the guide") == name and tab.texts(css(".entries a")) == [name]
    }
  })
}

test "a search that can't be made says so, and doesn't show the last one's results"
    with scenarios, test_tabs {
  play(() => {
    librarian = open_library()
    _ = write_note(librarian, "Signe", 1, "Keeps goats.")
    tab = librarian.open_tab("/")
    tab.type("Search the guide", "goats")
    tab.set_network(:offline)
    tab.type("Search the guide", "sheep")
    expect becomes_true(40s, () => tab.count(css("main .alert")) == 1)
    expect tab.count(css("h3")) == 0
    tab.set_network(:ok)
    expect becomes_true(40s, () => tab.is_visible("Nothing up to chapter 40"))
  })
}

test "hidden notes don't use up a long list of results" with scenarios {
  play(() => {
    librarian = open_library()
    for chapter in [9, 2] {
      for _ in 0..51 { _ = write_note(librarian, "Signe", chapter, "Waits.") }
    }

    results = reader_at("ann", 2).send(Server.search.find("waits"))
    expect Set.of(results.notes.map(it => it.id)).size == 50
    expect results.notes.size == 50 and results.note_count == 51
  })
}

test "a search shows the first 50 notes in the story's order, and says that there are more"
    with scenarios, test_tabs {
  play(() => {
    (_, ann) = (open_library(), reader_at("ann", 30))
    _ = write_note(ann, "Ola", 2, "Waits longest.")
    for _ in 0..50 { _ = write_note(ann, "Ola", 1, "Waits.") }
    tab = ann.open_tab("/")
    tab.type("Search the guide", "waits")
    expect tab.texts(css("main h2")) == ["Notes 51"]
    expect tab.texts(css(".note > .story")) == List.filled(50, Text("Waits."))
    expect tab.is_visible("These are the first 50. Add a word to narrow them down.")
  })
}

test "a search treats all of a subject's names as its name, for a reader who has reached the join"
    with scenarios, test_tabs {
  play(() => {
    Disguise { ann, bo, .. } = write_disguise()
    searches: List<(Text, List<Text>, List<Text>)> = [
      ("stranger", ["Names 1", "Notes 4"], ["Names 1", "Notes 2"]),
      ("berg", ["Names 1", "Notes 3"], ["Names 1", "Notes 2"]),
      ("stranger berg", ["Names 1", "Notes 3"], ["Nothing up to chapter 11"]),
      ("stranger ferryman", ["Notes 1"], ["Nothing up to chapter 11"]),
      ("stranger drowned", ["Nothing up to chapter 12"], ["Nothing up to chapter 11"]),
      ("bergthe", ["Nothing up to chapter 12"], ["Nothing up to chapter 11"]),
    ]

    (ahead, behind) = (ann.open_tab("/"), bo.open_tab("/"))
    for (terms, for_ann, for_bo) in searches {
      ahead.type("Search the guide", terms)
      behind.type("Search the guide", terms)
      expect ahead.texts(css("main h2")) == for_ann and behind.texts(css("main h2")) == for_bo
    }
  })
}

// ## Punctuation

test "a name is found with all of its notes, however it's punctuated" with scenarios, test_tabs {
  play(() => {
    (_, ann) = (open_library(), reader_at("ann", 30))
    _ = write_note(ann, "St. Olav's", 1, "A church.", kind: :place)
    _ = write_note(ann, "St Olav's", 2, "Burns down.", kind: :place)
    _ = write_note(ann, "Anne Marie", 1, "Rows.")
    _ = write_note(ann, "Anne-Marie", 2, "Sings.")
    searches: List<(Text, List<Text>, List<Text>)> = [
      ("St. Olav's", ["St. Olav's"], ["A church.", "Burns down."]),
      ("St Olav’s", ["St. Olav's"], ["A church.", "Burns down."]),
      ("Anne-Marie", ["Anne Marie"], ["Rows.", "Sings."]),
      ("anne marie", ["Anne Marie"], ["Rows.", "Sings."]),
      ("Annemarie", [], []),
    ]

    tab = ann.open_tab("/")
    for (terms, names, texts) in searches {
      tab.type("Search the guide", terms)
      expect tab.texts(css(".entries h3")) == names and tab.texts(css(".note > .story")) == texts
    }
  })
}

test "punctuation only separates a search's words, each of which is marked"
    with scenarios, test_tabs {
  play(() => {
    (_, ann) = (open_library(), reader_at("ann", 30))
    _ = write_note(ann, "Bjørn Åsen", 1, "A smith.")
    searches: List<(Text, List<Text>, List<Text>)> = [
      ("åsen,", ["Names 1", "Notes 1"], []),
      ("asen", ["Names 1", "Notes 1"], []),
      ("\"smith\"", ["Notes 1"], ["smith"]),
      ("mit", ["Notes 1"], ["mit"]),
      ("Åsen's smith", ["Notes 1"], ["smith"]),
      ("?!", ["Nothing up to chapter 30"], []),
      ("\u{640}", ["Nothing up to chapter 30"], []),  // A letter that a search ignores.
      (".", ["Nothing up to chapter 30"], []),
    ]

    tab = ann.open_tab("/")
    for (terms, headings, marked) in searches {
      tab.type("Search the guide", terms)
      expect tab.texts(css("main h2")) == headings and tab.texts(css("mark")) == marked
    }
  })
}

// The last few have letters whose case isn't simple.
const stems: List<Text> = ["Anne", "Åse", "s", "7", "Οδός", "Straße", "Ɫa", "ᾠδή", "Երևան"]

type StemIndex = Int where 0 <= it < 9
type Case = as_written | lower | upper

// A gap is a sign, or a space if the sign could be part of a word.
data Respelled { stem: StemIndex, cases: (Case, Case), signs: (Char, Char) }
type Spellings = List<Respelled> where 1 <= it.size <= 4

fn spelled(stem: Str, case: Case, sign: Char) -> Text {
  gap: Text = if unicode.is_word_char(sign) { " " } else { "{sign}" }
  match case {
    :as_written => "{stem}{gap}"
    :lower => "{unicode.lower(stem)}{gap}"
    :upper => "{unicode.upper(stem)}{gap}"
  }
}

test "either spelling of a name finds its entry, and the notes under both" (parts: Spellings) {
  names = [
    parts.map(it => spelled(stems[it.stem], it.cases.0, it.signs.0)).join(""),
    parts.map(it => spelled(stems[it.stem], it.cases.1, it.signs.1)).join(""),
  ]

  var db = state.empty_state()
  db.bookmarks.put("ann", 1)
  for i, name in names {
    db.add_note("{i}", Note {
      writer_id: "ann",
      written_at: Moment.epoch(),
      kind: :character,
      name,
      text: "Rows.",
      written_for: 1,
    })
  }

  for name in names {
    found = find(backend.fake_user("ann"), db, name)
    expect found.entries.size == 1 and found.note_count == 2
  }
}
