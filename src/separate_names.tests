import test_tabs { BrowserTab, css }
import server/scenarios { TestClient }
import ./fixtures {
  Disguise, join_names, note_chapter_field, page_for, read_to, replace_note, text_field,
  write_disguise,
}
import ./main { play }

with scenarios, test_tabs

fn begin_draft(writer: TestClient, name: Str, chapter: Int) -> BrowserTab {
  tab = writer.open_tab("/write")
  tab.type("Name", name)
  tab.type(text_field, "Buys a knife.")
  tab.type(note_chapter_field, "{chapter}")
  tab
}

fn offers_in(tab: BrowserTab) -> List<Text> { tab.texts(css(".separate-name button")) }

test "a writer who knows of a later join is warned, and one press switches to the other name" {
  play(() => {
    Disguise { ann, bo, .. } = write_disguise()
    expect offers_in(begin_draft(bo, "Aksel Berg", 6)) == []
    tab = begin_draft(ann, "Aksel Berg", 6)
    for chapter in [4, 12] {
      tab.type(note_chapter_field, "{chapter}")
      expect offers_in(tab) == []
    }

    tab.type(note_chapter_field, "6")
    expect tab.texts(css(".separate-name span"))
      == ["Readers at chapter 6 take Aksel Berg and The Stranger for separate characters."]
    does_switch = each(true, false)
    if does_switch { tab.click("Write under The Stranger") }
    name = if does_switch { "The Stranger" } else { "Aksel Berg" }
    expect tab.value("Name") == name
    expect tab.value(text_field) == "Buys a knife." and tab.value(note_chapter_field) == "6"
    tab.click("Add to the guide")
    for page in ["The Stranger", "Aksel Berg"] {
      expect bo.open_tab(page_for(page)).is_visible("Buys a knife.") == (page == name)
    }
  })
}

test "a draft is offered each name that has notes by its chapter, and isn't joined there to its own" {
  play(() => {
    Disguise { ann, ids, .. } = write_disguise()
    read_to(ann, 30)
    _ = join_names(ann, "The Burned Man", "The Stranger", 9, "Has scars.")
    _ = join_names(ann, "The Stranger", "Scarface", 9, "Has a nickname.")
    _ = replace_note(ann, ids[12], "The Stranger", 20, "Is his twin.")
    _ = join_names(ann, "The Stranger", "Aksel Berg", 25, "Has no twin.")
    (apart, first): (List<Text>, List<Text>) = (["The Stranger", "The Burned Man"], ["Aksel Berg"])
    drafts: List<(Text, Int, List<Text>)> = [
      ("Aksel Berg", 9, apart),
      ("Aksel Berg", 19, []),
      ("Aksel Berg", 20, apart),
      ("Aksel Berg", 25, []),
      ("scarface", 8, ["Aksel Berg", "The Stranger"]),
      ("scarface", 9, first),
      ("Signe", 9, []),
      ("Nobody", 9, []),
    ]

    for (name, chapter, offered) in drafts {
      expect ann.send(Server.separate_names.in_draft(:character, name, chapter))
          .map(it => it.spelling)
        == offered
    }

    expect ann.send(Server.separate_names.in_draft(:place, "Aksel Berg", 9)).is_empty()
    expect offers_in(begin_draft(ann, "Aksel Berg", 9)) == apart.map(it => "Write under {it}")
  })
}

test "a draft that would give a join away is warned, and switching takes the join out" {
  play(() => {
    Disguise { ann, .. } = write_disguise()
    tab = begin_draft(ann, "Aksel Berg", 6)
    (typed, left) = each(("the stranger ", ""), ("Aksel", "Aksel"))
    tab.type("Also known as", typed)
    tab.click("Write under The Stranger")
    expect tab.value("Name") == "The Stranger" and tab.value("Also known as") == left
  })
}
