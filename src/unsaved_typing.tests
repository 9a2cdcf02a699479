// What becomes of a note that its writer has left unsaved, when she comes back to its form.
import calls { Edit }
import test_tabs { BrowserTab, css }
import server/scenarios { TestClient, wait }
import ./entries
import ./fixtures {
  bookmark_of, choose, join_names, joining, move_elsewhere, note_chapter_field, open_library,
  page_for, read_to, reader_at, replace_note, revise_note, seen, tag_for, text_field, wording,
  write_note,
}
import ./main { play }
import ./notes { Wording }
import ./search

with scenarios, test_tabs

// Long enough for an open page to hear of a change that's made on another device.
const time_to_hear = 15s

// The notice also has any names that she typed.
fn quotes(tab: BrowserTab, text: Str) -> Bool {
  tab.screen().lines().any(it => it.cut_text("You had typed: “").1?.contains(text) == true)
}

type Return = reload | back | new_tab

// Returns the tab in which she has her form again. She doesn't leave before a reload, so her form
// then hears of what's done `while_away`.
fn leave_and_return(
  take tab: BrowserTab,
  way: Return,
  open_form: fn() -> BrowserTab,
  while_away: fn(),
) -> BrowserTab {
  match way {
    :reload => {
      while_away()
      tab.reload()
    }
    :back => {
      tab.click("Circle")
      while_away()
      tab.back()
    }
    :new_tab => {
      tab.close()
      while_away()
      return open_form()
    }
  }

  tab
}

fn begin_revising(writer: TestClient, name: Str, text: Str) -> BrowserTab {
  tab = writer.open_tab(page_for(name))
  choose(tab, text, "Revise")
  tab
}

// ## Her note, or the one that she's replacing, is revised

test "a half-written revision is quoted if the note has gone to another chapter, and else put back" {
  play(() => {
    (_, ann, bo) = (open_library(), reader_at("ann", 30), reader_at("bo", 4))
    id = write_note(ann, "Eva", 9, "A ferrywoman.")
    (way, is_revised) = (each(Return.all), each(true, false))
    var tab = begin_revising(ann, "Eva", "A ferrywoman.")
    tab.type(text_field, "A ferrywoman, and the killer.")
    wait(1m)
    tab = leave_and_return(
      tab,
      way,
      () => begin_revising(ann, "Eva", "A ferrywoman."),
      () => {
        if is_revised {
          revise_note(ann, id, wording("Eva", 2, "A ferrywoman."))
          wait(time_to_hear)
        }
      },
    )

    expect (tab.value(text_field), tab.value(note_chapter_field))
      == if is_revised { ("A ferrywoman.", "2") } else { ("A ferrywoman, and the killer.", "9") }
    expect quotes(tab, "A ferrywoman, and the killer.") == is_revised
    tab.click("Save")
    expect tab.address() == page_for("Eva")
    expect bo.send(Server.search.find("killer")).note_count == 0
    expect ann.send(Server.search.find("killer")).note_count == if is_revised { 0 } else { 1 }
  })
}

test "a half-written replacement is quoted if its belief has been renamed" {
  play(() => {
    (_, ann, bo) = (open_library(), reader_at("ann", 30), reader_at("bo", 4))
    id = write_note(bo, "Aksel", 3, "Drowned.")
    tab = ann.open_tab(page_for("Aksel"))
    choose(tab, "Drowned.", "Write what replaces it")
    tab.type(text_field, "Lives.")
    revise_note(bo, id, joining("Signe", "Eva", 3, "Drowned."))
    wait(time_to_hear)
    tab.reload()
    expect tab.value(text_field) == "" and quotes(tab, "Lives.")
  })
}

test "a form that stays open keeps her text, and Save is stopped if the note has been revised" {
  play(() => {
    (_, ann, bo) = (open_library(), reader_at("ann", 30), reader_at("bo", 4))
    id = write_note(ann, "Eva", 9, "A ferrywoman.")
    tab = ann.open_tab("/notes/{id}")
    tab.type(text_field, "A ferrywoman, and the killer.")
    revise_note(ann, id, wording("Eva", 2, "A ferrywoman."))
    wait(time_to_hear)
    tab.click("Save")
    expect tab.screen().contains("This changed while you were editing")
    expect tab.value(text_field) == "A ferrywoman, and the killer."
    expect bo.send(Server.search.find("killer")).note_count == 0
  })
}

// ## Her bookmark moves

test "when her bookmark goes back, her typing stays, loses its warning and gets no earlier chapter" {
  play(() => {
    (_, ann) = (open_library(), reader_at("ann", 9))
    _ = write_note(ann, "Aksel", 3, "Drowned.")
    _ = write_note(ann, "Holm", 9, "A smuggler.")
    tab = ann.open_tab("/write")
    tab.type("Name", "Signe")
    tab.type(text_field, "Fears Holm.")
    tab.type(note_chapter_field, "7")
    expect tab.is_visible("Holm isn't in the guide until chapter 9.")
    move_elsewhere(ann, tab, 4)
    expect tab.count(css(".early-name")) == 0 and tab.value(text_field) == "Fears Holm."
    tab.click("Add to the guide")
    expect ann.send(Server.entries.names()).map(it => it.spelling) == ["Aksel"]
  })
}

// Her bookmark is at 9 when she opens the form. It may move before she types, and again after.
test "a new note's text is put back just if its form starts at the chapter that she typed it for" {
  set_time_limit(3m)
  play(() => {
    (_, ann, bo) = (open_library(), reader_at("ann", 9), reader_at("bo", 4))
    belief = write_note(ann, "Aksel", 3, "Drowned.")
    _ = replace_note(ann, belief, "Aksel", 8, "Fled.")
    about_aksel: Text = "/write?about={tag_for("Aksel")}"
    (address, latest_chapter) =
      each((copy about_aksel, 40), ("{about_aksel}&chapter=7", 7), ("/notes/{belief}/replace", 40))

    (typed_at, returns_at) = each((9, 9), (14, 14), (9, 4), (14, 9))
    var tab = ann.open_tab(address)
    move_elsewhere(ann, tab, typed_at)
    tab.type(text_field, "Is the killer.")
    typed_for = tab.value(note_chapter_field)
    move_elsewhere(ann, tab, returns_at)
    tab = leave_and_return(tab, each(Return.all), () => ann.open_tab(address), () => {})

    if min(typed_at, latest_chapter) == min(returns_at, latest_chapter) {
      expect tab.value(text_field) == "Is the killer."
        and tab.value(note_chapter_field) == typed_for
    } else {
      expect tab.value(text_field) == ""
      expect tab.screen().contains("You had typed: “Is the killer.”")
    }

    tab.click("Add to the guide")
    expect bo.send(Server.search.find("killer")).note_count == 0
  })
}

// ## She changes another field

test "a reload doesn't put her text back beside an other name that she had cleared" {
  play(() => {
    (_, ann) = (open_library(), reader_at("ann", 7))
    id = join_names(ann, "Nils", "Old Nils", 5, "Rows.")
    tab = ann.open_tab(each("/notes/{id}", "/notes/{id}/replace"))
    tab.type(text_field, "Is another man.")
    tab.type("Also known as", "")
    tab.reload()
    expect tab.value(text_field) != "Is another man."
    expect tab.screen().contains("You had typed: “Is another man.”")
  })
}

// ## Any form, and any change

type Form = blank | about_eva | replacement | revision

// What she does in the form, besides typing the text.
type Entry = chapter | kind | name | part_of_a_name | suggested_name | other_name | no_other_name

// What's done on another device. Doing one twice undoes it.
type Change = chapter | kind | name | other_name | bookmark

data Visit {
  form: Form,
  entry: Entry? = none,
  enters_last: Bool = false,  // or else before she types the text
  before: Change? = none,
  while_open: Change? = none,
  while_away: Change? = none,
  way: Return,
}

fn enter(entry: Entry?, tab: BrowserTab) {
  match entry else return {
    :chapter => tab.type(note_chapter_field, "7")
    :kind => tab.click(if tab.is_checked("Place") { "Character" } else { "Place" })
    :name => tab.type("Name", "Nils")
    :part_of_a_name => tab.type("Name", "Skar")
    :suggested_name => {
      tab.type("Name", "skar")
      tab.press("down")
      tab.press("enter")
    }
    :other_name => tab.type("Also known as", "The Fox")
    :no_other_name => tab.type("Also known as", "")
  }
}

fn make(change: Change?, writer: TestClient, id: Str) {
  var now = copy seen(writer, id).value.wording
  match change else return {
    :chapter => now.chapter = if now.chapter == 3 { 6 } else { 3 }
    :kind => now.kind = if now.kind is :character { :place } else { :character }
    :name => now.name = if now.name == "Eva" { "Signe" } else { "Eva" }
    :other_name => now.other_name = if now.other_name is none { some("The Widow") } else { none }
    :bookmark => read_to(writer, if bookmark_of(writer) == 30 { 8 } else { 30 })
  }

  revise_note(writer, id, now)
  wait(time_to_hear)
}

// The chapter, the kind and the names. A chapter that's now beyond her bookmark isn't shown, but
// the form still has it.
fn other_fields(tab: BrowserTab, last_chapter: Str) -> (Text, Bool, Text, Text) {
  chapter = if tab.value(note_chapter_field) == "" {
    Text(last_chapter)
  } else {
    tab.value(note_chapter_field)
  }

  (chapter, tab.is_checked("Place"), tab.value("Name"), tab.value("Also known as"))
}

// Returns true if her text is put back, and false if it's quoted.
fn play_visit(visit: Visit) -> Bool {
  (_, ann) = (open_library(), reader_at("ann", 30))
  _ = write_note(ann, "Skarvik", 1, "A village.", kind: :place)
  id = ann.send(Server.notes.write(none, joining("Eva", "The Widow", 3, "Rows."))).id
  address: Text = match visit.form {
    :blank => "/write"
    :about_eva => "/write?about={tag_for("Eva")}&chapter=5"
    :replacement => "/notes/{id}/replace"
    :revision => "/notes/{id}"
  }

  var tab = ann.open_tab(address)
  make(visit.before, ann, id)
  if not visit.enters_last { enter(visit.entry, tab) }
  tab.type(text_field, "Is the killer.")
  typed_for = tab.value(note_chapter_field)
  make(visit.while_open, ann, id)
  if visit.enters_last { enter(visit.entry, tab) }

  // Before a reload her form hears of both changes, so they're part of what she leaves.
  if visit.way is :reload { make(visit.while_away, ann, id) }
  wait(1m)
  left_with = other_fields(tab, typed_for)
  tab = leave_and_return(
    tab,
    visit.way,
    () => ann.open_tab(address),
    () => {
      if visit.way is not :reload { make(visit.while_away, ann, id) }
    },
  )

  wait(5s)
  is_put_back = tab.value(text_field) == "Is the killer."
  if is_put_back { expect other_fields(tab, "") == left_with }
  expect quotes(tab, "Is the killer.") != is_put_back
  is_put_back
}

test "her typing comes back with the chapter, kind and names that she left, or else is quoted" (
  visit: Visit,
) {
  set_time_limit(5m)
  play(() => { _ = play_visit(visit) })
}

test "typing gets no other fields from a change that's made before she leaves and undone after" {
  set_time_limit(5m)
  play(() => {
    (form, change, way) = (each(Form.all), each(Change.all), each(:back, Return.new_tab))
    _ = play_visit(Visit { form, while_open: change, while_away: change, way })
  })
}

test "a half-written revision gets no other fields if its note is changed and changed back" {
  set_time_limit(5m)
  play(() => {
    (entry, change) = (each(Entry.all), each(:chapter, Change.kind))
    _ = play_visit(Visit {
      form: :revision,
      entry,
      while_open: change,
      while_away: change,
      way: :reload,
    })
  })
}

test "if nothing has changed, all that she typed is put back, unless she picked a suggestion" {
  set_time_limit(5m)
  play(() => {
    (form, entry, way) = (each(Form.all), each(Entry.all), each(Return.all))
    expect play_visit(Visit { form, entry, way }) == (entry is not :suggested_name)
  })
}
