// What becomes of a note that its writer has left unsaved, when she comes back to its form.
import calls { Edit }
import test_tabs { BrowserTab, css }
import server/scenarios { TestClient, wait }
import ./fixtures {
  bookmark_of, choose, joining, note_chapter_field, open_library, page_for, read_to, reader_at,
  revise_note, seen, tag_for, text_field, wording, write_note,
}
import ./main { play }
import ./notes { Wording }
import ./search

with scenarios, test_tabs

// Long enough for an open page to hear of a change that's made on another device.
const time_to_hear = 15s

// The notice also has any names that she typed.
fn quotes(tab: BrowserTab, text: Str) -> Bool {
  tab.screen().lines().any(it => it.cut_text("You had typed: “").1?.contains(text) == true)
}

type Return = reload | back | new_tab

test "a half-written revision is quoted if the note has gone to another chapter, and else put back" {
  play(() => {
    (_, ann, bo) = (open_library(), reader_at("ann", 30), reader_at("bo", 4))
    id = write_note(ann, "Eva", 9, "A ferrywoman.")
    (way, is_revised) = (each(Return.all), each(true, false))
    var tab = ann.open_tab(page_for("Eva"))
    choose(tab, "A ferrywoman.", "Revise")
    tab.type(text_field, "A ferrywoman, and the killer.")
    wait(1m)
    if way is :back { tab.click("Circle") }
    if way is :new_tab { tab.close() }
    if is_revised {
      revise_note(ann, id, wording("Eva", 2, "A ferrywoman."))
      wait(time_to_hear)
    }

    match way {
      :reload => tab.reload()
      :back => tab.back()
      :new_tab => {
        tab = ann.open_tab(page_for("Eva"))
        choose(tab, "A ferrywoman.", "Revise")
      }
    }

    expect (tab.value(text_field), tab.value(note_chapter_field))
      == if is_revised { ("A ferrywoman.", "2") } else { ("A ferrywoman, and the killer.", "9") }
    expect quotes(tab, "A ferrywoman, and the killer.") == is_revised
    tab.click("Save")
    expect tab.address() == page_for("Eva")
    expect bo.send(Server.search.find("killer")).note_count == 0
    expect ann.send(Server.search.find("killer")).note_count == if is_revised { 0 } else { 1 }
  })
}

test "a half-written replacement is quoted if its belief has been renamed" {
  play(() => {
    (_, ann, bo) = (open_library(), reader_at("ann", 30), reader_at("bo", 4))
    id = write_note(bo, "Aksel", 3, "Drowned.")
    tab = ann.open_tab(page_for("Aksel"))
    choose(tab, "Drowned.", "Write what replaces it")
    tab.type(text_field, "Lives.")
    revise_note(bo, id, joining("Signe", "Eva", 3, "Drowned."))
    wait(time_to_hear)
    tab.reload()
    expect tab.value(text_field) == "" and quotes(tab, "Lives.")
  })
}

test "a form that stays open keeps her text, and Save is stopped if the note has been revised" {
  play(() => {
    (_, ann, bo) = (open_library(), reader_at("ann", 30), reader_at("bo", 4))
    id = write_note(ann, "Eva", 9, "A ferrywoman.")
    tab = ann.open_tab("/notes/{id}")
    tab.type(text_field, "A ferrywoman, and the killer.")
    revise_note(ann, id, wording("Eva", 2, "A ferrywoman."))
    wait(time_to_hear)
    tab.click("Save")
    expect tab.screen().contains("This changed while you were editing")
    expect tab.value(text_field) == "A ferrywoman, and the killer."
    expect bo.send(Server.search.find("killer")).note_count == 0
  })
}

// ## Any form, and any change

type Form = blank | about_eva | replacement | revision

// What she does in the form, besides typing the text.
type Entry = chapter | kind | name | part_of_a_name | suggested_name | other_name | no_other_name

// What's done on another device. Doing one twice undoes it.
type Change = chapter | kind | name | other_name | bookmark

data Visit {
  form: Form,
  entry: Entry? = none,
  enters_last: Bool = false,  // or else before she types the text
  before: Change? = none,
  while_open: Change? = none,
  while_away: Change? = none,
  way: Return,
}

fn enter(entry: Entry?, tab: BrowserTab) {
  match entry else return {
    :chapter => tab.type(note_chapter_field, "7")
    :kind => tab.click(if tab.is_checked("Place") { "Character" } else { "Place" })
    :name => tab.type("Name", "Nils")
    :part_of_a_name => tab.type("Name", "Skar")
    :suggested_name => {
      tab.type("Name", "skar")
      tab.press("down")
      tab.press("enter")
    }
    :other_name => tab.type("Also known as", "The Fox")
    :no_other_name => tab.type("Also known as", "")
  }
}

fn make(change: Change?, writer: TestClient, id: Str) {
  var now = copy seen(writer, id).value.wording
  match change else return {
    :chapter => now.chapter = if now.chapter == 3 { 6 } else { 3 }
    :kind => now.kind = if now.kind is :character { :place } else { :character }
    :name => now.name = if now.name == "Eva" { "Signe" } else { "Eva" }
    :other_name => now.other_name = if now.other_name is none { some("The Widow") } else { none }
    :bookmark => read_to(writer, if bookmark_of(writer) == 30 { 8 } else { 30 })
  }

  revise_note(writer, id, now)
  wait(time_to_hear)
}

// The chapter, the kind and the names. A chapter that's now beyond her bookmark isn't shown, but
// the form still has it.
fn other_fields(tab: BrowserTab, last_chapter: Str) -> (Text, Bool, Text, Text) {
  chapter = if tab.value(note_chapter_field) == "" {
    Text(last_chapter)
  } else {
    tab.value(note_chapter_field)
  }

  (chapter, tab.is_checked("Place"), tab.value("Name"), tab.value("Also known as"))
}

// Returns true if her text is put back, and false if it's quoted.
fn leave_and_return(visit: Visit) -> Bool {
  (_, ann) = (open_library(), reader_at("ann", 30))
  _ = write_note(ann, "Skarvik", 1, "A village.", kind: :place)
  id = ann.send(Server.notes.write(none, joining("Eva", "The Widow", 3, "Rows."))).id
  address: Text = match visit.form {
    :blank => "/write"
    :about_eva => "/write?about={tag_for("Eva")}&chapter=5"
    :replacement => "/notes/{id}/replace"
    :revision => "/notes/{id}"
  }

  var tab = ann.open_tab(address)
  make(visit.before, ann, id)
  if not visit.enters_last { enter(visit.entry, tab) }
  tab.type(text_field, "Is the killer.")
  typed_for = tab.value(note_chapter_field)
  make(visit.while_open, ann, id)
  if visit.enters_last { enter(visit.entry, tab) }

  // She doesn't leave before a reload, so her form hears of both changes.
  if visit.way is :reload { make(visit.while_away, ann, id) }
  wait(1m)
  left_with = other_fields(tab, typed_for)
  match visit.way {
    :reload => tab.reload()
    :back => {
      tab.click("Circle")
      make(visit.while_away, ann, id)
      tab.back()
    }
    :new_tab => {
      tab.close()
      make(visit.while_away, ann, id)
      tab = ann.open_tab(address)
    }
  }

  wait(5s)
  is_put_back = tab.value(text_field) == "Is the killer."
  if is_put_back { expect other_fields(tab, "") == left_with }
  expect quotes(tab, "Is the killer.") != is_put_back
  is_put_back
}

test "her typing comes back with the chapter, kind and names that she left, or else is quoted" (
  visit: Visit,
) {
  set_time_limit(5m)
  play(() => { _ = leave_and_return(visit) })
}

test "that holds if a change is made while her form is open, and undone once she has left it" {
  set_time_limit(5m)
  play(() => {
    (form, change, way) = (each(Form.all), each(Change.all), each(:back, Return.new_tab))
    _ = leave_and_return(Visit { form, while_open: change, while_away: change, way })
  })
}

test "and if her revision's form hears of both, after she has changed another field" {
  set_time_limit(5m)
  play(() => {
    (entry, change) = (each(Entry.all), each(:chapter, Change.kind))
    _ = leave_and_return(Visit {
      form: :revision,
      entry,
      while_open: change,
      while_away: change,
      way: :reload,
    })
  })
}

test "if nothing has changed, all that she typed is put back, unless she picked a suggestion" {
  set_time_limit(5m)
  play(() => {
    (form, entry, way) = (each(Form.all), each(Entry.all), each(Return.all))
    expect leave_and_return(Visit { form, entry, way }) == (entry is not :suggested_name)
  })
}
