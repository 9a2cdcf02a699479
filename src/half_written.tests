// What becomes of a note that its writer has left unsaved, when she comes back to its form.
import calls { Edit }
import test_tabs { BrowserTab, css }
import server/scenarios { TestClient, wait }
import ./fixtures { joining, open_library, page_for, reader_at, seen, wording, write_note }
import ./main { play }
import ./notes { Wording }
import ./search

with scenarios, test_tabs

const text_field = "What do we learn?"
const chapter_field = "Which chapter reveals it?"

fn choose(tab: BrowserTab, text: Str, choice: Str) {
  tab.click("Options for “{text}”")
  tab.click(choice)
}

// She does this on another device, and any open page has time to hear of it.
fn revise(writer: TestClient, id: Str, now: Wording) {
  _ = writer.send(Server.notes.revise(id, Edit.of(seen(writer, id).value.wording, now)))
  wait(15s)
}

fn quotes(tab: BrowserTab, text: Str) -> Bool { tab.screen().contains("You had typed: “{text}”") }

type Return = reload | back | new_tab

test "a half-written revision is quoted if the note has gone to another chapter, and else put back" {
  play(() => {
    (_, ann, bo) = (open_library(), reader_at("ann", 30), reader_at("bo", 4))
    id = write_note(ann, "Eva", 9, "A ferrywoman.")
    (way, is_revised) = (each(Return.all), each(true, false))
    var tab = ann.open_tab(page_for("Eva"))
    choose(tab, "A ferrywoman.", "Revise")
    tab.type(text_field, "A ferrywoman, and the killer.")
    wait(1m)
    if way is :back { tab.click("Circle") }
    if way is :new_tab { tab.close() }
    if is_revised { revise(ann, id, wording("Eva", 2, "A ferrywoman.")) }
    match way {
      :reload => tab.reload()
      :back => tab.back()
      :new_tab => {
        tab = ann.open_tab(page_for("Eva"))
        choose(tab, "A ferrywoman.", "Revise")
      }
    }

    expect (tab.value(text_field), tab.value(chapter_field))
      == if is_revised { ("A ferrywoman.", "2") } else { ("A ferrywoman, and the killer.", "9") }
    expect quotes(tab, "A ferrywoman, and the killer.") == is_revised
    tab.click("Save")
    expect tab.address() == page_for("Eva")
    expect bo.send(Server.search.find("killer")).note_count == 0
    expect ann.send(Server.search.find("killer")).note_count == if is_revised { 0 } else { 1 }
  })
}

test "a half-written replacement is quoted if its belief has been renamed" {
  play(() => {
    (_, ann, bo) = (open_library(), reader_at("ann", 30), reader_at("bo", 4))
    id = write_note(bo, "Aksel", 3, "Drowned.")
    tab = ann.open_tab(page_for("Aksel"))
    choose(tab, "Drowned.", "Write what replaces it")
    tab.type(text_field, "Lives.")
    revise(bo, id, joining("Signe", "Eva", 3, "Drowned."))
    tab.reload()
    expect tab.value(text_field) == "" and quotes(tab, "Lives.")
  })
}
