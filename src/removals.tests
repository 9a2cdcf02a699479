import tasks
import test_tabs { BrowserTab, css }
import server/scenarios { TestClient, becomes_true, wait }
import ./desk
import ./fixtures {
  invited_at, move_note, open_library, read_to, reader_at, replace_note, report_note, seen,
  write_note,
}
import ./main { play }
import ./people { invited }
import ./replacements
import ./roles { Role }
import ./search

with scenarios, test_tabs

// For a reader who is already disabled.
pub fn remove_work_of(librarian: TestClient, id: Str) {
  confirmed = Seen.of(librarian.send(Server.removals.extent(id)))
  librarian.send(Server.removals.remove_work(id, confirmed))
}

fn standing(reader: TestClient) -> List<Text> {
  reader.send(Server.search.find("aksel")).notes.map(it => it.version.wording.text)
}

fn disable_bo_and_ask(librarian: TestClient) -> BrowserTab {
  tab = librarian.open_tab("/people")
  tab.click("Options for bo@example.com")
  expect not tab.is_visible("Remove their work…")
  tab.click("Disable")
  tab.click("Options for bo@example.com")
  tab.click("Remove their work…")
  tab
}

fn told(tab: BrowserTab) -> Text { tab.texts(css("dialog p[role=status]")).join("") }

test "a librarian removes a disabled reader's notes, marks and reports, as far as she has read" {
  play(() => {
    (librarian, ann, cara, (bo, bo_id)) =
      (open_library(10), reader_at("ann", 30), reader_at("cara", 7), invited_at("bo", 30))
    drowned = write_note(ann, "Aksel", 3, "Drowned.")
    _ = write_note(bo, "Aksel", 2, "Smells.")
    _ = replace_note(bo, drowned, "Aksel", 5, "Flew away.")
    further: List<Text> = if each(true, false) { ["Is a fish."] } else { [] }
    for text in further { _ = write_note(bo, "Aksel", 30, text) }
    (rows, sails) = (write_note(cara, "Aksel", 4, "Rows."), write_note(cara, "Aksel", 7, "Sails."))
    bo.send(Server.replacements.mark(seen(bo, rows), seen(bo, sails)))
    report_note(bo, drowned)
    expect remove_work_of(librarian, bo_id) fails e
      and e.message == "Only a disabled reader's work can be removed."

    tab = disable_bo_and_ask(librarian)
    expect told(tab)
      == "2 notes will go for everyone, along with this reader's marks and reports. This only goes up to your bookmark, at chapter 10. Anything further on stays."
    expect standing(ann) == ["Smells.", "Flew away.", "Sails."] + further
    tab.click("Remove")
    expect standing(ann) == ["Drowned.", "Rows.", "Sails."] + further
    expect librarian.send(Server.desk.waiting()) == 0 and tab.count(css("dialog")) == 0
  })
}

test "a removal leaves the marks and reports further on, and other people's, unless their note goes" {
  play(() => {
    (librarian, ann, (bo, bo_id)) = (open_library(10), reader_at("ann", 30), invited_at("bo", 30))
    (drowned, fled) =
      (write_note(ann, "Aksel", 3, "Drowned."), write_note(ann, "Aksel", 11, "Fled."))
    bo.send(Server.replacements.mark(seen(bo, drowned), seen(bo, fled)))
    report_note(bo, fled)
    sails = replace_note(ann, write_note(ann, "Aksel", 4, "Rows."), "Aksel", 7, "Sails.")
    smells = write_note(bo, "Aksel", 2, "Smells.")
    _ = replace_note(ann, smells, "Aksel", 12, "Washes.")
    for id in [sails, smells] { report_note(ann, id) }
    move_note(librarian, write_note(bo, "Aksel", 1, "Did it."), 20)

    librarian.send(Server.people.set_disabled(bo_id, true))
    remove_work_of(librarian, bo_id)
    expect standing(ann) == ["Sails.", "Fled.", "Washes.", "Did it."]
    read_to(librarian, 40)
    expect librarian.send(Server.desk.work()).reported.map(it => it.id) == [sails, fled]
  })
}

test "a removal's count has earlier beliefs and follows her bookmark, and a change is confirmed" {
  play(() => {
    (librarian, (bo, bo_id)) = (open_library(), invited_at("bo", 30))
    _ = replace_note(bo, write_note(bo, "Aksel", 2, "Smells."), "Aksel", 30, "Is a fish.")
    tab = disable_bo_and_ask(librarian)
    expect told(tab) == "2 notes will go for everyone, along with this reader's marks and reports."
    stale = Seen.of(librarian.send(Server.removals.extent(bo_id)))

    read_to(librarian, 4)
    expect librarian.send(Server.removals.remove_work(bo_id, stale)) fails e
      and e.code == "changed_elsewhere"
    expect becomes_true(15s, () => told(tab).starts_with("1 note will go"))
    wait(1s)
    tab.click("Remove")
    expect tab.has_text(css("body"), "has changed since") and standing(librarian) == ["Smells."]
    wait(1s)
    tab.click("Remove")
    expect standing(librarian) == []
  })
}

test "a reader's work is only removed by someone who may change his account" {
  play(() => {
    (role, other_role) = (each(Role.all), each(Role.all))
    (admin, (ann, _), (bo, bo_id)) =
      (open_library(), invited_at("ann", 40, role), invited_at("bo", 40, other_role))
    _ = write_note(bo, "Aksel", 2, "Smells.")
    admin.send(Server.people.set_disabled(bo_id, true))

    is_allowed = role is :admin or (role is :librarian and other_role is :reader)
    confirmed = Seen.of(admin.send(Server.removals.extent(bo_id)))
    reply = ann.post_call(Server.removals.remove_work(bo_id, confirmed))
    expect reply.status() == if is_allowed { 200 } else { 403 }
    expect standing(admin).is_empty() == is_allowed
  })
}

test "if a reader is enabled as his work is being removed, all of it goes or none does" {
  play(() => {
    (librarian, (bo, bo_id)) = (open_library(), invited_at("bo", 30))
    for chapter in [1, 2] { _ = write_note(bo, "Aksel", chapter, "Smells.") }
    librarian.send(Server.people.set_disabled(bo_id, true))
    confirmed = Seen.of(librarian.send(Server.removals.extent(bo_id)))
    changes = [
      Server.removals.remove_work(bo_id, confirmed),
      Server.people.set_disabled(bo_id, false),
    ]
    simulate(only: [], () => {
      statuses = tasks.map_index(2, i => librarian.post_call(changes[i]).status())
      expect (statuses[0], standing(librarian).size) is (200, 0) | (400, 2)
    })
  })
}
