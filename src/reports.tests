import test_tabs { css }
import server/scenarios { TestClient }
import ./cards { ShownReport }
import ./entries
import ./fixtures {
  choose, move_note, open_library, page_for, read_to, reader_at, report_note, seen, tag_for,
  write_note,
}
import ./main { play }

fn reports_shown(reader: TestClient) -> List<ShownReport> {
  reader.send(Server.entries.one(tag_for("Aksel"))).notes[0].reports
}

test "a reader reports a note, and withdraws the report" with scenarios, test_tabs {
  play(() => {
    _ = write_note(open_library(), "Aksel", 3, "Is alive.")
    tab = reader_at("ann", 30).open_tab(page_for("Aksel"))
    choose(tab, "Is alive.", "Report a spoiler…")
    tab.type("Which chapter does it belong in?", "3")
    tab.click("Tell the librarian")
    expect tab.is_visible("Choose a chapter after 3, or leave this blank.")
    tab.type("Which chapter does it belong in?", "12")
    tab.click("Tell the librarian")
    expect tab.is_visible("You say that this belongs in chapter 12.")
    tab.click("Withdraw")
    expect tab.count(css(".report")) == 0
  })
}

test "only its reporter and the librarians see a report, or close it" with scenarios {
  play(() => {
    (librarian, ann, bo) = (open_library(), reader_at("ann", 30), reader_at("bo", 30))
    id = write_note(bo, "Aksel", 3, "Is alive.")
    report_note(ann, id, 9)
    report_note(ann, id)
    expect reports_shown(bo).is_empty()
    expect reports_shown(librarian).map(it => (it.reporter, it.belongs_in)) == [("ann", none)]

    closing = Server.reports.close(id, reports_shown(ann)[0].reporter_id)
    expect bo.send(closing) fails e and e.kind is :forbidden
    librarian.send(closing)
    expect reports_shown(ann).is_empty()
  })
}

test "a note can't be reported from before its chapter, or for one past the end" with scenarios {
  play(() => {
    (librarian, ann) = (open_library(), reader_at("ann", 2))
    shown = seen(librarian, write_note(librarian, "Aksel", 3, "Is alive."))
    expect ann.send(Server.reports.send(shown, none)) fails e and e.kind is :not_found
    read_to(ann, 3)
    expect ann.send(Server.reports.send(shown, 41)) fails e and e.message.contains("The book ends")
  })
}

test "a move closes the reports that it answers, and leaves the rest" with scenarios {
  play(() => {
    librarian = open_library()
    id = write_note(librarian, "Aksel", 3, "Is alive.")
    for (name, belongs_in) in [("ann", none), ("bo", some(12)), ("cy", some(13))] {
      report_note(reader_at(name, 30), id, belongs_in)
    }

    move_note(librarian, id, 3)
    expect reports_shown(librarian).size == 3
    move_note(librarian, id, 12)
    expect reports_shown(librarian).map(it => it.reporter) == ["cy"]
  })
}
