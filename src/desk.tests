import test_tabs { css }
import server/scenarios { becomes_true }
import ./fixtures {
  move_chapter_field, open_library, read_to, reader_at, report_note, seen, write_note,
}
import ./main { play }
import ./reports

test "the desk lists and counts reported notes up to the librarian's own bookmark"
    with scenarios, test_tabs {
  play(() => {
    (librarian, ann, bo) = (open_library(20), reader_at("ann", 40), reader_at("bo", 40))
    early = seen(ann, write_note(ann, "Aksel", 3, "Is alive."))
    _ = write_note(ann, "Signe", 2, "Keeps the light.")
    ann.send(Server.reports.send(early, 9))
    bo.send(Server.reports.send(early, 12))
    report_note(bo, write_note(ann, "Holm", 21, "Did it."))
    expect bo.send(Server.desk.work()) fails e and e.kind is :forbidden
    expect bo.send(Server.desk.waiting()) == 0

    tab = librarian.open_tab("/desk")
    expect tab.texts(css("nav .badge")) == ["1"] and tab.texts(css("#reported h3")) == ["Aksel"]
    expect tab.is_visible("bo says that this belongs in chapter 12.")
    tab.click("Move “Is alive.”")
    expect tab.value(move_chapter_field) == "12"
    tab.click("Move the note")
    expect tab.is_visible("No reports are waiting.") and tab.count(css("nav .badge")) == 0
    expect tab.texts(css("#moved h3")) == ["Aksel"]

    read_to(librarian, 21)
    expect becomes_true(15s, () => tab.texts(css("#reported h3")) == ["Holm"])
    tab.click(css(".report button"))
    expect tab.is_visible("No reports are waiting.")
  })
}
