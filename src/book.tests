import test_tabs { css }
import server/scenarios { TestClient }
import ./account { joined, signed_in }
import ./fixtures { invited_at, open_library, read_to, reader_at, seen, wording, write_note }
import ./main { play }
import ./people

test "a librarian describes the book, and a reader who was waiting sees it"
    with scenarios, test_tabs {
  play(() => {
    reader = joined("ann").open_tab("/")
    expect reader.is_visible("The librarian hasn't put the book on board yet.")

    tab = signed_in("admin").open_tab("/")
    tab.click("Describe the book")
    tab.type("Title", "The Salt Road")
    tab.type("Author", "Marit Vik")
    tab.type("Number of chapters", "0")
    tab.click("Save")
    expect tab.is_visible("Enter a number from 1 to 500.")
    tab.type("Number of chapters", "40")
    tab.click("Save")
    expect scenarios.becomes_true(15s, () => reader.texts(css("h1")) == ["The Salt Road"])
  })
}

test "a reader can't describe the book" with scenarios {
  play(() => {
    book = Details { title: "Mine", author: "Me", chapters: 3 }
    expect joined("ann").send(Server.book.describe(Edit.of(none, some(book)))) fails e
      and e.kind is :forbidden
  })
}

fn set_length(librarian: TestClient, chapters: Chapter) {
  was = librarian.send(Server.book.details()) else panic("it has been described")
  _ = librarian.send(Server.book.describe(Edit.of(some(was), some(Details { ..was, chapters }))))
}

test "the book can be shortened past a note, which waits, but not past a disabled reader's bookmark"
    with scenarios {
  play(() => {
    (liv, (_, ann_id), _) = (open_library(), invited_at("ann", 30), reader_at("bo", 4))
    id = write_note(liv, "Holm", 38, "Is jailed.")
    read_to(liv, 35)
    set_length(liv, 35)
    set_length(liv, 40)
    read_to(liv, 38)
    expect seen(liv, id).value.wording == wording("Holm", 38, "Is jailed.")

    read_to(liv, 20)
    liv.send(Server.people.set_disabled(ann_id, true))
    expect set_length(liv, 29) fails e
      and e.message == "Someone's bookmark is at chapter 30, so the book can't end sooner."
  })
}
