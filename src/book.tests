import test_tabs { css }
import server/scenarios
import ./account { joined, signed_in }
import ./main { play }

test "a librarian describes the book, and a reader who was waiting sees it"
    with scenarios, test_tabs {
  play(() => {
    reader = joined("ann").open_tab("/")
    expect reader.is_visible("The librarian hasn't put the book on board yet.")

    tab = signed_in("admin").open_tab("/")
    tab.click("Describe the book")
    tab.type("Title", "The Salt Road")
    tab.type("Author", "Marit Vik")
    tab.type("Number of chapters", "0")
    tab.click("Save")
    expect tab.is_visible("Enter a number from 1 to 500.")
    tab.type("Number of chapters", "40")
    tab.click("Save")
    expect scenarios.becomes_true(15s, () => reader.texts(css("h1")) == ["The Salt Road"])
  })
}

test "a reader can't describe the book" with scenarios {
  play(() => {
    book = Details { title: "Mine", author: "Me", chapters: 3 }
    expect joined("ann").send(Server.book.describe(Edit.of(none, some(book)))) fails e
      and e.kind is :forbidden
  })
}
