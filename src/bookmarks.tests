import calls { Edit }
import test_tabs { css }
import server/scenarios { anonymous, kill, start, wait }
import ./account { joined }
import ./book
import ./fixtures { bookmark_field, bookmark_of, open_library, read_to, reader_at }
import ./main { play }

test "a reader is told what a move will open or hide, and the boat follows her"
    with scenarios, test_tabs {
  play(() => {
    _ = open_library()
    tab = joined("ann").open_tab("/")
    expect tab.is_visible("You haven't finished a chapter yet")
    tab.click("Move my bookmark")
    expect tab.is_visible("This opens the notes on chapter 1.")
    tab.type(bookmark_field, "41")
    expect tab.is_visible("Enter a number from 0 to 40.") and tab.is_disabled("Move it")
    tab.type(bookmark_field, "9")
    tab.click("One chapter on")
    expect tab.is_visible("This opens the notes on chapters 1 to 10.")
    tab.click("Move it")
    expect tab.is_visible("You've finished chapter 10 of 40")
    expect tab.attribute(css(".fjord"), "style")?.contains("25%") == true

    tab.click("Move my bookmark")
    tab.type(bookmark_field, "7")
    expect tab.is_visible("This hides the notes on chapters 8 to 10 again.")
    tab.click("Cancel")
    expect tab.is_visible("You've finished chapter 10 of 40")
  })
}

test "each bookmark is its reader's own, and outlasts a restart" with scenarios {
  play(() => {
    (librarian, ann, bo) = (open_library(), reader_at("ann", 3), reader_at("bo", 12))
    read_to(librarian, 20)
    expect anonymous().send(Server.bookmarks.move(Seen.of(3), 9)) fails e and e.kind is :signed_out
    kill()
    start([])
    expect (bookmark_of(librarian), bookmark_of(ann), bookmark_of(bo)) == (20, 3, 12)
  })
}

test "a move that arrives late doesn't undo a newer one" with scenarios, test_tabs {
  play(() => {
    (_, ann) = (open_library(), reader_at("ann", 10))
    tab = ann.open_tab("/")
    tab.click("Move my bookmark")
    tab.set_network(:late_request(5s))
    tab.click("Move it")
    read_to(ann, 2)
    wait(20s)
    expect bookmark_of(ann) == 2
    expect tab.has_text(css("body"), "You've moved your bookmark somewhere else meanwhile.")
  })
}

test "a bookmark stays in the book, which can't be shortened from under it" with scenarios {
  play(() => {
    ann = joined("ann")
    expect read_to(ann, 1) fails e and e.message == "The librarian hasn't described the book yet."
    librarian = open_library(0)
    expect read_to(ann, 41) fails e and e.message == "The book ends at chapter 40."
    read_to(ann, 30)

    was = librarian.send(Server.book.details()) else panic("it has been described")
    shorten = Server.book.describe(Edit.of(some(was), some(book.Details { ..was, chapters: 29 })))
    expect librarian.send(shorten) fails e and e.message.contains("bookmark is at chapter 30")
    read_to(ann, 29)
    expect librarian.send(shorten)?.chapters == 29
  })
}
