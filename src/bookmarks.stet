// A reader's own place in the book. Nothing here takes another reader's id.
import calls { Seen }
import server/backend { User }
import ./state { Bookmark, State }

// `chapters` is 0 until the book has been described.
pub data Progress { bookmark: Bookmark, chapters: Bookmark }

export query mine(user: User, db: State) -> Progress {
  Progress { bookmark: db.bookmark_of(user.id), chapters: db.last_chapter() }
}

// `from` keeps a late request, or a screen that's out of date, from undoing a newer move.
export mutation move(user: User, edit db: State, from: Seen<Int>, to: Bookmark) {
  // The rules would be kept by a server that refused every move, so this says when one is made.
  claim succeeds
    == (from.value == old db.bookmark_of(user.id) and db.book is some(book) and to <= book.chapters)
  claim if succeeds { db.bookmark_of(user.id) == to }

  from.check_unchanged(
    db.bookmark_of(user.id),
    message: "You've moved your bookmark somewhere else meanwhile. Check it, and try again.",
  )

  db.check_in_book(to)
  db.bookmarks.put(user.id, to)
}
