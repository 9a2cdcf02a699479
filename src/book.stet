// The novel that the circle is reading.
import calls { Edit }
import server/backend { Staff, User }
import ./state { Book, BookTitle, Chapter, State, UserName }

pub data Details { title: BookTitle, author: UserName, chapters: Chapter }

fn details_of(book: Book?) -> Details? {
  Book { title, author, chapters } = try book
  Details { title, author, chapters }
}

export query details(_user: User, db: State) -> Details? { details_of(db.book) }

export mutation describe(_staff: Staff, edit db: State, change: Edit<Details?>) -> Details? {
  Details { title, author, chapters } =
    change.over(details_of(db.book)) else fail calls.invalid("The book can't be removed.")
  furthest = db.furthest_bookmark()
  if chapters < furthest {
    fail calls.invalid("Someone's bookmark is at chapter {furthest}, so the book can't end sooner.")
  }

  db.book = Book { title, author, chapters }
  details_of(db.book)
}
