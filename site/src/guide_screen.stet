// The first screen.
import icons { Icon }
import ../../src/account
import ../../src/book
import ../../src/bookmarks { Progress }
import ./bookmark_dialog { BookmarkButton, describe_place }
import ./fjord { Fjord }
import ./shell { Shell }

view GuideScreen() at "/" in Shell {
  live details = await Server.book.details()
  live progress = await Server.bookmarks.mine()
  live is_librarian = await Server.account.is_librarian()

  if @details is some(novel) {
    <Cover novel={novel} progress={@progress}/>
  } else {
    <NoBook is_librarian={@is_librarian}/>
  }
}

view Cover(novel: book.Details, progress: Progress) {
  <div class="cover">
    <Fjord bookmark={progress.bookmark} chapters={progress.chapters}/>
    <div class="row">
      <hgroup><h1>{novel.title}</h1><p>{novel.author}</p></hgroup>
      <p class="end muted">{describe_place(progress)}</p>
      <BookmarkButton progress={progress} class="primary">"Move my bookmark"</BookmarkButton>
    </div>
  </div>
}

view NoBook(is_librarian: Bool) {
  <div class="empty">
    <Icon name={icons.sailboat}/>
    <h1>"No book yet"</h1>
    if is_librarian {
      <p>"Say which novel the circle is reading, and how many chapters it has."</p>
      <a class="button primary" href="/book">"Describe the book"</a>
    } else {
      <p>"The librarian hasn't put the book on board yet."</p>
    }
  </div>
}
