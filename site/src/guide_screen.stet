// The first screen.
import icons { Icon }
import ../../src/account
import ../../src/book
import ../../src/bookmarks { Progress }
import ../../src/entries
import ../../src/search { Terms }
import ./bookmark_dialog { BookmarkButton, describe_place }
import ./entry_list { EntryList, Order }
import ./fjord { Fjord }
import ./search_results { SearchResults }
import ./shell { Shell }

view GuideScreen(edit find: Terms = "", edit order: Order = :appearance) at "/" in Shell {
  live details = await Server.book.details()
  live progress = await Server.bookmarks.mine()
  live is_librarian = await Server.account.is_librarian()
  live summaries = await Server.entries.list()
  live results = await Server.search.find(@find)

  if @details is none { <NoBook is_librarian={@is_librarian}/> }

  novel = @details else return

  <Cover novel={novel} progress={@progress}/>
  if @progress.bookmark > 0 {
    <div class="row toolbar">
      <input
        type="search"
        class="search"
        aria-label="Search the guide"
        placeholder="Search up to chapter {@progress.bookmark}"
        maxlength="100"
        value={edit @find}
      />
      <select aria-label="Order" disabled={not @find.is_blank()} value={edit @order}>
        for choice in Order.all {
          <option value={choice.name}>{choice.label}</option>
        }
      </select>
      <a class="button end" href="/write"><Icon name={icons.feather}/>"Write a note"</a>
    </div>
  }
  if @find.is_blank() {
    <EntryList summaries={@summaries} bookmark={@progress.bookmark} order={@order}/>
  } else {
    <SearchResults results={@results} terms={@find} bookmark={@progress.bookmark}/>
  }
}

view Cover(novel: book.Details, progress: Progress) {
  <div class="cover">
    <Fjord bookmark={progress.bookmark} chapters={progress.chapters}/>
    <div class="row">
      <hgroup><h1>{novel.title}</h1><p>{novel.author}</p></hgroup>
      <p class="end muted">{describe_place(progress)}</p>
      <BookmarkButton progress={progress} class="primary">"Move my bookmark"</BookmarkButton>
    </div>
  </div>
}

view NoBook(is_librarian: Bool) {
  <div class="empty">
    <Icon name={icons.sailboat}/>
    <h1>"No book yet"</h1>
    if is_librarian {
      <p>"Say which novel the circle is reading, and how many chapters it has."</p>
      <a class="button primary" href="/book">"Describe the book"</a>
    } else {
      <p>"The librarian hasn't put the book on board yet."</p>
    }
  </div>
}
