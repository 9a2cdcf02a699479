// The first screen.
import icons { Icon }
import ../../src/account
import ../../src/book
import ../../src/bookmarks { Progress }
import ../../src/entries
import ../../src/search { Terms }
import ./bookmark_dialog { BookmarkButton, describe_place }
import ./entry_list { EntryList, Order }
import ./fjord { Fjord }
import ./search_results { SearchResults }
import ./shell { Shell }

// `bookmark` is where hers was when she typed it.
data Search { terms: Terms, bookmark: Int }

// The browser's history has only a search's number. Its words are here, until a reload or a
// sign-out.
var searches = Map<Int, Search>()

view GuideScreen(edit search_id: Int = 0, edit order: Order = :appearance) at "/" in Shell {
  live details = await Server.book.details()
  live progress = await Server.bookmarks.mine()
  live is_librarian = await Server.account.is_librarian()
  live summaries = await Server.entries.list()
  live terms = terms_of(@searches.get(@search_id), @progress.bookmark)

  task clear_address {
    run while @search_id != 0 and @terms.is_empty()

    @search_id = 0
  }

  fn search_for(typed: Terms) {
    // A counted number could still be in the history, from before a reload.
    if @search_id == 0 { @search_id = 1 + Random.below(1_000_000_000) }
    @searches[@search_id] = Search { terms: typed, bookmark: @progress.bookmark }
  }

  if @details is none { <NoBook is_librarian={@is_librarian}/> }

  novel = @details else return

  <Cover novel={novel} progress={@progress}/>
  if @progress.bookmark > 0 {
    <div class="row toolbar">
      <input
        type="search"
        class="search"
        aria-label="Search the guide"
        placeholder="Search up to chapter {@progress.bookmark}"
        maxlength="100"
        data-never-store=""
        value={@terms}
        on.input={search_for(Terms.of(value) else return)}
      />
      <select aria-label="Order" disabled={not @terms.is_blank()} value={edit @order}>
        for choice in Order.all {
          <option value={choice.name}>{choice.label}</option>
        }
      </select>
      <a class="button end" href="/write"><Icon name={icons.feather}/>"Write a note"</a>
    </div>
  }
  if @terms.is_blank() {
    <EntryList summaries={@summaries} bookmark={@progress.bookmark} order={@order}/>
  } else {
    <SearchResults terms={@terms} bookmark={@progress.bookmark}/>
  }
}

// Words that she typed further on are dropped.
fn terms_of(typed: Search?, bookmark: Int) -> Terms {
  if typed is some(it) and it.bookmark <= bookmark { it.terms } else { "" }
}

view Cover(novel: book.Details, progress: Progress) {
  <div class="cover">
    <Fjord bookmark={progress.bookmark} chapters={progress.chapters}/>
    <div class="row">
      <hgroup><h1>{novel.title}</h1><p>{novel.author}</p></hgroup>
      <p class="end muted">{describe_place(progress)}</p>
      <BookmarkButton progress={progress} class="primary">"Move my bookmark"</BookmarkButton>
    </div>
  </div>
}

view NoBook(is_librarian: Bool) {
  <div class="empty">
    <Icon name={icons.sailboat}/>
    <h1>"No book yet"</h1>
    if is_librarian {
      <p>"Say which novel the circle is reading, and how many chapters it has."</p>
      <a class="button primary" href="/book">"Describe the book"</a>
    } else {
      <p>"The librarian hasn't put the book on board yet."</p>
    }
  </div>
}
