// The first screen.
import icons { Icon }
import ../../src/account
import ../../src/book
import ../../src/bookmarks { Progress }
import ../../src/entries
import ../../src/search { Terms }
import ./bookmark_dialog { BookmarkButton, describe_place }
import ./entry_list { EntryList, Order }
import ./fjord { Fjord }
import ./search_results { SearchResults }
import ./shell { Shell }

// `found_at` is the bookmark at which `find` was typed. The address outlasts a move back and a
// sign-out, so words that were typed further on are dropped.
view GuideScreen(
  edit find: Terms = "",
  edit found_at: Int = 0,
  edit order: Order = :appearance,
) at "/" in Shell {
  live details = await Server.book.details()
  live progress = await Server.bookmarks.mine()
  live is_librarian = await Server.account.is_librarian()
  live summaries = await Server.entries.list()
  live results = await Server.search.find(@find)
  live is_from_further_on = @found_at > @progress.bookmark
  live terms = if @is_from_further_on { "" } else { Text(@find) }

  task clear_address {
    run while @is_from_further_on

    @find = ""
    @found_at = 0
  }

  if @details is none { <NoBook is_librarian={@is_librarian}/> }

  novel = @details else return

  <Cover novel={novel} progress={@progress}/>
  if @progress.bookmark > 0 {
    <div class="row toolbar">
      <input
        type="search"
        class="search"
        aria-label="Search the guide"
        placeholder="Search up to chapter {@progress.bookmark}"
        maxlength="100"
        value={@terms}
        on.input={
          @find = Terms.of(value) else return
          @found_at = if value.is_empty() { 0 } else { @progress.bookmark }
        }
      />
      <select aria-label="Order" disabled={not @terms.is_blank()} value={edit @order}>
        for choice in Order.all {
          <option value={choice.name}>{choice.label}</option>
        }
      </select>
      <a class="button end" href="/write"><Icon name={icons.feather}/>"Write a note"</a>
    </div>
  }
  if @terms.is_blank() {
    <EntryList summaries={@summaries} bookmark={@progress.bookmark} order={@order}/>
  } else {
    <SearchResults results={@results} terms={@terms} bookmark={@progress.bookmark}/>
  }
}

view Cover(novel: book.Details, progress: Progress) {
  <div class="cover">
    <Fjord bookmark={progress.bookmark} chapters={progress.chapters}/>
    <div class="row">
      <hgroup><h1>{novel.title}</h1><p>{novel.author}</p></hgroup>
      <p class="end muted">{describe_place(progress)}</p>
      <BookmarkButton progress={progress} class="primary">"Move my bookmark"</BookmarkButton>
    </div>
  </div>
}

view NoBook(is_librarian: Bool) {
  <div class="empty">
    <Icon name={icons.sailboat}/>
    <h1>"No book yet"</h1>
    if is_librarian {
      <p>"Say which novel the circle is reading, and how many chapters it has."</p>
      <a class="button primary" href="/book">"Describe the book"</a>
    } else {
      <p>"The librarian hasn't put the book on board yet."</p>
    }
  </div>
}
