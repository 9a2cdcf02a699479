// What a search of the guide has found.
import calls
import icons { Icon }
import ../../src/search { Terms }
import ./note_card { NoteList }
import ./subject_views { EntryCards }

pub view SearchResults(terms: Terms, bookmark: Int) {
  live latest = Server.search.find(terms)
  live kept = calls.keep_previous(@latest)

  if @latest.failure is some(error) {
    <p class="alert" role="alert">{error.message}</p>
    if @kept.is_stale { return }
  }

  results = @kept.value else return

  if results.entries.is_empty() and results.notes.is_empty() {
    <div class="empty" role="status">
      <Icon name={icons.search}/>
      <h2>"Nothing up to chapter {bookmark}"</h2>
      <p>"A search only looks as far as your bookmark."</p>
    </div>
  }
  if not results.entries.is_empty() {
    <div class="stack">
      <h2>"Names " <span class="count">{results.entries.size}</span></h2>
      <EntryCards summaries={results.entries} bookmark={bookmark}/>
    </div>
  }
  if not results.notes.is_empty() {
    <div class="stack">
      <h2>"Notes " <span class="count">{results.note_count}</span></h2>
      <NoteList cards={results.notes} shows_subject={true} marked_words={results.words}/>
      if results.note_count > results.notes.size {
        <p class="muted">
          "These are the first {results.notes.size}. Add a word to narrow them down."
        </p>
      }
    </div>
  }
}
