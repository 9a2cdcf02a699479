// Where everyone is in the book, and the reader's own notes.
import avatar { Avatar }
import icons { Icon }
import extra/data_table
import ../../src/bookmarks
import ../../src/circle
import ./note_card { EarlierBeliefs, NoteList }
import ./shell { Shell }

view CircleScreen() at "/circle" in Shell {
  live readers = await Server.circle.readers()
  live progress = await Server.bookmarks.mine()
  live columns = [
    data_table.column("name", "Reader"),
    data_table.column("bookmark", "Bookmark"),
    data_table.column("safe_chapter", "Safe to talk about"),
    data_table.column("note_count", "Notes in your guide", cell_class: "wide-only"),
  ]
  live table = data_table.table(@readers, reader => reader.id, @columns, default_sort: "-bookmark")

  <title>"The circle"</title>
  <hgroup>
    <h1>"The circle"</h1>
    <p>"How far everyone has come, so that you know what you can say on the quay."</p>
  </hgroup>
  if @readers.is_empty() {
    <p class="empty">"Nobody has set a bookmark yet."</p>
    return
  }
  <data_table.Table table={@table} label="Readers">
    view cell(reader, field) {
      match field {
        "name" => <span class="reader">
          <Avatar name={reader.name} aria-hidden="true"/><b>{reader.name}</b>
        </span>
        "bookmark" => <Place bookmark={reader.bookmark} chapters={@progress.chapters}/>
        "safe_chapter" => <span class="safe">{safe_talk(reader, @progress.chapters)}</span>
        else => <span class="written">{reader.note_count}</span>
      }
    }
  </data_table.Table>
  if @readers.size > @table.page.size { <data_table.Footer table={@table}/> }
}

view Place(bookmark: Int, chapters: Int) {
  <span class="place-in-book">
    <progress max={chapters} value={bookmark} aria-hidden="true"></progress>
    <span>"{bookmark} of {chapters}"</span>
  </span>
}

fn safe_talk(reader: circle.Reader, chapters: Int) -> Text {
  if reader.is_me { return "That's you" }
  match reader.safe_chapter {
    0 => "Only the cover"
    else => if reader.safe_chapter == chapters {
      "The whole book"
    } else {
      "Up to chapter {reader.safe_chapter}"
    }
  }
}

view MyNotesScreen() at "/my-notes" in Shell {
  live mine = await Server.circle.my_notes()

  <title>"Your notes"</title>
  <header>
    <hgroup>
      <h1>"Your notes " <span class="count">{@mine.notes.size}</span></h1>
      <p>"Even your own notes stay hidden if they're beyond your bookmark."</p>
    </hgroup>
    <a class="button primary" href="/write"><Icon name={icons.feather}/>"Write a note"</a>
  </header>
  if @mine.notes.is_empty() and @mine.earlier_beliefs.is_empty() {
    <p class="empty">"The notes that you write will be gathered here."</p>
  }
  <NoteList cards={@mine.notes} shows_subject={true}/>
  <EarlierBeliefs cards={@mine.earlier_beliefs} shows_subject={true}/>
}
