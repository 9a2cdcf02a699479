// Where a librarian moves a note to another chapter.
import calls
import widgets/dialog
import widgets/toasts
import ../../src/bookmarks { Progress }
import ../../src/cards { Card }
import ../../src/desk
import ../../src/notes { Version }
import ../../src/state { Chapter }

pub view MoveDialog(card: Card, decision: calls.deciding_on<Version>, on.close) {
  live progress = Server.bookmarks.mine()
  var to = suggested_chapter(card)

  <dialog.Dialog aria-label="Move this note" on.close={on.close()}>
    <form
      on.submit={
        chapter = Chapter.of(@to else 0)
          else fail calls.invalid("Enter a number from 1 to 500.", field: "to")
        await Server.desk.move(decision.seen, chapter)
        toasts.show("The note now appears from chapter {chapter}.", kind: :success)
        await on.close()
      }
    >
      <h2>"Move this note"</h2>
      <blockquote class="story">{card.version.wording.text}</blockquote>
      <div>
        <label>
          "Show it from chapter"
          <input
            name="to"
            inputmode="numeric"
            autocomplete="off"
            required
            autofocus
            value={edit @to}
          />
        </label>
      </div>
      if @progress is some(mine) {
        <p role="status" class="muted">{advice(card, mine, @to)}</p>
      }
      <footer>
        <button type="button" on.click={on.close()}>"Cancel"</button>
        <button class="primary">"Move the note"</button>
      </footer>
    </form>
  </dialog.Dialog>
}

fn suggested_chapter(card: Card) -> Int? {
  reported = card.reports.filter_map(it => it.belongs_in)
  (reported + card.early_names.map(it => it.first_chapter)).max()
}

fn advice(card: Card, progress: Progress, to: Int?) -> Text {
  if (to else 0) > progress.bookmark {
    "That's beyond your own bookmark, so you won't see the note again until you get there."
  } else {
    "At the moment it appears from chapter {card.version.chapter}."
  }
}
