// Where a librarian moves a note to another chapter.
import calls
import widgets/dialog
import widgets/toasts
import ../../share/moves { is_left_behind }
import ../../src/bookmarks { Progress }
import ../../src/cards { Card }
import ../../src/left_behind { Related }
import ../../src/moving
import ../../src/notes { Version }
import ../../src/state { Chapter }
import ./note_words { OtherName, Quote }

pub view MoveDialog(card: Card, decision: calls.deciding_on<Version>, on.close) {
  live progress = Server.bookmarks.mine()
  live related = Server.left_behind.related(card.id)
  var to = suggested_chapter(card)
  live listed = (@related else []).filter(
    it => is_left_behind(it.version.chapter, card.version.chapter, @to else 0)
  )

  // Each note is kept as it was when she ticked it. So the server refuses the move if one has
  // changed since, even if that has taken it off the list.
  var ticked = Map<Text, Version>()
  live note_count = 1 + @listed.count(it => @ticked.has(it.version.id))

  fn move_to(chapter: Chapter) {
    listed_ids = Set.of(@listed.map(it => it.version.id))
    others = @ticked.values().filter(
      it => listed_ids.has(it.id) or is_left_behind(it.chapter, card.version.chapter, chapter)
    )
    await Server.moving.move(decision.seen, chapter, others) catch error {
      // She has now been told, so her next press is for the notes as they're shown.
      if error.code == "ticked_note_changed" {
        kept = (@related else []).filter(it => @ticked.has(it.version.id))
        @ticked = Map.of(kept, it => (it.version.id, it.version))
      }

      fail error
    }

    subject = if others.is_empty() { "The note now appears" } else { "The notes now appear" }
    toasts.show("{subject} from chapter {chapter}.", kind: :success)
  }

  <dialog.Dialog aria-label="Move this note" on.close={on.close()}>
    <form
      on.submit={
        chapter = Chapter.of(@to else 0)
          else fail calls.invalid("Enter a number from 1 to 500.", field: "to")
        await move_to(chapter)
        await on.close()
      }
    >
      <h2>"Move this note"</h2>
      <Quote wording={card.version.wording}/>
      <div>
        <label>
          "Show it from chapter"
          <input
            name="to"
            inputmode="numeric"
            autocomplete="off"
            required
            autofocus
            value={edit @to}
          />
        </label>
      </div>
      if @progress is some(mine) {
        <p role="status" class="muted">{advice(card, mine, @to)}</p>
      }
      if @related.failure is some(error) {
        <p class="alert">"The notes that it may leave behind can't be listed. {error.message}"</p>
      }
      if not @listed.is_empty() {
        <LeftBehind listed={@listed} ticked={edit @ticked}/>
      }
      <footer>
        <button type="button" on.click={on.close()}>"Cancel"</button>
        <button class="primary">
          if @note_count == 1 { "Move the note" } else { "Move {@note_count.with_commas()} notes" }
        </button>
      </footer>
    </form>
  </dialog.Dialog>
}

view LeftBehind(listed: [Related], edit ticked: Map<Text, Version>) {
  live names = Set.of(listed.flat_map(it => it.gives_away)).keys().join(" and ")

  <fieldset class="left-behind">
    <legend>"These notes would still give {@names} away. Move them too?"</legend>
    <label>
      <input
        type="checkbox"
        checked={listed.all(it => @ticked.has(it.version.id))}
        on.change={for it in listed { tick(edit @ticked, it.version, checked) }}
      />
      "All of them"
    </label>
    <ul class="list">
      for it in listed key it.version.id {
        <li>
          <label>
            <input
              type="checkbox"
              checked={@ticked.has(it.version.id)}
              on.change={tick(edit @ticked, it.version, checked)}
            />
            <span>
              <small>"{it.written_under.spelling} · Chapter {it.version.chapter}"</small>
              <span class="story">{it.version.wording.text}</span>
              <OtherName name={it.version.wording.other_name}/>
            </span>
          </label>
        </li>
      }
    </ul>
  </fieldset>
}

fn tick(edit ticked: Map<Text, Version>, version: Version, is_ticked: Bool) {
  if is_ticked {
    _ = ticked.get_or_insert(version.id, version)
  } else {
    _ = ticked.swap_remove(version.id)
  }
}

fn suggested_chapter(card: Card) -> Int? {
  reported = card.reports.filter_map(it => it.belongs_in)
  (reported + card.early_names.map(it => it.first_chapter)).max()
}

fn advice(card: Card, progress: Progress, to: Int?) -> Text {
  if (to else 0) > progress.bookmark {
    "That's beyond your own bookmark, so you won't see the note again until you get there."
  } else {
    "At the moment it appears from chapter {card.version.chapter}."
  }
}
