// Moving a bookmark always takes a second press, since what a slip reveals can't be unread.
import calls
import icons { Icon }
import router
import widgets/dialog
import widgets/toasts
import ../../src/bookmarks { Progress }
import ../../src/state { Bookmark }

pub view BookmarkButton(progress: Progress, children: view(), ...button) {
  var is_open = false

  <button type="button" on.click={@is_open = true} ...>
    <Icon name={icons.bookmark}/>
    children()
  </button>
  if @is_open {
    <BookmarkDialog progress={progress} on.close={@is_open = false}/>
  }
}

view BookmarkDialog(progress: Progress, on.close) {
  var typed: Int? = min(progress.bookmark + 1, progress.chapters)
  live target = if @typed is some(it) and it <= progress.chapters { Bookmark.of(it) } else { none }
  live decision = calls.deciding_on(Int(progress.bookmark))

  fn step(amount: i8) {
    @typed = ((@target else progress.bookmark) + amount).clamp(0, progress.chapters)
  }

  <dialog.Dialog aria-label="Your bookmark" on.close={on.close()}>
    <form
      on.submit={
        (from, to) = (progress.bookmark, @target else return)
        await Server.bookmarks.move(@decision.seen, to)
        if to > from { offer_news(from + 1, to) } else { offer_news.stop() }
        await on.close()
      }
    >
      <h2>"How far have you read?"</h2>
      <label for="bookmark">"The last chapter that I've finished"</label>
      <div class="stepper">
        <button type="button" class="icon" aria-label="One chapter back" on.click={step(-1)}>
          <Icon name={icons.minus}/>
        </button>
        <input id="bookmark" inputmode="numeric" autocomplete="off" autofocus value={edit @typed}/>
        <button type="button" class="icon" aria-label="One chapter on" on.click={step(1)}>
          <Icon name={icons.plus}/>
        </button>
      </div>
      <p role="status" class="muted">{consequence(progress, @target)}</p>
      <small class="muted">
        "The circle can see where your bookmark is, but only you can move it."
      </small>
      <footer>
        <button type="button" on.click={on.close()}>"Cancel"</button>
        <button class="primary" disabled={@target is none or @target == progress.bookmark}>
          "Move it"
        </button>
      </footer>
    </form>
  </dialog.Dialog>
}

action offer_news(first: Int, last: Int) {
  restart if running

  if await toasts.show_with_button(
    "The fog has lifted from {chapter_range(first, last)}.",
    "See what's new",
  ) {
    router.push("/chapters?number={first}")
  }
}

fn consequence(progress: Progress, target: Bookmark?) -> Text {
  to = target else return "Enter a number from 0 to {progress.chapters}."
  from = progress.bookmark
  if to > from {
    "This opens the notes on {chapter_range(from + 1, to)}."
  } else if to < from {
    "This hides the notes on {chapter_range(to + 1, from)} again."
  } else {
    "That's where your bookmark is now."
  }
}

fn chapter_range(first: Int, last: Int) -> Text {
  if first == last { "chapter {first}" } else { "chapters {first} to {last}" }
}

pub fn describe_place(progress: Progress) -> Text {
  if progress.bookmark == 0 {
    "You haven't finished a chapter yet"
  } else if progress.bookmark == progress.chapters {
    "You've finished all {progress.chapters.with_noun("chapter", "chapters")}"
  } else {
    "You've finished chapter {progress.bookmark} of {progress.chapters}"
  }
}
