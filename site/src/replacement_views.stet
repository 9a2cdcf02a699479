// Showing, making and undoing the mark that one note replaces another.
import calls
import widgets/dialog
import ../../src/cards { Card, Link }
import ../../src/entries
import ../../src/replacements
import ./note_words { OtherName, Quote }
import ./subject_views { address_of }

// Folded away under the note that replaces it.
pub view ReplacedBelief(earlier: Link, later_id: Str) {
  <details class="replaces">
    <summary>"Replaces what we believed in chapter {earlier.chapter}"</summary>
    <p class="story"><del>{earlier.text}<OtherName name={earlier.other_name}/></del></p>
    if earlier.may_unmark {
      <button class="link" on.click={await Server.replacements.unmark(earlier.id, later_id)}>
        "It doesn't replace that"
      </button>
    }
  </details>
}

pub view ReplacedBadge(card: Card) {
  later = card.replaced_by else return

  <span class="badge">"Replaced in chapter {later.chapter}"</span>
  if later.subject != card.subject {
    <a href={address_of(later.subject)}>"See {later.subject.name}"</a>
  }
}

pub view MarkDialog(later: Card, on.close) {
  live entry = Server.entries.one(later.subject.tag())

  <dialog.Dialog aria-label="Mark a replacement" on.close={on.close()}>
    <div class="stack">
      <h2>"Which belief does this replace?"</h2>
      <Quote wording={later.version.wording}/>
      if @entry is some(page) {
        choices = (page.notes + page.earlier_beliefs).filter(it => could_replace(later, it))
        <p class="muted">
          if choices.is_empty() {
            "There's no note on {later.subject.name} from before chapter {later.version.chapter} left to replace."
          } else {
            "Readers keep the one that you choose until they finish chapter {later.version.chapter}."
          }
        </p>
        <ul class="list">
          for earlier in choices.sorted_by(it => it.version.chapter) {
            <Choice earlier={earlier} later={later} on.done={on.close()}/>
          }
        </ul>
      }
      <div class="row"><button class="end" on.click={on.close()}>"Cancel"</button></div>
    </div>
  </dialog.Dialog>
}

fn could_replace(later: Card, earlier: Card) -> Bool {
  earlier.version.chapter < later.version.chapter and later.replaces.all(it => it.id != earlier.id)
}

view Choice(earlier: Card, later: Card, on.done) {
  live earlier_decision = calls.deciding_on(earlier.version)
  live later_decision = calls.deciding_on(later.version)
  live text = earlier.version.wording.text

  <li>
    <div>
      <span class="story">{@text}</span>
      <OtherName name={earlier.version.wording.other_name}/>
      <small>"Chapter {earlier.version.chapter}"</small>
    </div>
    <button
      aria-label="Replace “{@text}”"
      on.click={
        await Server.replacements.mark(@earlier_decision.seen, @later_decision.seen)
        await on.done()
      }
    >
      "Replace"
    </button>
  </li>
}
