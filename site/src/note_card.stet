// One note, and what the reader may do with it.
import calls
import icons { Icon }
import widgets/dialog
import widgets/menus
import ../../src/cards { Card }
import ../../src/notes
import ./highlight { Highlighted }
import ./move_dialog { MoveDialog }
import ./note_words { OtherName }
import ./replacement_views { MarkDialog, ReplacedBadge, ReplacedBelief }
import ./report_views { EarlyNameLine, ReportDialog, ReportLine }
import ./subject_views { address_of }
import ./writer_dialog { WriterDialog }

// On a subject's own page, each note is headed by its chapter. Elsewhere it needs the name too.
// `marked_words` are those that a search looked for.
pub view NoteList(cards: [Card], shows_subject: Bool = false, marked_words: [Text] = []) {
  <ol class="notes">
    for card in cards {
      <NoteCard card={card} shows_subject={shows_subject} marked_words={marked_words}/>
    }
  </ol>
}

pub view EarlierBeliefs(cards: [Card], shows_subject: Bool = false) {
  if cards.is_empty() { return }
  <details class="earlier-beliefs">
    <summary>"What we used to believe"</summary>
    <NoteList cards={cards} shows_subject={shows_subject}/>
  </details>
}

view NoteCard(card: Card, shows_subject: Bool, marked_words: [Text]) {
  <li tabindex="-1" class.replaced={card.replaced_by is not none}>
    <span class="chapter"><small>"Chapter "</small>{card.version.chapter}</span>
    <div class="note">
      if shows_subject {
        <h3><a href={address_of(card.subject)}>{card.subject.name}</a></h3>
      }
      if not card.is_under_heading {
        <small class="written-under">"Written under {card.version.wording.name}"</small>
      }
      <NoteText card={card} marked_words={marked_words}/>
      <OtherName name={card.version.wording.other_name}/>
      <div class="byline">
        <span class="writer">
          if card.is_mine { "You" } else { {card.writer} }
        </span>
        if card.version.chapter > card.version.wording.chapter {
          <span class="badge">"Moved from chapter {card.version.wording.chapter}"</span>
        }
        <ReplacedBadge card={card}/>
      </div>
      for earlier in card.replaces { <ReplacedBelief earlier={earlier} later_id={card.id}/> }
      for report in card.reports { <ReportLine report={report} note_id={card.id}/> }
      for early in card.early_names key early.name.key {
        <EarlyNameLine early={early}>
          <a href="/write?about={early.name.id().tag()}&chapter={card.version.chapter}">
            "Introduce the name sooner"
          </a>
        </EarlyNameLine>
      }
    </div>
    <NoteActions card={card}/>
  </li>
}

view NoteText(card: Card, marked_words: [Text]) {
  <p class="story">
    for i, passage in card.passages key i {
      match passage.subject {
        some(subject) => <a href={address_of(subject)}>
          <Highlighted text={passage.text} marked_words={marked_words}/>
        </a>
        none => <Highlighted text={passage.text} marked_words={marked_words}/>
      }
    }
  </p>
}

view NoteActions(card: Card) {
  live text = card.version.wording.text
  live decision = calls.deciding_on(card.version)
  var is_identifying = false
  var is_marking = false
  var is_moving = false
  var is_reporting = false

  action remove() {
    skip if running

    question = "Remove this note for everyone?"
    if await dialog.confirm(question, detail: @text, accept: "Remove", is_destructive: true) {
      await Server.notes.remove(@decision.seen)
    }
  }

  // The question quotes the note, so it mustn't stay once that has left her guide.
  task withdraw_question {
    on_exit(() => remove.stop())
    await until false
  }

  <div class="note-actions">
    if card.may_move and not (card.reports.is_empty() and card.early_names.is_empty()) {
      <button class="small" aria-label="Move “{@text}”" on.click={@is_moving = true}>
        "Move…"
      </button>
    }
    <menus.Menu aria-label="Options for “{@text}”" class="ghost icon">
      view label() { <Icon name={icons.ellipsis}/> }
      <menus.MenuLink href="/notes/{card.id}/replace">
        <Icon name={icons.feather}/>"Write what replaces it"
      </menus.MenuLink>
      <menus.MenuItem on.click={@is_marking = true}>
        <Icon name={icons.replace}/>"It replaces an earlier note…"
      </menus.MenuItem>
      if card.is_mine {
        <menus.MenuLink href="/notes/{card.id}"><Icon name={icons.pencil}/>"Revise"</menus.MenuLink>
      }
      if card.may_move {
        <menus.MenuItem on.click={@is_moving = true}>
          <Icon name={icons.arrow_right_to_line}/>"Move to another chapter…"
        </menus.MenuItem>
      } else if not card.is_mine {
        <menus.MenuItem on.click={@is_reporting = true}>
          <Icon name={icons.flag}/>"Report a spoiler…"
        </menus.MenuItem>
      }
      if card.may_identify_writer {
        <menus.MenuItem on.click={@is_identifying = true}>
          <Icon name={icons.user}/>"Who wrote it?"
        </menus.MenuItem>
      }
      if card.may_remove {
        <menus.MenuItem on.click={remove()}><Icon name={icons.trash}/>"Remove…"</menus.MenuItem>
      }
    </menus.Menu>
  </div>
  if @is_moving {
    <MoveDialog card={card} decision={@decision} on.close={@is_moving = false}/>
  }
  if @is_reporting {
    <ReportDialog card={card} decision={@decision} on.close={@is_reporting = false}/>
  }
  if @is_identifying {
    <WriterDialog card={card} on.close={@is_identifying = false}/>
  }
  if @is_marking {
    <MarkDialog later={card} on.close={@is_marking = false}/>
  }
}
