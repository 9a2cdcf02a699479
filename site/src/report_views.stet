// Reports and warnings that a note gives something away.
import calls
import icons { Icon }
import widgets/dialog
import ../../src/cards { Card, ShownReport }
import ../../src/guide { Introduction }
import ../../src/notes { Version }
import ../../src/reports
import ./note_words { Quote }

pub view ReportDialog(card: Card, decision: calls.deciding_on<Version>, on.close) {
  <dialog.Dialog aria-label="Report a spoiler" on.close={on.close()}>
    <form
      on.submit={
        await Server.reports.send(decision.seen, form)
        await on.close()
      }
    >
      <h2>"Does this give something away?"</h2>
      <Quote wording={card.version.wording}/>
      <div>
        <label>
          "Which chapter does it belong in?"
          <input name="belongs_in" inputmode="numeric" autocomplete="off" autofocus/>
        </label>
      </div>
      <p class="muted">"Leave it blank if you don't know. Only the librarians see your report."</p>
      <footer>
        <button type="button" on.click={on.close()}>"Cancel"</button>
        <button class="primary">"Tell the librarian"</button>
      </footer>
    </form>
  </dialog.Dialog>
}

pub view ReportLine(report: ShownReport, note_id: Str) {
  <div class="report">
    <Icon name={icons.flag}/>
    <span>
      if report.is_mine { "You say" } else { "{report.reporter} says" }
      match report.belongs_in {
        some(chapter) => " that this belongs in chapter {chapter}."
        none => " that this comes too early."
      }
    </span>
    <button class="link" on.click={await Server.reports.close(note_id, report.reporter_id)}>
      if report.is_mine { "Withdraw" } else { "Dismiss" }
    </button>
  </div>
}

pub view EarlyNameLine(early: Introduction, children: view()) {
  <div class="report early-name">
    <Icon name={icons.triangle_alert}/>
    <span>"{early.name.spelling} isn't in the guide until chapter {early.first_chapter}."</span>
    children()
  </div>
}
