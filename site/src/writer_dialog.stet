// Where a librarian sees whose account wrote a note.
import widgets/dialog
import ../../src/cards { Card }
import ../../src/writers
import ./note_words { Quote }

pub view WriterDialog(card: Card, on.close) {
  live found = Server.writers.of_note(card.id)

  <dialog.Dialog aria-label="Who wrote this note?" on.close={on.close()}>
    <div class="stack">
      <h2>"Who wrote this note?"</h2>
      <Quote wording={card.version.wording}/>
      <div role="status">
        if @found is some(writer) {
          // A name can look like an address, so each has a label.
          <dl class="account">
            <dt>"Name"</dt><dd>{writer.name}</dd>
            <dt>"Email"</dt><dd>{writer.email}</dd>
          </dl>
        } else {
          {@found.failure?.message else ""}
        }
      </div>
      <div class="row"><button class="end" autofocus on.click={on.close()}>"Close"</button></div>
    </div>
  </dialog.Dialog>
}
