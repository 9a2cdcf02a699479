// Where a librarian confirms that a disabled reader's work is to go. It isn't `dialog.confirm`,
// whose words would stay as they were if her bookmark went back.
import calls
import widgets/dialog
import widgets/toasts
import ../../src/people { Person }
import ../../src/removals { Extent }

pub view RemovalDialog(person: Person, on.close) {
  live found = Server.removals.extent(person.id)

  <dialog.AlertDialog aria-label="Remove their work" on.close={on.close()}>
    <div class="stack">
      <hgroup><h2>"Remove this reader's work?"</h2><p>"{person.name} · {person.email}"</p></hgroup>
      <p role="status">
        if @found is some(extent) {
          {consequence(extent)}
        } else {
          {@found.failure?.message else ""}
        }
      </p>
      <div class="row">
        <button class="end" autofocus on.click={on.close()}>"Cancel"</button>
        if @found is some(extent) {
          <RemoveButton id={person.id} extent={extent} on.done={on.close()}/>
        }
      </div>
    </div>
  </dialog.AlertDialog>
}

view RemoveButton(id: Str, extent: Extent, on.done) {
  live decision = calls.deciding_on(extent)

  <button
    class="danger"
    on.click={
      await Server.removals.remove_work(id, @decision.seen)
      toasts.show("Their work has been removed from your guide.", kind: :success)
      await on.done()
    }
  >
    "Remove"
  </button>
}

fn consequence(extent: Extent) -> Text {
  notes = extent.note_count.with_noun("note", "notes")
  going: Text = "{notes} will go for everyone, along with this reader's marks and reports."
  if not extent.stops_short { return going }
  "{going} This only goes up to your bookmark, at chapter {extent.bookmark}. Anything further on stays."
}
