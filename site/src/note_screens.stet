// Writing a new note, and revising one.
import editing { Draft }
import router
import ../../share/subjects { Kind }
import ../../src/bookmarks
import ../../src/entries
import ../../src/notes { Whereabouts, Wording }
import ./bookmark_dialog { BookmarkButton }
import ./note_fields { NoteFields }
import ./shell { Shell }

// The chapter starts at the bookmark, which is the one choice that can't be too early.
view WriteScreen(kind: Kind = :character, name: Text = "") at "/write" in Shell {
  live progress = await Server.bookmarks.mine()
  live known = await Server.entries.names()
  var draft = Draft<Wording>.blank().preset((edit new) => {
    new.kind.set(kind)
    editing.enter(edit new.name, name)
    editing.enter(edit new.chapter, "{@progress.bookmark}")
  })

  <title>"Write a note"</title>
  <h1>"Write a note"</h1>
  if @progress.bookmark == 0 {
    <p>"You can write about a chapter once you've finished it."</p>
    if @progress.chapters > 0 {
      <p>
        <BookmarkButton progress={@progress} class="primary">"Move my bookmark"</BookmarkButton>
      </p>
    }
    return
  }
  <form
    class="card note-form"
    edits={edit @draft}
    key={1}
    on.submit={show(await Server.notes.write(none, form))}
  >
    <NoteFields draft={edit @draft} known={@known} bookmark={@progress.bookmark}/>
    <footer>
      <button type="button" on.click={router.push("/")}>"Cancel"</button>
      <button class="primary">"Add to the guide"</button>
    </footer>
  </form>
}

view ReviseScreen(id: Text) at "/notes/{id}" in Shell {
  live saved = await Server.notes.version(id)
  live progress = await Server.bookmarks.mine()
  live known = await Server.entries.names()
  var draft = Draft.of(@saved.wording)

  <title>"Revise your note"</title>
  <h1>"Revise your note"</h1>
  <form
    class="card note-form"
    edits={edit @draft}
    key={id}
    on.submit={
      await Server.notes.revise(id, form)
      show(await Server.notes.whereabouts(id))
    }
  >
    <NoteFields draft={edit @draft} known={@known} bookmark={@progress.bookmark}/>
    <footer>
      <button type="button" on.click={show(await Server.notes.whereabouts(id))}>"Cancel"</button>
      <button class="primary">"Save"</button>
    </footer>
  </form>
}

fn show(note: Whereabouts) { router.replace("/guide/{note.kind.name}/{note.key}") }
