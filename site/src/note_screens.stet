// Writing a new note, writing one that replaces another, and revising one.
import editing { Draft }
import router
import ../../share/subjects { Kind, Name }
import ../../src/bookmarks { Progress }
import ../../src/entries
import ../../src/notes { Version, Whereabouts, Wording }
import ../../src/replacements
import ./bookmark_dialog { BookmarkButton }
import ./note_fields { NoteFields }
import ./note_words { Quote }
import ./shell { Shell }
import ./unsaved_typing { typing_guard }

// `about` is the tag of a name to fill in, and `adds_name` starts her at the field for another.
view WriteScreen(
  about: Text? = none,
  chapter: Int? = none,
  adds_name: Bool = false,
) at "/write" in Shell {
  live progress = await Server.bookmarks.mine()
  live known = await Server.entries.names()

  // The address may be from further on, or from whoever was signed in before.
  live given = @known.first_where(it => it.id().tag() == about)

  <title>"Write a note"</title>
  <h1>"Write a note"</h1>
  if @progress.bookmark == 0 {
    <ReadOnFirst progress={@progress}>
      "You can write about a chapter once you've finished it."
    </ReadOnFirst>
  } else {
    <NewNoteForm
      kind={@given?.kind else :character}
      name={@given?.spelling else ""}
      chapter={chapter}
      adds_name={adds_name}
      known={@known}
      bookmark={@progress.bookmark}
    />
  }
}

view ReplaceScreen(id: Text) at "/notes/{id}/replace" in Shell {
  live earlier = await Server.replacements.earlier_note(id)
  live progress = await Server.bookmarks.mine()
  live known = await Server.entries.names()
  live belief = @earlier.wording

  <title>"Replace a belief"</title>
  <hgroup>
    <h1>"Replace a belief"</h1>
    <p>
      "Readers keep this note from chapter {@earlier.chapter} until they reach the chapter of yours."
    </p>
  </hgroup>
  <Quote wording={@belief} class="note-form"/>
  if @progress.bookmark <= @earlier.chapter {
    <ReadOnFirst progress={@progress}>
      "Only a later chapter can replace it, and you haven't finished one."
    </ReadOnFirst>
  } else {
    <NewNoteForm
      kind={@belief.kind}
      name={@belief.name}
      known={@known}
      bookmark={@progress.bookmark}
      earlier={@earlier}
    />
  }
}

view ReadOnFirst(progress: Progress, children: view()) {
  <p>children()</p>
  if progress.bookmark < progress.chapters {
    <p><BookmarkButton progress={progress} class="primary">"Move my bookmark"</BookmarkButton></p>
  }
}

// Unless she has come from a chapter's page, the chapter starts at her bookmark, which is the one
// choice that can't be too early.
view NewNoteForm(
  kind: Kind,
  name: Str,
  known: [Name],
  bookmark: Int,
  chapter: Int? = none,
  earlier: Version? = none,
  adds_name: Bool = false,
) {
  live suggested = min(max(chapter else bookmark, 1), bookmark)
  live other_name = earlier?.wording.other_name
  var draft = Draft<Wording>.blank().preset((edit new) => {
    new.kind.set(kind)
    editing.enter(edit new.name, name)
    new.other_name.set(@other_name)
    editing.enter(edit new.chapter, "{@suggested}")
  })

  live guard = typing_guard("new-note", @suggested, kind, name, @other_name, follows_note: false)

  <form
    id={@guard.form_id}
    class="card note-form"
    edits={edit @draft}
    key={@guard.form_key}
    on.submit={show(await Server.notes.write(earlier?.id, form))}
  >
    <NoteFields
      key={@guard.fields_key}
      draft={edit @draft}
      known={known}
      bookmark={bookmark}
      first={(earlier?.chapter else 0) + 1}
      adds_name={adds_name}
    />
    <footer>
      <button type="button" on.click={router.push("/")}>"Cancel"</button>
      <button class="primary">"Add to the guide"</button>
    </footer>
  </form>
}

view ReviseScreen(id: Text) at "/notes/{id}" in Shell {
  live saved = await Server.notes.version(id)
  live progress = await Server.bookmarks.mine()
  live known = await Server.entries.names()
  var draft = Draft.of(@saved.wording)
  live guard = typing_guard(
    "revision",
    @saved.wording.chapter,
    @saved.wording.kind,
    @saved.wording.name,
    @saved.wording.other_name,
    follows_note: true,
  )

  <title>"Revise your note"</title>
  <h1>"Revise your note"</h1>
  if @saved.chapter > @saved.wording.chapter {
    <p class="alert note-form">
      "A librarian has moved this note to chapter {@saved.chapter}. It won't appear before that, whichever chapter you choose."
    </p>
  }
  <form
    id={@guard.form_id}
    class="card note-form"
    edits={edit @draft}
    key={(id, @guard.form_key)}
    on.submit={
      await Server.notes.revise(id, form)
      show(await Server.notes.whereabouts(id))
    }
  >
    <NoteFields
      key={@guard.fields_key}
      draft={edit @draft}
      known={@known}
      bookmark={@progress.bookmark}
    />
    <footer>
      <button type="button" on.click={show(await Server.notes.whereabouts(id))}>"Cancel"</button>
      <button class="primary">"Save"</button>
    </footer>
  </form>
}

fn show(note: Whereabouts) { router.replace("/guide/{note.tag}") }
