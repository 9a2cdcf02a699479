// Writing a new note, writing one that replaces another, and revising one.
import editing { Draft }
import form_state
import router
import ../../share/subjects { Kind, Name }
import ../../src/bookmarks { Progress }
import ../../src/entries
import ../../src/notes { Version, Whereabouts, Wording }
import ../../src/replacements
import ./bookmark_dialog { BookmarkButton }
import ./note_fields { NoteFields }
import ./note_words { Quote }
import ./shell { Shell }

// `about` is the tag of a name to fill in, and `adds_name` starts her at the field for another.
view WriteScreen(
  about: Text? = none,
  chapter: Int? = none,
  adds_name: Bool = false,
) at "/write" in Shell {
  live progress = await Server.bookmarks.mine()
  live known = await Server.entries.names()

  // The address may be from further on, or from whoever was signed in before.
  live given = @known.first_where(it => it.id().tag() == about)

  <title>"Write a note"</title>
  <h1>"Write a note"</h1>
  if @progress.bookmark == 0 {
    <ReadOnFirst progress={@progress}>
      "You can write about a chapter once you've finished it."
    </ReadOnFirst>
  } else {
    <NewNoteForm
      kind={@given?.kind else :character}
      name={@given?.spelling else ""}
      chapter={chapter}
      adds_name={adds_name}
      known={@known}
      bookmark={@progress.bookmark}
    />
  }
}

view ReplaceScreen(id: Text) at "/notes/{id}/replace" in Shell {
  live earlier = await Server.replacements.earlier_note(id)
  live progress = await Server.bookmarks.mine()
  live known = await Server.entries.names()
  live belief = @earlier.wording

  <title>"Replace a belief"</title>
  <hgroup>
    <h1>"Replace a belief"</h1>
    <p>
      "Readers keep this note from chapter {@earlier.chapter} until they reach the chapter of yours."
    </p>
  </hgroup>
  <Quote wording={@belief} class="note-form"/>
  if @progress.bookmark <= @earlier.chapter {
    <ReadOnFirst progress={@progress}>
      "Only a later chapter can replace it, and you haven't finished one."
    </ReadOnFirst>
  } else {
    <NewNoteForm
      kind={@belief.kind}
      name={@belief.name}
      known={@known}
      bookmark={@progress.bookmark}
      earlier={@earlier}
    />
  }
}

view ReadOnFirst(progress: Progress, children: view()) {
  <p>children()</p>
  if progress.bookmark < progress.chapters {
    <p><BookmarkButton progress={progress} class="primary">"Move my bookmark"</BookmarkButton></p>
  }
}

// Unless she has come from a chapter's page, the chapter starts at her bookmark, which is the one
// choice that can't be too early.
view NewNoteForm(
  kind: Kind,
  name: Str,
  known: [Name],
  bookmark: Int,
  chapter: Int? = none,
  earlier: Version? = none,
  adds_name: Bool = false,
) {
  live suggested = min(max(chapter else bookmark, 1), bookmark)
  var draft = Draft<Wording>.blank().preset((edit new) => {
    new.kind.set(kind)
    editing.enter(edit new.name, name)
    new.other_name.set(earlier?.wording.other_name)
    editing.enter(edit new.chapter, "{@suggested}")
  })

  live start = starting_point("new-note", Setting {
    chapter: @suggested,
    kind,
    name,
    other_name: earlier?.wording.other_name,
  })

  <form
    id="new-note"
    class="card note-form"
    edits={edit @draft}
    key={@start.key}
    on.submit={show(await Server.notes.write(earlier?.id, form))}
  >
    <NoteFields
      draft={edit @draft}
      known={known}
      bookmark={bookmark}
      first={(earlier?.chapter else 0) + 1}
      adds_name={adds_name}
    />
    <footer>
      <button type="button" on.click={router.push("/")}>"Cancel"</button>
      <button class="primary">"Add to the guide"</button>
    </footer>
  </form>
}

view ReviseScreen(id: Text) at "/notes/{id}" in Shell {
  live saved = await Server.notes.version(id)
  live progress = await Server.bookmarks.mine()
  live known = await Server.entries.names()
  var draft = Draft.of(@saved.wording)
  live start = starting_point("revision", setting_of(@saved.wording))

  <title>"Revise your note"</title>
  <h1>"Revise your note"</h1>
  if @saved.chapter > @saved.wording.chapter {
    <p class="alert note-form">
      "A librarian has moved this note to chapter {@saved.chapter}. It won't appear before that, whichever chapter you choose."
    </p>
  }
  <form
    id="revision"
    class="card note-form"
    edits={edit @draft}
    key={(id, @start.key)}
    on.submit={
      await Server.notes.revise(id, form)
      show(await Server.notes.whereabouts(id))
    }
  >
    // These follow the saved note even once she has begun, and the form's key then no longer says
    // what they had. With a key that a fresh form never has, her typing is always quoted.
    <NoteFields
      key={@start.is_outdated}
      draft={edit @draft}
      known={@known}
      bookmark={@progress.bookmark}
    />
    <footer>
      <button type="button" on.click={show(await Server.notes.whereabouts(id))}>"Cancel"</button>
      <button class="primary">"Save"</button>
    </footer>
  </form>
}

// What a form gives a note's text, unless she changes it.
data Setting { chapter: Int, kind: Kind, name: Text, other_name: Text? }

fn setting_of(wording: Wording) -> Setting {
  Wording { chapter, kind, name, other_name, .. } = wording
  Setting { chapter, kind, name, other_name }
}

// When she comes back to a form, the page restores only the fields that she changed, and quotes
// them instead if the form's key is different. So the key is the setting that she began typing
// with. It stays while she has unsaved changes, since a new key would empty the form.
helper starting_point(form_id: Str, setting: Setting) {
  var begun_with = setting
  var has_changed = false
  pub live key = @begun_with
  pub live is_outdated = @has_changed  // even if the setting has since changed back

  task follow_setting {
    restart on (setting, form_state.is_dirty(form_id))

    if not form_state.is_dirty(form_id) {
      @begun_with = setting
      @has_changed = false
    } else if setting != @begun_with {
      @has_changed = true
    }
  }
}

fn show(note: Whereabouts) { router.replace("/guide/{note.tag}") }
