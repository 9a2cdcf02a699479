// The fields of a note, for writing one and for revising it.
import calls
import editing { Draft }
import icons { Icon }
import text_search
import widgets/combobox
import ../../share/subjects { Kind, Name }
import ../../src/early_names
import ../../src/notes { Wording }
import ../../src/separate_names
import ./report_views { EarlyNameLine }

// `known` are the names in the writer's own guide, and `first` is the earliest chapter to offer.
pub view NoteFields(
  edit draft: Draft<Wording>,
  known: [Name],
  bookmark: Int,
  first: Int = 1,
  adds_name: Bool = false,
) {
  <fieldset class="row">
    <legend>"This note is about a"</legend>
    for kind in Kind.all {
      <label>
        <input type="radio" name="kind" value={kind.name} checked={edit @draft.kind}/>{kind.label}
      </label>
    }
  </fieldset>
  <NameField draft={edit @draft} known={known}/>
  <OtherNameField draft={edit @draft} known={known} has_focus={adds_name}/>
  <div>
    <label for="note-text">"What do we learn?"</label>
    <textarea id="note-text" class="story" rows="4" required value={edit @draft.text}></textarea>
    <small class="muted">"{@draft.text.text().char_count()} of 500 characters"</small>
  </div>
  <div>
    <label for="note-chapter">"Which chapter reveals it?"</label>
    <select id="note-chapter" value={edit @draft.chapter}>
      for chapter in reverse first..=bookmark {
        <option value="{chapter}">"Chapter {chapter}"</option>
      }
    </select>
    <small class="muted">
      "Readers see it once they've finished that chapter. If in doubt, choose a later one."
    </small>
  </div>
  <EarlyNameWarning
    kind={@draft.kind.value() else :character}
    name={@draft.name.text()}
    other_name={@draft.other_name.text()}
    text={@draft.text.text()}
    chapter={@draft.chapter.value() else bookmark}
  />
  <SeparateNameWarning draft={edit @draft} chapter={@draft.chapter.value() else bookmark}/>
}

view SeparateNameWarning(edit draft: Draft<Wording>, chapter: Int) {
  live kind = @draft.kind.value() else Kind.character
  live typed = Text(@draft.name.text().trim())
  live found = Server.separate_names.in_draft(@kind, @typed, chapter)

  fn switch_to(name: Str) {
    editing.enter(edit @draft.name, name)
    if text_search.equals_no_case(@draft.other_name.text().trim(), name) {
      editing.enter(edit @draft.other_name, "")
    }

    Window.focus("note-name")
  }

  <div role="status" class="warnings">
    for other in @found else [] key other.key {
      <div class="report separate-name">
        <Icon name={icons.triangle_alert}/>
        <span>
          "Readers at chapter {chapter} take {@typed} and {other.spelling} for separate {@kind.name}s."
        </span>
        <button type="button" class="link" on.click={switch_to(other.spelling)}>
          "Write under {other.spelling}"
        </button>
      </div>
    }
  </div>
}

view EarlyNameWarning(kind: Kind, name: Str, other_name: Str, text: Str, chapter: Int) {
  live latest = Server.early_names.in_draft(kind, name, text, chapter, other_name)
  live kept = calls.keep_previous(@latest)
  live found = @kept.value else []

  <div role="status" class="warnings">
    for early in @found key early.name.key { <EarlyNameLine early={early}/> }
    if not @found.is_empty() {
      <small class="muted">
        "If the book hasn't given the name by chapter {chapter}, choose a later one."
      </small>
    }
  </div>
}

view NameField(edit draft: Draft<Wording>, known: [Name]) {
  live typed = @draft.name.text()
  live matches = suggestions(known, @typed)

  <div>
    <label for="note-name">"Name"</label>
    <NameInput
      id="note-name"
      required
      value={edit @draft.name}
      options={@matches}
      on.pick={
        editing.enter(edit @draft.name, value.spelling)
        @draft.kind.set(value.kind)
      }
    >
      view row(name) {
        "{name.spelling} " <small class="muted">{name.kind.label}</small>
      }
    </NameInput>
    <small class="muted">
      "Use the name that the book has given by the chapter you choose below."
    </small>
  </div>
}

view OtherNameField(edit draft: Draft<Wording>, known: [Name], has_focus: Bool) {
  live typed = @draft.other_name.text()
  live others = known.filter(it => {
    it.kind == @draft.kind.value()
      and not text_search.equals_no_case(it.spelling, @draft.name.text())
  })

  live matches = suggestions(@others, @typed)

  <div>
    <label for="note-other-name">"Also known as"</label>
    <NameInput
      id="note-other-name"
      autofocus={has_focus}
      value={edit @draft.other_name}
      options={@matches}
      on.pick={editing.enter(edit @draft.other_name, value.spelling)}
    >
      view row(name) { {name.spelling} }
    </NameInput>
    <small class="muted">
      "Optional. The two names become one entry, from the chapter you choose below."
    </small>
  </div>
}

// This isn't a Combobox, and has no `on.input`, for the reason in unsaved_typing.stet.
view NameInput(options: [Name], on.pick: Name, row: view(Name), ...input) {
  live list = combobox.choices(options, on.pick: on.pick(value))

  <input
    type="text"
    role="combobox"
    autocomplete="off"
    aria-autocomplete="list"
    aria-expanded={@list.is_showing}
    aria-controls={@list.id}
    aria-activedescendant={@list.active_id}
    on.click={@list.open()}
    on.beforeinput={@list.start_over()}
    on.keydown={_ = @list.press(event)}
    on.blur={@list.close()}
    ...
  />
  <combobox.Listbox list={@list}>
    view row(name) { row(name) }
  </combobox.Listbox>
}

fn suggestions(known: [Name], typed: Str) -> List<Name> {
  var matches = known.filter(it => text_search.contains(it.spelling, typed))
  matches.truncate(8)
  matches
}
