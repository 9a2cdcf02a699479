// Keeps a half-written note from coming back under another chapter, kind or names, where it could
// give something away.
//
// When she returns to a form, the page restores only the fields that she changed. The form fills in
// the others afresh, and by then her bookmark or the saved note may be different. But the page
// quotes her typing in a notice, and doesn't restore it, if a key round it is different. So every
// form for a note does all of this, and has its cases in src/unsaved_typing.tests:
//
//     live guard = typing_guard("my-form", chapter, kind, name, other_name, follows_note: false)
//
//     <form id={@guard.form_id} key={@guard.form_key} edits={edit @draft} …>
//       <NoteFields key={@guard.fields_key} draft={edit @draft} …/>
//
// Each field also has to be tied straight to the draft. If its `on.input` changes a record or a
// list, as a Combobox's does, the page restores the rest of the form without it.
import form_state
import ../../share/subjects { Kind }

// What a form fills in round a note's text, unless she changes it.
data FilledIn { chapter: Int, kind: Kind, name: Text, other_name: Text? }

// Give this what the form would fill in if it were opened now. `follows_note` says that the form
// edits a saved note, so that those fields go on changing with it after she has begun.
pub helper typing_guard(
  id: HtmlName,
  chapter: Int,
  kind: Kind,
  name: Str,
  other_name: Text?,
  follows_note: Bool,
) {
  live filled_in = FilledIn { chapter, kind, name, other_name }
  var begun_with = @filled_in
  var has_changed = false  // since she began, even if it has changed back

  pub live form_id: HtmlName = id

  // This stays as it is while she has unsaved changes, since a new key would empty the form.
  pub live form_key = @begun_with

  // Once the fields have followed a change, the form's key no longer says what they have. They then
  // get a key that a fresh form never has, so her typing is always quoted.
  pub live fields_key = follows_note and @has_changed

  task follow_filled_in {
    restart on (@filled_in, form_state.is_dirty(id))

    if not form_state.is_dirty(id) {
      @begun_with = @filled_in
      @has_changed = false
    } else if @filled_in != @begun_with {
      @has_changed = true
    }
  }
}
