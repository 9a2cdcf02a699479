// What's known of one character or place.
import icons { Icon }
import ../../share/subjects { Kind }
import ../../src/entries
import ./note_card { EarlierBeliefs, NoteList }
import ./shell { Shell }
import ./subject_views { Emblem }

view EntryScreen(kind: Kind, name_key: Text) at "/guide/{kind}/{name_key}" in Shell {
  live entry = await Server.entries.one(kind, name_key)
  live subject = @entry.summary.subject

  <title>{@subject.name}</title>
  <header class="entry-heading">
    <Emblem subject={@subject}/>
    <hgroup>
      <h1>{@subject.name}</h1>
      <p>"{kind.label} · in the guide since chapter {@entry.summary.first_chapter}"</p>
    </hgroup>
    <a class="button primary" href="/write?kind={kind.name}&name={@subject.name}">
      <Icon name={icons.feather}/>"Add a note"
    </a>
  </header>
  <div class="with-aside">
    <div class="stack">
      <h2>"What we know"</h2>
      if @entry.notes.is_empty() {
        <p class="muted">"All that we believed has since been replaced."</p>
      }
      <NoteList cards={@entry.notes}/>
      <EarlierBeliefs cards={@entry.earlier_beliefs}/>
    </div>
  </div>
}
