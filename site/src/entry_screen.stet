// What's known of one character or place.
import icons { Icon }
import ../../src/entries
import ./note_card { EarlierBeliefs, NoteList }
import ./shell { Shell }
import ./subject_views { Emblem, OtherNames, SubjectLinks }

view EntryScreen(tag: Text) at "/guide/{tag}" in Shell {
  live entry = await Server.entries.one(tag)
  live subject = @entry.summary.subject

  // The browser's list of visited pages keeps the title, so the name stays out of it.
  <title>{@subject.kind.label}</title>
  <header class="entry-heading">
    <Emblem subject={@subject}/>
    <hgroup>
      <h1>{@subject.name}</h1>
      <p>"{@subject.kind.label} · in the guide since chapter {@entry.summary.first_chapter}"</p>
    </hgroup>
    <a class="button" href="/write?about={@subject.tag()}&adds_name=true">"Add another name"</a>
    <a class="button primary" href="/write?about={@subject.tag()}">
      <Icon name={icons.feather}/>"Add a note"
    </a>
  </header>
  <OtherNames summary={@entry.summary}/>
  <div class="with-aside">
    <div class="stack">
      <h2>"What we know"</h2>
      if @entry.notes.is_empty() {
        <p class="muted">"All that we believed has since been replaced."</p>
      }
      <NoteList cards={@entry.notes}/>
      <EarlierBeliefs cards={@entry.earlier_beliefs}/>
      if not @entry.mentioned_in.is_empty() {
        <section class="stack" id="mentions">
          <h2>"Also mentioned in"</h2>
          <NoteList cards={@entry.mentioned_in} shows_subject={true}/>
        </section>
      }
    </div>
    <aside class="stack">
      <h2>"Connections"</h2>
      if @entry.connections.is_empty() {
        <p class="muted">"When a note names another character or place, they're linked here."</p>
      }
      <SubjectLinks subjects={@entry.connections}/>
    </aside>
  </div>
}
