// The librarian's desk: the notes that may need moving, and those that have been moved.
import icons { Icon }
import ../../src/bookmarks
import ../../src/cards { Card }
import ../../src/desk
import ./note_card { NoteList }
import ./shell { Shell }

view DeskScreen() at "/desk" in Shell {
  live work = await Server.desk.work()
  live progress = await Server.bookmarks.mine()

  <title>"The librarian's desk"</title>
  <header>
    <hgroup>
      <h1>"The librarian's desk"</h1>
      <p>"Move a note that gives things away too early, and it waits for its chapter."</p>
    </hgroup>
    <a class="button" href="/book"><Icon name={icons.book}/>"Edit the book"</a>
    <a class="button" href="/people"><Icon name={icons.user_plus}/>"Invite people"</a>
  </header>
  if @progress.bookmark < @progress.chapters {
    <p class="alert">
      "Your own bookmark protects you here too, so this only goes up to chapter {@progress.bookmark}. To look after the whole guide, move it to chapter {@progress.chapters}."
    </p>
  }
  <Tray id="reported" title="Reported by readers" cards={@work.reported}>
    "No reports are waiting."
  </Tray>
  <Tray id="early" title="Names that may come too early" cards={@work.early}>
    "No note uses a name before the guide introduces it."
  </Tray>
  <Tray id="moved" title="Already moved" cards={@work.moved}>"No notes have been moved."</Tray>
}

// The children are shown if the tray is empty.
view Tray(title: Str, cards: [Card], children: view(), ...section) {
  <section class="stack" ...>
    <h2>"{title} " <span class="count">{cards.size}</span></h2>
    if cards.is_empty() {
      <p class="muted">children()</p>
    } else {
      <NoteList cards={cards} shows_subject={true}/>
    }
  </section>
}
