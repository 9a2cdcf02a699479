// The story so far, a chapter at a time.
import icons { Icon }
import ../../src/bookmarks
import ../../src/chapters { Recap }
import ./entry_list { NoEntries }
import ./note_card { EarlierBeliefs, NoteList }
import ./shell { Shell }
import ./subject_views { SubjectLinks }

view ChapterScreen(number: Int? = none) at "/chapters" in Shell {
  live found = await Server.chapters.recap(number)
  live progress = await Server.bookmarks.mine()

  <title>"Chapters"</title>
  if @found is none {
    <h1>"Chapters"</h1>
    <NoEntries bookmark={0}/>
  }

  recap = @found else return

  <Heading recap={recap}/>
  <div class="with-aside">
    <div class="stack">
      <h2>"What we learn"</h2>
      if recap.notes.is_empty() {
        <p class="muted">
          "The guide has nothing from this chapter. If you remember something, write it down."
        </p>
      }
      <NoteList cards={recap.notes} shows_subject={true}/>
      <EarlierBeliefs cards={recap.earlier_beliefs} shows_subject={true}/>
    </div>
    <aside class="stack">
      if not recap.introduces.is_empty() {
        <h2>"New in this chapter"</h2>
        <SubjectLinks subjects={recap.introduces}/>
      }
      <h2>"The story so far"</h2>
      <Contents recap={recap} chapters={@progress.chapters}/>
    </aside>
  </div>
}

view Heading(recap: Recap) {
  <header>
    <h1>"Chapter {recap.number}"</h1>
    if recap.number > 1 {
      <a
        class="button icon"
        aria-label="Previous chapter"
        href="/chapters?number={recap.number - 1}"
      >
        <Icon name={icons.chevron_left}/>
      </a>
    }
    if recap.number < recap.note_counts.size {
      <a class="button icon" aria-label="Next chapter" href="/chapters?number={recap.number + 1}">
        <Icon name={icons.chevron_right}/>
      </a>
    }
    <a class="button primary" href="/write?chapter={recap.number}">
      <Icon name={icons.feather}/>"Write a note"
    </a>
  </header>
}

// The chapters that she has finished, each with its count of notes. The rest are only numbers.
view Contents(recap: Recap, chapters: Int) {
  <nav class="contents" aria-label="Chapters">
    for i, count in recap.note_counts key i {
      <a
        href="/chapters?number={i + 1}"
        aria-current={if i + 1 == recap.number { "page" }}
        aria-label="Chapter {i + 1}, {count.with_noun("note", "notes")}"
      >
        <b>{i + 1}</b>
        <small>{"•".repeat(min(count, 4))}</small>
      </a>
    }
    for later in recap.note_counts.size + 1..=chapters {
      <span aria-hidden="true">{later}</span>
    }
  </nav>
}
