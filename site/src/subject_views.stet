// How a character or a place is drawn and linked to.
import avatar { Avatar }
import icons { Icon }
import ../../share/subjects { Subject }
import ../../src/entries { Summary }

pub fn address_of(subject: Subject) -> Href { "/guide/{subject.tag()}" }

pub view Emblem(subject: Subject) {
  match subject.kind {
    :character => <Avatar name={subject.name} class="emblem" aria-hidden="true"/>
    :place => <span class="emblem place"><Icon name={icons.mountain}/></span>
  }
}

pub view OtherNames(summary: Summary) {
  if summary.other_names.is_empty() { return }
  <p class="other-names">"Also known as {summary.other_names.join(", ")}"</p>
}

// A subject is new if the story introduces it in the chapter `bookmark`.
pub view EntryCards(summaries: [Summary], bookmark: Int) {
  <ul class="entries">
    for summary in summaries key (summary.subject.kind, summary.subject.key) {
      <li class="card">
        <div class="entry-name">
          <Emblem subject={summary.subject}/>
          <h3><a href={address_of(summary.subject)}>{summary.subject.name}</a></h3>
          if summary.first_chapter == bookmark { <span class="badge warning">"New"</span> }
        </div>
        <OtherNames summary={summary}/>
        <p class="story gist">{summary.gist else "What we believed has since been replaced."}</p>
        <small class="muted">
          "Since chapter {summary.first_chapter} · {summary.note_count.with_noun("note", "notes")}"
        </small>
      </li>
    }
  </ul>
}

pub view SubjectLinks(subjects: [Subject]) {
  <ul class="subject-links">
    for subject in subjects key (subject.kind, subject.key) {
      <li><Emblem subject={subject}/><a href={address_of(subject)}>{subject.name}</a></li>
    }
  </ul>
}
