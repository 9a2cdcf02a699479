// Assembles the guide from what one reader has reached. This is never given anything else, so
// whatever it lists or counts is safe to show her.
import ../share/subjects { Kind, Subject, tag_of }
import ./mentions { Finder, Mention }
import ./state { Note, Reached, Reading }
import ./words

// All that's known of one subject. There's at least one note, and they're in the story's order.
pub data Entry { subject: Subject, notes: List<Reached> }

pub fn Entry.first_chapter(self) -> Int { @notes[0].note.chapter() }

pub fn Entry.standing(self) -> List<Reached> { @notes.filter(it => not it.is_replaced) }

pub spec fn is_about(reached: Reached, kind: Kind, key: Str) -> Bool {
  reached.note.kind == kind and words.key_of(reached.note.name) == key
}

// It has each of `notes` that's about its subject, once, and no other.
pub spec fn Entry.gathers(self, notes: [Reached]) -> Bool {
  is_permutation(@notes, notes.filter(it => is_about(it, @subject.kind, @subject.key)))
}

pub proof fn count_gathered(entry: Entry, notes: [Reached], wanted: fn(Reached) -> Bool) {
  require entry.gathers(notes)
  claim entry.notes.count(wanted)
    == notes.count(it => is_about(it, entry.subject.kind, entry.subject.key) and wanted(it))
  claim every it in entry.notes {
    notes.has(it) and is_about(it, entry.subject.kind, entry.subject.key)
  }

  claim every it in notes {
    if is_about(it, entry.subject.kind, entry.subject.key) { entry.notes.has(it) }
  }
}

pub type Guide {
  pub readonly reading: Reading,
  pub readonly entries: Map<(Kind, Text), Entry>,  // in the order that the story introduces them
  notes: Map<Text, Note>,
  finder: Finder,
}
  // Each note is in its subject's entry, and there's no entry without one.
  claim every it in @reading.notes { @entries.has((it.note.kind, words.key_of(it.note.name))) }
  claim every key, entry in @entries {
    key == (entry.subject.kind, entry.subject.key)
      and entry.notes.size > 0
      and entry.gathers(@reading.notes)
  }

pub fn Guide.new(take reading: Reading) -> Guide {
  claim identical(result.reading, reading)

  var entries = Map<(Kind, Text), Entry>()
  story = in_story_order(reading.notes)
  for done, reached in story {
    invariant every it in story[..done] { entries.has((it.note.kind, words.key_of(it.note.name))) }
    invariant every key, entry in entries {
      key == (entry.subject.kind, entry.subject.key)
        and entry.notes.size > 0
        and identical(entry.notes[..], story[..done].filter(it => is_about(it, key.0, key.1)))
    }

    // The earliest note decides how a name is spelled.
    (kind, name) = (reached.note.kind, reached.note.name)
    subject = Subject { kind, key: words.key_of(name), name }
    entries.get_or_insert((kind, subject.key), Entry { subject, notes: [] }).notes.push(reached)
  }

  notes = Map.of(reading.notes, it => (it.id, it.note))
  finder = Finder(entries.map((_, entry) => entry.subject))
  Guide { reading, entries, notes, finder }
}

pub fn Guide.note(self, id: Str) -> read Note {
  @notes.get(id) else panic("a reading refers only to its own notes")
}

pub fn Guide.name_of(self, reader_id: Str) -> Text { @reading.names.get(reader_id) else "" }

pub fn Guide.subjects(self) -> List<Subject> { @entries.map((_, entry) => entry.subject) }

pub fn Guide.subject_of(self, note: Note) -> Subject {
  entry = @entries.get((note.kind, words.key_of(note.name))) else panic("each note has an entry")
  entry.subject
}

pub fn Guide.entry_of(self, subject: Subject) -> read Entry {
  @entries.get((subject.kind, subject.key)) else panic("each subject has an entry")
}

pub fn Guide.entry_tagged(self, tag: Str) -> read Entry? {
  claim every key, _ in @entries {
    if tag_of(key.0, key.1) returns own { own != tag or result is not none }
  }

  claim if result is some(entry) {
    entry.subject.tag() == tag and entry.notes.size > 0 and entry.gathers(@reading.notes)
  }

  for key, entry in @entries {
    if tag_of(key.0, key.1) == tag { return entry }
  }

  none
}

pub fn Guide.subjects_named(self, text: Str) -> List<Subject> {
  @finder.find(text).map(it => it.subject)
}

// The other subjects that a note names.
pub fn Guide.mentions_in(self, note: Note) -> List<Mention> {
  own = @subject_of(note)
  @finder.find(note.text).filter(it => it.subject.key != own.key)
}

pub fn Guide.names_subject(self, note: Note, subject: Subject) -> Bool {
  @mentions_in(note).any(mention => mention.subject == subject)
}

pub fn in_story_order(notes: [Reached]) -> List<Reached> {
  notes.sorted_by(it => (it.note.chapter(), it.note.written_at))
}
