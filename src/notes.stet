// Writing, revising and removing a note.
import calls { Edit, Seen }
import codec
import unicode
import server/backend { After, Tx, User }
import server/saved_state
import ../share/subjects { Kind }
import ./guide
import ./state { Chapter, Note, NoteText, State, SubjectName }
import ./words

// The part of a note that its writer chooses.
pub data Wording {
  kind: Kind,
  name: SubjectName,
  other_name: SubjectName? = none,
  chapter: Chapter,
  text: NoteText,
}

// A note as someone saw it when she decided what to do with it.
pub data Version { id: Text, wording: Wording, chapter: Chapter }

// Which page a note is on. `tag` is its subject's.
pub data Whereabouts { id: Text, tag: Text }

pub fn Wording.new(note: Note) -> Wording {
  Note { kind, name, other_name, text, .. } = note
  Wording { kind, name, other_name, chapter: note.written_for, text }
}

pub fn Version.new(id: Str, note: Note) -> Version {
  Version { id, wording: Wording(note), chapter: note.chapter() }
}

fn Whereabouts.new(id: Str, note: Note) -> Whereabouts {
  Whereabouts { id, tag: guide.written_under(note).tag() }
}

// Returns the note if it's still as the user saw it, and she may do `action` to it.
pub fn as_seen(db: State, user: User, seen: Seen<Version>, action: state.NoteAction) -> Note {
  note = db.note(user, seen.value.id, action)
  seen.check_unchanged(Version(seen.value.id, note))
  note
}

fn checked(db: State, user: User, wording: Wording) -> Wording {
  db.check_has_finished(user, wording.chapter)
  name = checked_name(wording.name)
  other_name = if wording.other_name is some(typed) {
    some(checked_name(typed, field: "other_name"))
  } else {
    none
  }

  if other_name is some(other) and words.key_of(other) == words.key_of(name) {
    fail calls.invalid("That's the name that this note is written under.", field: "other_name")
  }

  text = NoteText.of(unicode.trim(wording.text)) else fail calls.invalid("The note is blank.")
  Wording { ..wording, name, other_name, text }
}

fn checked_name(typed: SubjectName, field: Str? = none) -> SubjectName {
  if words.key_of(typed).is_empty() {
    fail calls.invalid("A name needs at least one letter or digit.", field: field)
  }

  SubjectName.of(unicode.trim(typed)) else panic("it has a letter or a digit")
}

// The note has the wording that was typed, apart from spaces at either end.
spec fn says(note: Note, typed: Wording) -> Bool {
  note.kind == typed.kind
    and note.written_for == typed.chapter
    and note.name == unicode.trim(typed.name)
    and note.text == unicode.trim(typed.text)
    and match typed.other_name {
      some(other) => note.other_name is some(saved) and saved == unicode.trim(other)
      none => note.other_name is none
    }
}

export query version(user: User, db: State, id: Text) -> Version {
  Version(id, db.note(user, id, :revise))
}

export query whereabouts(user: User, db: State, id: Text) -> Whereabouts {
  Whereabouts(id, db.note(user, id, :read))
}

// The id is random, since gaps between counted ones would tell a reader how many notes are hidden.
export mutation write(
  _user: User,
  replaces: Text?,
  wording: Wording,
) -> After<NewNote, Whereabouts> {
  // So the reply comes from `save` alone, which no_spoilers.stet calls.
  claim never uses saved_state.Store
  claim succeeds and result.value.wording == wording and result.value.replaces == replaces

  After(NewNote { id: codec.hex(Random.bytes(16)), wording, replaces })
}

pub data NewNote { id: Text, wording: Wording, replaces: Text? }

pub NewNote is backend.Change {
  fn save(self, user: User, edit db: State, edit tx: Tx) -> Whereabouts {
    // It's in the guide of just those readers who have reached the chapter that she chose.
    claim if succeeds {
      every reader_id: Text {
        (db.known(reader_id, @id) is not none) == (db.bookmark_of(reader_id) >= @wording.chapter)
      }
    }

    claim if succeeds {
      db.known(user.id, @id) is some(note) and says(note, @wording)
    }

    claim if succeeds and @replaces is some(earlier_id) { db.has_mark(earlier_id, @id) }

    Wording { kind, name, other_name, chapter, text } = checked(db, user, @wording)
    note = Note {
      writer_id: user.id,
      kind,
      name,
      other_name,
      text,
      written_for: chapter,
      written_at: tx.now,
    }

    db.add_note(@id, note)
    if @replaces is some(earlier_id) { db.mark_replacement(user, earlier_id, @id) }
    Whereabouts(@id, note)
  }
}

export mutation revise(user: User, edit db: State, id: Text, change: Edit<Wording>) -> Wording {
  // No reader gets it sooner than the chapter that she now chooses, or than a librarian's move.
  claim if succeeds {
    every reader_id: Text {
      if db.known(reader_id, id) is some(note) {
        db.bookmark_of(reader_id) >= result.chapter
          and note.held_until == (old db).known(user.id, id)?.held_until
      }
    }
  }

  // What's saved and returned is what she typed, and not only consistent with itself.
  claim if succeeds {
    any Edit<Wording>.over(_) returned typed {
      db.known(user.id, id) is some(note) and says(note, typed) and result == Wording(note)
    }
  }

  claim db.keeps_all_but(old db, id)

  saved = db.note(user, id, :revise)
  Wording { kind, name, other_name, chapter, text } = checked(db, user, change.over(Wording(saved)))
  revised = Note { ..saved, kind, name, other_name, text, written_for: chapter }
  db.put_note(id, revised)
  Wording(revised)
}

export mutation remove(user: User, edit db: State, seen: Seen<Version>) {
  claim if succeeds {
    every reader_id: Text { db.known(reader_id, seen.value.id) is none }
  }

  _ = as_seen(db, user, seen, :remove)
  db.remove_note(seen.value.id)
}
