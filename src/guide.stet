// Assembles the guide from what one reader has reached. This is never given anything else, so
// whatever it lists or counts is safe to show her.
import ../share/subjects { Kind, NameId, Subject }
import ./joins { Headings, Join, heading }
import ./mentions { Finder, Mention }
import ./state { Note, Reached, Reading }
import ./words

// All that's known of one subject, under the name that heads it. There's at least one note, and
// they're in the story's order.
pub data Entry { subject: Subject, notes: List<Reached> }

pub fn Entry.first_chapter(self) -> Int { @notes[0].note.chapter() }

pub fn Entry.standing(self) -> List<Reached> { @notes.filter(it => not it.is_replaced) }

// A name, as it's spelled by the first note that has it in either field.
pub data Name { subject: Subject, first_chapter: Int }

pub fn name_id(subject: Subject) -> NameId { NameId { kind: subject.kind, key: subject.key } }

pub fn id_of(kind: Kind, name: Str) -> NameId { NameId { kind, key: words.key_of(name) } }

pub fn written_under(note: Note) -> NameId {
  // The claims and the code both call this, so only this claim would notice a mistake in it.
  claim result.kind == note.kind and result.key == words.key_of(note.name)

  id_of(note.kind, note.name)
}

pub fn also_known_as(note: Note) -> NameId? { id_of(note.kind, try note.other_name) }

pub fn names_of(note: Note) -> List<NameId> {
  own = written_under(note)
  if also_known_as(note) is some(other) { [own, other] } else { [own] }
}

// The joins of those of `notes` that stand, in the story's order.
pub fn joins_in(notes: [Reached]) -> List<Join> {
  claim every it in notes {
    if not it.is_replaced and it.note.other_name is not none {
      any join in result { is_made_by(join, it.note) }
    }
  }

  claim every join in result {
    any it in notes { not it.is_replaced and is_made_by(join, it.note) }
  }

  in_story_order(notes.filter(it => not it.is_replaced and it.note.other_name is not none))
    .map(it => Join {
      name: written_under(it.note),
      other: also_known_as(it.note) else panic("it has just been picked for having one"),
    })
}

spec fn is_made_by(join: Join, note: Note) -> Bool {
  join.name == NameId { kind: note.kind, key: words.key_of(note.name) }
    and note.other_name is some(other)
    and join.other == NameId { kind: note.kind, key: words.key_of(other) }
}

// Whether one of `notes` belongs to the subject that has this heading, for a reader who has those.
pub spec fn is_about(reached: Reached, subject: Subject, notes: [Reached]) -> Bool {
  heading(joins_in(notes), written_under(reached.note))
    == NameId { kind: subject.kind, key: subject.key }
}

// It has each of `notes` that's about its subject, once, and no other.
pub spec fn Entry.gathers(self, notes: [Reached]) -> Bool {
  is_permutation(@notes, notes.filter(it => is_about(it, @subject, notes)))
}

pub proof fn count_gathered(entry: Entry, notes: [Reached], wanted: fn(Reached) -> Bool) {
  require entry.gathers(notes)
  claim entry.notes.count(wanted)
    == notes.count(it => is_about(it, entry.subject, notes) and wanted(it))
  claim every it in entry.notes { notes.has(it) and is_about(it, entry.subject, notes) }
  claim every it in notes {
    if is_about(it, entry.subject, notes) { entry.notes.has(it) }
  }
}

pub type Guide {
  pub readonly reading: Reading,
  pub readonly entries: Map<NameId, Entry>,  // by heading, as the story introduces them
  headings: Headings,
  names: Map<NameId, Name>,  // all that she has reached, in the order that they enter
  other_names: Map<NameId, List<Subject>>,  // by heading
  notes: Map<Text, Note>,
  link_finder: Finder,
  // This also finds a name that has left her guide, since others still have it.
  name_finder: Finder,
}
  claim @headings.follow(joins_in(@reading.notes))
  claim every it in @reading.notes { has_names_of(@names, it.note) }
  // Each note is in its subject's entry, and there's no entry without one.
  claim every it in @reading.notes { @entries.has(@headings.of(written_under(it.note))) }
  claim every key, entry in @entries {
    key == NameId { kind: entry.subject.kind, key: entry.subject.key }
      and entry.notes.size > 0
      and entry.gathers(@reading.notes)
  }

pub fn Guide.new(take reading: Reading) -> Guide {
  claim identical(result.reading, reading)
  claim joins_in(reading.notes) returns _

  story = in_story_order(reading.notes)
  headings = Headings(joins_in(reading.notes))
  names = names_in(story)
  entries = entries_of(story, headings, names)

  var in_guide = List<Subject>(), other_names = Map<NameId, List<Subject>>()
  for id, name in names {
    head = headings.of(id)
    if entries.has(head) { in_guide.push(name.subject) }
    if head != id { other_names.get_or_insert(head, []).push(name.subject) }
  }

  notes = Map.of(reading.notes, it => (it.id, it.note))
  (link_finder, name_finder) = (Finder(in_guide), Finder(names.map((_, name) => name.subject)))
  Guide { reading, entries, headings, names, other_names, notes, link_finder, name_finder }
}

spec fn has_names_of(names: Map<NameId, Name>, note: Note) -> Bool {
  names.has(NameId { kind: note.kind, key: words.key_of(note.name) })
    and if note.other_name is some(other) {
      names.has(NameId { kind: note.kind, key: words.key_of(other) })
    }
}

fn names_in(story: [Reached]) -> Map<NameId, Name> {
  claim every it in story { has_names_of(result, it.note) }

  var names = Map<NameId, Name>()
  for done, reached in story {
    invariant every it in story[..done] { has_names_of(names, it.note) }

    add_name(edit names, reached.note, reached.note.name)
    if reached.note.other_name is some(other) { add_name(edit names, reached.note, other) }
  }

  names
}

fn add_name(edit names: Map<NameId, Name>, note: Note, name: Str) {
  subject = Subject { kind: note.kind, key: words.key_of(name), name }
  _ = names.get_or_insert(name_id(subject), Name { subject, first_chapter: note.chapter() })
}

fn entries_of(
  story: [Reached],
  headings: Headings,
  names: Map<NameId, Name>,
) -> Map<NameId, Entry> {
  claim every it in story { result.has(headings.of(written_under(it.note))) }
  claim every key, entry in result {
    key == NameId { kind: entry.subject.kind, key: entry.subject.key }
      and entry.notes.size > 0
      and identical(entry.notes[..], story.filter(it => headings.of(written_under(it.note)) == key))
  }

  var entries = Map<NameId, Entry>()
  for done, reached in story {
    invariant every it in story[..done] { entries.has(headings.of(written_under(it.note))) }
    invariant every key, entry in entries {
      key == NameId { kind: entry.subject.kind, key: entry.subject.key }
        and entry.notes.size > 0
        and identical(
          entry.notes[..],
          story[..done].filter(it => headings.of(written_under(it.note)) == key),
        )
    }

    head = headings.of(written_under(reached.note))
    name = names.get(head) else panic("a heading is the name of one of the notes")
    subject = Subject { kind: head.kind, key: head.key, name: name.subject.name }
    entries.get_or_insert(head, Entry { subject, notes: [] }).notes.push(reached)
  }

  entries
}

pub fn Guide.note(self, id: Str) -> read Note {
  @notes.get(id) else panic("a reading refers only to its own notes")
}

pub fn Guide.name_of(self, reader_id: Str) -> Text { @reading.names.get(reader_id) else "" }

pub fn Guide.subjects(self) -> List<Subject> { @entries.map((_, entry) => entry.subject) }

// Each subject under each of its names. A name that has no notes is here only while it's joined.
pub fn Guide.current_names(self) -> List<Subject> {
  @names.values().map(it => it.subject).filter(it => @entry_named(name_id(it)) is not none)
}

pub fn Guide.other_names_of(self, subject: Subject) -> List<Subject> {
  @other_names.get(name_id(subject)) else []
}

pub fn Guide.subject_of(self, note: Note) -> Subject {
  entry = @entry_named(written_under(note)) else panic("each note has an entry")
  entry.subject
}

pub fn Guide.entry_named(self, name: NameId) -> read Entry? {
  from self

  @entries.get(@headings.of(name))
}

pub fn Guide.entry_of(self, subject: Subject) -> read Entry {
  @entry_named(name_id(subject)) else panic("each subject has an entry")
}

pub proof fn Guide.knows_joined_names(self) {
  claim every join in joins_in(@reading.notes) {
    @names.has(join.other) and @entries.has(@headings.of(join.other))
  }

  joins.joined_names_share_a_heading(joins_in(@reading.notes))
}

pub fn Guide.entry_tagged(self, tag: Str) -> read Entry? {
  claim every id, _ in @names {
    if id.tag() returns own {
      own != tag or not @entries.has(@headings.of(id)) or result is not none
    }
  }

  claim if result is some(entry) {
    entry.notes.size > 0 and entry.gathers(@reading.notes) and any id, _ in @names {
      id.tag() == tag and @headings.of(id) == name_id(entry.subject)
    }
  }

  for id, _ in @names {
    if id.tag() == tag and @entry_named(id) is some(entry) { return entry }
  }

  none
}

pub fn Guide.name(self, id: NameId) -> Name? { @names.get(id) }

pub fn Guide.names_given(self, text: Str) -> List<Name> {
  @name_finder.find(text).map(it => @names[name_id(it.subject)])
}

// The other subjects that a note names, each under its heading. None of its own subject's names
// counts, even where a namesake of the other kind came first.
pub fn Guide.mentions_in(self, note: Note) -> List<Mention> {
  own = @headings.of(written_under(note))
  var found = @link_finder.find(note.text)
  found.retain(it => @headings.of(NameId { kind: note.kind, key: it.subject.key }) != own)
  for edit mention in found { mention.subject = @entry_of(mention.subject).subject }
  found
}

pub fn Guide.names_subject(self, note: Note, subject: Subject) -> Bool {
  @mentions_in(note).any(mention => mention.subject == subject)
}

pub fn in_story_order(notes: [Reached]) -> List<Reached> {
  notes.sorted_by(it => (it.note.chapter(), it.note.written_at))
}
