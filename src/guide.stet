// Assembles the guide from what one reader has reached. This is never given anything else, so
// whatever it lists or counts is safe to show her.
import json { Json }
import ../share/subjects { Kind, Name, NameId, Subject }
import ./joins { Headings, Join, heading }
import ./mentions { Finder, Mention }
import ./state { Note, Reached, Reading }
import ./words

// All that's known of one subject, under the name that heads it. There's at least one note, and
// they're in the story's order.
pub data Entry { subject: Subject, notes: List<Reached> }

pub fn Entry.first_chapter(self) -> Int { @notes[0].note.chapter() }

pub fn Entry.standing(self) -> List<Reached> { @notes.filter(it => not it.is_replaced) }

// A name enters the guide with the first note that has it in either field, and is spelled as it is
// there.
pub data Introduction { name: Name, first_chapter: Int }

pub Introduction is Json { name as "subject" }  // for pages that are already open

pub fn id_of(kind: Kind, name: Str) -> NameId { NameId { kind, key: words.key_of(name) } }

pub fn written_under(note: Note) -> NameId {
  // The claims and the code both call this, so only this claim would notice a mistake in it.
  claim result.kind == note.kind and result.key == words.key_of(note.name)

  id_of(note.kind, note.name)
}

pub fn also_known_as(note: Note) -> NameId? { id_of(note.kind, try note.other_name) }

// The one that it's written under, and any other that it gives its subject.
pub fn own_names(note: Note) -> List<NameId> {
  own = written_under(note)
  if also_known_as(note) is some(other) { [own, other] } else { [own] }
}

// The joins of those of `notes` that stand, in the story's order.
pub fn joins_in(notes: [Reached]) -> List<Join> {
  claim every it in notes {
    if not it.is_replaced and it.note.other_name is not none {
      any join in result { is_made_by(join, it.note) }
    }
  }

  claim every join in result {
    any it in notes { not it.is_replaced and is_made_by(join, it.note) }
  }

  in_story_order(notes.filter(it => not it.is_replaced and it.note.other_name is not none))
    .map(it => Join {
      name: written_under(it.note),
      other: also_known_as(it.note) else panic("it has just been picked for having one"),
    })
}

spec fn is_made_by(join: Join, note: Note) -> Bool {
  join.name == NameId { kind: note.kind, key: words.key_of(note.name) }
    and note.other_name is some(other)
    and join.other == NameId { kind: note.kind, key: words.key_of(other) }
}

// Whether one of `notes` belongs to the subject that has this heading, for a reader who has those.
pub spec fn is_about(reached: Reached, subject: Subject, notes: [Reached]) -> Bool {
  heading(joins_in(notes), written_under(reached.note)) == subject.heading()
}

// It has each of `notes` that's about its subject, once, and no other.
pub spec fn Entry.gathers(self, notes: [Reached]) -> Bool {
  is_permutation(@notes, notes.filter(it => is_about(it, @subject, notes)))
}

pub proof fn count_gathered(entry: Entry, notes: [Reached], wanted: fn(Reached) -> Bool) {
  require entry.gathers(notes)
  claim entry.notes.count(wanted)
    == notes.count(it => is_about(it, entry.subject, notes) and wanted(it))
  claim every it in entry.notes { notes.has(it) and is_about(it, entry.subject, notes) }
  claim every it in notes {
    if is_about(it, entry.subject, notes) { entry.notes.has(it) }
  }
}

pub type Guide {
  pub readonly reading: Reading,
  pub readonly entries: Map<NameId, Entry>,  // by heading, as the story introduces them
  headings: Headings,
  introductions: Map<NameId, Introduction>,  // of each name that she has reached, in order
  other_names: Map<NameId, List<Name>>,      // by heading
  notes: Map<Text, Note>,
  link_finder: Finder,
  // This also finds a name that has left her guide, since others still have it.
  name_finder: Finder,
}
  claim @headings.follow(joins_in(@reading.notes))
  claim every it in @reading.notes { introduces_names_of(@introductions, it.note) }
  // Each note is in its subject's entry, and there's no entry without one.
  claim every it in @reading.notes { @entries.has(@headings.of(written_under(it.note))) }
  claim every key, entry in @entries {
    key == entry.subject.heading() and entry.notes.size > 0 and entry.gathers(@reading.notes)
  }

pub fn Guide.new(take reading: Reading) -> Guide {
  claim identical(result.reading, reading)
  claim joins_in(reading.notes) returns _

  story = in_story_order(reading.notes)
  headings = Headings(joins_in(reading.notes))
  introductions = introductions_in(story)
  entries = entries_of(story, headings, introductions)

  var in_guide = List<Name>(), other_names = Map<NameId, List<Name>>()
  for id, introduced in introductions {
    head = headings.of(id)
    if entries.has(head) { in_guide.push(introduced.name) }
    if head != id { other_names.get_or_insert(head, []).push(introduced.name) }
  }

  notes = Map.of(reading.notes, it => (it.id, it.note))
  link_finder = Finder(in_guide)
  name_finder = Finder(introductions.map((_, it) => it.name))
  Guide { reading, entries, headings, introductions, other_names, notes, link_finder, name_finder }
}

spec fn introduces_names_of(introductions: Map<NameId, Introduction>, note: Note) -> Bool {
  introductions.has(NameId { kind: note.kind, key: words.key_of(note.name) })
    and if note.other_name is some(other) {
      introductions.has(NameId { kind: note.kind, key: words.key_of(other) })
    }
}

fn introductions_in(story: [Reached]) -> Map<NameId, Introduction> {
  claim every it in story { introduces_names_of(result, it.note) }

  var introductions = Map<NameId, Introduction>()
  for done, reached in story {
    invariant every it in story[..done] { introduces_names_of(introductions, it.note) }

    introduce(edit introductions, reached.note, reached.note.name)
    if reached.note.other_name is some(other) { introduce(edit introductions, reached.note, other) }
  }

  introductions
}

fn introduce(edit introductions: Map<NameId, Introduction>, note: Note, spelling: Str) {
  name = Name { kind: note.kind, key: words.key_of(spelling), spelling }
  _ = introductions.get_or_insert(name.id(), Introduction { name, first_chapter: note.chapter() })
}

fn entries_of(
  story: [Reached],
  headings: Headings,
  introductions: Map<NameId, Introduction>,
) -> Map<NameId, Entry> {
  claim every it in story { result.has(headings.of(written_under(it.note))) }
  claim every key, entry in result {
    key == entry.subject.heading()
      and entry.notes.size > 0
      and identical(entry.notes[..], story.filter(it => headings.of(written_under(it.note)) == key))
  }

  var entries = Map<NameId, Entry>()
  for done, reached in story {
    invariant every it in story[..done] { entries.has(headings.of(written_under(it.note))) }
    invariant every key, entry in entries {
      key == entry.subject.heading()
        and entry.notes.size > 0
        and identical(
          entry.notes[..],
          story[..done].filter(it => headings.of(written_under(it.note)) == key),
        )
    }

    head = headings.of(written_under(reached.note))
    introduced = introductions.get(head) else panic("a heading is the name of one of the notes")
    subject = Subject { kind: head.kind, key: head.key, name: introduced.name.spelling }
    entries.get_or_insert(head, Entry { subject, notes: [] }).notes.push(reached)
  }

  entries
}

pub fn Guide.note(self, id: Str) -> read Note {
  @notes.get(id) else panic("a reading refers only to its own notes")
}

pub fn Guide.subjects(self) -> List<Subject> { @entries.map((_, entry) => entry.subject) }

// Every name of every subject. One that has no notes is here only while it's joined.
pub fn Guide.current_names(self) -> List<Name> {
  @introductions.values().map(it => it.name).filter(it => @entry_named(it.id()) is not none)
}

pub fn Guide.other_names_of(self, subject: Subject) -> List<Name> {
  @other_names.get(subject.heading()) else []
}

pub fn Guide.subject_of(self, note: Note) -> Subject { @subject_named(written_under(note)) }

fn Guide.subject_named(self, name: NameId) -> Subject {
  entry = @entry_named(name) else panic("each note, and each name that's linked, has an entry")
  entry.subject
}

pub fn Guide.entry_named(self, name: NameId) -> read Entry? {
  from self

  @entries.get(@headings.of(name))
}

pub fn Guide.entry_of(self, subject: Subject) -> read Entry {
  @entry_named(subject.heading()) else panic("each subject has an entry")
}

pub proof fn Guide.knows_joined_names(self) {
  claim every join in joins_in(@reading.notes) {
    @introductions.has(join.other) and @entries.has(@headings.of(join.other))
  }

  joins.joined_names_share_a_heading(joins_in(@reading.notes))
}

pub fn Guide.entry_tagged(self, tag: Str) -> read Entry? {
  claim every id, _ in @introductions {
    if id.tag() returns own {
      own != tag or not @entries.has(@headings.of(id)) or result is not none
    }
  }

  claim if result is some(entry) {
    entry.notes.size > 0 and entry.gathers(@reading.notes) and any id, _ in @introductions {
      id.tag() == tag and @headings.of(id) == entry.subject.heading()
    }
  }

  for id, _ in @introductions {
    if id.tag() == tag and @entry_named(id) is some(entry) { return entry }
  }

  none
}

pub fn Guide.introduction_of(self, name: NameId) -> Introduction? { @introductions.get(name) }

// There's one for each time that the text gives a name.
pub fn Guide.introductions_for(self, text: Str) -> List<Introduction> {
  @name_finder.find(text).map(it => @introductions[it.name])
}

// The other subjects that a note names, each under its heading. None of its own subject's names
// counts, even where a namesake of the other kind came first.
pub fn Guide.mentions_in(self, note: Note) -> List<Mention> {
  own = @headings.of(written_under(note))
  var found = @link_finder.find(note.text)
  found.retain(it => @headings.of(NameId { kind: note.kind, key: it.name.key }) != own)
  found.map(it => Mention { subject: @subject_named(it.name), start: it.start, end: it.end })
}

pub fn Guide.mentions_subject(self, note: Note, subject: Subject) -> Bool {
  @mentions_in(note).any(mention => mention.subject == subject)
}

pub fn in_story_order(notes: [Reached]) -> List<Reached> {
  notes.sorted_by(it => (it.note.chapter(), it.note.written_at))
}
