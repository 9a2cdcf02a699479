// A note as the page shows it.
import ../share/subjects { Subject }
import ./early_names
import ./guide { Guide, Introduction, in_story_order, written_under }
import ./mentions { Passage }
import ./notes { Version }
import ./state { OpenReport, Reached, Replacement }

// The note at the other end of a replacement.
pub data Link {
  key id: Text,
  subject: Subject,
  chapter: Int,
  text: Text,
  other_name: Text?,
  may_unmark: Bool,
}

pub data ShownReport { key reporter_id: Text, reporter: Text, is_mine: Bool, belongs_in: Int? }

pub data Card {
  key id: Text,
  version: Version,
  subject: Subject,
  is_under_heading: Bool,  // or else it's written under another of its subject's names
  passages: List<Passage>,
  writer: Text,
  is_mine: Bool,
  may_remove: Bool,
  may_move: Bool,
  may_identify_writer: Bool,
  replaces: List<Link>,
  replaced_by: Link?,  // the earliest, if there are several
  reports: List<ShownReport>,
  early_names: List<Introduction>,  // only for someone who could do something about them
}

pub spec fn Card.shows(self, reached: Reached) -> Bool {
  Reached { id, note, .. } = reached
  @id == id
    and @version.id == id
    and @version.chapter == note.chapter()
    and @version.wording.name == note.name
    and @version.wording.other_name == note.other_name
    and @version.wording.text == note.text
    and mentions.joined(@passages) == note.text.bytes
}

// There's one card for each of `notes` that `wanted` picks, and no other.
pub spec fn show_just(cards: [Card], notes: [Reached], wanted: fn(Reached) -> Bool) -> Bool {
  cards.size == notes.count(wanted)
    and (every it in notes {
      if wanted(it) {
        any card in cards { card.shows(it) }
      }
    })
    and (every card in cards {
      any it in notes { wanted(it) and card.shows(it) }
    })
}

pub fn Card.new(guide: Guide, reached: Reached) -> Card {
  claim result.shows(reached)

  // The page fades a note that has a replacement.
  claim if guide.reading.notes.has(reached) {
    (result.replaced_by is not none) == reached.is_replaced
  }

  Reached { id, note, .. } = reached
  subject = guide.subject_of(note)
  replacements = guide.reading.replacements
  is_mine = note.writer_id == guide.reading.reader_id
  may_move = guide.reading.may(:move, note)
  Card {
    id,
    version: Version(id, note),
    subject,
    is_under_heading: written_under(note) == subject.heading(),
    passages: mentions.passages(note.text, guide.mentions_in(note)),
    writer: guide.reading.reader_name(note.writer_id),
    is_mine,
    may_remove: guide.reading.may(:remove, note),
    may_move,
    may_identify_writer: guide.reading.may(:identify_writer, note),
    replaces: replacements
      .filter(it => it.later_id == id)
      .map(it => link(guide, it, it.earlier_id))
      .sorted_by(it => it.chapter),
    replaced_by: replacements
      .filter(it => it.earlier_id == id)
      .map(it => link(guide, it, it.later_id))
      .min_by(it => it.chapter),
    reports: guide.reading.reports.filter(it => it.note_id == id).map(it => shown(guide, it)),
    early_names: if is_mine or may_move { early_names.in_note(guide, note) } else { [] },
  }
}

pub fn of(guide: Guide, notes: [Reached]) -> List<Card> {
  claim result.size == notes.size and every i, card in result { card.shows(notes[i]) }
  claim every it in notes {
    any card in result { card.shows(it) }
  }

  claim every card in result {
    any it in notes { card.shows(it) }
  }

  notes.map(it => Card(guide, it))
}

// The notes that `wanted` picks, in the story's order.
pub fn matching(guide: Guide, wanted: fn(Reached) -> Bool) -> List<Card> {
  claim show_just(result, guide.reading.notes, wanted)

  of(guide, in_story_order(guide.reading.notes.filter(wanted)))
}

fn link(guide: Guide, replacement: Replacement, id: Str) -> Link {
  note = guide.note(id)
  Link {
    id,
    subject: guide.subject_of(note),
    chapter: note.chapter(),
    text: note.text,
    other_name: note.other_name,
    may_unmark: guide.reading.may_unmark(replacement),
  }
}

fn shown(guide: Guide, report: OpenReport) -> ShownReport {
  ShownReport {
    reporter_id: report.reporter_id,
    reporter: guide.reading.reader_name(report.reporter_id),
    is_mine: report.reporter_id == guide.reading.reader_id,
    belongs_in: report.belongs_in,
  }
}
