// The guide's list of characters and places, and the page of each.
import calls
import server/backend { User }
import ../share/subjects { Name, NameId, Subject }
import ./cards { Card }
import ./guide { Entry, Guide, count_gathered, is_about, joins_in }
import ./joins { heading }
import ./state { Reached, State }
import ./words

// `gist` is the first note that stands, which usually says who or where this is.
pub data Summary {
  subject: Subject,
  other_names: List<Text>,
  gist: Text?,
  note_count: Int,
  first_chapter: Int,
  latest_chapter: Int,
}

// It counts the subject's notes that stand, and quotes one of them if there are any.
pub spec fn Summary.sums_up(self, notes: [Reached]) -> Bool {
  @note_count == notes.count(it => stands_under(it, @subject, notes)) and match @gist {
    some(text) => any it in notes { stands_under(it, @subject, notes) and it.note.text == text }
    none => @note_count == 0
  }
}

spec fn stands_under(reached: Reached, subject: Subject, notes: [Reached]) -> Bool {
  is_about(reached, subject, notes) and not reached.is_replaced
}

pub fn Summary.new(guide: Guide, entry: Entry) -> Summary {
  proved require entry.gathers(guide.reading.notes)
  claim result.subject == entry.subject and result.sums_up(guide.reading.notes)

  proof count_gathered(entry, guide.reading.notes, it => not it.is_replaced)
  standing = entry.standing()
  Summary {
    subject: entry.subject,
    other_names: guide.other_names_of(entry.subject).map(it => it.spelling),
    gist: standing.first()?.note.text,
    note_count: standing.size,
    first_chapter: entry.first_chapter(),
    latest_chapter: entry.notes[entry.notes.size - 1].note.chapter(),
  }
}

// Each note's subject is summed up, and none is listed twice or without a note.
spec fn lists_just(summaries: [Summary], notes: [Reached]) -> Bool {
  (every summary in summaries { summary.sums_up(notes) })
    and (every it in notes {
      any summary in summaries { is_about(it, summary.subject, notes) }
    })
    and (every i, summary in summaries {
      (kind, key) = (summary.subject.kind, summary.subject.key)
      (any it in notes { is_about(it, summary.subject, notes) }) and every j in 0..i {
        summaries[j].subject.kind != kind or summaries[j].subject.key != key
      }
    })
}

export query list(user: User, db: State) -> List<Summary> {
  claim succeeds and lists_just(result, db.reached_by(user.id))

  summaries_in(Guide(db.reading(user)))
}

fn summaries_in(guide: Guide) -> List<Summary> {
  claim lists_just(result, guide.reading.notes)

  summaries = guide.entries.map((_, entry) => Summary(guide, entry))
  prove summaries.size == guide.entries.size
  prove every i, summary in summaries { summary.subject == guide.entries.values()[i].subject }
  prove every summary in summaries { summary.sums_up(guide.reading.notes) }
  summaries
}

export query names(user: User, db: State) -> List<Name> { Guide(db.reading(user)).current_names() }

// `mentioned_in` are other subjects' notes that name this one. `connections` are their subjects,
// and those that this one's notes name. Neither draws on a note that has been replaced.
pub data EntryPage {
  summary: Summary,
  notes: List<Card>,
  earlier_beliefs: List<Card>,
  mentioned_in: List<Card>,
  connections: List<Subject>,
}

// It has just its subject's notes that stand, folds away just those that are replaced, and sums
// them up.
spec fn EntryPage.is_true_to(self, notes: [Reached]) -> Bool {
  subject = @summary.subject
  cards.show_just(@notes, notes, it => is_about(it, subject, notes) and not it.is_replaced)
    and cards.show_just(
      @earlier_beliefs,
      notes,
      it => is_about(it, subject, notes) and it.is_replaced,
    )
    and @summary.sums_up(notes)
}

export query one(user: User, db: State, tag: Text) -> EntryPage {
  spec reached = db.reached_by(user.id)

  spec joins = joins_in(reached)

  // It opens for the name of any note that she has reached, and for any name that's joined.
  claim every it in reached {
    name = NameId { kind: it.note.kind, key: words.key_of(it.note.name) }
    if name.tag() returns own { own != tag or succeeds }
  }

  claim every join in joins {
    if join.other.tag() returns own { own != tag or succeeds }
  }

  // What opens is the subject of a name that has this tag, and she has reached a note about it.
  claim if succeeds {
    subject = result.summary.subject
    (any name: NameId {
      name.tag() == tag and heading(joins, name) == subject.heading()
    }) and any it in reached { is_about(it, subject, reached) }
  }

  claim if succeeds { result.is_true_to(reached) }

  guide = Guide(db.reading(user))
  proof guide.knows_joined_names()
  entry = guide.entry_tagged(tag)
    else fail calls.not_found("There's nobody and nowhere by that name in your guide.")
  proof count_gathered(entry, guide.reading.notes, _ => true)
  prove any it in reached { is_about(it, entry.subject, reached) }
  page_of(guide, entry)
}

fn page_of(guide: Guide, entry: Entry) -> EntryPage {
  proved require entry.gathers(guide.reading.notes)
  claim result.summary.subject == entry.subject and result.is_true_to(guide.reading.notes)
  claim if succeeds {
    cards.show_just(
      result.mentioned_in,
      guide.reading.notes,
      it => not it.is_replaced and guide.mentions_subject(it.note, result.summary.subject),
    )
  }

  notes = cards_in(guide, entry)
  mentioned_in = cards.matching(
    guide,
    it => not it.is_replaced and guide.mentions_subject(it.note, entry.subject),
  )
  named = notes.flat_map(card => card.passages.filter_map(it => it.subject))
  connected = Set.of(named + mentioned_in.map(card => card.subject))
  EntryPage {
    summary: Summary(guide, entry),
    notes,
    earlier_beliefs: cards_in(guide, entry, is_replaced: true),
    mentioned_in,
    connections: guide.subjects().filter(it => connected.has(it)),
  }
}

fn cards_in(guide: Guide, entry: Entry, is_replaced: Bool = false) -> List<Card> {
  proved require entry.gathers(guide.reading.notes)
  claim cards.show_just(
    result,
    guide.reading.notes,
    it => is_about(it, entry.subject, guide.reading.notes) and it.is_replaced == is_replaced,
  )

  proof count_gathered(entry, guide.reading.notes, it => it.is_replaced == is_replaced)
  cards.of(guide, entry.notes.filter(it => it.is_replaced == is_replaced))
}
