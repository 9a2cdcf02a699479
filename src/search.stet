// Searching the guide as it stands at the reader's bookmark.
import text_search
import unicode
import server/backend { User }
import ../share/subjects { NameId, Subject }
import ./cards { Card }
import ./entries { Summary }
import ./guide { Guide, in_story_order, written_under }
import ./state { Note, Reached, State }
import ./words

const most_notes = 50

pub type Terms = Text where it.char_count() <= 100, "Search for up to 100 characters."

// `notes` has the first of the notes that match, and `note_count` counts them all. `words` are
// those that were looked for, for the page to mark.
pub data Results {
  entries: List<Summary> = [],
  notes: List<Card> = [],
  note_count: Int = 0,
  words: List<Text> = [],
}

// Every word has to be in a subject's names, or else in a note and its subject's names.
export query find(user: User, db: State, terms: Terms) -> Results {
  spec reached = db.reached_by(user.id)
  claim succeeds
  claim if succeeds and Sought(Guide(db.reading(user)), words_in(terms)) returns sought {
    result.note_count == reached.count(it => is_found(it, sought))
      and result.notes.size == min(result.note_count, 50)
      and (if result.note_count <= 50 {
        cards.show_just(result.notes, reached, it => is_found(it, sought))
      })
      and every card in result.notes {
        any it in reached { is_found(it, sought) and card.shows(it) }
      }
  }

  claim if succeeds {
    every summary in result.entries { summary.sums_up(reached) }
  }

  (guide, wanted) = (Guide(db.reading(user)), words_in(terms))
  search = Sought(guide, wanted)
  if wanted.is_empty() { return Results {} }

  named =
    guide.entries.values().filter(it => missing_from_names(guide, it.subject, wanted).is_empty())
  matches = guide.reading.notes.filter(it => not it.is_replaced and search.is_in(it.note))
  Results {
    entries: named.map(it => Summary(guide, it)),
    notes: first_cards(guide, matches),
    note_count: matches.size,
    words: wanted,
  }
}

pub proof fn spelling_changes_nothing(user: User, db: State, one: Terms, other: Terms) {
  require words.key_of(one) == words.key_of(other)
  claim if find(user, db, one) returns found {
    find(user, db, other) returns it and identical(it, found)
  }

  words.same_key_has_same_words(one, other)
}

fn first_cards(guide: Guide, matches: [Reached]) -> List<Card> {
  claim result.size == min(matches.size, most_notes)
  claim every card in result {
    any it in matches { card.shows(it) }
  }

  claim if matches.size <= most_notes {
    every it in matches {
      any card in result { card.shows(it) }
    }
  }

  story = in_story_order(matches)
  cards.of(guide, story[..min(story.size, most_notes)])
}

spec fn is_found(reached: Reached, sought: Sought) -> Bool {
  not reached.is_replaced and sought.words.size > 0 and sought.is_in(reached.note)
}

// Folding leaves nothing of a word that's only a mark for stretching Arabic letters.
fn words_in(terms: Str) -> List<Text> {
  words.word_keys(terms).map(key => text_search.fold(key)).filter(word => not word.is_empty())
}

// A text in the form that `words_in` gives. A name's key knows the case of more letters than
// `fold`.
fn folded(text: Str) -> Text { text_search.fold(unicode.name_key(text)) }

// `missing` has the words that are in none of a joined subject's names, under each of those names.
// So the names are searched once, and not again for each note.
data Sought { words: List<Text>, missing: Map<NameId, List<Text>> }

fn Sought.new(guide: Guide, wanted: [Text]) -> Sought {
  claim result.words == wanted

  var missing = Map<NameId, List<Text>>()
  for subject in guide.subjects() {
    others = guide.other_names_of(subject)
    if others.is_empty() { continue }
    rest = missing_from_names(guide, subject, wanted)
    for name in others { missing[name.id()] = rest }
    missing[subject.heading()] = rest
  }

  Sought { words: wanted, missing }
}

fn Sought.is_in(self, note: Note) -> Bool {
  searched = folded("{note.name} {note.other_name else ""} {note.text}")
  (@missing.get(written_under(note)) else @words).all(word => searched.contains(word))
}

fn missing_from_names(guide: Guide, subject: Subject, wanted: [Text]) -> List<Text> {
  others = guide.other_names_of(subject).map(it => it.spelling)
  searched = folded("{subject.name} {others.join(" ")}")
  wanted.filter(word => not searched.contains(word))
}
