// Searching the guide as it stands at the reader's bookmark.
import text_search
import server/backend { User }
import ./cards { Card }
import ./entries { Summary }
import ./guide { Guide, in_story_order }
import ./state { Note, Reached, State }

const most_notes = 50

pub type Terms = Text where it.char_count() <= 100, "Search for up to 100 characters."

// `notes` has the first of the notes that match, and `note_count` counts them all.
pub data Results { entries: List<Summary> = [], notes: List<Card> = [], note_count: Int = 0 }

// Every word has to be in a name, or else in a note and its subject's name.
export query find(user: User, db: State, terms: Terms) -> Results {
  spec reached = db.reached_by(user.id)
  spec sought = words_in(terms)
  claim succeeds
  claim if succeeds {
    result.note_count == reached.count(it => is_found(it, sought))
      and result.notes.size == min(result.note_count, 50)
  }

  claim if succeeds and result.note_count <= 50 {
    cards.show_just(result.notes, reached, it => is_found(it, sought))
  }

  claim if succeeds {
    every card in result.notes {
      any it in reached { is_found(it, sought) and card.shows(it) }
    }
  }

  claim if succeeds {
    every summary in result.entries { summary.sums_up(reached) }
  }

  wanted = words_in(terms)
  if wanted.is_empty() { return Results {} }

  guide = Guide(db.reading(user))
  named = guide.entries.values().filter(it => has_all(it.subject.name, wanted))
  matches = guide.reading.notes.filter(it => not it.is_replaced and note_has_all(it.note, wanted))
  Results {
    entries: named.map(it => Summary(guide, it)),
    notes: first_cards(guide, matches),
    note_count: matches.size,
  }
}

fn first_cards(guide: Guide, matches: [Reached]) -> List<Card> {
  claim result.size == min(matches.size, most_notes)
  claim every card in result {
    any it in matches { card.shows(it) }
  }

  claim if matches.size <= most_notes {
    every it in matches {
      any card in result { card.shows(it) }
    }
  }

  story = in_story_order(matches)
  cards.of(guide, story[..min(story.size, most_notes)])
}

spec fn is_found(reached: Reached, wanted: [Text]) -> Bool {
  not reached.is_replaced and wanted.size > 0 and note_has_all(reached.note, wanted)
}

fn words_in(terms: Str) -> List<Text> {
  text_search.fold(terms).words().list().map(word => Text(word))
}

fn note_has_all(note: Note, wanted: [Text]) -> Bool { has_all("{note.name} {note.text}", wanted) }

fn has_all(text: Str, wanted: [Text]) -> Bool {
  folded = text_search.fold(text)
  wanted.all(word => folded.contains(word))
}
