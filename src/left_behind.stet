// The notes that would still give a name away, once the note that introduces it has been moved.
import calls
import json { Json }
import server/backend { User }
import ../share/moves { is_left_behind }
import ../share/subjects { Name }
import ./guide { Guide, in_story_order, own_names, written_under }
import ./mentions { Finder }
import ./notes { Version }
import ./state { Note, Reached, Reading, State }
import ./words

// `gives_away` are the moved note's names.
pub data Related { written_under: Name, version: Version, gives_away: List<Text> }

pub Related is Json { written_under as "subject" }  // for pages that are already open

// These are from all of her chapters. The page narrows them as she types one.
export query related(user: User, db: State, id: Text) -> List<Related> {
  _ = db.note(user, id, :move)
  related_in(db.reading(user), id)
}

// The other notes that have or give one of this one's names, if that name enters the guide here.
fn related_in(take reading: Reading, id: Str) -> List<Related> {
  claim every it in result { is_among(it.version, reading.notes) }

  guide = Guide(reading)
  entering = own_names(guide.note(id))
    .filter_map(it => guide.introduction_of(it))
    .filter(it => it.first_chapter == guide.note(id).chapter())
    .map(it => it.name)
  if entering.is_empty() { return [] }
  in_story_order(guide.reading.notes).filter_map(it => {
    gives_away = entering.filter(name => has_or_gives(it.note, name)).map(name => name.spelling)
    if it.id == id or gives_away.is_empty() { return none }
    own = guide.introduction_of(written_under(it.note))
      else panic("she has reached each note's name")
    Related { written_under: own.name, version: Version(it.id, it.note), gives_away }
  })
}

// No rule can tell whom a name means, so it counts inside a longer name, or as a namesake's.
fn has_or_gives(note: Note, name: Name) -> Bool {
  own_names(note).any(it => words.is_within(name.key, it.key))
    or not Finder([name]).find(note.text).is_empty()
}

// Refuses a move unless each of `ticked` would be listed for it now, just as she saw it.
pub fn check_listed(take reading: Reading, moved: Version, to: Int, ticked: [Version]) {
  claim if succeeds {
    every it in ticked { is_among(it, reading.notes) and it.chapter < to }
  }

  listed = related_in(reading, moved.id)
    .filter(it => is_left_behind(it.version.chapter, moved.chapter, to))
  by_id = Map.of(listed, it => (it.version.id, it.version))
  if not ticked.all(it => by_id.get(it.id) == it) {
    fail calls.invalid(
      "A note that you ticked has changed since you saw it, so nothing was moved. Check the list, and try again."
    ).with_code("ticked_note_changed")
  }
}

spec fn is_among(version: Version, reached: [Reached]) -> Bool {
  any it in reached { Version(it.id, it.note) == version }
}
