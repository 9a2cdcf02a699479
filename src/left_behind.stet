// The notes that would still give a name away, once the note that introduces it has been moved.
import calls
import server/backend { User }
import ../share/moves { is_left_behind }
import ../share/subjects { Subject }
import ./guide { Guide, in_story_order }
import ./notes { Version }
import ./state { Reached, Reading, State }

pub data Related { subject: Subject, version: Version }

// These are from all of her chapters. The page narrows them as she types one.
export query related(user: User, db: State, id: Text) -> List<Related> {
  _ = db.note(user, id, :move)
  related_in(db.reading(user), id)
}

// The other notes that are about this one's subject or name it, if it enters the guide here.
fn related_in(take reading: Reading, id: Str) -> List<Related> {
  claim every it in result { is_among(it.version, reading.notes) }

  guide = Guide(reading)
  subject = guide.subject_of(guide.note(id))
  if guide.note(id).chapter() > guide.entry_of(subject).first_chapter() { return [] }
  found = guide.reading.notes.filter(it => {
    it.id != id and (guide.subject_of(it.note) == subject or guide.names_subject(it.note, subject))
  })

  in_story_order(found)
    .map(it => Related { subject: guide.subject_of(it.note), version: Version(it.id, it.note) })
}

// Refuses a move unless each of `ticked` would be listed for it now, just as she saw it.
pub fn check_listed(take reading: Reading, moved: Version, to: Int, ticked: [Version]) {
  claim if succeeds {
    every it in ticked { is_among(it, reading.notes) and it.chapter < to }
  }

  listed = related_in(reading, moved.id)
    .filter(it => is_left_behind(it.version.chapter, moved.chapter, to))
  by_id = Map.of(listed, it => (it.version.id, it.version))
  if not ticked.all(it => by_id.get(it.id) == it) {
    fail calls.invalid(
      "A note that you ticked has changed since you saw it, so nothing was moved. Check the list, and try again."
    ).with_code("ticked_note_changed")
  }
}

spec fn is_among(version: Version, reached: [Reached]) -> Bool {
  any it in reached { Version(it.id, it.note) == version }
}
