// A note as the page shows it.
import ../share/subjects { Subject }
import ./guide { Guide }
import ./notes { Version }
import ./state { Reached }

pub data Card {
  key id: Text,
  version: Version,
  subject: Subject,
  writer: Text,
  is_mine: Bool,
  may_remove: Bool,
}

pub fn Card.new(guide: Guide, reached: Reached) -> Card {
  Reached { id, note } = reached
  Card {
    id,
    version: Version(id, note),
    subject: guide.subject_of(note),
    writer: guide.reading.names.get(note.writer_id) else "",
    is_mine: note.writer_id == guide.reading.reader_id,
    may_remove: guide.reading.may(:remove, note),
  }
}
