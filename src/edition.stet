// How an open page can tell that the screens in its history are out of date.
import xxh
import server/backend { User }
import ./state { Note, Reading, State }

// A checksum, which changes when her bookmark or any note that she has reached does.
export query current(user: User, db: State) -> Text { edition_of(db.reading(user)) }

fn edition_of(reading: Reading) -> Text {
  var checksum = xxh.Xxh64.new()
  for reached in reading.notes {
    Note { kind, name, other_name, text, .. } = reached.note
    checksum.add("{reached.id} {reached.note.chapter()} {kind.name} {name}\n{text}\n")
    if other_name is some(other) { checksum.add("{other}\n") }
  }

  "{reading.bookmark}-{checksum.digest()}"
}
