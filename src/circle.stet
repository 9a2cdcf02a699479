// Who else is reading, and what this reader has written.
import fields
import server/backend { User }
import server/members { Members }
import server/saved_state { Database }
import ./cards { Card }
import ./guide { Guide }
import ./state { database, State }

// `safe_chapter` is the last one that both she and the user have finished. `note_count` counts only
// the notes that stand in the user's own guide.
pub data Reader {
  id: Text,
  name: Text,
  is_me: Bool,
  bookmark: Int,
  safe_chapter: Int,
  note_count: Int,
}

pub Reader is fields.Fields

// Those who have set a bookmark, and haven't been disabled. A query that takes `db` can't look at
// the accounts, so this one reads the store itself.
export query readers(user: User) -> List<Reader> {
  // A proof can't call this twice on stores of its choice, so it's proved to add nothing to
  // `readers_in`, which no_spoilers.stet does call.
  claim succeeds
    and any Database<State>.state(_) returned db {
      any Database<State>.members(_) returned accounts {
        identical(result, readers_in(user, db, accounts))
      }
    }

  readers_in(user, database.state(), database.members())
}

pub fn readers_in(user: User, db: State, accounts: Members) -> List<Reader> {
  claim every reader in result {
    reader.note_count
      == db.reached_by(user.id).count(it => it.note.writer_id == reader.id and not it.is_replaced)
  }

  with_bookmarks(user, db).filter(it => accounts.get(it.id)?.disabled == false)
}

fn with_bookmarks(user: User, db: State) -> List<Reader> {
  reading = db.reading(user)
  db.bookmarks.all().to_list().map(((id, bookmark)) => Reader {
    id,
    name: reading.reader_name(id),
    is_me: id == user.id,
    bookmark,
    safe_chapter: min(bookmark, reading.bookmark),
    note_count: reading.notes.count(it => it.note.writer_id == id and not it.is_replaced),
  })
}

pub data OwnNotes { notes: List<Card>, earlier_beliefs: List<Card> }

export query my_notes(user: User, db: State) -> OwnNotes {
  spec reached = db.reached_by(user.id)
  claim succeeds
    and cards.show_just(
      result.notes,
      reached,
      it => it.note.writer_id == user.id and not it.is_replaced,
    )
  claim succeeds
    and cards.show_just(
      result.earlier_beliefs,
      reached,
      it => it.note.writer_id == user.id and it.is_replaced,
    )

  guide = Guide(db.reading(user))
  OwnNotes {
    notes: cards.matching(guide, it => it.note.writer_id == user.id and not it.is_replaced),
    earlier_beliefs: cards.matching(guide, it => it.note.writer_id == user.id and it.is_replaced),
  }
}
