// Whose account wrote a note. Its signature can't say, since two people may have one name.
import calls
import server/backend { User }
import server/members { Members }
import server/saved_state { Database }
import ./account
import ./state { database, State }

pub data Writer { name: Text, email: Text }

// A query that takes `db` can't look at the accounts, so this one reads the store itself.
export query of_note(user: User, id: Text) -> Writer {
  // So it adds nothing to `writer_in`, which no_spoilers.stet calls.
  claim any Database<State>.state(_) returned db {
    any Database<State>.members(_) returned accounts {
      if succeeds {
        writer_in(user, db, accounts, id) returns it and identical(it, result)
      } else {
        fails calls.CallError(refusal)
          and writer_in(user, db, accounts, id) fails it
          and identical(it, refusal)
      }
    }
  }

  writer_in(user, database.state(), database.members(), id)
}

pub fn writer_in(user: User, db: State, accounts: Members, id: Str) -> Writer {
  claim succeeds == (state.is_librarian(user) and db.known(user.id, id) is not none)
  claim if succeeds {
    db.known(user.id, id) is some(note) and accounts.get(note.writer_id)?.name == result.email
  }

  writer_id = db.note(user, id, :identify_writer).writer_id
  member = accounts.get(writer_id) else panic("only an account that was never used is removed")
  Writer { name: account.name_of(db, writer_id), email: member.name }
}
