// Proves that nothing beyond a reader's bookmark makes any difference to what a query tells her,
// whether that's a list, a search, a count or a refusal. Nothing calls this code.
import server/backend { Staff, User }
import ../share/subjects { Kind }
import ./chapters
import ./circle
import ./desk
import ./early_names
import ./entries
import ./notes
import ./replacements
import ./search { Terms }
import ./state { State }

// Every query that reads notes, with its arguments. Add a case for each new one.
pub type Query =
  | entry_list
  | names
  | entry(Kind, Text)
  | search(Terms)
  | recap(Int?)
  | readers
  | my_notes
  | early_names(Text, Text, Int)
  | waiting_reports
  | version(Text)
  | whereabouts(Text)
  | earlier_note(Text)

pub fn no_query_spoils(one: State, other: State, user: User, asked: Query) -> ProofOnly<Bool>
    fails nothing {
  proved require one.looks_like(other, user.id)
  claim result

  proof state.same_reading(one, other, user)
  match asked {
    :entry_list => agree(one, other, db => entries.list(user, db))
    :names => agree(one, other, db => entries.names(user, db))
    :entry(kind, key) => agree(one, other, db => entries.one(user, db, kind, key))
    :search(terms) => agree(one, other, db => search.find(user, db, terms))
    :recap(number) => agree(one, other, db => chapters.recap(user, db, number))
    :readers => agree(one, other, db => circle.with_bookmarks(user, db))
    :my_notes => agree(one, other, db => circle.my_notes(user, db))
    :early_names(name, text, at) =>
      agree(one, other, db => early_names.in_draft(user, db, name, text, at))
    :waiting_reports => agree(one, other, db => desk.waiting(user, db))
    :version(id) => agree(one, other, db => notes.version(user, db, id))
    :whereabouts(id) => agree(one, other, db => notes.whereabouts(user, db, id))
    :earlier_note(id) => agree(one, other, db => replacements.earlier_note(user, db, id))
  }
}

// The desk's query is by itself, since only a librarian can make it.
pub fn desk_does_not_spoil(one: State, other: State, staff: Staff) -> ProofOnly<Bool>
    fails nothing {
  proved require one.looks_like(other, User.of_staff(staff).id)
  claim result

  proof state.same_reading(one, other, User.of_staff(staff))
  agree(one, other, db => desk.work(staff, db))
}

fn agree<T, E>(one: State, other: State, query: fn(State) -> T fails E) -> ProofOnly<Bool> {
  (first, second) = (outcome(one, query), outcome(other, query))
  proof_only(identical(first, second))
}

type Outcome<T, E> = replied(T) | refused(E)

fn outcome<T, E>(db: State, query: fn(State) -> T fails E) -> Outcome<T, E> {
  :replied(query(db) catch refusal { return :refused(refusal) })
}
