// Proves that nothing beyond a reader's bookmark makes any difference to what a query tells her,
// whether that's a list, a search, a count or a refusal. Nothing calls this code.
import server/backend { Staff, User }
import server/members { Members }
import ../share/subjects { Kind }
import ./account
import ./book
import ./bookmarks
import ./chapters
import ./circle
import ./desk
import ./early_names
import ./entries
import ./notes
import ./replacements
import ./search { Terms }
import ./state { State }

// no_spoilers.tests fails if the server has a route that isn't listed, and the proof doesn't
// compile until it has an arm for each row.
pub table Query   | route: Str {
  my_name         | "account/my_name"
  book_details    | "book/details"
  my_bookmark     | "bookmarks/mine"
  recap           | "chapters/recap"
  my_notes        | "circle/my_notes"
  readers         | "circle/readers"
  waiting_reports | "desk/waiting"
  desk_work       | "desk/work"
  early_names     | "early_names/in_draft"
  entry_list      | "entries/list"
  names           | "entries/names"
  entry           | "entries/one"
  version         | "notes/version"
  whereabouts     | "notes/whereabouts"
  earlier_note    | "replacements/earlier_note"
  search          | "search/find"
}

// Each query takes the ones that it needs.
pub data QueryArguments {
  id: Text,
  kind: Kind,
  name: Text,
  text: Text,
  terms: Terms,
  chapter: Int,
  number: Int?,
}

pub fn no_query_spoils(
  one: State,
  other: State,
  user: User,
  staff: Staff,
  accounts: Members,
  asked: Query,
  arguments: QueryArguments,
) -> ProofOnly<Bool> fails nothing {
  proved require one.looks_like(other, user)
  proved require if asked is :desk_work { identical(User.of_staff(staff), user) }
  claim result

  proof state.same_reading(one, other, user)
  QueryArguments { id, kind, name, text, terms, chapter, number } = arguments
  match asked {
    :my_name => agree(one, other, db => account.my_name(user, db))
    :book_details => agree(one, other, db => book.details(user, db))
    :my_bookmark => agree(one, other, db => bookmarks.mine(user, db))
    :recap => agree(one, other, db => chapters.recap(user, db, number))
    :my_notes => agree(one, other, db => circle.my_notes(user, db))
    :readers => agree(one, other, db => circle.readers_in(user, db, accounts))
    :waiting_reports => agree(one, other, db => desk.waiting(user, db))
    :desk_work => agree(one, other, db => desk.work(staff, db))
    :early_names => agree(one, other, db => early_names.in_draft(user, db, name, text, chapter))
    :entry_list => agree(one, other, db => entries.list(user, db))
    :names => agree(one, other, db => entries.names(user, db))
    :entry => agree(one, other, db => entries.one(user, db, kind, name))
    :version => agree(one, other, db => notes.version(user, db, id))
    :whereabouts => agree(one, other, db => notes.whereabouts(user, db, id))
    :earlier_note => agree(one, other, db => replacements.earlier_note(user, db, id))
    :search => agree(one, other, db => search.find(user, db, terms))
  }
}

fn agree<T, E>(one: State, other: State, query: fn(State) -> T fails E) -> ProofOnly<Bool> {
  (first, second) = (outcome(one, query), outcome(other, query))
  proof_only(identical(first, second))
}

type Outcome<T, E> = replied(T) | refused(E)

fn outcome<T, E>(db: State, query: fn(State) -> T fails E) -> Outcome<T, E> {
  :replied(query(db) catch refusal { return :refused(refusal) })
}
