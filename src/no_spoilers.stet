// Proves that nothing beyond a reader's bookmark makes any difference to what the server tells her,
// whether that's a list, a search, a count, a refusal or the reply to a change. Nothing calls this
// code.
import calls { Edit, Seen }
import server/backend { Staff, Tx, User }
import server/members { Members }
import ../share/subjects { Kind }
import ./account
import ./book { Details }
import ./bookmarks
import ./chapters
import ./circle
import ./desk
import ./early_names
import ./edition
import ./entries
import ./left_behind
import ./moving
import ./notes { NewNote, Version, Whereabouts, Wording }
import ./removals { Extent }
import ./replacements
import ./report_mail { Delivery }
import ./reports
import ./search { Terms }
import ./separate_names
import ./state { Bookmark, Chapter, State, UserName }
import ./writers

// ## Queries

// no_spoilers.tests fails if a route is in neither this table nor `Mutation`, and each proof needs
// an arm for every row.
pub table Query   | route: Str {
  my_name         | "account/my_name"
  book_details    | "book/details"
  my_bookmark     | "bookmarks/mine"
  recap           | "chapters/recap"
  my_notes        | "circle/my_notes"
  readers         | "circle/readers"
  waiting_reports | "desk/waiting"
  desk_work       | "desk/work"
  early_names     | "early_names/in_draft"
  edition         | "edition/current"
  entry_list      | "entries/list"
  names           | "entries/names"
  entry           | "entries/one"
  related_notes   | "left_behind/related"
  version         | "notes/version"
  whereabouts     | "notes/whereabouts"
  removal_extent  | "removals/extent"
  earlier_note    | "replacements/earlier_note"
  search          | "search/find"
  separate_names  | "separate_names/in_draft"
  writer          | "writers/of_note"
}

// Each query takes the ones that it needs.
pub data QueryArguments {
  id: Text,
  kind: Kind,
  name: Text,
  other_name: Text,
  text: Text,
  terms: Terms,
  chapter: Int,
  number: Int?,
}

pub fn no_query_spoils(
  one: State,
  other: State,
  user: User,
  accounts: Members,
  asked: Query,
  arguments: QueryArguments,
) -> ProofOnly<Bool> fails nothing {
  proved require one.looks_like(other, user)
  claim result

  proof state.same_reading(one, other, user)
  QueryArguments { id, kind, name, other_name, text, terms, chapter, number } = arguments
  is_same = match asked {
    :my_name => agree(one, other, db => account.my_name(user, db))
    :book_details => agree(one, other, db => book.details(user, db))
    :my_bookmark => agree(one, other, db => bookmarks.mine(user, db))
    :recap => agree(one, other, db => chapters.recap(user, db, number))
    :my_notes => agree(one, other, db => circle.my_notes(user, db))
    :readers => agree(one, other, db => circle.readers_in(user, db, accounts))
    :waiting_reports => agree(one, other, db => desk.waiting(user, db))
    :desk_work => agree(one, other, db => desk.work(user, db))
    :early_names =>
      agree(one, other, db => early_names.in_draft(user, db, kind, name, text, chapter, other_name))
    :edition => agree(one, other, db => edition.current(user, db))
    :entry_list => agree(one, other, db => entries.list(user, db))
    :names => agree(one, other, db => entries.names(user, db))
    :entry => agree(one, other, db => entries.one(user, db, id))
    :related_notes => agree(one, other, db => left_behind.related(user, db, id))
    :version => agree(one, other, db => notes.version(user, db, id))
    :whereabouts => agree(one, other, db => notes.whereabouts(user, db, id))
    :removal_extent => agree(one, other, db => removals.extent(user, db, id))
    :earlier_note => agree(one, other, db => replacements.earlier_note(user, db, id))
    :search => agree(one, other, db => search.find(user, db, terms))
    :separate_names =>
      agree(one, other, db => separate_names.in_draft(user, db, kind, name, chapter))
    :writer => agree(one, other, db => writers.writer_in(user, db, accounts, id))
  }

  prove is_same by { cases asked }
  is_same
}

// ## Mutations

pub table Mutation | route: Str {
  rename           | "account/rename"
  describe_book    | "book/describe"
  move_bookmark    | "bookmarks/move"
  move_note        | "moving/move"
  remove           | "notes/remove"
  revise           | "notes/revise"
  write            | "notes/write"
  remove_work      | "removals/remove_work"
  mark             | "replacements/mark"
  unmark           | "replacements/unmark"
  close_report     | "reports/close"
  report           | "reports/send"
}

pub data MutationArguments {
  id: Text,
  other_id: Text,
  seen: Seen<Version>,
  other_seen: Seen<Version>,
  ticked: List<Version>,
  name: Edit<UserName>,
  details: Edit<Details?>,
  wording: Edit<Wording>,
  new_note: NewNote,
  from: Seen<Int>,
  bookmark: Bookmark,
  chapter: Chapter,
  belongs_in: Chapter?,
  extent: Seen<Extent>,
}

type Reply = done | name(UserName) | details(Details?) | wording(Wording) | written(Whereabouts)

// Returns the reply, and all that the mutation would save.
fn send(
  before: State,
  user: User,
  staff: Staff,
  given_tx: Tx,
  sent: Mutation,
  given: MutationArguments,
) -> (Reply, State, Tx) {
  var db = copy before, tx = copy given_tx, reply = Reply.done
  match sent {
    :rename => reply = :name(account.rename(user, edit db, given.name))
    :describe_book => reply = :details(book.describe(staff, edit db, given.details))
    :move_bookmark => bookmarks.move(user, edit db, given.from, given.bookmark)
    :move_note => moving.move(user, edit db, given.seen, given.chapter, given.ticked)
    :remove => notes.remove(user, edit db, given.seen)
    :revise => reply = :wording(notes.revise(user, edit db, given.id, given.wording))
    :write => reply = :written(given.new_note.save(user, edit db, edit tx))
    :remove_work => removals.remove_work(user, edit db, edit tx, given.id, given.extent)
    :mark => replacements.mark(user, edit db, given.seen, given.other_seen)
    :unmark => replacements.unmark(user, edit db, given.id, given.other_id)
    :close_report => reports.close(user, edit db, given.id, given.other_id)
    :report => reports.send(user, edit db, edit tx, given.seen, given.belongs_in)
  }

  (reply, db, tx)
}

// She gets the same reply or refusal from both stores. Afterwards they still look alike, unless she
// has moved her bookmark on, so no series of changes and queries can tell them apart either.
pub fn no_mutation_spoils(
  one: State,
  other: State,
  user: User,
  staff: Staff,
  tx: Tx,
  sent: Mutation,
  given: MutationArguments,
) -> ProofOnly<Bool> fails nothing {
  proved require one.looks_like(other, user)
  proved require if sent is :write {
    one.is_unused(given.new_note.id) and other.is_unused(given.new_note.id)
  }

  claim result

  proof state.same_reading(one, other, user)
  first = outcome(one, db => send(db, user, staff, tx, sent, given))
  second = outcome(other, db => send(db, user, staff, tx, sent, given))
  (:replied((reply, after, _)), :replied((other_reply, other_after, _))) = (first, second) else {
    // At least one was refused, which saves nothing. Here and below, each mutation needs a step of
    // its own, since the search gets lost if it takes them all at once.
    prove if sent is :move_note { identical(first, second) }
    prove if sent is :remove_work { identical(first, second) }
    prove if sent is :rename { identical(first, second) }
    prove if sent is :describe_book { identical(first, second) }
    prove if sent is :move_bookmark { identical(first, second) }
    prove if sent is :remove { identical(first, second) }
    prove if sent is :revise { identical(first, second) }
    prove if sent is :write { identical(first, second) }
    prove if sent is :mark { identical(first, second) }
    prove if sent is :unmark { identical(first, second) }
    prove if sent is :close_report { identical(first, second) }
    proof same_answer_to_report(one, other, user, given.seen, given.belongs_in)
    prove if sent is :report { identical(first, second) }
    return proof_only(identical(first, second))
  }

  reads_on = sent is :move_bookmark and given.bookmark > one.bookmark_of(user.id)
  prove identical(reply, other_reply)
  prove if sent is :remove_work { after.looks_like(other_after, user) } by {
    if sent is :remove_work {
      state.alike_after_removal(one, other, after, other_after, user, given.id)
    }
  }

  prove if sent is :move_note { after.looks_like(other_after, user) } by {
    ids = [given.seen.value.id] + given.ticked.map(it => it.id)
    if sent is :move_note {
      state.alike_after_move(one, other, after, other_after, user, ids, given.chapter)
    }
  }

  prove if sent is :rename { reads_on or after.looks_like(other_after, user) }
  prove if sent is :describe_book { reads_on or after.looks_like(other_after, user) }
  prove if sent is :move_bookmark { reads_on or after.looks_like(other_after, user) }
  prove if sent is :remove { reads_on or after.looks_like(other_after, user) }
  prove if sent is :revise { reads_on or after.looks_like(other_after, user) }
  prove if sent is :write { reads_on or after.looks_like(other_after, user) }
  prove if sent is :mark { reads_on or after.looks_like(other_after, user) }
  prove if sent is :unmark { reads_on or after.looks_like(other_after, user) }
  prove if sent is :close_report { reads_on or after.looks_like(other_after, user) }
  prove if sent is :report { after.looks_like(other_after, user) } by {
    report = reports.next_report(user, tx, given.seen)
    if sent is :report {
      state.alike_after_report(one, other, after, other_after, user, report, given.belongs_in)
    }
  }

  proof_only(identical(reply, other_reply) and (reads_on or after.looks_like(other_after, user)))
}

proof fn same_answer_to_report(
  one: State,
  other: State,
  user: User,
  seen: Seen<Version>,
  belongs_in: Chapter?,
) {
  require one.looks_like(other, user)
  claim if reports.check_report(one, user, seen, belongs_in) succeeds {
    reports.check_report(other, user, seen, belongs_in) succeeds
  }

  claim if reports.check_report(one, user, seen, belongs_in) fails refusal {
    reports.check_report(other, user, seen, belongs_in) fails it and identical(it, refusal)
  }
}

// ## Mail

// Both stores give her the same mail about a report, or neither gives her one.
pub proof fn no_mail_spoils(
  one: State,
  other: State,
  user: User,
  accounts: Members,
  delivery: Delivery,
) {
  require one.looks_like(other, user)
  require accounts.get(delivery.librarian_id) is some(member)
    and member.id == user.id
    and member.role == user.role
  claim report_mail.letter_for(one, accounts, delivery)
    == report_mail.letter_for(other, accounts, delivery)
}

// ## Comparing outcomes

fn agree<T, E>(one: State, other: State, query: fn(State) -> T fails E) -> ProofOnly<Bool> {
  (first, second) = (outcome(one, query), outcome(other, query))
  proof_only(identical(first, second))
}

type Outcome<T, E> = replied(T) | refused(E)

fn outcome<T, E>(db: State, query: fn(State) -> T fails E) -> Outcome<T, E> {
  :replied(query(db) catch refusal { return :refused(refusal) })
}
