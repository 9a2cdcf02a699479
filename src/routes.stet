// The server's routes.
import server/backend
import server/http
import ./account
import ./account_mail
import ./book
import ./bookmarks
import ./chapters
import ./circle
import ./desk
import ./early_names
import ./edition
import ./entries
import ./left_behind
import ./moving
import ./notes
import ./people
import ./removals
import ./replacements
import ./report_mail
import ./reports
import ./reset
import ./search
import ./separate_names
import ./state { database, State }
import ./writers

// To keep one user from filling the server, add `calls_per_tenant` (`stet doc OVERLOAD`).
pub fn config() -> http.Config {
  http.Config {
    logged_params: ["id"],  // The log shows each mutation's id, so it mustn't be a secret.
  }
}

// A file's add_routes serves its queries and mutations.
pub fn add(edit router: backend.Router) {
  add_account_routes(edit router)
  book.add_routes(edit router)
  bookmarks.add_routes(edit router)
  chapters.add_routes(edit router)
  circle.add_routes(edit router)
  desk.add_routes(edit router)
  early_names.add_routes(edit router)
  edition.add_routes(edit router)
  entries.add_routes(edit router)
  left_behind.add_routes(edit router)
  notes.add_routes(edit router)
  removals.add_routes(edit router)
  replacements.add_routes(edit router)
  reports.add_routes(edit router)
  search.add_routes(edit router)
  separate_names.add_routes(edit router)
  writers.add_routes(edit router)
  router.background(() => report_mail.send_queued())

  // A move sends each ticked note back whole, and 4,000 of those would be over the usual 2 MB. Keep
  // queries out of this group, or a page gets their news late (see `check_is_librarian`).
  router.with(http.Options { max_body: 16 << 20 }, group => moving.add_routes(edit group))
}

// These use the accounts and the mail, so no_spoilers.stet can't call them. They have no way to
// reach a note, a mark or a report.
fn add_account_routes(edit router: backend.Router) {
  claim never uses State.reading
  claim never uses State.note
  claim never uses State.reported_to
  claim never uses State.counted_mail

  account.add_routes(edit router)
  people.add_routes(edit router)
  reset.add_routes(edit router)
  backend.add_sign_out(edit router, database)
  router.background(() => account_mail.send_codes(database))
  router.background(() => account_mail.send_links(database))
}

// Says who sent each request.
pub fn identify(request: backend.Credentials) -> backend.Identity {
  backend.identify(request, database.members())
}
