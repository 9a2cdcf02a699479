import server/scenarios
import ./main { play }

// routes.stet claims that these can't reach a note.
const account_routes: List<Text> = [
  "account/change_password",
  "account/forget_screens",
  "account/is_admin",
  "account/is_librarian",
  "account/join",
  "account/sign_in",
  "people/invite",
  "people/list",
  "people/rename",
  "people/set_disabled",
  "people/set_role",
  "people/withdraw",
  "reset/send_link",
  "reset/set_password",
  "sign_out",
]

// Stet's own. All that they send from the store is what a query has returned.
const built_in_routes: List<Text> = [
  "GET /*",
  "GET /assets/*",
  "GET /healthz",
  "POST /_calls/live",
  "POST /_calls/session",
]

// If this fails for a new export, add it to no_spoilers.stet, and not to the lists above.
test "the proofs leave out no route that could reach a note" with scenarios {
  play(() => {
    proved = Query.all.map(it => Text(it.route)) + Mutation.all.map(it => Text(it.route))
    listed = (proved + account_routes).map(it => "POST /_calls/{it}") + built_in_routes
    served = scenarios.served_routes().map(((method, path)) => "{method} {path}")
    expect served.filter(it => not listed.has(it)) == []
    expect listed.sorted() == served.sorted()
  })
}
