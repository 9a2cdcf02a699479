// These tests break each rule on purpose. The mutations never do, so nothing else would notice if a
// rule were weakened or removed.

fn sample_state() -> State {
  State { book: Book { title: "Salt", author: "Vik", chapters: 20 } }
}

// Liv is the librarian, and everyone else is a reader.
fn is_allowed(user_id: Str, make_edit: fn(edit State)) -> Bool {
  before = sample_state()
  role = if user_id == "liv" { Role.librarian } else { Role.reader }
  var after = copy before, tx = saved_state.fake_tx(user_id, Moment.epoch(), role.rank())
  make_edit(edit after)
  saved_state.run_rules(before, after, edit tx)
  tx.broken_rule is none
}

test "only a librarian can set someone else's name" {
  expect is_allowed(each("ann", "liv"), current => current.names.put("ann", "Ann"))
  expect not is_allowed("bo", current => current.names.put("ann", "Ann"))
}

test "only a librarian changes the book" {
  longer = Book { title: "Salt", author: "Vik", chapters: 30 }
  expect is_allowed("liv", current => { current.book = longer })
  expect not is_allowed("ann", current => { current.book = longer })
}
