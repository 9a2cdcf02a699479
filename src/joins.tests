type Letter = a | b | c | d | e | f

fn id_of(letter: Letter) -> NameId { NameId { kind: :character, key: letter.name } }

// The names that a chain of joins leads to from this one, in either direction.
fn joined_to(start: Letter, pairs: [(Letter, Letter)]) -> Set<Letter> {
  var found = Set.of([start])
  for _ in pairs {
    for (name, other) in pairs {
      if found.has(name) { found.add(other) }
      if found.has(other) { found.add(name) }
    }
  }

  found
}

test "names share a heading just when joins connect them, and the last of those gives it" (
  pairs: List<(Letter, Letter)>,
) {
  headings = Headings(pairs.map(((name, other)) => Join { name: id_of(name), other: id_of(other) }))
  for letter in Letter.all {
    group = joined_to(letter, pairs)
    expected = pairs.last_where(it => group.has(it.0))?.0 else letter
    expect headings.of(id_of(letter)) == id_of(expected)
    namesake = NameId { kind: :place, key: letter.name }
    expect headings.of(namesake) == namesake
    for other in Letter.all {
      expect (headings.of(id_of(letter)) == headings.of(id_of(other))) == group.has(other)
    }
  }
}
