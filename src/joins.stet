// Working out which names are one subject, and which of them heads it.
import graph
import ../share/subjects { Kind }

// A name's kind and its key, so a place can't be taken for a character.
pub type NameId = (Kind, Text)

// The two names of a note. `name` is the one that it's written under.
pub data Join { name: NameId, other: NameId }

// The name that heads this one's subject. Each join in turn makes one subject of its two names'
// subjects, and heads it with the name that it's written under.
pub spec fn heading(joins: [Join], name: NameId) -> NameId {
  last = joins.last() else return name
  earlier = joins[..joins.size - 1]
  was = heading(earlier, name)
  is_joined = was == heading(earlier, last.name) or was == heading(earlier, last.other)
  if is_joined { last.name } else { was }
}

// This has only the names that are joined. Any other heads itself.
pub type Headings { by_name: Map<NameId, NameId> }

pub fn Headings.of(self, name: NameId) -> NameId { @by_name.get(name) else name }

pub spec fn Headings.follow(self, joins: [Join]) -> Bool {
  every name: NameId { @of(name) == heading(joins, name) }
}

pub fn Headings.new(joins: [Join]) -> Headings {
  claim result.follow(joins)

  var numbers = Map<NameId, Size>()
  for join in joins {
    for name in [join.name, join.other] { _ = numbers.get_or_insert(name, numbers.size) }
  }

  var sets = graph.UnionFind(), by_root = numbers.keys()
  for join in joins {
    _ = sets.union(numbers[join.name], numbers[join.other])
    by_root[sets.find(numbers[join.name])] = join.name
  }

  roots = sets.labels(numbers.size)
  Headings { by_name: Map.of(numbers.keys(), name => (name, by_root[roots[numbers[name]]])) }
}
