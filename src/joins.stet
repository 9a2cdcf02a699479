// Working out which names are one subject, and which of them heads it.
import graph
import ../share/subjects { NameId }

// The two names of a note. `name` is the one that it's written under.
pub data Join { name: NameId, other: NameId }

// The name that heads this one's subject. Each join in turn makes one subject of its two names'
// subjects, and heads it with the name that it's written under.
pub spec fn heading(joins: [Join], name: NameId) -> NameId {
  last = joins.last() else return name
  earlier = joins[..joins.size - 1]
  was = heading(earlier, name)
  is_joined = was == heading(earlier, last.name) or was == heading(earlier, last.other)
  if is_joined { last.name } else { was }
}

// Two names that a note joins are one subject, and so are any that a chain of joins leads between.
pub proof fn joined_names_share_a_heading(joins: [Join]) {
  claim every join in joins { heading(joins, join.name) == heading(joins, join.other) }
}

// No others are. Put the names on two sides in any way that no join crosses, and each name is on
// the same side as its heading.
pub proof fn no_other_names_do(joins: [Join], side: fn(NameId) -> Bool) {
  require every join in joins { side(join.name) == side(join.other) }
  claim every name: NameId { side(heading(joins, name)) == side(name) }
}

// This has only the names that are joined. Any other heads itself.
pub type Headings { by_name: Map<NameId, NameId> }

pub fn Headings.of(self, name: NameId) -> NameId { @by_name.get(name) else name }

pub spec fn Headings.follow(self, joins: [Join]) -> Bool {
  every name: NameId { @of(name) == heading(joins, name) }
}

pub fn Headings.new(joins: [Join]) -> Headings {
  claim result.follow(joins)

  var numbers = Map<NameId, Size>()
  for done, join in joins {
    invariant every it in joins[..done] { numbers.has(it.name) and numbers.has(it.other) }
    invariant every name, n in numbers { n < numbers.size and numbers.keys()[n] == name }

    _ = numbers.get_or_insert(join.name, numbers.size)
    _ = numbers.get_or_insert(join.other, numbers.size)
  }

  var sets = graph.UnionFind(), by_root = numbers.keys()
  for done, join in joins {
    // Each set's root has the set's heading, which is one of its own names.
    invariant by_root.size == numbers.size
    invariant every name: NameId {
      head = heading(joins[..done], name)
      match numbers.get(name) {
        some(n) => by_root[sets.smallest_in_set(n)] == head
          and numbers.get(head) is some(m)
          and sets.smallest_in_set(m) == sets.smallest_in_set(n)
        none => head == name
      }
    }

    _ = sets.union(numbers[join.name], numbers[join.other])
    by_root[sets.find(numbers[join.name])] = join.name
  }

  roots = sets.labels(numbers.size)
  Headings { by_name: Map.of(numbers.keys(), name => (name, by_root[roots[numbers[name]]])) }
}
