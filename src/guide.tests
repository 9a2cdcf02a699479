// Compares what a reader is shown with a plain model of the rules, on generated stories.
import calls { Edit, Seen }
import server/backend { User }
import ./chapters
import ./entries
import ./fixtures { tag_for }
import ./notes { Version, Wording }
import ./replacements
import ./search
import ./separate_names
import ./state { State }

type Person = aksel | holm | nils | signe
type Few = Int where 1 <= it <= 6

// `replaces` is how many notes back the one that it's marked as replacing was written.
data Plan { about: Person, also: Person?, written_for: Few, moved_to: Few?, replaces: Few? }

// The server refuses a note's own name as its other one.
fn Plan.other(self) -> Person? {
  if @also == @about { none } else { @also }
}

fn Plan.chapter(self) -> Int { max(@written_for, @moved_to else 0) }

// The index of the note that the one at `index` is marked as replacing. The server only accepts a
// mark on a note for an earlier chapter, and the moves come after the marks.
fn target(plans: [Plan], index: Int) -> Int? {
  earlier = index - (try plans[index].replaces)
  if earlier >= 0 and plans[earlier].written_for < plans[index].written_for {
    earlier
  } else {
    none
  }
}

fn stands(plans: [Plan], index: Int, bookmark: Int) -> Bool {
  for other, plan in plans {
    if target(plans, other) == index and plan.chapter() <= bookmark { return false }
  }

  plans[index].chapter() <= bookmark
}

// The notes that stand and give another name, by chapter and then as they were written.
fn joining_plans(plans: [Plan], bookmark: Int) -> List<Plan> {
  var found = List<Plan>()
  for chapter in 1..=bookmark {
    for i, plan in plans {
      if plan.chapter() == chapter and plan.other() is not none and stands(plans, i, bookmark) {
        found.push(plan)
      }
    }
  }

  found
}

// The names that are one subject with this one, which is among them.
fn group_of(person: Person, plans: [Plan], bookmark: Int) -> Set<Person> {
  var group = Set.of([person])
  joining = joining_plans(plans, bookmark)
  for _ in Person.all {
    for plan in joining {
      other = plan.other() else panic("it's a joining note")
      if group.has(plan.about) { group.add(other) }
      if group.has(other) { group.add(plan.about) }
    }
  }

  group
}

fn note_from(plan: Plan, index: Int) -> Note {
  Note {
    writer_id: "writer",
    written_at: Moment.epoch() + Duration.from_ms(index),
    kind: :character,
    name: plan.about.name,
    other_name: if plan.other() is some(other) { some(other.name) } else { none },
    text: "note {index}",
    written_for: plan.written_for,
  }
}

fn store_of(plans: [Plan]) -> State {
  var db = state.empty_state()
  db.bookmarks.put("writer", 6)
  for i, plan in plans {
    db.add_note("{i}", note_from(plan, i))
    if target(plans, i) is some(earlier) {
      db.mark_replacement(backend.fake_user("writer"), "{earlier}", "{i}")
    }
  }

  for i, plan in plans {
    db.put_note("{i}", Note { ..note_from(plan, i), held_until: plan.moved_to.map(it => it) })
  }

  db
}

test "the list, the pages, the search and the counts agree with the model" (
  plans: List<Plan>,
  bookmark: Few,
) {
  var db = store_of(plans)
  db.bookmarks.put("ann", bookmark)
  ann = backend.fake_user("ann")
  var standing = List<Int>()
  for i in 0..plans.size {
    if stands(plans, i, bookmark) { standing.push(i) }
  }

  listed = entries.list(ann, db)
  for person in Person.all {
    group = group_of(person, plans, bookmark)
    head = joining_plans(plans, bookmark).last_where(it => group.has(it.about))?.about else person
    first_chapter = plans
      .filter(it => group.has(it.about) and it.chapter() <= bookmark)
      .map(it => it.chapter())
      .min()
    summary = listed.first_where(it => it.subject.name == head.name)
    expect summary?.first_chapter == first_chapter
    expect entries.names(ann, db).any(it => it.spelling == person.name) == (summary is not none)
    if summary is none {
      expect entries.one(ann, db, tag_for(person.name)) fails _
      continue
    }

    others = group.keys().filter(it => it != head).map(it => Text(it.name))
    expect summary?.other_names.sorted() == others.sorted()
    ids = standing.filter(i => group.has(plans[i].about)).map(i => "{i}")
    expect summary?.note_count == ids.size
    page = entries.one(ann, db, tag_for(person.name))
    expect page.summary == summary and page.notes.map(it => it.id).sorted() == ids.sorted()
    found = search.find(ann, db, person.name)
    expect found.entries == [page.summary] and found.note_count == ids.size
  }

  // Each note that she has reached is on just one page, with its words unchanged.
  shown = listed.flat_map(it => {
    page = entries.one(ann, db, it.subject.tag())
    page.notes + page.earlier_beliefs
  })

  expect shown.size == plans.count(it => it.chapter() <= bookmark)
  for i, plan in plans {
    if plan.chapter() <= bookmark {
      expect shown.any(it => it.version.wording == Wording(note_from(plan, i)))
    }
  }

  expect search.find(ann, db, "note").note_count == standing.size
  counts = chapters.recap(ann, db, none)?.note_counts else panic("she has finished a chapter")
  expect counts.size == bookmark
  for i, count in counts {
    expect count == standing.count(it => plans[it].chapter() == i + 1)
  }
}

test "the names that a draft is offered agree with the model" (plans: List<Plan>, bookmark: Few) {
  var db = store_of(plans)
  db.bookmarks.put("ann", bookmark)
  for typed in Person.all {
    for chapter in 1..=bookmark {
      (here, there) = (group_of(typed, plans, bookmark), group_of(typed, plans, chapter))
      apart = here.keys().filter(person => {
        not there.has(person) and plans.any(it => it.about == person and it.chapter() <= chapter)
      })

      offered =
        separate_names.in_draft(backend.fake_user("ann"), db, :character, typed.name, chapter)
      expect offered.map(it => it.spelling).sorted() == apart.map(it => Text(it.name)).sorted()
    }
  }
}

// ## Any order of marks, moves and revisions

type Slot = Int where 0 <= it <= 3
type Step = mark(Slot, Slot) | move(Slot, Few) | revise(Slot, Few)

// Any step may be refused.
fn take_step(edit db: State, user: User, step: Step) {
  match step {
    :mark(earlier, later) => {
      (first, second) = (seen_at(db, user, earlier), seen_at(db, user, later))
      replacements.mark(user, edit db, first, second)
    }
    :move(slot, to) => {
      note = db.note(user, "{slot}", :read)
      db.put_note("{slot}", Note { ..note, held_until: some(to) })
    }
    :revise(slot, chapter) => {
      was = seen_at(db, user, slot).value.wording
      _ = notes.revise(user, edit db, "{slot}", Edit.of(was, Wording { ..was, chapter }))
    }
  }
}

fn seen_at(db: State, user: User, slot: Slot) -> Seen<Version> {
  Seen.of(replacements.earlier_note(user, db, "{slot}"))
}

// The notes that stand, those that they replace, those that these replace, and so on.
fn accounted_for(reading: Reading) -> Set<Text> {
  var found = Set.of(reading.notes.filter(it => not it.is_replaced).map(it => it.id))
  for _ in reading.notes {
    for mark in reading.replacements {
      if found.has(mark.later_id) { found.add(mark.earlier_id) }
    }
  }

  found
}

test "a note never leaves the guide unless another stands in its place" (
  chained: Slot,
  steps: List<Step>,
) {
  var db = state.empty_state()
  db.bookmarks.put("writer", 6)
  user = backend.fake_user("writer")
  for i in 0..4 {
    plan = Plan { about: :aksel, also: none, written_for: i + 1, moved_to: none, replaces: none }
    db.add_note("{i}", note_from(plan, i))
    if 0 < i <= chained { db.mark_replacement(user, "{i - 1}", "{i}") }
  }

  for step in steps {
    take_step(edit db, user, step) catch _ { continue }
    expect accounted_for(db.reading(user)).size == 4
  }
}
