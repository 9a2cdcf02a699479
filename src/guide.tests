// Compares what a reader is shown with a plain model of the rules, on generated stories.
import calls { Edit, Seen }
import server/backend { User }
import ./chapters
import ./entries
import ./fixtures { tag_for }
import ./notes { Version, Wording }
import ./replacements
import ./search
import ./state { State }

type Person = aksel | nils | signe
type Few = Int where 1 <= it <= 6

// `replaces` is how many notes back the one that it's marked as replacing was written.
data Plan { about: Person, written_for: Few, moved_to: Few?, replaces: Few? }

fn Plan.chapter(self) -> Int { max(@written_for, @moved_to else 0) }

// The index of the note that the one at `index` is marked as replacing. The server only accepts a
// mark on a note for an earlier chapter, and the moves come after the marks.
fn target(plans: [Plan], index: Int) -> Int? {
  earlier = index - (try plans[index].replaces)
  if earlier >= 0 and plans[earlier].written_for < plans[index].written_for {
    earlier
  } else {
    none
  }
}

fn stands(plans: [Plan], index: Int, bookmark: Int) -> Bool {
  for other, plan in plans {
    if target(plans, other) == index and plan.chapter() <= bookmark { return false }
  }

  plans[index].chapter() <= bookmark
}

fn note_from(plan: Plan, index: Int) -> Note {
  Note {
    writer_id: "writer",
    written_at: Moment.epoch(),
    kind: :character,
    name: plan.about.name,
    text: "note {index}",
    written_for: plan.written_for,
  }
}

fn store_of(plans: [Plan]) -> State {
  var db = state.empty_state()
  db.bookmarks.put("writer", 6)
  for i, plan in plans {
    db.add_note("{i}", note_from(plan, i))
    if target(plans, i) is some(earlier) {
      db.mark_replacement(backend.fake_user("writer"), "{earlier}", "{i}")
    }
  }

  for i, plan in plans {
    db.put_note("{i}", Note { ..note_from(plan, i), held_until: plan.moved_to.map(it => it) })
  }

  db
}

test "the list, the pages, the search and the counts agree with the model" (
  plans: List<Plan>,
  bookmark: Few,
) {
  var db = store_of(plans)
  db.bookmarks.put("ann", bookmark)
  ann = backend.fake_user("ann")
  var standing = List<Int>()
  for i in 0..plans.size {
    if stands(plans, i, bookmark) { standing.push(i) }
  }

  listed = entries.list(ann, db)
  for person in Person.all {
    first_chapter = plans
      .filter(it => it.about == person and it.chapter() <= bookmark)
      .map(it => it.chapter())
      .min()
    summary = listed.first_where(it => it.subject.name == person.name)
    expect summary?.first_chapter == first_chapter
    if summary is none { continue }

    ids = standing.filter(i => plans[i].about == person).map(i => "{i}")
    expect summary?.note_count == ids.size
    expect entries.one(ann, db, tag_for(person.name)).notes.map(it => it.id).sorted()
      == ids.sorted()
  }

  expect search.find(ann, db, "note").note_count == standing.size
  counts = chapters.recap(ann, db, none)?.note_counts else panic("she has finished a chapter")
  expect counts.size == bookmark
  for i, count in counts {
    expect count == standing.count(it => plans[it].chapter() == i + 1)
  }
}

// ## Any order of marks, moves and revisions

type Slot = Int where 0 <= it <= 3
type Step = mark(Slot, Slot) | move(Slot, Few) | revise(Slot, Few)

// Any step may be refused.
fn take_step(edit db: State, user: User, step: Step) {
  match step {
    :mark(earlier, later) => {
      (first, second) = (seen_at(db, user, earlier), seen_at(db, user, later))
      replacements.mark(user, edit db, first, second)
    }
    :move(slot, to) => {
      note = db.note(user, "{slot}", :read)
      db.put_note("{slot}", Note { ..note, held_until: some(to) })
    }
    :revise(slot, chapter) => {
      was = seen_at(db, user, slot).value.wording
      _ = notes.revise(user, edit db, "{slot}", Edit.of(was, Wording { ..was, chapter }))
    }
  }
}

fn seen_at(db: State, user: User, slot: Slot) -> Seen<Version> {
  Seen.of(replacements.earlier_note(user, db, "{slot}"))
}

// The notes that stand, those that they replace, those that these replace, and so on.
fn accounted_for(reading: Reading) -> Set<Text> {
  var found = Set.of(reading.notes.filter(it => not it.is_replaced).map(it => it.id))
  for _ in reading.notes {
    for mark in reading.replacements {
      if found.has(mark.later_id) { found.add(mark.earlier_id) }
    }
  }

  found
}

test "a note never leaves the guide unless another stands in its place" (
  chained: Slot,
  steps: List<Step>,
) {
  var db = state.empty_state()
  db.bookmarks.put("writer", 6)
  user = backend.fake_user("writer")
  for i in 0..4 {
    plan = Plan { about: :aksel, written_for: i + 1, moved_to: none, replaces: none }
    db.add_note("{i}", note_from(plan, i))
    if 0 < i <= chained { db.mark_replacement(user, "{i - 1}", "{i}") }
  }

  for step in steps {
    take_step(edit db, user, step) catch _ { continue }
    expect accounted_for(db.reading(user)).size == 4
  }
}
