// Compares what a reader is shown with a plain model of the rules, on generated stories.
import server/backend
import ./chapters
import ./entries
import ./search
import ./state { State }

type Person = aksel | nils | signe
type Few = Int where 1 <= it <= 6

// `replaces` is how many notes back the one that it's marked as replacing was written.
data Plan { about: Person, written_for: Few, moved_to: Few?, replaces: Few? }

fn Plan.chapter(self) -> Int { max(@written_for, @moved_to else 0) }

// The index of the note that the one at `index` is marked as replacing. The server only accepts a
// mark on a note for an earlier chapter, and the moves come after the marks.
fn target(plans: [Plan], index: Int) -> Int? {
  earlier = index - (try plans[index].replaces)
  if earlier >= 0 and plans[earlier].written_for < plans[index].written_for {
    earlier
  } else {
    none
  }
}

fn stands(plans: [Plan], index: Int, bookmark: Int) -> Bool {
  for other, plan in plans {
    if target(plans, other) == index and plan.chapter() <= bookmark { return false }
  }

  plans[index].chapter() <= bookmark
}

fn note_from(plan: Plan, index: Int) -> Note {
  Note {
    writer_id: "writer",
    written_at: Moment.epoch(),
    kind: :character,
    name: plan.about.name,
    text: "note {index}",
    written_for: plan.written_for,
  }
}

fn store_of(plans: [Plan]) -> State {
  var db = state.empty_state()
  db.bookmarks.put("writer", 6)
  for i, plan in plans {
    db.add_note("{i}", note_from(plan, i))
    if target(plans, i) is some(earlier) {
      db.mark_replacement(backend.fake_user("writer"), "{earlier}", "{i}")
    }
  }

  for i, plan in plans {
    db.put_note("{i}", Note { ..note_from(plan, i), held_until: plan.moved_to.map(it => it) })
  }

  db
}

test "the list, the pages, the search and the counts agree with the model" (
  plans: List<Plan>,
  bookmark: Few,
) {
  var db = store_of(plans)
  db.bookmarks.put("ann", bookmark)
  ann = backend.fake_user("ann")
  var standing = List<Int>()
  for i in 0..plans.size {
    if stands(plans, i, bookmark) { standing.push(i) }
  }

  listed = entries.list(ann, db)
  for person in Person.all {
    first_chapter = plans
      .filter(it => it.about == person and it.chapter() <= bookmark)
      .map(it => it.chapter())
      .min()
    summary = listed.first_where(it => it.subject.name == person.name)
    expect summary?.first_chapter == first_chapter
    if summary is none { continue }

    ids = standing.filter(i => plans[i].about == person).map(i => "{i}")
    expect summary?.note_count == ids.size
    expect entries.one(ann, db, :character, person.name).notes.map(it => it.id).sorted()
      == ids.sorted()
  }

  expect search.find(ann, db, "note").note_count == standing.size
  counts = chapters.recap(ann, db, none)?.note_counts else panic("she has finished a chapter")
  expect counts.size == bookmark
  for i, count in counts {
    expect count == standing.count(it => plans[it].chapter() == i + 1)
  }
}
