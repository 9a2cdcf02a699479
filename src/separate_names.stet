// A reader who knows that two names are one subject may write under the wrong one for an earlier
// chapter, whose readers don't know that.
import server/backend { User }
import ../share/subjects { Kind, Name }
import ./guide { Guide, id_of, joins_in, written_under }
import ./joins { Headings }
import ./state { Reached, State }

// The names that her draft's subject has notes under by `chapter`, and that aren't joined there to
// the one that she has typed.
export query in_draft(user: User, db: State, kind: Kind, name: Text, chapter: Int) -> List<Name> {
  guide = Guide(db.reading(user))
  typed = id_of(kind, name)
  entry = guide.entry_named(typed) else return []
  there = Headings(joins_in(reached_at(guide, chapter)))
  used =
    Set.of(entry.notes.filter(it => it.note.chapter() <= chapter).map(it => written_under(it.note)))
  used.keys()
    .filter(it => there.of(it) != there.of(typed))
    .filter_map(it => guide.introduction_of(it)?.name)
}

// Her notes as they are for a reader whose bookmark is at `chapter`.
fn reached_at(guide: Guide, chapter: Int) -> List<Reached> {
  marks = guide.reading.replacements.filter(it => guide.note(it.later_id).chapter() <= chapter)
  replaced = Set.of(marks.map(it => it.earlier_id))
  guide.reading.notes
    .filter(it => it.note.chapter() <= chapter)
    .map(it => Reached { ..it, is_replaced: replaced.has(it.id) })
}
