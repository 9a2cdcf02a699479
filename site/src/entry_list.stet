// Everyone and everywhere that the reader has met, to filter and sort.
import icons { Icon }
import locale
import ../../share/subjects { Kind }
import ../../src/entries { Summary }
import ./subject_views { EntryCards }

pub table Order | label: Str {
  appearance    | "In order of appearance"
  alphabetical  | "From A to Z"
  recent        | "Latest news first"
}

pub view EntryList(summaries: [Summary], bookmark: Int, order: Order) {
  if summaries.is_empty() { <NoEntries bookmark={bookmark}/> }
  for kind in Kind.all {
    found = in_order(summaries.filter(it => it.subject.kind == kind), order)
    if not found.is_empty() {
      <div class="stack">
        <h2>"{kind.plural} " <span class="count">{found.size}</span></h2>
        <EntryCards summaries={found} bookmark={bookmark}/>
      </div>
    }
  }
}

// The server sends them in order of appearance.
fn in_order(take summaries: List<Summary>, order: Order) -> List<Summary> {
  var sorted = summaries
  match order {
    :appearance => {}
    :alphabetical => locale.sort_by(edit sorted, it => it.subject.name)
    :recent => sorted.sort_with((a, b) => a.latest_chapter > b.latest_chapter)
  }

  sorted
}

pub view NoEntries(bookmark: Int) {
  <div class="empty">
    <Icon name={icons.cloud_fog}/>
    if bookmark == 0 {
      <h2>"It's all fog from here"</h2>
      <p>"When you've finished a chapter, move your bookmark, and the guide will open that far."</p>
    } else {
      <h2>"No notes up to chapter {bookmark}"</h2>
      <p>"Who have you met so far? Write a note, and those who read after you will have it."</p>
    }
  </div>
}
