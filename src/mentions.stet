// Finding the names of characters and places in a note's text.
import ../share/subjects { Name, NameId, Subject }
import ./words { Word }

// Where a text gives a name. `start` and `end` are offsets in bytes.
pub data Occurrence { name: NameId, start: Size, end: Size }

// `is_proper` is true of a name whose last word has a capital, which a mention then needs too. So
// "hope" doesn't mean Hope, though "the lighthouse" means The lighthouse.
data Pattern { name: NameId, is_proper: Bool }

pub type Finder { by_key: Map<Text, Pattern> = Map(), most_words: Int = 0 }

// If a character and a place share a name, it means the one that's listed first.
pub fn Finder.new(names: [Name]) -> Finder {
  var finder = Finder {}
  for name in names {
    parts = words.split(name.spelling)
    is_proper = parts.last()?.is_capitalized == true
    _ = finder.by_key.get_or_insert(name.key, Pattern { name: name.id(), is_proper })
    finder.most_words = max(finder.most_words, parts.size)
  }

  finder
}

// They're in order and don't overlap.
pub fn Finder.find(self, text: Str) -> List<Occurrence> {
  all = words.split(text)
  var found = List<Occurrence>()
  for i, word in all {
    if word.start < (found.last()?.end else 0) { continue }
    if @longest_name(all[i..min(all.size, i + @most_words)]) is some(occurrence) {
      found.push(occurrence)
    }
  }

  found
}

// The longest name that `run` begins with.
fn Finder.longest_name(self, run: [Word]) -> Occurrence? {
  var key = "", longest: Occurrence? = none
  for word in run {
    words.extend_key(edit key, word)
    if @by_key.get(key) is some(pattern) and (word.is_capitalized or not pattern.is_proper) {
      longest = Occurrence { name: pattern.name, start: run[0].start, end: word.end }
    }
  }

  longest
}

// An occurrence of any of a subject's names.
pub data Mention { subject: Subject, start: Size, end: Size }

// A stretch of a note's text, which links to `subject` if it's a name.
pub data Passage { text: Text, subject: Subject? = none }

pub spec fn joined(parts: [Passage]) -> [u8] { parts.flat_map(it => it.text.bytes) }

pub fn passages(text: Str, mentions: [Mention]) -> List<Passage> {
  claim joined(result) == text.bytes

  var parts = List<Passage>(), done = 0
  for mention in mentions {
    parts.push(Passage { text: text[done..mention.start] })
    parts.push(Passage { text: text[mention.start..mention.end], subject: mention.subject })
    done = mention.end
  }

  parts.push(Passage { text: text[done..] })
  parts
}
