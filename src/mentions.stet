// Finding the names of characters and places in a note's text.
import ../share/subjects { Subject }
import ./words { Word }

// `start` and `end` are offsets in bytes.
pub data Mention { subject: Subject, start: Size, end: Size }

// `is_proper` is true of a name whose last word has a capital, which a mention then needs too. So
// "hope" doesn't mean Hope, though "the lighthouse" means The lighthouse.
data Name { subject: Subject, is_proper: Bool }

pub type Finder { names: Map<Text, Name> = Map(), most_words: Int = 0 }

// If a character and a place share a name, it means the one that's listed first.
pub fn Finder.new(subjects: [Subject]) -> Finder {
  var finder = Finder {}
  for subject in subjects {
    parts = words.split(subject.name)
    is_proper = parts.last()?.is_capitalized == true
    _ = finder.names.get_or_insert(subject.key, Name { subject, is_proper })
    finder.most_words = max(finder.most_words, parts.size)
  }

  finder
}

// The mentions are in order and don't overlap.
pub fn Finder.find(self, text: Str) -> List<Mention> {
  all = words.split(text)
  var found = List<Mention>()
  for i, word in all {
    if word.start < (found.last()?.end else 0) { continue }
    if @longest_name(all[i..min(all.size, i + @most_words)]) is some(mention) {
      found.push(mention)
    }
  }

  found
}

// The longest name that `run` begins with.
fn Finder.longest_name(self, run: [Word]) -> Mention? {
  var key = "", longest: Mention? = none
  for word in run {
    if not key.is_empty() { key.add("-") }
    key.add(word.key)
    if @names.get(key) is some(name) and (word.is_capitalized or not name.is_proper) {
      longest = Mention { subject: name.subject, start: run[0].start, end: word.end }
    }
  }

  longest
}

// A stretch of a note's text, which links to `subject` if it's a name.
pub data Passage { text: Text, subject: Subject? = none }

pub spec fn joined(parts: [Passage]) -> [u8] { parts.flat_map(it => it.text.bytes) }

pub fn passages(text: Str, mentions: [Mention]) -> List<Passage> {
  claim joined(result) == text.bytes

  var parts = List<Passage>(), done = 0
  for mention in mentions {
    parts.push(Passage { text: text[done..mention.start] })
    parts.push(Passage { text: text[mention.start..mention.end], subject: mention.subject })
    done = mention.end
  }

  parts.push(Passage { text: text[done..] })
  parts
}
