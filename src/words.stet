// Splitting text into words, so that names can be compared however they were typed.
import unicode

// `key` is the same for a word in any case. `start` and `end` are offsets in bytes.
pub data Word { key: Text, is_capitalized: Bool, start: Size, end: Size }

pub fn split(text: Str) -> List<Word> {
  var words = List<Word>(), rest: Str = text
  loop {
    (_, from_word) = unicode.split_prefix_where(rest, c => not begins_word(c))
    (word, after) = unicode.split_prefix_where(from_word, unicode.is_word_char)
    if word.is_empty() { return words }
    words.push(Word {
      key: unicode.name_key(word),
      is_capitalized: not unicode.split_prefix_where(word, unicode.is_upper).0.is_empty(),
      start: text.size - from_word.size,
      end: text.size - after.size,
    })

    rest = after
  }
}

// A combining mark belongs to the character before it, which may be an emoji.
fn begins_word(c: Char) -> Bool { unicode.is_word_char(c) and unicode.mark_category(c) is none }

// Two names with the same key are the same name.
pub fn key_of(name: Str) -> Text { split(name).map(word => word.key).join("-") }

// Whether the name with the key `whole` has the other's words in a row.
pub fn is_within(key: Str, whole: Str) -> Bool { "-{whole}-".contains("-{key}-") }

expect key_of("  Old  NILS ") == "old-nils"
expect key_of("St. Olav's") == key_of("St Olav’s")
expect key_of("Åse") == key_of("A\u{30a}SE")
expect key_of("Åse") != key_of("Ase")
expect key_of("?!") == ""
