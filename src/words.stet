// Splitting text into words, so that names can be compared however they were typed.
import unicode

// `key` is the same for a word in any case. `start` and `end` are offsets in bytes.
pub data Word { key: Text, is_capitalized: Bool, start: Size, end: Size }

pub fn split(text: Str) -> List<Word> {
  var words = List<Word>(), rest: Str = text
  loop {
    (_, from_word) = unicode.split_prefix_where(rest, c => not begins_word(c))
    (word, after) = unicode.split_prefix_where(from_word, unicode.is_word_char)
    if word.is_empty() { return words }
    words.push(Word {
      key: unicode.name_key(word),
      is_capitalized: not unicode.split_prefix_where(word, unicode.is_upper).0.is_empty(),
      start: text.size - from_word.size,
      end: text.size - after.size,
    })

    rest = after
  }
}

// A combining mark belongs to the character before it, which may be an emoji.
fn begins_word(c: Char) -> Bool { unicode.is_word_char(c) and unicode.mark_category(c) is none }

// ## A name's key
// Two names with the same key are the same name. Only this file knows that a key is its words' keys
// joined by "-". Addresses are worked out from keys, so changing that would break them.

pub type WordKey = Text where it.size > 0 and not it.has('-')

pub fn word_keys(name: Str) -> List<WordKey> {
  split(name).map(word => WordKey.of(word.key) else panic("a word has letters, and no hyphen"))
}

pub fn key_of(name: Str) -> Text { word_keys(name).join("-") }

// Makes `key` that of a name with one more word. It starts as "".
pub fn extend_key(edit key: Text, word: Word) {
  if not key.is_empty() { key.add("-") }
  key.add(word.key)
}

// Whether the name with the key `whole` has the other's words in a row.
pub fn is_within(key: Str, whole: Str) -> Bool { "-{whole}-".contains("-{key}-") }

// So whatever goes by a name's words is the same for each of its spellings.
pub proof fn same_key_has_same_words(one: Str, other: Str) {
  require key_of(one) == key_of(other)
  claim identical(word_keys(one), word_keys(other))

  if word_keys(one).size > 0 { key_splits_back(word_keys(one)) }
  if word_keys(other).size > 0 { key_splits_back(word_keys(other)) }
}

proof fn key_splits_back(keys: [WordKey]) {
  require keys.size > 0
  claim keys.join("-").bytes.parts('-') == keys.map(it => it.bytes)

  if keys.size > 1 {
    key_splits_back(keys[..keys.size - 1])
    parts_join(keys[..keys.size - 1].join("-"), '-', keys[keys.size - 1])
  }
}

test "every character that can be in a word gives it a key" {
  for code in 0..0x110000 {
    c = Char.of(code) else continue
    if unicode.is_word_char(c) {
      expect word_keys("{c} a{c}").size == if begins_word(c) { 2 } else { 1 }
    }
  }
}

expect key_of("  Old  NILS ") == "old-nils"
expect key_of("St. Olav's") == key_of("St Olav’s")
expect key_of("Åse") == key_of("A\u{30a}SE")
expect key_of("Åse") != key_of("Ase")
expect key_of("?!") == ""
