import unicode

fn finder() -> Finder {
  names = ["Nils", "Old Nils", "Nils Holm", "Hope", "The lighthouse", "Åse"]
  Finder(names.map(name => Name { kind: :character, key: words.key_of(name), spelling: name }))
}

// Here each name is a subject of its own.
fn passages_of(text: Str) -> List<Passage> {
  found = finder().find(text).map(it => Mention {
    subject: Subject { kind: it.name.kind, key: it.name.key, name: it.name.key },
    start: it.start,
    end: it.end,
  })

  passages(text, found)
}

// Puts brackets round each name that's found.
fn marked(text: Str) -> Text {
  parts = passages_of(text)
  parts.map(it => if it.subject is none { it.text } else { "[{it.text}]" }).join("")
}

expect marked("") == ""
expect marked("Åse's son saw NILS.") == "[Åse]'s son saw [NILS]."
expect marked("Nilsen isn't Nils") == "Nilsen isn't [Nils]"
expect marked("Old Nils met Nils Holm") == "[Old Nils] met [Nils Holm]"
expect marked("Old Nils Holm") == "[Old Nils] Holm"
expect marked("I hope Hope is at the lighthouse") == "I hope [Hope] is at [the lighthouse]"

test "splitting a text into passages loses none of it" (pieces: List<(Text, Bool)>) {
  text = pieces
    .map(((piece, is_old)) => if is_old { "{piece} Old Åse" } else { "{piece}Nils " })
    .join("")
  expect passages_of(text).map(it => it.text).join("") == text
}

// Many emoji end in U+FE0F, which is a combining mark.
expect marked("I ❤️Nils") == "I ❤️[Nils]"
expect words.key_of("Nils ☠️") == words.key_of("Nils")

test "no character but a letter or a digit, with any marks on it, changes the name after it" (
  sign: Char,
  has_mark: Bool,
) {
  if unicode.is_word_char(sign) and unicode.mark_category(sign) is none { return }
  decoration = if has_mark { "{sign}\u{fe0f}" } else { "{sign}" }
  expect marked("{decoration}Nils {decoration}") == "{decoration}[Nils] {decoration}"
  expect words.key_of("{decoration}Nils {decoration}") == "nils"
}
