// What notes are about.
import sha256

pub table Kind | label: Str  | plural: Str {
  character    | "Character" | "Characters"
  place        | "Place"     | "Places"
}

// Two names are the same if their ids are. `key` comes from `words.key_of`, and `kind` keeps a
// place from being taken for a character.
pub data NameId { kind: Kind, key: Text }

// A character or a place, under one of its names.
pub data Subject { kind: Kind, key: Text, name: Text }

// What stands for a subject in an address, which anyone may get to see. It comes from the name and
// not from a note, so it outlasts any of them. It has only digits, since hex could spell Ada.
pub fn NameId.tag(self) -> Text {
  digest = sha256.sha256("{@kind.name}/{@key}")
  digest[..12].map(byte => byte.zero_pad(3)).join("")
}

pub fn Subject.tag(self) -> Text { NameId { kind: @kind, key: @key }.tag() }
