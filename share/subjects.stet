// What notes are about.
import json { Json }
import sha256

pub table Kind | label: Str  | plural: Str {
  character    | "Character" | "Characters"
  place        | "Place"     | "Places"
}

// Two names are the same if their ids are. `key` comes from `words.key_of`, and `kind` keeps a
// place from being taken for a character.
pub data NameId { kind: Kind, key: Text }

// One of the names that a character or a place goes by.
pub data Name { kind: Kind, key: Text, spelling: Text }

pub Name is Json { spelling as "name" }  // for pages that are already open

pub fn Name.id(self) -> NameId { NameId { kind: @kind, key: @key } }

// A character or a place, which has one entry in a reader's guide however many names it has. These
// are the kind, the key and the spelling of the name that heads that entry.
pub data Subject { kind: Kind, key: Text, name: Text }

pub fn Subject.heading(self) -> NameId {
  // The claims and the code both call this, so only this claim would notice a mistake in it.
  claim result.kind == @kind and result.key == @key

  NameId { kind: @kind, key: @key }
}

// What stands for a name in an address, which anyone may get to see. It doesn't come from a
// note, so it outlasts any of them. It has only digits, since hex could spell Ada.
pub fn NameId.tag(self) -> Text {
  digest = sha256.sha256("{@kind.name}/{@key}")
  digest[..12].map(byte => byte.zero_pad(3)).join("")
}

pub fn Subject.tag(self) -> Text { @heading().tag() }
