// What notes are about.

pub table Kind | label: Str  | plural: Str {
  character    | "Character" | "Characters"
  place        | "Place"     | "Places"
}

// A character or a place. Notes are about the same one if their kinds and their names' keys match.
pub data Subject { kind: Kind, key: Text, name: Text }
