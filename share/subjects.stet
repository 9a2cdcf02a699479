// What notes are about.

pub table Kind | label: Str  | plural: Str {
  character    | "Character" | "Characters"
  place        | "Place"     | "Places"
}
