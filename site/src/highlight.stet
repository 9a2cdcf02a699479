// Text in which the words of a search are marked.
import text_search

pub view Highlighted(text: Str, marked_words: [Text]) {
  for i, piece in pieces(text, marked_words) key i {
    if piece.is_match { <mark>{piece.text}</mark> } else { "{piece.text}" }
  }
}

data Piece { text: Text, is_match: Bool }

// Matches that overlap are marked as one, so that the "s" of "Olav's" doesn't hide a longer word.
fn pieces(text: Str, marked_words: [Text]) -> List<Piece> {
  spans = marked_words.flat_map(word => text_search.find_all(text, word))
  var found = List<Piece>(), done = 0, marked_from = 0
  for span in spans.sorted_by(it => it.start) {
    if span.start < done {
      _ = found.pop()
    } else {
      found.push(piece_of(text, done, span.start, is_match: false))
      marked_from = span.start
    }

    done = max(done, span.end)
    found.push(piece_of(text, marked_from, done, is_match: true))
  }

  found.push(piece_of(text, done, text.size, is_match: false))
  found
}

fn piece_of(text: Str, start: Int, end: Int, is_match: Bool) -> Piece {
  Piece { text: text.slice(start, end) else panic("a match covers whole characters"), is_match }
}

expect pieces("Café light", ["lig", "cafe", "afe"]).map(it => it.text)
  == ["", "Café", " ", "lig", "ht"]

expect pieces("A smithy", ["s", "smit", "th"]).map(it => it.text) == ["A ", "smith", "y"]
