// Text in which the words of a search are marked.
import text_search

pub view Highlighted(text: Str, terms: Str) {
  for i, piece in pieces(text, terms) key i {
    if piece.is_match { <mark>{piece.text}</mark> } else { "{piece.text}" }
  }
}

data Piece { text: Text, is_match: Bool }

// Where two words' matches overlap, the first is marked.
fn pieces(text: Str, terms: Str) -> List<Piece> {
  spans = terms.words().list().flat_map(word => text_search.find_all(text, word))
  var found = List<Piece>(), done = 0
  for span in spans.sorted_by(it => it.start) {
    if span.start < done { continue }
    found.push(piece_of(text, done, span.start, is_match: false))
    found.push(piece_of(text, span.start, span.end, is_match: true))
    done = span.end
  }

  found.push(piece_of(text, done, text.size, is_match: false))
  found
}

fn piece_of(text: Str, start: Int, end: Int, is_match: Bool) -> Piece {
  Piece { text: text.slice(start, end) else panic("a match covers whole characters"), is_match }
}

expect pieces("Café light", "lig cafe afe").map(it => it.text) == ["", "Café", " ", "lig", "ht"]
