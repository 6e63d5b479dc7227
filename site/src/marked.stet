// A text with a phrase marked in it.
import ../../share/phrases { Phrase }

data Piece { text: Text, is_marked: Bool }

fn pieces(text: Str, phrase: Str) -> List<Piece> {
  var found = List<Piece>(), from: Size = 0
  for span in Phrase(phrase).spans_in(text) {
    found.push(Piece { text: text[from..span.start], is_marked: false })
    found.push(Piece { text: text[span.start..span.end], is_marked: true })
    from = span.end
  }

  found.push(Piece { text: text[from..], is_marked: false })
  found.filter(piece => not piece.text.is_empty())
}

pub view Marked(text: Str, phrase: Str) {
  for i, piece in pieces(text, phrase) key i {
    if piece.is_marked { <mark>{piece.text}</mark> } else { {piece.text} }
  }
}
