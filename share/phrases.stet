// What counts as a match, in the Rounds search and in a plan's "Find a task".
import text_search { Span }
import unicode

// It's folded once for the whole search, since it may be of any length.
pub type Phrase { pub readonly text: Text, folded: Text }
  claim @folded == fold(@text)

pub fn Phrase.new(typed: Str) -> Phrase {
  claim result.text == unicode.trim(typed)

  text = unicode.trim(typed)
  Phrase { text, folded: fold(text) }
}

// Whether all that was typed is ignored. Such a phrase is in every text.
pub fn Phrase.is_blank(self) -> Bool { @folded.is_empty() }

pub fn Phrase.is_in(self, text: Str) -> Bool {
  claim result == fold(text).contains(fold(@text))

  fold(text).contains(@folded)
}

fn fold(text: Str) -> Text {
  var folded = ""
  add_folded(edit folded, text)
  if folded.ends_with(" ") { folded.truncate(folded.size - 1) }
  folded
}

// It composes first, since text_search only knows Korean and Japanese in that form. Spaces come
// last, since dropping an invisible character can bring two of them together.
fn add_folded(edit folded: Text, text: Str) {
  var is_after_space = folded.is_empty() or folded.ends_with(" ")
  for char in text_search.fold(unicode.nfc(text)).chars {
    is_space = char.is_space()
    if not is_space { folded.push_char(char) } else if not is_after_space { folded.push(' ') }
    is_after_space = is_space
  }
}

// Where it is in `text` as that was written, in whole letters. Of two that overlap, it's the first.
pub fn Phrase.spans_in(self, text: Str) -> List<Span> {
  if @is_blank() { return [] }
  (folded, sources) = fold_with_sources(text)
  var spans = List<Span>(), from: Size = 0
  while folded.bytes[from..].find_bytes(@folded) is some(offset) {
    (first, last) = (from + offset, from + offset + @folded.size - 1)
    spans.push(Span { start: sources[first].start, end: sources[last].end })
    from = last + 1
    while sources.get(from) == sources[last] { from += 1 }
  }

  spans
}

// Folds a letter at a time, and says which letter of `text` each byte came from.
fn fold_with_sources(text: Str) -> (Text, List<Span>) {
  var folded = "", sources = List<Span>(), start: Size = 0
  for letter in unicode.graphemes(text) {
    add_folded(edit folded, letter)
    sources.grow_by(folded.size - sources.size, Span { start, end: start + letter.size })
    start += letter.size
  }

  (folded, sources)
}
