import text_search

fn bracketed(text: Str, phrase: Str) -> Text {
  pieces(text, phrase).map(it => if it.is_marked { "[{it.text}]" } else { it.text }).join("")
}

test bracketed {
  "Audit log", "x"                   => "Audit log"
  "Migrate, then migrate", "MIGRATE" => "[Migrate], then [migrate]"
  "Crème café à go", "cafe"          => "Crème [café] à go"
  "cafe\u{301} noir", "café"         => "[cafe\u{301}] noir"
  "Große Straße", "strasse"          => "Große [Straße]"
  "🎉 a.*b", ".*"                    => "🎉 a[.*]b"
  "banana", "ana"                    => "b[ana]na"
}

// Some of these change size when they're folded, or vanish.
const letters: List<Text> = ["s", "S", "ß", "e", "É", "\u{301}", " ", "ﬁ", "i", "İ", "🎉"]

fn spell(picks: [u8]) -> Text { picks.map(pick => letters[pick % letters.size]).join("") }

test "marking loses nothing, and marks something just if the phrase is there" (
  text_picks: List<u8>,
  first: u8,
  second: u8?,
) {
  (text, phrase) = (spell(text_picks), spell([first, second else 5]))
  if text_search.fold(phrase).is_blank() { return }  // The server gives no results for these.
  found = pieces(text, phrase)
  expect found.map(it => it.text).join("") == text
  expect found.any(it => it.is_marked) == text_search.contains(text, phrase)
  expect found.all(it => it.is_marked or not text_search.contains(it.text, phrase))
}
