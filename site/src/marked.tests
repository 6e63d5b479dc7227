fn bracketed(text: Str, phrase: Str) -> Text {
  pieces(text, phrase).map(it => if it.is_marked { "[{it.text}]" } else { it.text }).join("")
}

test bracketed {
  "Audit log", "x"                   => "Audit log"
  "Migrate, then migrate", "MIGRATE" => "[Migrate], then [migrate]"
  "Crème café à go", "cafe"          => "Crème [café] à go"
  "cafe\u{301} noir", "café"         => "[cafe\u{301}] noir"
  "Große Straße", "strasse"          => "Große [Straße]"
  "🎉 a.*b", ".*"                    => "🎉 a[.*]b"
  "banana", "ana"                    => "b[ana]na"
  " Export to \t PDF ", "to pdf"     => " Export [to \t PDF] "
  "first,\r\n\nthen", "first,  then" => "[first,\r\n\nthen]"
  "テ\u{3099}ータ テ", "デ"          => "[テ\u{3099}]ータ テ"
  "テ\u{3099}ータ テ", "テ"          => "テ\u{3099}ータ [テ]"
}

// Some of these change size when they're folded, vanish, or join the one before.
const letters: List<Text> = [
  "s",
  "S",
  "ß",
  "e",
  "É",
  "\u{301}",
  " ",
  "ﬁ",
  "i",
  "İ",
  "🎉",
  "\n",
  "\u{feff}",
  "\u{ad}",
  "\u{1112}",
  "\u{1161}",
  "\u{11ab}",
  "テ",
  "\u{3099}",
  "и",
  "\u{306}",
]

fn spell(picks: [u8]) -> Text { picks.map(pick => letters[pick % letters.size]).join("") }

test "marking loses nothing, and marks something just if the phrase is there" (
  text_picks: List<u8>,
  first: u8,
  second: u8?,
) {
  (text, phrase) = (spell(text_picks), spell([first, second else 5]))
  if Phrase(phrase).is_blank() { return }  // The server gives no results for these.
  found = pieces(text, phrase)
  expect found.map(it => it.text).join("") == text
  expect found.any(it => it.is_marked) == Phrase(phrase).is_in(text)
  expect found.all(it => it.is_marked or not Phrase(phrase).is_in(it.text))
}
