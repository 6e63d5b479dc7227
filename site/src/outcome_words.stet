// How a round's outcome is worded, wherever it's shown.
import ../../share/agreement { Agreement }
import ../../share/ranges { Landing, Range }

pub fn headline(found: Agreement) -> Text {
  match found.outcome {
    :no_ranges => "No ranges"
    :agreed(range) => range.words()
    :split(ranges) => ranges.map(range => range.words()).join(" or ")
    :apart => "No agreement"
  }
}

pub fn backing(found: Agreement) -> Text {
  match found.outcome {
    :no_ranges => "Nobody gave a range"
    :agreed(_) if found.total == 1 => "Only one person gave a range"
    :agreed(_) if found.total == 2 => "Both ranges agree"
    :agreed(_) if found.support == found.total => "All {found.total} ranges agree"
    :agreed(_) => "{found.support} of {found.total} ranges agree"
    :split(_) => "A split, with {found.support} of {found.total} ranges for each"
    :apart => "No two ranges overlap"
  }
}

// Words a range that's made from several people's, and so may have lost both of its ends.
pub fn span_words(span: Range?) -> Text {
  range = span else return "None"
  if range.has_an_end() { range.words() } else { "Open at both ends" }
}

pub view LandingBadge(landing: Landing?) {
  known = landing else return

  match known {
    :shorter => <span class="badge warning">"Took less than the agreed range"</span>
    :within => <span class="badge success">"In the agreed range"</span>
    :longer => <span class="badge danger">"Took longer than the agreed range"</span>
  }
}
