// How long work takes.

pub type Hundredths = Decimal(2)

// The upper limit is there to catch a slip of the finger. A form shows the message.
pub type Days = Hundredths
  where 0 < it <= 1_000, "Enter the days as a number such as 3 or 0.5, up to 1,000."

pub fn parse_days(text: Str) -> Days? { Days.of(try Hundredths.read(text)) }

// Gives "2.5" and not "2.50", and "1000" with no comma.
pub fn figure(days: Days) -> Text { days.text().without_trailing_zeros() }

pub fn in_days(days: Days) -> Text {
  if days == 1 { "1 day" } else { "{figure(days)} days" }
}

expect in_days(1) == "1 day" and in_days(0.5) == "0.5 days" and in_days(20) == "20 days"

// These two are for a plan, whose figures can run to many thousands, as in "1,999.99 days".
pub fn figure_with_commas(days: Hundredths) -> Text {
  "{(days.units / 100).with_commas()}.{(days.units % 100).zero_pad(2)}".without_trailing_zeros()
}

pub fn in_days_with_commas(days: Hundredths) -> Text {
  if days == 1 { "1 day" } else { "{figure_with_commas(days)} days" }
}

expect in_days(1_000) == "1000 days" and in_days_with_commas(1_000) == "1,000 days"
