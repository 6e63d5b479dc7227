// How long work takes.

pub type Hundredths = Decimal(2)

// The upper limit is there to catch a slip of the finger. A form shows the message.
pub type Days = Hundredths
  where 0 < it <= 1_000, "Enter the days as a number such as 3 or 0.5, up to 1,000."

pub fn parse_days(text: Str) -> Days? { Days.of(try Hundredths.read(text)) }

// Gives "2.5" and not "2.50".
pub fn figure(days: Days) -> Text { days.text().without_trailing_zeros() }

pub fn in_days(days: Days) -> Text {
  if days == 1 { "1 day" } else { "{figure(days)} days" }
}

expect in_days(1) == "1 day" and in_days(0.5) == "0.5 days" and in_days(20) == "20 days"
