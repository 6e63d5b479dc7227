fn between(low: Days, high: Days) -> Effort { :estimated(Range { low, high }) }

fn rows(efforts: [Effort], available: Days) -> List<Text> {
  running(efforts).map(total => "{total.words()} ({total.fit(available).label})")
}

test "each row has the total down to it" {
  expect rows([between(3, 5), between(5, 8), between(8, 13), between(5, 8)], 20)
    == ["3–5 days (Fits)", "8–13 days (Fits)", "16–26 days (Might fit)", "21–34 days (Doesn't fit)"]
}

test "a total fits if it ends on the days available, and might if it starts on them" {
  expect rows([between(13, 21)], 21) == ["13–21 days (Fits)"]
  expect rows([between(13, 21)], 20.99) == ["13–21 days (Might fit)"]
  expect rows([between(13, 21)], 13) == ["13–21 days (Might fit)"]
  expect rows([between(13, 21)], 12.99) == ["13–21 days (Doesn't fit)"]
}

test "an open low end counts as 0, and one open high end makes the sum's open" {
  expect rows([:estimated(Range { high: 1 }), :estimated(Range { low: 1 }), :took(2)], 1)
    == ["Up to 1 day (Fits)", "At least 1 day (Might fit)", "At least 3 days (Doesn't fit)"]
  unknown = each(Effort.not_estimated, Effort.estimated(Range {}))
  expect rows([unknown, between(3, 5)], 1_000)
    == ["Unknown (Might fit)", "At least 3 days (Might fit)"]
}

test "totals are exact, and may pass 1,000 days" {
  expect rows([:took(0.1), :took(0.2)], 0.3) == ["0.1 days (Fits)", "0.3 days (Fits)"]
  expect rows([:took(1_000), :took(999.99), between(0.01, 0.06)], 1_000)
    == ["1,000 days (Fits)", "1,999.99 days (Doesn't fit)", "2,000–2,000.05 days (Doesn't fit)"]
}

test "no tasks come to 0 days, which fit" {
  expect total_of([]).words() == "0 days" and total_of([]).fit(0.01) == :fits
}
