// It may open from 2027-05-31 on.
const red = Wine {
  vintage: 2020,
  style: :full_red,
  bottled_on: Date { year: 2022, month: 6, day: 1 },
}

const forecast = Window {
  opens_on: Date { year: 2030, month: 1, day: 1 },
  closes_on: Date { year: 2040, month: 1, day: 1 },
}

// An empty date isn't set.
fn window_with(drink_from: Str, drink_by: Str) -> Text {
  dates = OwnDates { drink_from: Date.parse(drink_from), drink_by: Date.parse(drink_by) }
  Window { opens_on, closes_on } = dates.window(red, forecast)
  "{opens_on} to {closes_on}"
}

test "each date that's set is its end of the window, and the other is as forecast" {
  expect window_with("", "") == "2030-01-01 to 2040-01-01"
  for from in ["2027-05-31", "2039-12-31"] {
    expect window_with(from, "") == "{from} to 2040-01-01"
  }

  for by in ["2030-01-02", "2499-12-31"] { expect window_with("", by) == "2030-01-01 to {by}" }
  expect window_with("2027-05-31", "2027-06-01") == "2027-05-31 to 2027-06-01"
  expect window_with("2050-01-01", "2060-01-01") == "2050-01-01 to 2060-01-01"
}

test "an end that isn't set gives way to one that is" {
  expect window_with("2040-01-01", "") == "2040-01-01 to 2040-01-02"
  expect window_with("2499-12-31", "") == "2499-12-31 to 2500-01-01"
  expect window_with("", "2030-01-01") == "2029-12-31 to 2030-01-01"
  expect window_with("", "2027-06-01") == "2027-05-31 to 2027-06-01"
}

test "no dates open a window before the minimum age" {
  from = each("2027-05-30", "1800-01-01")
  expect window_with(from, "") == "2027-05-31 to 2040-01-01"
  expect window_with(from, "2035-06-01") == "2027-05-31 to 2035-06-01"
  expect window_with(from, "2027-05-31") == "2027-05-31 to 2027-06-01"
  expect window_with("", from) == "2027-05-31 to 2027-06-01"
}
