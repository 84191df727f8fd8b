import ./aging { History, Reading, Tenths, reference }
import ./storage { Logs, Stay }

fn date(text: Str) -> Date { Date.parse(text) else panic("that's a date") }

fn wine(vintage: Vintage, style: Style, bottled_on: Str) -> Wine {
  Wine { vintage, style, bottled_on: date(bottled_on) }
}

// The wine has always been in one cellar, which has these readings.
fn always_in(readings: [Reading]) -> Storage {
  var logs = Logs()
  logs["cave"] = History(readings)
  Storage.of([Stay { cellar: "cave", from: date("1800-01-01") }], Frozen.of(logs))
    else panic("it has that log")
}

fn log(entries: [(Str, Tenths)]) -> Storage {
  always_in(entries.map(((day, tenths)) => Reading {
    at: date(day).start_of_day().seconds(),
    tenths,
  }))
}

fn dates(window: Window) -> Text { "{window.opens_on} to {window.closes_on}" }

const beaujolais = Wine {
  vintage: 2020,
  style: :light_red,
  bottled_on: Date { year: 2020, month: 12, day: 1 },
}

test "the styles have the ages that README.md gives" {
  expect Style.all.map(style => "{style.name} {style.min_age} {F64(style.span) / 365.0}") == [
    "rose 90 2",
    "light_white 180 4",
    "sparkling 365 8",
    "full_white 730 8",
    "light_red 365 6",
    "medium_red 1095 10",
    "full_red 1825 20",
    "sweet 1825 25",
    "fortified 3650 40",
  ]
}

test "at the reference, a window runs from the minimum age for the span" {
  expect dates(beaujolais.window(log([]))) == "2021-12-01 to 2027-11-30"
  expect dates(beaujolais.window(log([("2019-01-01", reference)]))) == "2021-12-01 to 2027-11-30"
  expect beaujolais.effective_age(log([]), date("2021-03-01").day_number()) == 90
}

test "warmth brings the close forward, but not the opening" {
  expect dates(beaujolais.window(log([("2019-01-01", 230)]))) == "2021-12-01 to 2024-06-01"
}

test "cold puts off both" {
  expect dates(beaujolais.window(log([("2019-01-01", 30)]))) == "2022-12-01 to 2034-11-28"
}

test "what happened in the cellar before bottling doesn't count" {
  history = log([("2010-01-01", 850), ("2020-12-01", reference)])
  expect beaujolais.window(history) == beaujolais.window(log([]))
}

test "of two wines bottled on one day, the older vintage closes sooner" {
  expect dates(wine(2020, :medium_red, "2021-01-01").window(log([]))) == "2024-01-01 to 2033-12-29"
  expect dates(wine(2018, :medium_red, "2021-01-01").window(log([]))) == "2024-01-01 to 2031-12-29"
}

test "a wine that's spent before it may open gets one day" {
  expect dates(beaujolais.window(log([("2019-01-01", 850)]))) == "2021-12-01 to 2021-12-02"
  expect dates(wine(1990, :rose, "2021-01-01").window(log([]))) == "2021-04-01 to 2021-04-02"
}

test "the oldest and newest wines have windows at either end of the thermometer" {
  style = each(Style.all)
  bottle = each(wine(1800, style, "1800-01-01"), wine(2499, style, "2499-12-31"))
  window = bottle.window(log([("1970-01-01", each(-400, 850))]))
  expect bottle.bottled_on < window.opens_on < window.closes_on
}

// Each entry lasts for a quarter of a year, and gives both cellars' temperatures.
test "a warmer log never gives a later window" (style: Style, quarters: List<(Tenths, Tenths)>) {
  bottle = wine(2019, style, "2020-06-01")
  var warm = List<Reading>(), cool = List<Reading>()
  for i, (a, b) in quarters {
    at = (bottle.bottled() + i * 91) * seconds_per_day + 1_234
    warm.push(Reading { at, tenths: max(a, b) })
    cool.push(Reading { at, tenths: min(a, b) })
  }

  (early, late) = (bottle.window(always_in(warm)), bottle.window(always_in(cool)))
  expect early.opens_on <= late.opens_on and early.closes_on <= late.closes_on
}
