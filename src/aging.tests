const hour = 3_600

fn reading(day: Int, hours: Int, tenths: Tenths) -> Reading {
  Reading { at: day * seconds_per_day + hours * hour, tenths }
}

test "the pace doubles with every ten degrees" {
  expect [30, 130, 180, 230, 330].map(tenths => pace(tenths))
    == [3_200, 6_400, 9_600, 12_800, 25_600]
  expect pace(-400) == 170 and pace(850) == 983_040
}

test "time before the first reading counts at the reference, even before 1970" {
  expect History([]).aging(-500, 500) == 1_000 * effective_day
  expect History([reading(100, 0, 330)]).aging(-500, 100) == 600 * effective_day
}

test "a gap counts at the last reading, and so does the future" {
  history = History([reading(10, 0, 230), reading(20, 12, 30)])
  expect history.aging(10, 20) == 20 * effective_day
  expect history.aging(20, 21) == effective_day + effective_day / 4
  expect history.aging(21, 1_021) == 500 * effective_day
}

type FewDays = Int where -2 <= it <= 30

// The model keeps each hour's temperature, and adds up the hours.
test "a history agrees with an hourly model" (steps: List<(u8, Tenths)>, a: FewDays, b: FewDays) {
  var readings = List<Reading>(), hourly = List.filled(30 * 24, reference), now = 0
  for (gap, tenths) in steps {
    readings.push(reading(0, now + gap, tenths))
    for later in now + gap..hourly.size { hourly[later] = tenths }
    now += Int(gap) + 1
  }

  (from, to) = (min(a, b), max(a, b))
  var expected = 0
  for at in from * 24..to * 24 {
    expected += hour * pace(if at < 0 { reference } else { hourly[at] })
  }

  expect History(readings).aging(from, to) == expected
}
