import ./aging { Reading }

// Room is at 23 °C from day 10, Cave is at 3 °C from day 0, and Rack has no readings.
fn kept(stays: [(Str, Int)]) -> Storage? {
  var logs = Logs()
  logs["room"] = History([Reading { at: 10 * seconds_per_day, tenths: 230 }])
  logs["cave"] = History([Reading { at: 0, tenths: 30 }])
  logs["rack"] = History([])
  Storage.of(
    stays.map(((cellar, day)) => Stay { cellar, from: Date.from_day_number(day) }),
    Frozen.of(logs),
  )
}

test "time before the first stay counts at the reference" {
  expect kept([("room", 50)])?.aging(20, 50) == 30 * effective_day
  expect kept([("room", 50)])?.aging(20, 60) == (30 + 20) * effective_day
}

test "a stay counts at its cellar's last reading, even one from before the bottle came" {
  expect kept([("cave", 20), ("room", 40)])?.aging(20, 50) == (10 + 20) * effective_day
  expect kept([("cave", 0), ("room", 4), ("rack", 12)])?.aging(0, 15)
    == (2 + 6 + 4 + 3) * effective_day
}

test "each stay needs its cellar's log" { expect kept([("room", 0), ("attic", 1)]) is none }

fn after_move(stays: [(Str, Int)], to: Str, day: Int) -> Text {
  before = kept(stays) else panic("these cellars have logs")
  moved(before.stays, to, Date.from_day_number(day))
    .map(stay => "{stay.cellar} {stay.from.day_number()}")
    .join(", ")
}

test "a move adds a stay, or replaces one that began on its day" {
  expect after_move([("room", 1), ("cave", 5)], "room", 6) == "room 1, cave 5, room 6"
  expect after_move([("room", 1), ("cave", 5)], "rack", 5) == "room 1, rack 5"
  expect after_move([("room", 1), ("cave", 5)], "room", 5) == "room 1"
  expect after_move([("room", 1)], "cave", 1) == "cave 1"
  expect after_move([("room", 1), ("cave", 5)], each("room", "rack"), 4) fails :before_last_stay
}

test "a bottle with 20 stays can only have its last one corrected" {
  stays: List<(Str, Int)> =
    List.filled_by(20, day => (if day % 2 == 0 { "room" } else { "cave" }, day))
  expect after_move(stays, "rack", 20) fails :too_many_stays
  expect after_move(stays, "rack", 19).ends_with("room 18, rack 19")
  expect after_move(stays[..19], "rack", 20).ends_with("room 18, rack 20")
}

type Place = room | cave | rack
type FewDays = Int where -5 <= it <= 60

// The model keeps each day's cellar, and adds up the days in halves.
test "storage agrees with a daily model" (moves: List<(Place, u8)>, a: FewDays, b: FewDays) {
  var stays = List<(Str, Int)>(), daily = List.filled(60, Place.rack), now = 0
  for (place, gap) in moves {
    now += 1 + gap % 8
    stays.push((place.name, now))
    for later in now..daily.size { daily[later] = place }
  }

  (from, to) = (min(a, b), max(a, b))
  var halves = 0
  for day in from..to {
    halves += match daily.get(day) {
      some(:cave) => 1
      some(:room) if day >= 10 => 4
      else => 2
    }
  }

  expect kept(stays)?.aging(from, to) == halves * effective_day / 2
}
