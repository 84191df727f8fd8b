import time
import ./log_format

fn log(lines: [(Str, Tenths)]) -> List<Reading> {
  lines.map(((stamp, tenths)) => {
    at = time.parse("2023-07-01T{stamp}Z") else panic("that's a time")
    Reading { at: at.seconds(), tenths }
  })
}

test "an hour keeps its last reading, and the mean of the others at the time of the first" {
  seven = log([("07:00:00", 140), ("07:30:00", 150)])
  expect thinned(log([("06:05:00", 120), ("06:20:00", 125), ("06:59:59", 180)]) + seven)
    == log([("06:05:00", 123), ("06:59:59", 180)]) + seven
}

test "a half goes to the warmer, below zero too" {
  expect thinned(log([("06:00:00", -15), ("06:01:00", -16), ("06:02:00", 0)]))
    == log([("06:00:00", -15), ("06:02:00", 0)])
}

test "an hour that's full of the hottest or the coldest readings stays so" {
  tenths: Tenths = each(-400, 850)
  expect thinned(List.filled_by(3_600, at => Reading { at, tenths }))
    == [Reading { at: 0, tenths }, Reading { at: 3_599, tenths }]
}

// The rule in README.md, for a log of four hours. The mean is found by trying every temperature.
fn slowly_thinned(readings: [Reading]) -> List<Reading> {
  var kept = List<Reading>()
  for hour in 0..4 {
    var found = readings.filter(it => hour * 3_600 <= it.at < (hour + 1) * 3_600)
    if found.size > 2 {
      last = found.pop() else panic("it has three")
      total = found.sum(it => it.tenths)
      var best: Tenths = -400
      for tenths in -400..=850 {
        if (tenths * found.size - total).abs() <= (best * found.size - total).abs() {
          best = tenths
        }
      }

      found = [Reading { at: found[0].at, tenths: best }, last]
    }

    kept += found
  }

  kept
}

type Hour = Int where 0 <= it < 4
type Slot = Int where 0 <= it < 6

test "it matches a slow model, and a second time changes nothing" (
  sent: List<(Hour, Slot, Tenths)>,
) {
  seconds = [0, 1, 600, 1_800, 3_598, 3_599]
  readings = log_format.in_order(sent.map(((hour, slot, tenths)) => Reading {
    at: hour * 3_600 + seconds[slot],
    tenths,
  }))

  expect thinned(readings) == slowly_thinned(readings)
  expect thinned(thinned(readings)) == thinned(readings)
}
