// Makes a log shorter, by leaving two readings in each hour that has more.
import ./aging { Reading, Tenths }

const seconds_per_hour = 3_600

// The readings are in order of time.
pub fn thin(readings: [Reading]) -> List<Reading> {
  var kept = List<Reading>()
  for hour in readings.chunks_by(reading => reading.at / seconds_per_hour) {
    last = hour.size - 1
    if last > 0 {
      kept.push(Reading { at: hour[0].at, tenths: mean(hour[..last]) })
    }

    kept.push(hour[last])
  }

  kept
}

// This is rounded to the nearest tenth, and a half goes to the warmer.
fn mean(readings: [Reading]) -> Tenths {
  require not readings.is_empty()

  total = readings.sum(reading => reading.tenths)
  (2 * total + readings.size).floor_div(2 * readings.size)
}
