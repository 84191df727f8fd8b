// The line format of a sensor's log. Each line has an RFC 3339 time and, after spaces or tabs, the
// temperature in tenths of a degree Celsius:
//
//     2026-07-01T06:00:00Z 128
//
// Blank lines are skipped, and so are those that begin with #.
import time
import ./aging { Reading, Second, Tenths, is_in_order, reading_at }

pub table Problem | reason: Literal {
  bad_shape       | "it must have a time and a temperature, and nothing else"
  bad_time        | "the time must be like 2026-07-01T06:00:00Z"
  too_early       | "the time is before 1970"
  in_the_future   | "the time is in the future"
  bad_temperature | "the temperature must be a whole number of tenths, from -400 to 850"
}

pub data BadLine { number: Int, problem: Problem }

// A sensor that's set to the wrong time zone is less than this far ahead.
const clock_allowance = 24h

// Returns the readings in the order of their lines.
pub fn parse(log: [u8], now: Moment) -> List<Reading> {
  var readings = List<Reading>(), number = 0
  for raw in without_byte_order_mark(log).split('\n') {
    number += 1
    line = raw.trim()
    if line.is_empty() or (line.starts_with("#") and not hides_reading(line, now)) { continue }
    readings.push(parse_line(line, now) catch problem { fail BadLine { number, problem } })
  }

  readings
}

// Whether any line is a valid reading, whatever the others are.
pub fn has_reading(text: [u8], now: Moment) -> Bool {
  without_byte_order_mark(text)
    .split('\n')
    .any(line => is_reading(line, now) or hides_reading(line, now))
}

// A log whose lines end in CR alone is one long line, which mustn't pass for a comment or a label.
fn hides_reading(line: [u8], now: Moment) -> Bool {
  line.has('\r') and line.split('\r').any(piece => is_reading(piece, now))
}

fn without_byte_order_mark(text: [u8]) -> [u8] { text.strip_prefix("\u{feff}") else text }

fn is_reading(line: [u8], now: Moment) -> Bool {
  _ = parse_line(line, now) catch _ { return false }
  true
}

fn parse_line(line: [u8], now: Moment) -> Reading {
  var words = line.words()
  (some(stamp), some(degrees), none) =
    (words.next(), words.next(), words.next()) else fail Problem.bad_shape
  taken_at = time.parse(stamp) else fail Problem.bad_time
  if taken_at < Moment.epoch() { fail Problem.too_early }
  if taken_at > now + clock_allowance { fail Problem.in_the_future }
  number = degrees.to_int() else fail Problem.bad_temperature
  Reading {
    at: Second.of(taken_at.seconds()) else panic("the server's clock is before the year 2500"),
    tenths: Tenths.of(number) else fail Problem.bad_temperature,
  }
}

// Sorts readings by time. Of several for the same second, the last one stands, so that a log can be
// sent again or corrected.
pub fn in_order(take readings: List<Reading>) -> List<Reading> {
  claim is_in_order(result)
  claim every second: Int {
    reading_at(result, second) == reading_at(old readings, second)
  }

  claim every reading in result { (old readings).has(reading) }

  readings.sort_by_int(reading => reading.at)
  var kept = List<Reading>()
  for done, reading in readings {
    invariant is_in_order(kept) and kept.last() == readings[..done].last()
    invariant every second: Int {
      reading_at(kept, second) == reading_at(readings[..done], second)
    }

    if kept.last()?.at == reading.at { _ = kept.pop() }
    kept.push(reading)
  }

  kept
}
