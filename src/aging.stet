// How much a cellar's temperatures age a wine.
//
// The spec functions say it slowly, a second at a time. A History gives the same answers at once.

pub const seconds_per_day = 86_400

// Tenths of a degree Celsius, over the range that common sensors measure.
pub type Tenths = Int where -400 <= it <= 850

pub const reference: Tenths = 130

// Seconds and days are counted from the start of 1970, in UTC. A Day also stands for the midnight
// that begins it.
pub type Second = Int where 0 <= it < 200_000 * seconds_per_day
pub type Day = Int where -100_000 <= it <= 2_000_000

pub data Reading { at: Second, tenths: Tenths }

// Aging is counted in whole units, so that nothing is rounded. A pace is units per second.
pub type Pace = Int where 170 <= it <= 1_000_000

pub const reference_pace = 6_400
pub const effective_day = reference_pace * seconds_per_day

// The pace doubles at every ten degrees from the reference, and rises evenly in between.
pub fn pace(tenths: Tenths) -> Pace {
  claim if tenths == reference { result == reference_pace }

  // Six halvings below the reference, the pace would be 100.
  above_coldest = tenths - (reference - 600)
  (100 + above_coldest % 100) * (1 << (above_coldest / 100))
}

pub proof fn warmer_is_faster(cool: Tenths, warm: Tenths) {
  claim if cool < warm { pace(cool) < pace(warm) }
  claim if cool <= warm { pace(cool) <= pace(warm) }
}

// The temperature that a second counts at: that of the last reading, however long ago it was, or
// the reference if there hasn't been one.
pub spec fn temperature_at(readings: [Reading], second: Int) -> Tenths {
  last = readings.last() else return reference
  if last.at <= second {
    last.tenths
  } else {
    temperature_at(readings[..readings.size - 1], second)
  }
}

// How much a wine ages between two times.
pub spec fn aged(readings: [Reading], from: Int, to: Int) -> Int {
  decreases max(to - from, 0)
  claim if from <= to { 170 * (to - from) <= result <= 1_000_000 * (to - from) }

  if to <= from { return 0 }
  aged(readings, from, to - 1) + pace(temperature_at(readings, to - 1))
}

pub proof fn stays_at_reference(readings: [Reading], second: Int) {
  require every reading in readings { reading.tenths == reference }
  claim temperature_at(readings, second) == reference
}

pub spec fn is_in_order(readings: [Reading]) -> Bool {
  every i in 1..readings.size { readings[i - 1].at < readings[i].at }
}

// The reading that stands for a second, which is the last in the list that was taken then.
pub spec fn reading_at(readings: [Reading], second: Int) -> Reading? {
  readings.filter(reading => reading.at == second).last()
}

// Whether just the first `count` readings have been taken, at every second from `from` until `to`.
spec fn is_gap(readings: [Reading], count: Int, from: Int, to: Int) -> Bool {
  0 <= count <= readings.size
    and (count == 0 or readings[count - 1].at <= from)
    and (count == readings.size or to <= readings[count].at)
}

spec fn temperature_after(readings: [Reading], count: Int) -> Tenths {
  if 0 < count <= readings.size { readings[count - 1].tenths } else { reference }
}

proof fn gap_keeps_temperature(readings: [Reading], count: Int, second: Int) {
  require is_in_order(readings), is_gap(readings, count, second, second + 1)
  claim temperature_at(readings, second) == temperature_after(readings, count)
  claim count == readings.size or second < readings[readings.size - 1].at

  if count < readings.size {
    gap_keeps_temperature(readings[..readings.size - 1], count, second)
  }
}

pub proof fn gap_counts_at_last_reading(readings: [Reading], count: Int, from: Int, to: Int) {
  require is_in_order(readings), from <= to, is_gap(readings, count, from, to)
  decreases to - from
  claim aged(readings, from, to) == pace(temperature_after(readings, count)) * (to - from)

  if from < to {
    gap_counts_at_last_reading(readings, count, from, to - 1)
    gap_keeps_temperature(readings, count, to - 1)
  }
}

// A cellar's readings, reduced to a running total at each midnight up to the one after the last
// reading. So its size depends on the years that it covers, and not on how often the sensors
// report.
pub type History {
  pub readonly readings: ProofOnly<List<Reading>>,
  totals: List<Int>,
  last_pace: Pace,
}
  claim is_in_order(@readings) and 1 <= @totals.size <= 200_001
  claim are_totals(@totals, @readings)
  claim @last_pace == pace(temperature_after(@readings, @readings.size))
  claim @readings.size == 0
    or @readings[@readings.size - 1].at < (@totals.size - 1) * seconds_per_day

spec fn are_totals(totals: [Int], readings: [Reading]) -> Bool {
  every day in 0..totals.size { totals[day] == aged(readings, 0, day * seconds_per_day) }
}

pub fn History.new(readings: [Reading]) -> History {
  require every i in 1..readings.size { readings[i - 1].at < readings[i].at }
  claim result.readings == readings

  var totals: List<Int> = [0]
  var total = 0, last = Reading { at: 0, tenths: reference }
  for done, reading in readings {
    invariant last
      == if done == 0 { Reading { at: 0, tenths: reference } } else { readings[done - 1] }
    invariant total == aged(readings, 0, last.at) and are_totals(totals, readings)
    invariant (totals.size - 1) * seconds_per_day <= last.at < totals.size * seconds_per_day

    while totals.size * seconds_per_day <= reading.at {
      invariant are_totals(totals, readings)

      midnight = totals.size * seconds_per_day
      proof total_after_gap(readings, done, last.at, midnight)
      totals.push(total + last.aging_until(midnight))
    }

    proof total_after_gap(readings, done, last.at, reading.at)
    total += last.aging_until(reading.at)
    last = reading
  }

  midnight = totals.size * seconds_per_day
  proof total_after_gap(readings, readings.size, last.at, midnight)
  totals.push(total + last.aging_until(midnight))
  History { readings: proof_only(readings), totals, last_pace: pace(last.tenths) }
}

fn Reading.aging_until(self, second: Int) -> Int { pace(@tenths) * (second - @at) }

proof fn total_after_gap(readings: [Reading], count: Int, from: Int, to: Int) {
  require is_in_order(readings), 0 <= from <= to, is_gap(readings, count, from, to)
  claim aged(readings, 0, to)
    == aged(readings, 0, from) + pace(temperature_after(readings, count)) * (to - from)

  gap_counts_at_last_reading(readings, count, from, to)
}

// How much a wine ages between two midnights.
pub fn History.aging(self, from: Day, to: Day) -> Int {
  require from <= to
  claim result == aged(@readings, from * seconds_per_day, to * seconds_per_day)

  @total_at(to) - @total_at(from)
}

// The aging from the start of 1970, which is negative for an earlier time.
spec fn total_to(readings: [Reading], second: Int) -> Int {
  if second < 0 { -aged(readings, second, 0) } else { aged(readings, 0, second) }
}

fn History.total_at(self, day: Day) -> Int {
  claim result == total_to(@readings, day * seconds_per_day)

  if day < 0 {
    proof gap_counts_at_last_reading(@readings, 0, day * seconds_per_day, 0)
    return day * effective_day
  }

  last_day = @totals.size - 1
  if day <= last_day { return @totals[day] }
  proof total_after_gap(
    @readings,
    @readings.size,
    last_day * seconds_per_day,
    day * seconds_per_day,
  )
  @totals[last_day] + @last_pace * (day - last_day) * seconds_per_day
}
