// Makes a log shorter, by leaving two readings in each hour that has more.
import ./aging { Reading, Tenths, is_in_order }

fn hour_of(reading: Reading) -> Int { reading.at / 3_600 }

pub fn thinned(readings: [Reading]) -> List<Reading> {
  claim if is_in_order(readings) { is_thinning_of(readings, result) and is_in_order(result) }

  // No time is made up, and no hour's last reading is lost.
  claim every kept in result {
    any reading in readings { reading.at == kept.at }
  }

  claim keeps_last_of_each_hour(readings, result)

  // A second time changes nothing, and nor does any that removes no reading.
  claim if is_in_order(readings) { is_thin(result) }
  claim if is_thin(readings) { result == readings }
  claim result.size < readings.size or result == readings

  var kept = List<Reading>(), first = 0
  for last, reading in readings {
    // The hour that's under way begins at `first`, and `kept` has all the earlier ones, thinned.
    invariant if is_in_order(readings) { is_thinning_of(readings[..first], kept) }

    // No hour is left under way at the end.
    invariant 0 <= first <= last and (last < readings.size or first == last)

    // Until then, this reading is in that hour.
    invariant first == readings.size
      or (last < readings.size and hour_of(readings[first]) == hour_of(readings[last]))
    invariant kept.size < first or kept == readings[..first]

    // Readings that are thin already are only copied.
    invariant if is_thin(readings) { kept == readings[..first] }

    // What's kept is in order and thin, and all from earlier hours.
    invariant if is_in_order(readings) { is_in_order(kept) and is_thin(kept) }
    invariant if is_in_order(readings) and first < readings.size {
      (every it in kept { hour_of(it) < hour_of(readings[first]) })
        and every it in readings[..first] { hour_of(it) < hour_of(readings[first]) }
    }

    if readings.get(last + 1) is some(next) and hour_of(next) == hour_of(reading) { continue }
    spec earlier = kept
    if first < last {
      kept.push(Reading { at: readings[first].at, tenths: mean(readings[first..last]) })
    }

    kept.push(reading)
    prove if is_in_order(readings) { is_thinning_of(readings[..last + 1], kept) } by {
      one_more_hour(
        readings[..first],
        readings[first..last + 1],
        earlier,
        kept[earlier.size..],
        hour_of(reading),
      )
    }

    first = last + 1
  }

  kept
}

// This is rounded to the nearest tenth, and a half goes to the warmer.
fn mean(readings: [Reading]) -> Tenths {
  require not readings.is_empty()
  claim is_mean(result, readings)

  total = readings.sum(reading => reading.tenths)
  (2 * total + readings.size).floor_div(2 * readings.size)
}

spec fn is_mean(tenths: Int, readings: [Reading]) -> Bool {
  -readings.size < 2 * (tenths * readings.size - readings.sum(it => it.tenths)) <= readings.size
}

spec fn ends_hour(readings: [Reading], i: Int) -> Bool {
  not (0 <= i < readings.size - 1 and readings[i].at / 3_600 == readings[i + 1].at / 3_600)
}

pub spec fn keeps_last_of_each_hour(before: [Reading], after: [Reading]) -> Bool {
  every i in 0..before.size { after.has(before[i]) or not ends_hour(before, i) }
}

// Whether no hour has three readings.
pub spec fn is_thin(readings: [Reading]) -> Bool {
  every i in 2..readings.size { readings[i - 2].at / 3_600 != readings[i].at / 3_600 }
}

spec fn in_hour(readings: [Reading], hour: Int) -> [Reading] {
  readings.filter(reading => reading.at / 3_600 == hour)
}

spec fn is_thinned_hour(before: [Reading], after: [Reading]) -> Bool {
  if before.size <= 2 { return after == before }
  after.size == 2
    and after[0].at == before[0].at
    and is_mean(after[0].tenths, before[..before.size - 1])
    and after[1] == before[before.size - 1]
}

// This is the rule in README.md.
pub spec fn is_thinning_of(before: [Reading], after: [Reading]) -> Bool {
  every hour: Int { is_thinned_hour(in_hour(before, hour), in_hour(after, hour)) }
}

proof fn one_more_hour(
  done: [Reading],
  more: [Reading],
  kept: [Reading],
  added: [Reading],
  hour: Int,
) {
  require is_thinning_of(done, kept), is_thinned_hour(more, added)
  require every it in done { it.at / 3_600 != hour }
  require every it in more { it.at / 3_600 == hour }
  claim is_thinning_of(done + more, kept + added)

  prove in_hour(done, hour).size == 0 and in_hour(kept, hour).size == 0
  prove in_hour(more, hour) == more and in_hour(added, hour) == added
  prove every other: Int {
    other == hour or (in_hour(more, other).size == 0 and in_hour(added, other).size == 0)
  }
}
