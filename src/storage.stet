// Where a bottle has been kept, and how much that has aged it.
import time { Date }
import ./aging { Day, History, Reading, Tenths, effective_day, pace, reference, seconds_per_day }

pub const max_stays = 20

// A stay runs from midnight UTC until the next one begins, and the last runs on.
pub data Stay { cellar: Text, from: Date }

pub spec fn are_in_order(stays: [Stay]) -> Bool {
  every i in 1..stays.size { stays[i - 1].from.day_number() < stays[i].from.day_number() }
}

// Where the bottle was at a second, or none if its first stay hadn't begun.
pub spec fn cellar_at(stays: [Stay], second: Int) -> Str? {
  claim if result is some(cellar) {
    any stay in stays { stay.cellar == cellar }
  }

  last = stays.last() else return none
  if last.from.day_number() * seconds_per_day <= second {
    last.cellar
  } else {
    cellar_at(stays[..stays.size - 1], second)
  }
}

// Whether the bottle is where it was until the start of `on`, and from then on is in `to`, rather
// than in the cellar of its last stay.
pub spec fn is_move(before: [Stay], after: [Stay], to: Str, on: Date) -> Bool {
  every second: Int {
    if second < on.day_number() * seconds_per_day {
      cellar_at(after, second) == cellar_at(before, second)
    } else {
      cellar_at(after, second) == to and cellar_at(before, second) == before.last()?.cellar
    }
  }
}

pub type Refusal = before_last_stay | too_many_stays

// A bottle's stays after it's moved. A move on the day that the last stay began replaces that stay.
pub fn moved(stays: [Stay], to: Str, on: Date) -> List<Stay> {
  require not stays.is_empty()
  claim if succeeds { result.last()?.cellar == to and result.size <= max_stays }
  claim if succeeds and are_in_order(stays) {
    is_move(stays, result, to, on) and are_in_order(result)
  }

  // It's refused only if it's too early, or the bottle already has all the stays that it may.
  claim if on.day_number() < stays[stays.size - 1].from.day_number() {
    fails :before_last_stay
  } else {
    succeeds or stays.size >= max_stays
  }

  days_there = time.days_between(stays[stays.size - 1].from, on)
  if days_there < 0 { fail Refusal.before_last_stay }
  var kept = copy stays
  if days_there == 0 { _ = kept.pop() }
  if kept.last()?.cellar != to { kept.push(Stay { cellar: to, from: on }) }
  if kept.size > max_stays { fail Refusal.too_many_stays }
  kept
}

// The history of each cellar, by its id.
pub type Logs = Map<Text, History>

// A bottle's stays, oldest first, along with the logs of their cellars.
pub type Storage { pub readonly stays: List<Stay>, pub readonly logs: Frozen<Logs> }
  claim every stay in @stays { @logs.has(stay.cellar) }

// Returns none if a stay's log is missing.
pub fn Storage.of(take stays: List<Stay>, logs: Frozen<Logs>) -> Storage? {
  claim (result is not none) == every stay in stays { logs.has(stay.cellar) }
  claim if result is some(storage) { storage.stays == stays and identical(storage.logs, logs) }

  if not stays.all(stay => logs.has(stay.cellar)) { return none }
  Storage { stays, logs }
}

// The temperature that a second counts at: that of the cellar where the bottle was then, or the
// reference if its first stay hadn't begun.
pub spec fn Storage.temperature_at(self, second: Int) -> Tenths {
  cellar = cellar_at(@stays, second) else return reference
  aging.temperature_at(@log_of(cellar), second)
}

pub spec fn Storage.log_of(self, cellar: Str) -> [Reading] {
  log = @logs.get(cellar) else return []
  log.readings
}

// How much the wine ages between two times.
pub spec fn Storage.aged(self, from: Int, to: Int) -> Int {
  decreases max(to - from, 0)
  claim if from <= to { 170 * (to - from) <= result <= 1_000_000 * (to - from) }

  if to <= from { return 0 }
  @aged(from, to - 1) + pace(@temperature_at(to - 1))
}

// How much it ages between two midnights.
pub fn Storage.aging(self, from: Day, to: Day) -> Int {
  require from <= to
  claim result == @aged(from * seconds_per_day, to * seconds_per_day)

  var total = 0, end: Day = to
  for at, stay in reverse @stays {
    // The time from `end` on has been counted, and the time before it is in the earlier stays.
    invariant from <= end <= to and total == @aged(end * seconds_per_day, to * seconds_per_day)
    invariant every second in from * seconds_per_day..end * seconds_per_day {
      cellar_at(@stays, second) == cellar_at(@stays[..at], second)
    }

    start = max(stay.from.day_number(), from)
    if start < end {
      log = @logs[stay.cellar]
      proof ages_as_cellar(self, log, start * seconds_per_day, end * seconds_per_day)
      proof aging_adds_up(
        self,
        start * seconds_per_day,
        end * seconds_per_day,
        to * seconds_per_day,
      )
      total += log.aging(start, end)
      end = start
    }
  }

  proof reference_keeps_time(self, from * seconds_per_day, end * seconds_per_day)
  proof aging_adds_up(self, from * seconds_per_day, end * seconds_per_day, to * seconds_per_day)
  total + (end - from) * effective_day
}

proof fn ages_as_cellar(storage: Storage, log: History, from: Int, to: Int) {
  require every second in from..to {
    storage.temperature_at(second) == aging.temperature_at(log.readings, second)
  }

  decreases max(to - from, 0)
  claim storage.aged(from, to) == aging.aged(log.readings, from, to)

  if from < to { ages_as_cellar(storage, log, from, to - 1) }
}

pub proof fn aging_adds_up(storage: Storage, from: Int, middle: Int, to: Int) {
  require from <= middle <= to
  decreases to - middle
  claim storage.aged(from, to) == storage.aged(from, middle) + storage.aged(middle, to)

  if middle < to { aging_adds_up(storage, from, middle, to - 1) }
}

pub proof fn reference_keeps_time(storage: Storage, from: Int, to: Int) {
  require from <= to, every second in from..to { storage.temperature_at(second) == reference }
  decreases to - from
  claim storage.aged(from, to) == aging.reference_pace * (to - from)

  if from < to { reference_keeps_time(storage, from, to - 1) }
}

// Whether every reading in the cellars of its stays is at the reference.
pub spec fn Storage.is_at_reference(self) -> Bool {
  every stay in @stays {
    every reading in @log_of(stay.cellar) { reading.tenths == reference }
  }
}

pub proof fn stays_at_reference(storage: Storage, second: Int) {
  require storage.is_at_reference()
  claim storage.temperature_at(second) == reference

  if cellar_at(storage.stays, second) is some(cellar) {
    aging.stays_at_reference(storage.log_of(cellar), second)
  }
}

// Whether one bottle is at least as warm as another at every second, wherever each of them is.
pub spec fn is_no_colder(warm: Storage, cool: Storage) -> Bool {
  every second: Int { warm.temperature_at(second) >= cool.temperature_at(second) }
}

pub proof fn warmer_ages_more(warm: Storage, cool: Storage, from: Int, to: Int) {
  require is_no_colder(warm, cool)
  decreases max(to - from, 0)
  claim warm.aged(from, to) >= cool.aged(from, to)

  if from < to {
    warmer_ages_more(warm, cool, from, to - 1)
    aging.warmer_is_faster(cool.temperature_at(to - 1), warm.temperature_at(to - 1))
  }
}

pub proof fn same_temperatures_age_alike(one: Storage, other: Storage, from: Int, to: Int) {
  require every second in from..to { one.temperature_at(second) == other.temperature_at(second) }
  decreases max(to - from, 0)
  claim one.aged(from, to) == other.aged(from, to)

  if from < to { same_temperatures_age_alike(one, other, from, to - 1) }
}
