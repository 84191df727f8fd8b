// Where a bottle has been kept, and how much that has aged it.
import time { Date }
import ./aging { Day, History, Tenths, effective_day, pace, reference, seconds_per_day }

pub const max_stays = 20

// A stay runs from midnight UTC until the next one begins, and the last runs on.
pub data Stay { cellar: Text, from: Date }

pub type Refusal = before_last_stay | too_many_stays

// A bottle's stays after it's moved. A move on the day that the last stay began replaces that stay.
pub fn moved(stays: [Stay], to: Str, on: Date) -> List<Stay> {
  require not stays.is_empty()

  days_there = time.days_between(stays[stays.size - 1].from, on)
  if days_there < 0 { fail Refusal.before_last_stay }
  var kept = copy stays
  if days_there == 0 { _ = kept.pop() }
  if kept.last()?.cellar != to { kept.push(Stay { cellar: to, from: on }) }
  if kept.size > max_stays { fail Refusal.too_many_stays }
  kept
}

// The history of each cellar, by its id.
pub type Logs = Map<Text, History>

// A bottle's stays, oldest first, along with the logs of their cellars.
pub type Storage { pub readonly stays: List<Stay>, pub readonly logs: Frozen<Logs> }
  claim every stay in @stays { @logs.has(stay.cellar) }

// Returns none if a stay's log is missing.
pub fn Storage.of(take stays: List<Stay>, logs: Frozen<Logs>) -> Storage? {
  claim (result is not none) == every stay in stays { logs.has(stay.cellar) }
  claim if result is some(storage) { storage.stays == stays and identical(storage.logs, logs) }

  if not stays.all(stay => logs.has(stay.cellar)) { return none }
  Storage { stays, logs }
}

// The temperature that a second counts at: that of the cellar where the bottle was then, or the
// reference if its first stay hadn't begun.
pub spec fn temperature_in(stays: [Stay], logs: Logs, second: Int) -> Tenths {
  last = stays.last() else return reference
  if second < last.from.day_number() * seconds_per_day {
    return temperature_in(stays[..stays.size - 1], logs, second)
  }

  log = logs.get(last.cellar) else return reference
  aging.temperature_at(log.readings, second)
}

pub spec fn Storage.temperature_at(self, second: Int) -> Tenths {
  temperature_in(@stays, @logs, second)
}

// How much the wine ages between two times.
pub spec fn Storage.aged(self, from: Int, to: Int) -> Int {
  decreases max(to - from, 0)
  claim if from <= to { 170 * (to - from) <= result <= 1_000_000 * (to - from) }

  if to <= from { return 0 }
  @aged(from, to - 1) + pace(@temperature_at(to - 1))
}

// How much it ages between two midnights.
pub fn Storage.aging(self, from: Day, to: Day) -> Int {
  require from <= to
  claim result == @aged(from * seconds_per_day, to * seconds_per_day)

  var total = 0, end: Day = to
  for at, stay in reverse @stays {
    // The time from `end` on has been counted, and the time before it is in the earlier stays.
    invariant from <= end <= to and total == @aged(end * seconds_per_day, to * seconds_per_day)
    invariant every second in from * seconds_per_day..end * seconds_per_day {
      @temperature_at(second) == temperature_in(@stays[..at], @logs, second)
    }

    start = max(stay.from.day_number(), from)
    if start < end {
      log = @logs[stay.cellar]
      proof ages_as_cellar(self, log, start * seconds_per_day, end * seconds_per_day)
      proof aging_adds_up(
        self,
        start * seconds_per_day,
        end * seconds_per_day,
        to * seconds_per_day,
      )
      total += log.aging(start, end)
      end = start
    }
  }

  proof reference_keeps_time(self, from * seconds_per_day, end * seconds_per_day)
  proof aging_adds_up(self, from * seconds_per_day, end * seconds_per_day, to * seconds_per_day)
  total + (end - from) * effective_day
}

proof fn ages_as_cellar(storage: Storage, log: History, from: Int, to: Int) {
  require every second in from..to {
    storage.temperature_at(second) == aging.temperature_at(log.readings, second)
  }

  decreases max(to - from, 0)
  claim storage.aged(from, to) == aging.aged(log.readings, from, to)

  if from < to { ages_as_cellar(storage, log, from, to - 1) }
}

pub proof fn aging_adds_up(storage: Storage, from: Int, middle: Int, to: Int) {
  require from <= middle <= to
  decreases to - middle
  claim storage.aged(from, to) == storage.aged(from, middle) + storage.aged(middle, to)

  if middle < to { aging_adds_up(storage, from, middle, to - 1) }
}

pub proof fn reference_keeps_time(storage: Storage, from: Int, to: Int) {
  require from <= to, every second in from..to { storage.temperature_at(second) == reference }
  decreases to - from
  claim storage.aged(from, to) == aging.reference_pace * (to - from)

  if from < to { reference_keeps_time(storage, from, to - 1) }
}

// Whether every reading in the cellars of these stays is at the reference.
pub spec fn is_at_reference(stays: [Stay], logs: Logs) -> Bool {
  every stay in stays {
    if logs.get(stay.cellar) is some(log) {
      every reading in log.readings { reading.tenths == reference }
    }
  }
}

pub proof fn stays_at_reference(stays: [Stay], logs: Logs, second: Int) {
  require is_at_reference(stays, logs)
  claim temperature_in(stays, logs, second) == reference

  if stays.last() is some(last) {
    stays_at_reference(stays[..stays.size - 1], logs, second)
    if logs.get(last.cellar) is some(log) { aging.stays_at_reference(log.readings, second) }
  }
}

// Whether one bottle is at least as warm as another at every second, wherever each of them is.
pub spec fn is_no_colder(warm: Storage, cool: Storage) -> Bool {
  every second: Int { warm.temperature_at(second) >= cool.temperature_at(second) }
}

pub proof fn warmer_ages_more(warm: Storage, cool: Storage, from: Int, to: Int) {
  require is_no_colder(warm, cool)
  decreases max(to - from, 0)
  claim warm.aged(from, to) >= cool.aged(from, to)

  if from < to {
    warmer_ages_more(warm, cool, from, to - 1)
    aging.warmer_is_faster(cool.temperature_at(to - 1), warm.temperature_at(to - 1))
  }
}
