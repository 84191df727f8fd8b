// The three edits of a saved log: adding readings, thinning them and removing them. Each claims
// what it does, and what it leaves alone.
import error
import json { Json }
import time
import server/private_rows { Private }
import ./access { Viewer }
import ./aging { Reading, Second, reading_at, seconds_per_day }
import ./log_format
import ./quotas
import ./state { Cellar, CellarKey, DayKey, DayLog, State, contents }
import ./thinning

// Merges readings, which are in order, into a cellar's log. Returns how many were new.
pub fn add_readings(edit state: State, viewer: Viewer, id: Str, readings: [Reading]) -> Int {
  // Each second has the reading that was sent for it, or else the one that it had.
  claim if succeeds {
    every second: Second {
      state.logged_at(viewer.key(id), second)
        == (reading_at(readings, second) else (old state).logged_at(viewer.key(id), second))
    }
  }

  claim if (old state).has_sound_logs() { state.has_sound_logs() }

  // The cellar keeps all but its count, and no other cellar or log changes.
  claim if succeeds {
    (old state).cellar(viewer.key(id)) is some(was)
      and state.cellar(viewer.key(id))
        == Cellar { ..was, reading_count: was.reading_count + result }
      and state.cellars.differs_only_at((old state).cellars, viewer.key(id))
  }

  claim every key: DayKey {
    (key.0, key.1) == viewer.key(id) or identical(state.days.row(key), (old state).days.row(key))
  }

  // Each bottle keeps its own dates.
  claim identical(state.bottles, (old state).bottles)

  var cellar = error.found(viewer.cellar(state, id)), added = 0
  runs = readings.chunks_by(reading => reading.at / seconds_per_day)
  for done, sent in runs {
    invariant every second: Second {
      state.logged_at(viewer.key(id), second)
        == (reading_at(runs[..done].flat_map(run => run), second)
          else (old state).logged_at(viewer.key(id), second))
    }

    added += add_to_day(edit state, viewer, id, sent[0].at / seconds_per_day, sent)
  }

  cellar.reading_count += added
  state.cellars.put(viewer.key(id), Private(viewer.collector(), cellar))
  quotas.check_readings(state, viewer)
  added
}

// Does the same for the readings of one day.
fn add_to_day(edit state: State, viewer: Viewer, id: Str, day: Int, sent: [Reading]) -> Int {
  proved require every reading in sent { reading.at / seconds_per_day == day }
  claim if (old state).has_sound_logs() { state.has_sound_logs() }
  claim every second: Second {
    state.logged_at(viewer.key(id), second)
      == (reading_at(sent, second) else (old state).logged_at(viewer.key(id), second))
  }

  key = (viewer.collector(), id, day)
  var merged = List<Reading>()
  if state.days.get(key) is some(stored) { merged.extend(viewer.open(stored).readings) }
  had = merged.size
  merged.extend(sent)
  log = DayLog { readings: log_format.in_order(merged) }
  added = log.readings.size - had
  state.days.put(key, Private(viewer.collector(), log))
  added
}

// The days of a cellar's log, in order, from one date, or else from its start, up to another.
pub fn logged_days(
  state: State,
  cellar: CellarKey,
  from: time.Date?,
  before: time.Date,
) -> List<DayKey> {
  claim every day in result { is_before(day, cellar, before.day_number()) }
  claim every day: DayKey {
    result.has(day)
      == (is_before(day, cellar, before.day_number())
        and not (from is some(first) and day.2 < first.day_number())
        and state.days.row(day) is not none)
  }

  claim every i in 1..result.size { result[i - 1] < result[i] }

  (start, end) = (from?.day_number() else Int.min_value(), before.day_number())
  state.days.keys_in(:under(cellar)).filter(key => start <= key.2 < end)
}

// Thins the days of a cellar's log that are before a date. Returns how many readings that removed.
pub fn thin_log(edit state: State, viewer: Viewer, id: Str, before: time.Date) -> Int {
  spec key = viewer.key(id)
  spec end = before.day_number()
  claim if succeeds and (old state).has_sound_logs() {
    every day: DayKey {
      if is_before(day, key, end) { has_thinned(old state, state, day) }
    }
  }

  claim if (old state).has_sound_logs() { state.has_sound_logs() }

  claim keeps_days(old state, state, viewer.collector())

  // The log stays as it was from that date on, and so does every other cellar's.
  claim every day: DayKey {
    is_before(day, key, end) or identical(state.days.row(day), (old state).days.row(day))
  }

  claim if succeeds {
    (old state).cellar(key) is some(was)
      and state.cellar(key) == Cellar { ..was, reading_count: was.reading_count - result }
      and state.cellars.differs_only_at((old state).cellars, key)
  }

  // Each of those days is now thin, so doing it again removes nothing, and changes nothing.
  claim if succeeds and every day: DayKey {
    if is_before(day, key, end) { thinning.is_thin(log_on(old state, day)) }
  } {
    result == 0
  }

  claim if succeeds and result <= 0 {
    every day: DayKey { identical(state.days.row(day), (old state).days.row(day)) }
  }

  // Each bottle keeps its own dates.
  claim identical(state.bottles, (old state).bottles)

  var cellar = error.found(viewer.cellar(state, id)), removed = 0
  days = logged_days(state, viewer.key(id), none, before)
  for done, next in days {
    invariant removed >= 0 and keeps_days(old state, state, viewer.collector())
    invariant if (old state).has_sound_logs() { state.has_sound_logs() }
    invariant every day: DayKey {
      (removed > 0 and days[..done].has(day))
        or identical(state.days.row(day), (old state).days.row(day))
    }

    invariant if (old state).has_sound_logs() {
      every day in days[..done] { has_thinned(old state, state, day) }
    }

    // A log that's thin already loses nothing.
    invariant if every day in days { thinning.is_thin(log_on(old state, day)) } { removed == 0 }

    removed += thin_day(edit state, viewer, next)
  }

  cellar.reading_count -= removed
  state.cellars.put(viewer.key(id), Private(viewer.collector(), cellar))
  removed
}

fn thin_day(edit state: State, viewer: Viewer, day: DayKey) -> Int {
  claim if (old state).has_sound_logs() {
    state.has_sound_logs() and has_thinned(old state, state, day)
  }

  claim keeps_days(old state, state, viewer.collector())
  claim result >= 0 and state.days.differs_only_at((old state).days, day)
  claim if result == 0 { identical(state.days.row(day), (old state).days.row(day)) }
  claim if thinning.is_thin(log_on(old state, day)) { result == 0 }

  stored = state.days.get(day) else panic("its key was just found")
  saved = viewer.open(stored).readings
  readings = thinning.thinned(saved)
  removed = saved.size - readings.size
  if removed > 0 {
    state.days.put(day, Private(viewer.collector(), DayLog { readings }))
  }

  removed
}

spec fn is_before(day: DayKey, cellar: CellarKey, end: Int) -> Bool {
  (day.0, day.1) == cellar and day.2 < end
}

spec fn log_on(state: State, day: DayKey) -> [Reading] {
  log = contents(state.days.row(day)) else return []
  log.readings
}

// Whether no day has come or gone, and each one that has changed is still the collector's.
spec fn keeps_days(before: State, after: State, collector: Str) -> Bool {
  every day: DayKey {
    identical(after.days.row(day), before.days.row(day))
      or (before.days.row(day) is not none and after.days.row(day)?.owner == collector)
  }
}

spec fn has_thinned(before: State, after: State, day: DayKey) -> Bool {
  thinning.is_thinning_of(log_on(before, day), log_on(after, day))
    and thinning.keeps_last_of_each_hour(log_on(before, day), log_on(after, day))
    and thinning.is_thin(log_on(after, day))
}

pub data Removal { from: time.Date, before: time.Date }
  where time.days_between(from, before) > 0, "`from` must be earlier than `before`"

pub Removal is Json

spec fn Removal.covers(self, cellar: CellarKey, day: DayKey) -> Bool {
  (day.0, day.1) == cellar and @from.day_number() <= day.2 < @before.day_number()
}

// Removes some days from a cellar's log. Returns how many readings they had.
pub fn remove_readings(edit state: State, viewer: Viewer, id: Str, wanted: Removal) -> Int {
  spec key = viewer.key(id)

  // No second between the two midnights has a reading, and each other has the one that it had.
  claim if succeeds {
    every second: Second {
      if wanted.from.day_number() * seconds_per_day
          <= second
          < wanted.before.day_number() * seconds_per_day {
        state.logged_at(key, second) is none
      } else {
        state.logged_at(key, second) == (old state).logged_at(key, second)
      }
    }
  }

  // Those days are freed, and no other day changes, in any cellar.
  claim every day: DayKey {
    if succeeds and wanted.covers(key, day) {
      state.days.row(day) is none
    } else {
      identical(state.days.row(day), (old state).days.row(day))
    }
  }

  claim if (old state).cellar(key) is some(was) {
    succeeds
      and state.cellar(key) == Cellar { ..was, reading_count: was.reading_count - result }
      and state.cellars.differs_only_at((old state).cellars, key)
  } else {
    fails
  }

  claim if succeeds and result <= 0 {
    every day: DayKey { identical(state.days.row(day), (old state).days.row(day)) }
  }

  // Each bottle keeps its own dates.
  claim identical(state.bottles, (old state).bottles)

  var cellar = error.found(viewer.cellar(state, id)), removed = 0
  for day in logged_days(state, viewer.key(id), wanted.from, wanted.before) {
    stored = state.days.get(day) else panic("its key was just found")
    count = viewer.open(stored).readings.size
    if count == 0 { panic("a day is only saved with a reading") }
    removed += count
    state.days.remove(day)
  }

  cellar.reading_count -= removed
  state.cellars.put(viewer.key(id), Private(viewer.collector(), cellar))
  removed
}
