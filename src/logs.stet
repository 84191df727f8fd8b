// The routes that receive temperature logs, thin them and remove readings from them.
import error
import json { Json }
import multipart
import streams
import system
import time
import server/http { Reply, Request, Response, SignedIn }
import server/private_rows { Private }
import server/rate
import server/slots
import server/verbs { Verbs }
import ./access { Viewer }
import ./aging { Reading, Second, reading_at, seconds_per_day }
import ./forecasts
import ./log_format
import ./state { Cellar, CellarKey, DayKey, DayLog, State, contents, database, max_readings }
import ./thinning

const max_upload_bytes = 16 << 20

// All other writes wait while an upload rewrites the days that it touches, and a line can touch a
// day of 86,400 readings. So each collector has an allowance of that work, counted in readings. It
// lets them load a whole quota at once, and lets a sensor upload every second.
pub const usual_allowance = rate.Rate {
  name: "log rewrites",
  n: 100_000,
  per: 1s,
  burst: 16_000_000,
}

// Saving a day takes about as long as saving this many more readings.
const work_per_day = 50

pub fn add_routes(edit router: http.Router<Text>, allowance: rate.Rate) {
  router.with(http.Options { max_body: max_upload_bytes, cpu: 2s }, group => {
    group.write(
      "POST /cellars/:cellar/logs",
      (caller: SignedIn<Text>, request: Request, cellar: Str, form: http.Body) => {
        upload(caller, request, cellar, form, allowance)
      },
    )
  })

  router.with(http.Options { cpu: 2s }, group => {
    group.write(
      "POST /cellars/:cellar/logs/thin",
      (caller: SignedIn<Text>, request: Request, cellar: Str, wanted: Thinning) => {
        thin(caller, request, cellar, wanted.before, allowance)
      },
    )

    group.write(
      "POST /cellars/:cellar/logs/remove",
      (caller: SignedIn<Text>, request: Request, cellar: Str, wanted: Removal) => {
        remove(caller, request, cellar, wanted, allowance)
      },
    )
  })
}

// A cellar takes one upload, thinning or removal at a time, so that its log can't grow once the
// work has been counted.
fn in_turn(
  caller: SignedIn<Text>,
  cellar: Str,
  rewrite: fn() -> Response fails error.Error,
) -> Response {
  slots.run_when_free("log of {caller.id}/{cellar}", () => 1, 20s, rewrite)
    else fail error.new(429, "the cellar has too many uploads waiting", code: "busy")
}

// `received` counts the different seconds in the upload, and `added` those that were new.
data Receipt is Json { received: Int, added: Int }

fn upload(
  caller: SignedIn<Text>,
  request: Request,
  cellar: Str,
  form: http.Body,
  allowance: rate.Rate,
) -> Response {
  now = Clock.now()
  content_type = request.header("content-type")
  readings = request.compute(() => Frozen.of(read_form(content_type, form.bytes, now)))
  in_turn(caller, cellar, () => {
    work = database.read(request, state => {
      work_to_add(state, access.viewer_for(caller), cellar, readings)
    })

    rate.enforce(allowance, caller.id, work)
    database.write(request, caller, (state, tx) => {
      added = add_readings(edit state, access.writer_for(tx), cellar, readings)
      forecasts.request_for_log(edit state, edit tx, cellar)
      http.json_of(202, Receipt { received: readings.size, added })
    })
  })
}

// How much of the allowance `add_readings` would take.
fn work_to_add(state: State, viewer: Viewer, id: Str, readings: [Reading]) -> Int {
  readings.chunks_by(reading => reading.at / seconds_per_day).sum(sent => {
    sent.size + work_to_touch(state, viewer, (viewer.collector(), id, sent[0].at / seconds_per_day))
  })
}

fn work_to_touch(state: State, viewer: Viewer, day: DayKey) -> Int {
  work_per_day + (state.days.get(day).map(stored => viewer.open(stored).readings.size) else 0)
}

// Every file in the form is a log, whatever its field is called, and no other part may be one.
fn read_form(content_type: Str?, body: [u8], now: Moment) -> List<Reading> {
  // A `multipart.Form` would refuse a part that isn't UTF-8, as a log's comments may not be.
  var form = multipart.form(content_type, max_files: system.no_limit)
  form.max_total_field_bytes = system.no_limit
  var files = List<List<u8>>(), at: Size = 0
  while form.next_file(() => streams.next_from(body, edit at)) is not none {
    files.push(form.whole_file(body, edit at))
  }

  has_unnamed_log = form.finish_as_bytes().any(((_, text)) => log_format.has_reading(text, now))
  error.check(not has_unnamed_log, "a log needs a file name", code: "bad_log")

  var readings = List<Reading>()
  for i, file in files {
    readings.append(log_format.parse(file, now) catch bad {
      fail error.bad_request(
        "file {i + 1}, line {bad.number}: {bad.problem.reason}",
        code: "bad_log",
      )
    })
  }

  error.check(not readings.is_empty(), "the form must have a file with a reading", code: "bad_log")
  log_format.in_order(readings)
}

// Merges readings, which are in order, into a cellar's log. Returns how many were new.
pub fn add_readings(edit state: State, viewer: Viewer, id: Str, readings: [Reading]) -> Int {
  // Each second has the reading that was sent for it, or else the one that it had.
  claim if succeeds {
    every second: Second {
      state.logged_at(viewer.key(id), second)
        == (reading_at(readings, second) else (old state).logged_at(viewer.key(id), second))
    }
  }

  claim if (old state).has_sound_logs() { state.has_sound_logs() }

  // The cellar keeps all but its count, and no other cellar or log changes.
  claim if succeeds {
    (old state).cellar(viewer.key(id)) is some(was)
      and state.cellar(viewer.key(id))
        == Cellar { ..was, reading_count: was.reading_count + result }
      and state.cellars.differs_only_at((old state).cellars, viewer.key(id))
  }

  claim every key: DayKey {
    (key.0, key.1) == viewer.key(id) or identical(state.days.row(key), (old state).days.row(key))
  }

  // Each bottle keeps its own dates.
  claim identical(state.bottles, (old state).bottles)

  var cellar = error.found(viewer.cellar(state, id)), added = 0
  runs = readings.chunks_by(reading => reading.at / seconds_per_day)
  for done, sent in runs {
    invariant every second: Second {
      state.logged_at(viewer.key(id), second)
        == (reading_at(runs[..done].flat_map(run => run), second)
          else (old state).logged_at(viewer.key(id), second))
    }

    added += add_to_day(edit state, viewer, id, sent[0].at / seconds_per_day, sent)
  }

  cellar.reading_count += added
  state.cellars.put(viewer.key(id), Private(viewer.collector(), cellar))

  cellars = state.cellars.all().under(viewer.collector()).values()
  if cellars.sum(stored => viewer.open(stored).reading_count) > max_readings {
    fail error.conflict(
      "You can't have more than {max_readings} readings. To make room, thin old ones with POST /cellars/:cellar/logs/thin."
    )
  }

  added
}

// Does the same for the readings of one day.
fn add_to_day(edit state: State, viewer: Viewer, id: Str, day: Int, sent: [Reading]) -> Int {
  proved require every reading in sent { reading.at / seconds_per_day == day }
  claim if (old state).has_sound_logs() { state.has_sound_logs() }
  claim every second: Second {
    state.logged_at(viewer.key(id), second)
      == (reading_at(sent, second) else (old state).logged_at(viewer.key(id), second))
  }

  key = (viewer.collector(), id, day)
  var merged = List<Reading>()
  if state.days.get(key) is some(stored) { merged.extend(viewer.open(stored).readings) }
  had = merged.size
  merged.extend(sent)
  log = DayLog { readings: log_format.in_order(merged) }
  added = log.readings.size - had
  state.days.put(key, Private(viewer.collector(), log))
  added
}

data Thinning is Json { before: time.Date }
data Freed is Json { removed: Int }

fn thin(
  caller: SignedIn<Text>,
  request: Request,
  cellar: Str,
  before: time.Date,
  allowance: rate.Rate,
) -> Response {
  error.check(before <= time.date(Clock.now()), "`before` can't be later than today, in UTC")
  in_turn(caller, cellar, () => {
    work = database.read(request, state => {
      viewer = access.viewer_for(caller)
      days_before(state, viewer, cellar, before).sum(day => work_to_touch(state, viewer, day))
    })

    rate.enforce(allowance, caller.id, work)
    database.write(request, caller, (state, tx) => {
      removed = thin_log(edit state, access.writer_for(tx), cellar, before)
      if removed > 0 { forecasts.request_for_log(edit state, edit tx, cellar) }
      http.json_of(202, Freed { removed })
    })
  })
}

fn days_before(state: State, viewer: Viewer, id: Str, before: time.Date) -> List<DayKey> {
  claim every day in result { is_before(day, viewer.key(id), before.day_number()) }
  claim every day: DayKey {
    result.has(day)
      == (is_before(day, viewer.key(id), before.day_number()) and state.days.row(day) is not none)
  }

  claim every i in 1..result.size { result[i - 1] < result[i] }

  state.days.keys_in(:under(viewer.key(id))).filter(key => key.2 < before.day_number())
}

// Thins the days of a cellar's log that are before a date. Returns how many readings that removed.
pub fn thin_log(edit state: State, viewer: Viewer, id: Str, before: time.Date) -> Int {
  spec key = viewer.key(id)
  spec end = before.day_number()
  claim if succeeds and (old state).has_sound_logs() {
    every day: DayKey {
      if is_before(day, key, end) { has_thinned(old state, state, day) }
    }
  }

  claim if (old state).has_sound_logs() { state.has_sound_logs() }

  claim keeps_days(old state, state, viewer.collector())

  // The log stays as it was from that date on, and so does every other cellar's.
  claim every day: DayKey {
    is_before(day, key, end) or identical(state.days.row(day), (old state).days.row(day))
  }

  claim if succeeds {
    (old state).cellar(key) is some(was)
      and state.cellar(key) == Cellar { ..was, reading_count: was.reading_count - result }
      and state.cellars.differs_only_at((old state).cellars, key)
  }

  // Each of those days is now thin, so doing it again removes nothing, and changes nothing.
  claim if succeeds and every day: DayKey {
    if is_before(day, key, end) { thinning.is_thin(log_on(old state, day)) }
  } {
    result == 0
  }

  claim if succeeds and result <= 0 {
    every day: DayKey { identical(state.days.row(day), (old state).days.row(day)) }
  }

  // Each bottle keeps its own dates.
  claim identical(state.bottles, (old state).bottles)

  var cellar = error.found(viewer.cellar(state, id)), removed = 0
  days = days_before(state, viewer, id, before)
  for done, next in days {
    invariant removed >= 0 and keeps_days(old state, state, viewer.collector())
    invariant if (old state).has_sound_logs() { state.has_sound_logs() }
    invariant every day: DayKey {
      (removed > 0 and days[..done].has(day))
        or identical(state.days.row(day), (old state).days.row(day))
    }

    invariant if (old state).has_sound_logs() {
      every day in days[..done] { has_thinned(old state, state, day) }
    }

    // A log that's thin already loses nothing.
    invariant if every day in days { thinning.is_thin(log_on(old state, day)) } { removed == 0 }

    removed += thin_day(edit state, viewer, next)
  }

  cellar.reading_count -= removed
  state.cellars.put(viewer.key(id), Private(viewer.collector(), cellar))
  removed
}

fn thin_day(edit state: State, viewer: Viewer, day: DayKey) -> Int {
  claim if (old state).has_sound_logs() {
    state.has_sound_logs() and has_thinned(old state, state, day)
  }

  claim keeps_days(old state, state, viewer.collector())
  claim result >= 0 and state.days.differs_only_at((old state).days, day)
  claim if result == 0 { identical(state.days.row(day), (old state).days.row(day)) }
  claim if thinning.is_thin(log_on(old state, day)) { result == 0 }

  stored = state.days.get(day) else panic("its key was just found")
  saved = viewer.open(stored).readings
  readings = thinning.thin(saved)
  removed = saved.size - readings.size
  if removed > 0 {
    state.days.put(day, Private(viewer.collector(), DayLog { readings }))
  }

  removed
}

spec fn is_before(day: DayKey, cellar: CellarKey, end: Int) -> Bool {
  (day.0, day.1) == cellar and day.2 < end
}

spec fn log_on(state: State, day: DayKey) -> [Reading] {
  log = contents(state.days.row(day)) else return []
  log.readings
}

// Whether no day has come or gone, and each one that has changed is still the collector's.
spec fn keeps_days(before: State, after: State, collector: Str) -> Bool {
  every day: DayKey {
    identical(after.days.row(day), before.days.row(day))
      or (before.days.row(day) is not none and after.days.row(day)?.owner == collector)
  }
}

spec fn has_thinned(before: State, after: State, day: DayKey) -> Bool {
  thinning.is_thinning_of(log_on(before, day), log_on(after, day))
    and thinning.keeps_last_of_each_hour(log_on(before, day), log_on(after, day))
    and thinning.is_thin(log_on(after, day))
}

pub data Removal { from: time.Date, before: time.Date }
  where time.days_between(from, before) > 0, "`from` must be earlier than `before`"

pub Removal is Json

spec fn Removal.covers(self, cellar: CellarKey, day: DayKey) -> Bool {
  (day.0, day.1) == cellar and @from.day_number() <= day.2 < @before.day_number()
}

fn remove(
  caller: SignedIn<Text>,
  request: Request,
  cellar: Str,
  wanted: Removal,
  allowance: rate.Rate,
) -> Response {
  in_turn(caller, cellar, () => {
    work = database.read(request, state => {
      viewer = access.viewer_for(caller)
      days_to_remove(state, viewer, cellar, wanted).sum(day => work_to_touch(state, viewer, day))
    })

    rate.enforce(allowance, caller.id, work)
    database.write(request, caller, (state, tx) => {
      removed = remove_readings(edit state, access.writer_for(tx), cellar, wanted)
      if removed > 0 { forecasts.request_for_log(edit state, edit tx, cellar) }
      http.json_of(202, Freed { removed })
    })
  })
}

fn days_to_remove(state: State, viewer: Viewer, id: Str, wanted: Removal) -> List<DayKey> {
  claim every day: DayKey {
    result.has(day) == (wanted.covers(viewer.key(id), day) and state.days.row(day) is not none)
  }

  (first, end) = (wanted.from.day_number(), wanted.before.day_number())
  state.days.keys_in(:under(viewer.key(id))).filter(key => first <= key.2 < end)
}

// Removes some days from a cellar's log. Returns how many readings they had.
pub fn remove_readings(edit state: State, viewer: Viewer, id: Str, wanted: Removal) -> Int {
  spec key = viewer.key(id)

  // No second between the two midnights has a reading, and each other has the one that it had.
  claim if succeeds {
    every second: Second {
      if wanted.from.day_number() * seconds_per_day
          <= second
          < wanted.before.day_number() * seconds_per_day {
        state.logged_at(key, second) is none
      } else {
        state.logged_at(key, second) == (old state).logged_at(key, second)
      }
    }
  }

  // Those days are freed, and no other day changes, in any cellar.
  claim every day: DayKey {
    if succeeds and wanted.covers(key, day) {
      state.days.row(day) is none
    } else {
      identical(state.days.row(day), (old state).days.row(day))
    }
  }

  claim if (old state).cellar(key) is some(was) {
    succeeds
      and state.cellar(key) == Cellar { ..was, reading_count: was.reading_count - result }
      and state.cellars.differs_only_at((old state).cellars, key)
  } else {
    fails
  }

  claim if succeeds and result <= 0 {
    every day: DayKey { identical(state.days.row(day), (old state).days.row(day)) }
  }

  // Each bottle keeps its own dates.
  claim identical(state.bottles, (old state).bottles)

  var cellar = error.found(viewer.cellar(state, id)), removed = 0
  for day in days_to_remove(state, viewer, id, wanted) {
    stored = state.days.get(day) else panic("its key was just found")
    count = viewer.open(stored).readings.size
    if count == 0 { panic("a day is only saved with a reading") }
    removed += count
    state.days.remove(day)
  }

  cellar.reading_count -= removed
  state.cellars.put(viewer.key(id), Private(viewer.collector(), cellar))
  removed
}
