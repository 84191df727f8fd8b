// How much rewriting of logs a collector may ask for.
//
// All other writes wait while an upload rewrites the days that it touches, and a line can touch a
// day of 86,400 readings. So each collector has an allowance of that work, counted in readings.
import time { Date }
import server/rate
import ./access { Viewer }
import ./aging { Reading, seconds_per_day }
import ./log_edits
import ./state { DayKey, State }

// This lets a collector load a whole quota at once, and lets a sensor upload every second.
pub const usual_allowance = rate.Rate {
  name: "log rewrites",
  n: 100_000,
  per: 1s,
  burst: 16_000_000,
}

// Saving a day takes about as long as saving this many more readings.
const work_per_day = 50

// How much of the allowance `log_edits.add_readings` would take.
pub fn work_to_add(state: State, viewer: Viewer, id: Str, readings: [Reading]) -> Int {
  readings.chunks_by(reading => reading.at / seconds_per_day).sum(sent => {
    sent.size + work_to_touch(state, viewer, (viewer.collector(), id, sent[0].at / seconds_per_day))
  })
}

// How much it takes to thin or remove the days between two dates.
pub fn work_between(state: State, viewer: Viewer, id: Str, from: Date?, before: Date) -> Int {
  log_edits.logged_days(state, viewer.key(id), from, before)
    .sum(day => work_to_touch(state, viewer, day))
}

fn work_to_touch(state: State, viewer: Viewer, day: DayKey) -> Int {
  work_per_day + (state.days.get(day).map(stored => viewer.open(stored).readings.size) else 0)
}
