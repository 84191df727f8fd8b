// Why a recomputation gives each bottle the window that its stays and the saved logs give.
part of forecasts

// What one turn of a job meets: the State that it reads, the one that it saves to, and the date.
pub data Meanwhile { seen: State, saved_to: State, today: Date }

// Takes the steps of `recompute`, with other changes before each read and each save. Nothing calls
// this. If those changes leave the cellar undisturbed, then after the last turn, each of its
// bottles has the window that its stays and the saved logs give.
//
// A bottle that comes disturbs it, and so does a log of one of its bottles' stays. But then
// `State.rules` gives it a new revision, and `finish` doesn't call it up to date.
pub fn a_job_reaches_every_bottle(
  take start: State,
  viewer: Viewer,
  id: Str,
  size: BatchSize,
  turns: [Meanwhile],
) -> ProofOnly<Bool> {
  claim result

  spec cellar = viewer.key(id)
  spec var is_quiet = true
  var state = start
  var turn = Turn { id: CellarId { collector: viewer.collector(), cellar: id }, size }
  for Meanwhile { seen, saved_to, today } in turns {
    invariant turn.id.cellar == id and (turn.survey is not none or turn.done == 0)
    invariant if is_quiet and turn.survey is some(survey) {
      is_done_up_to(turn.done, survey, state, cellar)
    }

    spec is_quiet = is_quiet
      and seen.has_sound_logs()
      and is_undisturbed(state, seen, cellar)
      and is_undisturbed(seen, saved_to, cellar)
    batch = forecast_batch(seen, viewer, turn, today)
    prove if is_quiet { is_done_up_to(turn.done, batch.survey, seen, cellar) }
    state = copy saved_to

    // allow(lost-edit): Only the claim looks at this State.
    save_batch(edit state, viewer, id, batch.changed)
    spec logs = batch.survey.logs
    prove if is_quiet { is_survey_of(batch.survey, saved_to, cellar) }
    prove if is_quiet { is_survey_of(batch.survey, state, cellar) }
    prove if is_quiet {
      every bottle: Text {
        if is_covered(bottle, batch.changed, seen, cellar, logs) {
          has_window(bottle, state, cellar, logs)
        }
      }
    }

    prove if is_quiet {
      is_done_up_to(turn.done + turn.size, batch.survey, state, cellar)
    }

    turn =
      turn.next(batch) else return proof_only(not is_quiet or has_all_windows(state, cellar, logs))
  }

  proof_only(true)  // The job hasn't finished.
}

spec fn has_all_windows(state: State, cellar: CellarKey, logs: Frozen<Logs>) -> Bool {
  every id: Text {
    has_logs(id, state, cellar, logs) and has_window(id, state, cellar, logs)
  }
}

// Whether no bottle has come into the cellar or been given another wine, stay or forecast, and the
// logs of its bottles' stays are the same. Bottles may have left, been given dates or been mailed
// about, and other cellars and logs may have changed.
spec fn is_undisturbed(before: State, after: State, cellar: CellarKey) -> Bool {
  every id: Text {
    if after.bottle((cellar.0, cellar.1, id)) is some(bottle) {
      before.bottle((cellar.0, cellar.1, id)) is some(was)
        and bottle.wine == was.wine
        and bottle.stays(cellar.1) == was.stays(cellar.1)
        and bottle.forecast == was.forecast
        and every stay in bottle.stays(cellar.1) {
          keeps_log(before, after, (cellar.0, stay.cellar))
        }
    }
  }
}

spec fn keeps_log(before: State, after: State, cellar: CellarKey) -> Bool {
  every second: Second {
    after.logged_at(cellar, second) == before.logged_at(cellar, second)
  }
}

spec fn is_done_up_to(done: Int, survey: Survey, state: State, cellar: CellarKey) -> Bool {
  is_survey_of(survey, state, cellar) and every i in 0..min(done, survey.ids.size) {
    has_window(survey.ids[i], state, cellar, survey.logs)
  }
}

spec fn last_day(keys: [DayKey]) -> Int { keys.last()?.2 else -1 }

// Whether `log` is the cellar's log up to the end of the last of these days.
spec fn is_log_of_days(log: [Reading], state: State, cellar: CellarKey, keys: [DayKey]) -> Bool {
  is_in_order(log)
    and every reading in log { reading.at / seconds_per_day <= last_day(keys) }
    and every second: Second {
      second / seconds_per_day > last_day(keys)
        or reading_at(log, second) == state.logged_at(cellar, second)
    }
}

proof fn next_day_extends_log(
  log: [Reading],
  more: [Reading],
  state: State,
  cellar: CellarKey,
  keys: [DayKey],
  done: Int,
) {
  require keys == state.days.keys_in(:under(cellar)), 0 <= done < keys.size
  require contents(state.days.row(keys[done]))?.readings == more
  claim if state.has_sound_logs() and is_log_of_days(log, state, cellar, keys[..done]) {
    is_log_of_days(log + more, state, cellar, keys[..done + 1])
  }

  prove every day in last_day(keys[..done]) + 1..keys[done].2 {
    state.days.row((cellar.0, cellar.1, day)) is none
  }
}

// Whether no bottle has come or gone, and each has kept all but its forecast.
spec fn bottles_differ_only_in_forecast(before: State, after: State) -> Bool {
  every key: BottleKey {
    after.bottle(key)?.producer == before.bottle(key)?.producer
      and after.bottle(key)?.wine == before.bottle(key)?.wine
      and after.bottle(key)?.recorded_stays == before.bottle(key)?.recorded_stays
      and after.bottle(key)?.own_dates == before.bottle(key)?.own_dates
      and after.bottle(key)?.told == before.bottle(key)?.told
  }
}

// Whether the bottle with this id, if there is one, has the window that its stays and `logs` give.
spec fn has_window(id: Str, state: State, cellar: CellarKey, logs: Frozen<Logs>) -> Bool {
  bottle = state.bottle((cellar.0, cellar.1, id)) else return true
  bottle.forecast is some(saved)
    and is_window_of(saved.window, bottle.wine, bottle.stays(cellar.1), logs)
}

spec fn is_window_of(window: Window, wine: Wine, stays: List<Stay>, logs: Frozen<Logs>) -> Bool {
  opaque
  Storage.of(stays, logs) is some(kept) and is_window(window, wine, kept)
}

// Whether it has that window or is about to get a new one, unless one of its logs is missing.
spec fn is_covered(
  id: Str,
  changed: [(Text, Forecast)],
  state: State,
  cellar: CellarKey,
  logs: Frozen<Logs>,
) -> Bool {
  bottle = state.bottle((cellar.0, cellar.1, id)) else return true
  has_window(id, state, cellar, logs)
    or (any change in changed { change.0 == id })
    or any stay in bottle.stays(cellar.1) { not logs.has(stay.cellar) }
}

spec fn are_right(
  changed: [(Text, Forecast)],
  state: State,
  cellar: CellarKey,
  logs: Frozen<Logs>,
) -> Bool {
  every (id, latest) in changed {
    state.bottle((cellar.0, cellar.1, id)) is some(bottle)
      and is_window_of(latest.window, bottle.wine, bottle.stays(cellar.1), logs)
  }
}

// Whether a survey has all of the cellar's bottles, and the saved log of each of their stays.
spec fn is_survey_of(survey: Survey, state: State, cellar: CellarKey) -> Bool {
  every id: Text {
    has_logs(id, state, cellar, survey.logs)
      and (state.bottle((cellar.0, cellar.1, id)) is none or survey.ids.has(id))
  }
}

spec fn has_logs(id: Str, state: State, cellar: CellarKey, logs: Logs) -> Bool {
  bottle = state.bottle((cellar.0, cellar.1, id)) else return true
  every stay in bottle.stays(cellar.1) { has_saved_log(logs, state, (cellar.0, stay.cellar)) }
}

spec fn has_saved_log(logs: Logs, state: State, cellar: CellarKey) -> Bool {
  logs.get(cellar.1) is some(log) and state.has_log(cellar, log.readings)
}

spec fn has_cellars_of(key: BottleKey, state: State, cellars: Set<Text>) -> Bool {
  bottle = state.bottle(key) else return true
  every stay in bottle.stays(key.1) { cellars.has(stay.cellar) }
}

// Whether each bottle that's listed has its new forecast, and every other has the one that it had.
spec fn has_saved(
  changed: [(Text, Forecast)],
  before: State,
  after: State,
  cellar: CellarKey,
) -> Bool {
  every key: BottleKey {
    if after.bottle(key) is some(bottle) {
      if (key.0, key.1) == cellar and any change in changed { change.0 == key.2 } {
        any change in changed { change.0 == key.2 and bottle.forecast == change.1 }
      } else {
        bottle.forecast == before.bottle(key)?.forecast
      }
    }
  }
}
