// Why a recomputation gives each bottle the window of its cellar's saved log.
part of forecasts

spec fn last_day(keys: [DayKey]) -> Int { keys.last()?.2 else -1 }

// Whether `log` is the cellar's log up to the end of the last of these days.
spec fn is_log_of_days(log: [Reading], state: State, cellar: CellarKey, keys: [DayKey]) -> Bool {
  is_in_order(log)
    and every reading in log { reading.at / seconds_per_day <= last_day(keys) }
    and every second: Second {
      second / seconds_per_day > last_day(keys)
        or reading_at(log, second) == state.logged_at(cellar, second)
    }
}

proof fn next_day_extends_log(
  log: [Reading],
  more: [Reading],
  state: State,
  cellar: CellarKey,
  keys: [DayKey],
  done: Int,
) {
  require keys == state.days.keys_in(:under(cellar)), 0 <= done < keys.size
  require contents(state.days.row(keys[done]))?.readings == more
  claim if state.has_sound_logs() and is_log_of_days(log, state, cellar, keys[..done]) {
    is_log_of_days(log + more, state, cellar, keys[..done + 1])
  }

  prove every day in last_day(keys[..done]) + 1..keys[done].2 {
    state.days.row((cellar.0, cellar.1, day)) is none
  }
}

spec fn keeps_wines(before: State, after: State) -> Bool {
  every key: BottleKey {
    after.bottle(key)?.wine == before.bottle(key)?.wine
      and after.bottle(key)?.told == before.bottle(key)?.told
  }
}
