// The drinking dates that an owner sets for a bottle, and the window that they give it.
import json { Json }
import time { Date }
import ./storage { Storage }
import ./window { Window, Wine }

pub type DrinkingDate = Date where 1800 <= it.year <= 2499

pub data OwnDates { drink_from: DrinkingDate? = none, drink_by: DrinkingDate? = none }
  where is_before(drink_from, drink_by), "`drink_by` must be after `drink_from`"

pub OwnDates is Json

fn is_before(first: Date?, second: Date?) -> Bool {
  time.days_between(first else return true, second else return true) > 0
}

// Each date that's set takes the place of that end of the forecast. But a window still can't open
// before the minimum age, and has to close after it opens. If an end that isn't set is in the way
// of one that is, it gives way.
pub fn OwnDates.window(self, wine: Wine, forecast: Window) -> Window {
  spec earliest = wine.bottled_on.day_number() + wine.style.min_age
  claim earliest <= result.opens_on.day_number() < result.closes_on.day_number()
  claim never panics

  // A date that's set is moved only if it's too soon for the minimum age.
  claim if @drink_from is some(from) {
    result.opens_on.day_number() == max(from.day_number(), earliest)
  }

  claim if @drink_by is some(by) {
    result.closes_on.day_number() == max(by.day_number(), earliest + 1)
  }

  // An end that isn't set is as forecast, unless that would leave less than a day.
  claim if @drink_from is none and earliest <= forecast.opens_on.day_number() {
    result.opens_on.day_number()
      == min(forecast.opens_on.day_number(), result.closes_on.day_number() - 1)
  }

  claim if @drink_by is none {
    result.closes_on.day_number()
      == max(forecast.closes_on.day_number(), result.opens_on.day_number() + 1)
  }

  closes = (@drink_by else forecast.closes_on).day_number()
  wanted = @drink_from?.day_number() else min(forecast.opens_on.day_number(), closes - 1)
  opens = max(wanted, wine.bottled() + wine.style.min_age)
  Window {
    opens_on: Date.from_day_number(opens),
    closes_on: Date.from_day_number(max(closes, opens + 1)),
  }
}

pub proof fn no_dates_leave_the_forecast(wine: Wine, kept: Storage) {
  claim OwnDates {}.window(wine, wine.window(kept)) == wine.window(kept)
}

pub proof fn warmer_is_still_never_later(
  dates: OwnDates,
  wine: Wine,
  warm: Storage,
  cool: Storage,
) {
  require storage.is_no_colder(warm, cool)
  claim dates.window(wine, wine.window(warm)).opens_on.day_number()
    <= dates.window(wine, wine.window(cool)).opens_on.day_number()
  claim dates.window(wine, wine.window(warm)).closes_on.day_number()
    <= dates.window(wine, wine.window(cool)).closes_on.day_number()

  window.warmer_is_never_later(wine, warm, cool)
}
