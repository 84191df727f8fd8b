// The drinking dates that an owner sets for a bottle, and the window that they give it.
import json { Json }
import time { Date }
import ./window { Window, Wine }

pub type DrinkingDate = Date where 1800 <= it.year <= 2499

pub data OwnDates { drink_from: DrinkingDate? = none, drink_by: DrinkingDate? = none }
  where is_before(drink_from, drink_by), "`drink_by` must be after `drink_from`"

pub OwnDates is Json

fn is_before(first: Date?, second: Date?) -> Bool {
  time.days_between(first else return true, second else return true) > 0
}

// Each date that's set takes the place of that end of the forecast. But a window still can't open
// before the minimum age, and has to close after it opens. If an end that isn't set is in the way
// of one that is, it gives way.
pub fn OwnDates.window(self, wine: Wine, forecast: Window) -> Window {
  closes = (@drink_by else forecast.closes_on).day_number()
  wanted = @drink_from?.day_number() else min(forecast.opens_on.day_number(), closes - 1)
  opens = max(wanted, wine.bottled() + wine.style.min_age)
  Window {
    opens_on: Date.from_day_number(opens),
    closes_on: Date.from_day_number(max(closes, opens + 1)),
  }
}
