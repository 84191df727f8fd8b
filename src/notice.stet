// When an owner should next hear about a bottle, and what they should be told.
import time { Date }
import ./window { Window }

// A bottle is about to leave its window for this many days before it does.
const warning_days = 30

// A warning still stands if the close moves, unless it ends up further off than this. Forecasts
// move a little with every log, and that shouldn't cause mail.
const warning_lasts_days = 60

pub type Notice = ready | closing | past

// The last mail about a bottle.
pub data Told { notice: Notice, on: Date }

pub fn notice_on(window: Window, today: Date) -> Notice? {
  claim (result is none) == (today.day_number() < window.opens_on.day_number())
  claim if window.opens_on.day_number() <= today.day_number() {
    (result == some(:past)) == (window.closes_on.day_number() <= today.day_number())
  }

  days_left = time.days_between(today, window.closes_on)
  if time.days_between(window.opens_on, today) < 0 { return none }
  if days_left > warning_days { :ready } else if days_left > 0 { :closing } else { :past }
}

// Returns the day from which a mail is due, or none if the owner has heard all that there is.
pub fn next_due(window: Window, told: Told?) -> Date? {
  // No mail is due before the window opens, and the first is due on the day that it does.
  claim if result is some(due) { due.day_number() >= window.opens_on.day_number() }
  claim if told is none { result == some(window.opens_on) }

  // Someone who has heard that a bottle is ready is due another mail 30 days before it closes.
  claim if told is some(last) and last.notice is :ready {
    result is some(due)
      and due.day_number() <= max(window.closes_on.day_number() - 30, window.opens_on.day_number())
  }

  last = told else return window.opens_on
  if time.days_between(window.opens_on, last.on) < 0 { return window.opens_on }  // It has moved.

  days_left = time.days_between(last.on, window.closes_on)
  match last.notice {
    :ready => warning_date(window)
    :closing => if days_left > warning_lasts_days { warning_date(window) } else { none }
    :past => if days_left > 0 { window.opens_on } else { none }  // A later log has reopened it.
  }
}

fn warning_date(window: Window) -> Date {
  Date.from_day_number(
    max(window.closes_on.day_number() - warning_days, window.opens_on.day_number())
  )
}

// While a window stays put, the only mail that can follow another is the one for its last 30 days.
pub proof fn mail_is_not_repeated(window: Window, today: Date, notice: Notice) {
  require notice_on(window, today) == some(notice)
  claim if next_due(window, Told { notice, on: today }) is some(due) {
    notice is :ready
      and due.day_number() > today.day_number()
      and due.day_number() == window.closes_on.day_number() - 30
  }
}
