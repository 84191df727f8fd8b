// When an owner should next hear about a bottle, and what they should be told.
import time { Date }
import server/store
import ./window { Window }

// A warning goes this many days before a window closes.
const warning_lead_days = 30

// For this many days after a warning, its bottle isn't called ready, even if it's given longer.
const warning_stands_days = 30

// So a close that's put off brings no mail unless it ends up more than this long after the warning.
// Forecasts move a little with every log, and that shouldn't cause mail.
const warning_reach_days = warning_stands_days + warning_lead_days

// In the same way, a "ready" mail stands unless the opening ends up more than this long after it.
const ready_reach_days = 30

// A warning is corrected if the close ends up more than this long before the date that it gave.
const warning_leeway_days = 7

pub type Notice = ready | closing | past

// The last mail about a bottle.
pub data Told {
  notice: Notice,
  on: Date,
  closes_on: Date? = none,  // The close that it gave, which older builds didn't save.

  // Some news is only worth a mail before a deadline, as that a window has reopened is until it
  // closes again. `next_due` makes an index's keys, so it can't ask the clock whether that has
  // passed. It goes by this stamp: the day when the bottle was last looked at and got no mail.
  stamped_on: Date? = none,
}

pub Told is store.Row { stamped_on as "checked_on" }

// Whether a deadline was still to come when this mail was sent, and when it was stamped.
fn Told.leaves_time_before(self, deadline: Date) -> Bool {
  time.days_between(@on, deadline) > 0 and time.days_between(@stamped_on else @on, deadline) > 0
}

// A mail may be dated this many days ahead, as it is if the clock is put back across midnight.
const clock_leeway_days = 1

fn Told.is_from_wrong_clock(self, today: Date) -> Bool {
  time.days_between(today, @on) > clock_leeway_days
}

// Returns this mail with today's stamp, or none if it came from a wrong clock and so counts as
// never sent. A stamp from a wrong clock is replaced, which brings back any news that it had ruled
// out.
pub fn Told.stamp_or_forget(self, today: Date) -> Told? {
  claim if result is some(kept) { kept.trusted_from() <= today.day_number() }

  if @is_from_wrong_clock(today) { none } else { Told { ..self, stamped_on: today } }
}

// The number of the first day that this mail's date and stamp are believable on. If the clock reads
// an earlier one, wrong_clock.stet finds the bottle by this, and calls `stamp_or_forget`.
pub fn Told.trusted_from(self) -> Int {
  @stamped_on?.day_number() else (@on.day_number() - clock_leeway_days)
}

// What a mail would say today, or none if the window hasn't opened.
fn told_on(window: Window, today: Date) -> Told? {
  Told { notice: try notice_on(window, today), on: today, closes_on: window.closes_on }
}

pub fn notice_on(window: Window, today: Date) -> Notice? {
  claim (result is none) == (today.day_number() < window.opens_on.day_number())
  claim if window.opens_on.day_number() <= today.day_number() {
    (result == some(:past)) == (window.closes_on.day_number() <= today.day_number())
      and (result == some(:ready)) == (window.closes_on.day_number() - today.day_number() > 30)
  }

  days_left = time.days_between(today, window.closes_on)
  if time.days_between(window.opens_on, today) < 0 { return none }
  if days_left > warning_lead_days { :ready } else if days_left > 0 { :closing } else { :past }
}

// Returns the day from which a mail is due, or none if the owner has heard all that there is.
pub fn next_due(window: Window, told: Told?) -> Date? {
  // No mail is due before the window opens, and the first is due on the day that it does.
  claim if result is some(due) { due.day_number() >= window.opens_on.day_number() }
  claim if told is none { result == some(window.opens_on) }

  // Someone who has heard that a bottle is ready is due another mail 30 days before it closes.
  claim if told is some(last) and last.notice is :ready {
    result is some(due)
      and due.day_number() <= max(window.closes_on.day_number() - 30, window.opens_on.day_number())
  }

  last = told else return window.opens_on
  days_to_open = time.days_between(last.on, window.opens_on)
  match last.notice {
    :ready => if days_to_open > ready_reach_days { window.opens_on } else { warning_date(window) }
    :closing => if days_to_open > 0 { window.opens_on } else { due_after_warning(window, last) }
    :past => if last.leaves_time_before(window.closes_on) { window.opens_on } else { none }
  }
}

fn due_after_warning(window: Window, warning: Told) -> Date? {
  // On the day that this returns, it's too soon for a warning, so the bottle is ready again.
  if time.days_between(warning.on, window.closes_on) > warning_reach_days {
    return Date.from_day_number(warning.on.day_number() + warning_stands_days)
  }

  given = try warning.closes_on
  is_wrong = time.days_between(window.closes_on, given) > warning_leeway_days
  if is_wrong and warning.leaves_time_before(given) { warning_date(window) } else { none }
}

fn warning_date(window: Window) -> Date {
  Date.from_day_number(
    max(window.closes_on.day_number() - warning_lead_days, window.opens_on.day_number())
  )
}

// Returns what an owner should be told today, if anything.
pub fn mail_on(window: Window, told: Told?, today: Date) -> Notice? {
  claim result is none or result == notice_on(window, today)

  due = try next_due(window, told?.stamp_or_forget(today))
  if time.days_between(due, today) < 0 { none } else { notice_on(window, today) }
}

// What to save once today's mail has gone, or there has turned out to be none.
pub fn told_after(window: Window, told: Told?, today: Date) -> Told? {
  // Only a mail that's sent takes the place of the last.
  claim if mail_on(window, told, today) is some(notice) {
    result == some(Told { notice, on: today, closes_on: window.closes_on })
  } else if told is some(last) and last.on.day_number() > today.day_number() + 1 {
    result is none
  } else {
    result?.notice == told?.notice
      and result?.on == told?.on
      and result?.closes_on == told?.closes_on
  }

  // The bottle doesn't come up again today.
  claim if next_due(window, result) is some(due) { due.day_number() > today.day_number() }

  if mail_on(window, told, today) is none {
    told?.stamp_or_forget(today)
  } else {
    told_on(window, today)
  }
}

// While a window stays put, the only mail that can follow another is the one for its last 30 days.
pub proof fn mail_is_not_repeated(window: Window, today: Date, notice: Notice) {
  require notice_on(window, today) == some(notice)
  claim if next_due(window, told_on(window, today)) is some(due) {
    notice is :ready
      and due.day_number() > today.day_number()
      and due.day_number() == window.closes_on.day_number() - 30
  }
}

// The rest hold for any window and any last mail, so however the window has moved since.

// Whether a warning gave a date that's still to come, and is over a week after the close.
spec fn gave_late_date(last: Told, window: Window, today: Date) -> Bool {
  last.notice is :closing
    and last.closes_on is some(given)
    and given.day_number() > max(today.day_number(), window.closes_on.day_number() + 7)
}

// This is the rule in NOTES.md. A warning, or the news that it's too late for one, isn't a repeat.
pub proof fn mail_is_repeated_only_if_wrong(window: Window, last: Told, today: Date) {
  spec opens = window.opens_on.day_number()
  spec closes = window.closes_on.day_number()
  claim if mail_on(window, last, today) is some(notice) {
    last.on.day_number() > today.day_number() + 1
      or (last.notice is :ready and notice is not :ready)
      or opens > last.on.day_number() + 30
      or (last.notice is not :ready and opens > last.on.day_number())
      or (last.notice is :closing
        and closes > last.on.day_number() + 60
        and today.day_number() >= last.on.day_number() + 30)
      or gave_late_date(last, window, today)
      or (last.notice is :past and opens <= today.day_number() < closes)
  }
}

// If I'm told the same thing twice running, that's over 30 days apart, unless it's a warning and
// the opening has moved or its date was wrong. I'm never told twice running that it's past. A mail
// from after tomorrow isn't counted.
pub proof fn owner_is_not_nagged(window: Window, last: Told, today: Date) {
  require last.on.day_number() <= today.day_number() + 1
  claim if mail_on(window, last, today) == some(last.notice) {
    last.notice is not :past
      and (today.day_number() > last.on.day_number() + 30
        or (last.notice is :closing and window.opens_on.day_number() > last.on.day_number())
        or gave_late_date(last, window, today))
  }
}

// On any day that my bottle is in its window, I'm mailed, or I've been told that it's ready no more
// than 30 days before it opened, or I've been warned since it did. But a warning will do only for
// 30 days, or in the bottle's last 30. In those, nothing else will, and it has to be from no more
// than 60 days before the close. Whatever the clock read before, none from after tomorrow counts.
pub proof fn owner_is_not_left_unaware(window: Window, told: Told?, today: Date) {
  require window.opens_on.day_number() <= today.day_number() < window.closes_on.day_number()

  // On its last day, a "past" also stands if the clock has just been put back across midnight.
  require not (told is some(last)
    and last.notice is :past
    and last.on.day_number() == today.day_number() + 1
    and last.on.day_number() == window.closes_on.day_number())
  claim mail_on(window, told, today) is not none
    or (told is some(last) and last.on.day_number() <= today.day_number() + 1)
  claim mail_on(window, told, today) is not none
    or (told is some(last)
      and ((last.notice is :closing
          and last.on.day_number() >= window.opens_on.day_number()
          and (today.day_number() - last.on.day_number() < 30
            or window.closes_on.day_number() - today.day_number() <= 30))
        or (last.notice is :ready and last.on.day_number() >= window.opens_on.day_number() - 30)))
  claim if window.closes_on.day_number() - today.day_number() <= 30 {
    mail_on(window, told, today) == some(:closing)
      or (told is some(last)
        and last.notice is :closing
        and window.closes_on.day_number() - last.on.day_number() <= 60)
  }
}

// If my bottle is past its window, I'm mailed, or the last that I heard was a warning or just that.
pub proof fn owner_hears_of_a_missed_window(window: Window, told: Told?, today: Date) {
  require window.opens_on.day_number() < window.closes_on.day_number() <= today.day_number()
  claim mail_on(window, told, today) == some(:past)
    or (told is some(last)
      and last.notice is not :ready
      and last.on.day_number() <= today.day_number() + 1)
}

// Until the date that my warning gave, I'm told if the close is over a week before it.
pub proof fn wrong_warning_is_corrected(warned: Window, on: Date, window: Window, today: Date) {
  require notice_on(warned, on) == some(:closing)
  require on.day_number() - 1 <= today.day_number() < warned.closes_on.day_number()
  require window.opens_on.day_number() <= today.day_number()
  require window.opens_on.day_number() < window.closes_on.day_number()
  claim if window.closes_on.day_number() < warned.closes_on.day_number() - 7 {
    mail_on(window, told_on(warned, on), today)
      == some(if today.day_number() < window.closes_on.day_number() { :closing } else { :past })
  }
}

// A close that stays within a week of that date brings no mail, on any day.
pub proof fn wobble_brings_no_mail(warned: Window, on: Date, closes_on: Date, today: Date) {
  require notice_on(warned, on) == some(:closing), on.day_number() - 1 <= today.day_number()
  claim if -7 <= closes_on.day_number() - warned.closes_on.day_number() <= 7 {
    mail_on(Window { ..warned, closes_on }, told_on(warned, on), today) is none
  }
}
