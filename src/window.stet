// When a wine is ready to drink, given how it has been stored.
import time { Date }
import ./aging { Day, effective_day, seconds_per_day }
import ./storage { Storage }

const year = 365

// Both columns are in days.
pub table Style | min_age: Int | span: Int {
  rose          | 90           | 2 * year
  light_white   | 180          | 4 * year
  sparkling     | 1 * year     | 8 * year
  full_white    | 2 * year     | 8 * year
  light_red     | 1 * year     | 6 * year
  medium_red    | 3 * year     | 10 * year
  full_red      | 5 * year     | 20 * year
  sweet         | 5 * year     | 25 * year
  fortified     | 10 * year    | 40 * year
}

pub type Vintage = Int where 1800 <= it <= 2499
pub type BottlingDate = Date where 1800 <= it.year <= 2499

pub data Wine { vintage: Vintage, style: Style, bottled_on: BottlingDate }
  where vintage <= bottled_on.year

// A wine is ready from the start of `opens_on`, and is past its best from the start of `closes_on`.
pub data Window { opens_on: Date, closes_on: Date }

pub fn Wine.bottled(self) -> Day { @bottled_on.day_number() }

// A wine's age counts from the end of its vintage year, or from bottling if that's earlier.
pub fn Wine.born(self) -> Day {
  claim result <= @bottled()

  min(Date { year: @vintage + 1, month: 1, day: 1 }.day_number(), @bottled())
}

// Its effective age, in the units of aging.stet. The time before bottling counts at the reference.
pub spec fn age_on(wine: Wine, kept: Storage, day: Int) -> Int {
  (wine.bottled() - wine.born()) * effective_day
    + kept.aged(wine.bottled() * seconds_per_day, day * seconds_per_day)
}

fn Wine.age(self, kept: Storage, day: Day) -> Int {
  require @bottled() <= day
  claim result == age_on(self, kept, day)

  (@bottled() - @born()) * effective_day + kept.aging(@bottled(), day)
}

// Its effective age, in whole days.
pub fn Wine.effective_age(self, kept: Storage, day: Day) -> Int {
  require @bottled() <= day
  claim result == age_on(self, kept, day) / effective_day

  @age(kept, day) / effective_day
}

// Whether `day` is the first, from `earliest` on, when the wine is `days` effective days old.
spec fn is_first_at_age(day: Int, wine: Wine, kept: Storage, earliest: Int, days: Int) -> Bool {
  day >= earliest
    and age_on(wine, kept, day) >= days * effective_day
    and (day == earliest or age_on(wine, kept, day - 1) < days * effective_day)
}

// Even the coldest cellar adds an effective day in this many days.
const slowest = 38

fn Wine.first_day_at_age(self, kept: Storage, earliest: Day, days: Int) -> Day {
  require @bottled() <= earliest <= 1_000_000, 0 <= days <= 20_000
  claim is_first_at_age(result, self, kept, earliest, days)
  claim result <= earliest + slowest * days

  var low = earliest, high = earliest + slowest * days
  while low < high {
    invariant earliest <= low <= high <= earliest + slowest * days
    invariant age_on(self, kept, high) >= days * effective_day
    invariant low == earliest or age_on(self, kept, low - 1) < days * effective_day

    middle = low + (high - low) / 2
    if @age(kept, middle) >= days * effective_day { high = middle } else { low = middle + 1 }
  }

  low
}

// The window opens at the style's minimum age, and closes a span later, both in effective days.
// Heat can bring neither before the minimum time in the bottle has passed.
pub fn Wine.window(self, kept: Storage) -> Window {
  claim result.opens_on.day_number() >= @bottled_on.day_number() + @style.min_age
  claim result.opens_on.day_number() < result.closes_on.day_number()
  claim is_window(result, self, kept)
  claim never panics

  opens = @first_day_at_age(kept, @bottled() + @style.min_age, @style.min_age)
  closes = @first_day_at_age(kept, opens + 1, @style.min_age + @style.span)
  Window { opens_on: Date.from_day_number(opens), closes_on: Date.from_day_number(closes) }
}

pub spec fn is_window(window: Window, wine: Wine, kept: Storage) -> Bool {
  (opens, closes) = (window.opens_on.day_number(), window.closes_on.day_number())
  is_first_at_age(opens, wine, kept, wine.bottled() + wine.style.min_age, wine.style.min_age)
    and is_first_at_age(closes, wine, kept, opens + 1, wine.style.min_age + wine.style.span)
}

pub proof fn effective_age_is_calendar_age_at_reference(wine: Wine, kept: Storage, day: Day) {
  require wine.bottled() <= day
  require kept.is_at_reference()
  claim wine.effective_age(kept, day) == day - wine.born()

  (from, to) = (wine.bottled() * seconds_per_day, day * seconds_per_day)
  prove every second in from..to { kept.temperature_at(second) == aging.reference } by {
    storage.stays_at_reference(kept, second)
  }

  storage.reference_keeps_time(kept, from, to)
}

pub proof fn warmer_is_never_later(wine: Wine, warm: Storage, cool: Storage) {
  require storage.is_no_colder(warm, cool)
  claim wine.window(warm).opens_on.day_number() <= wine.window(cool).opens_on.day_number()
  claim wine.window(warm).closes_on.day_number() <= wine.window(cool).closes_on.day_number()

  (early, late) = (wine.window(warm), wine.window(cool))
  warmer_is_older(wine, warm, cool, early.opens_on.day_number() - 1, late.opens_on.day_number())
  warmer_is_older(wine, warm, cool, early.closes_on.day_number() - 1, late.closes_on.day_number())
}

// The same stays, in cellars that are each at least as warm at every second.
pub proof fn warmer_logs_are_never_later(wine: Wine, warm: Storage, cool: Storage) {
  require warm.stays == cool.stays
  require every stay in warm.stays {
    every second: Int {
      aging.temperature_at(warm.log_of(stay.cellar), second)
        >= aging.temperature_at(cool.log_of(stay.cellar), second)
    }
  }

  claim wine.window(warm).opens_on.day_number() <= wine.window(cool).opens_on.day_number()
  claim wine.window(warm).closes_on.day_number() <= wine.window(cool).closes_on.day_number()

  warmer_is_never_later(wine, warm, cool)
}

pub proof fn a_move_keeps_the_past(
  wine: Wine,
  before: Storage,
  after: Storage,
  to: Text,
  on: Date,
  day: Day,
) {
  require storage.is_move(before.stays, after.stays, to, on), identical(before.logs, after.logs)
  require wine.bottled() <= day <= on.day_number()
  claim wine.effective_age(after, day) == wine.effective_age(before, day)

  // Until then, it's in the same cellar at every second.
  storage.same_temperatures_age_alike(
    before,
    after,
    wine.bottled() * seconds_per_day,
    day * seconds_per_day,
  )
}

pub proof fn a_move_to_the_same_log_keeps_the_window(
  wine: Wine,
  before: Storage,
  after: Storage,
  to: Text,
  on: Date,
) {
  require storage.is_move(before.stays, after.stays, to, on), identical(before.logs, after.logs)
  require before.stays.last() is some(last) and before.log_of(last.cellar) == before.log_of(to)
  claim wine.window(after).opens_on.day_number() == wine.window(before).opens_on.day_number()
  claim wine.window(after).closes_on.day_number() == wine.window(before).closes_on.day_number()

  warmer_is_never_later(wine, before, after)
  warmer_is_never_later(wine, after, before)
}

// A wine that's kept warm is at least as old as it would have been, kept cool, on any earlier day.
proof fn warmer_is_older(
  wine: Wine,
  warm: Storage,
  cool: Storage,
  day: Int,
  earlier: time.DayNumber,
) {
  require storage.is_no_colder(warm, cool)
  claim if wine.bottled() <= earlier <= day {
    age_on(wine, warm, day) >= age_on(wine, cool, earlier)
  }

  if wine.bottled() <= earlier <= day {
    start = wine.bottled() * seconds_per_day
    storage.warmer_ages_more(warm, cool, start, earlier * seconds_per_day)

    // The days since then can only have added to its age.
    storage.aging_adds_up(warm, start, earlier * seconds_per_day, day * seconds_per_day)
  }
}
