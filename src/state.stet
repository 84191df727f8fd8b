// The stored data. state_rules.stet has the rules that it follows.
part state_rules, stay_counts

import time
import server/private_rows { Private }
import server/saved_state { Tx }
import server/store
import ./access { Viewer }
import ./aging { Reading, Second, is_in_order, reading_at, seconds_per_day }
import ./forecasts
import ./mail_plan
import ./notice { Told }
import ./own_dates { OwnDates }
import ./quotas { max_waiting_jobs }
import ./storage { Stay, max_stays }
import ./window { Window, Wine }

// A name goes on one line of a mail.
pub type Name = Text where 1 <= it.size <= 200 and not it.is_blank() and is_one_line(it)

fn is_one_line(text: Str) -> Bool { text.bytes.all(byte => byte >= ' ' and byte != 0x7f) }

pub data Cellar {
  name: Name,
  reading_count: Int = 0,
  revision: Int = 0,  // This goes up with each bottle that comes, and each log that reaches one.
  forecast_revision: Int = 0,  // The latest revision that all of the forecasts cover.
}

pub fn Cellar.is_up_to_date(self) -> Bool { @forecast_revision == @revision }

// One day of a cellar's log, in order of time. So an upload rewrites only the days that it touches.
pub data DayLog { readings: List<Reading> }

pub spec fn is_log_of(readings: [Reading], day: Int) -> Bool {
  is_in_order(readings) and every reading in readings { reading.at / seconds_per_day == day }
}

// What a bottle's stays and logs give, whatever dates its owner has set. `effective_age` is in
// days, at the start of the day `as_of`.
pub data Forecast { window: Window, as_of: time.Date, effective_age: Int }

pub data Bottle {
  producer: Name,
  wine: Wine,
  forecast: Forecast? = none,
  told: Told? = none,

  // This is empty if it has always been in its cellar, as has any from before there were stays.
  recorded_stays: List<Stay> = [],
  own_dates: OwnDates = OwnDates {},
}

// Where it has been, oldest first, given the cellar that it's in.
pub fn Bottle.stays(self, cellar: Str) -> List<Stay> {
  if @recorded_stays.is_empty() {
    [Stay { cellar, from: @wine.bottled_on }]
  } else {
    @recorded_stays
  }
}

// The window that its owner sees, or none until it has a forecast.
pub fn Bottle.window(self) -> Window? { @own_dates.window(@wine, try @forecast?.window) }

pub fn Bottle.mail_due(self) -> time.Date? { notice.next_due(try @window(), @told) }

pub type CellarKey = (Text, Text)        // the collector and the cellar
pub type BottleKey = (Text, Text, Text)  // the same, and the bottle
pub type DayKey = (Text, Text, Int)      // the same, and the day
pub type StayKey = (Text, Text, Text)    // the same, and a cellar that bottles have gone on to

pub data BottleIndexes {
  id: store.Index<(Text, Text)>,             // the collector and the bottle, wherever it is
  mail_due: store.Index<(Text, time.Date)>,  // the collector, and the day of its next mail
  trusted_from: store.Index<(Text, Int)>,    // the collector, and `Told.trusted_from`
}

pub BottleIndexes is store.Indexes<BottleKey, Private<Bottle>> {
  fn add_keys(edit self, key: BottleKey, stored: Private<Bottle>) {
    @id.add_unique((key.0, key.2))
    if stored.read_for_index(@mail_due).mail_due() is some(date) { @mail_due.add((key.0, date)) }
    if stored.read_for_index(@trusted_from).told is some(told) {
      @trusted_from.add((key.0, told.trusted_from()))
    }
  }
}

pub data MailTimeIndexes { due: store.Due }

pub MailTimeIndexes is store.Indexes<Text, Moment> {
  fn add_keys(edit self, _collector: Text, at: Moment) { @due.add(at) }
}

pub type State {
  pub cellars: store.Table<CellarKey, Private<Cellar>> = store.Table(),
  pub bottles: store.Table<BottleKey, Private<Bottle>, store.InMemory, BottleIndexes> =
    store.Table(),
  pub days: store.Table<DayKey, Private<DayLog>> = store.Table(),

  // How many stays in one cellar the bottles that are now in another have, if it isn't 0. With an
  // index instead, a move would have to edit 40 rows for each bottle.
  pub stay_counts: store.Table<StayKey, Int> = store.Table(),

  // When to look for mail to send to each collector.
  pub mail_times: store.Table<Text, Moment, store.InMemory, MailTimeIndexes> = store.Table(),
}

pub State is store.Tables

pub spec fn State.cellar(self, key: CellarKey) -> Cellar? { contents(@cellars.row(key)) }
pub spec fn State.bottle(self, key: BottleKey) -> Bottle? { contents(@bottles.row(key)) }

// The reading that a cellar's saved log has for a second.
pub spec fn State.logged_at(self, cellar: CellarKey, second: Int) -> Reading? {
  day = try contents(@days.row((cellar.0, cellar.1, second / seconds_per_day)))
  reading_at(day.readings, second)
}

// Whether `readings` is a cellar's whole saved log, in order.
pub spec fn State.has_log(self, cellar: CellarKey, readings: [Reading]) -> Bool {
  is_in_order(readings)
    and every second: Second { reading_at(readings, second) == @logged_at(cellar, second) }
}

// Whether every day's log has only that day's readings, in order.
pub spec fn State.has_sound_logs(self) -> Bool {
  every key: DayKey {
    if contents(@days.row(key)) is some(day) { is_log_of(day.readings, key.2) }
  }
}

// What's in a row. Only a claim can look without a Viewer.
pub spec fn contents<T: Copy>(row: Private<T>?) -> T? {
  stored = try row
  stored.read(private_rows.read_as(stored.owner))
}

pub proof fn new_state_has_sound_logs() { claim State {}.has_sound_logs() }

pub const database = saved_state.Database<State>.new()

// Deletes a batch of the rows of a collector who has left, and returns whether there may be more.
// The library calls it as that collector.
pub fn State.remove_collector(edit self, edit tx: Tx, _id: Str) -> Bool {
  claim logs_reach_holders(old self, self)

  // A new table won't compile until it's listed here.
  State { cellars: _, bottles: _, days: _, stay_counts: _, mail_times: _ } = self

  // A log can't go while any bottle has a stay in its cellar.
  if @bottles.count_under(tx.user_id) > 0 or @stay_counts.count_under(tx.user_id) > 0 {
    if @bottles.remove_range(:under(tx.user_id), limit: 1_000).is_empty() {
      _ = @stay_counts.remove_range(:under(tx.user_id))
    }

    return true
  }

  if not @days.remove_range(:under(tx.user_id), limit: 1_000).is_empty() { return true }
  _ = @cellars.remove_range(:under(tx.user_id))
  @mail_times.remove(tx.user_id)
  false
}
