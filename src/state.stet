// The stored data, and the rules that it follows.
import time
import server/private_rows { Private }
import server/saved_state { Tx }
import server/store
import ./access { Viewer }
import ./aging { Reading, Second, is_in_order, reading_at, seconds_per_day }
import ./forecasts
import ./notice { Told }
import ./own_dates { OwnDates }
import ./quotas { max_waiting_jobs }
import ./storage { Stay, max_stays }
import ./window { Window, Wine }

// A name goes on one line of a mail.
pub type Name = Text where 1 <= it.size <= 200 and not it.is_blank() and is_one_line(it)

fn is_one_line(text: Str) -> Bool { text.bytes.all(byte => byte >= ' ' and byte != 0x7f) }

pub data Cellar {
  name: Name,
  reading_count: Int = 0,
  revision: Int = 0,  // This goes up with each bottle that comes, and each log that reaches one.
  forecast_revision: Int = 0,  // The latest revision that all of the forecasts cover.
}

pub fn Cellar.is_up_to_date(self) -> Bool { @forecast_revision == @revision }

// One day of a cellar's log, in order of time. So an upload rewrites only the days that it touches.
pub data DayLog { readings: List<Reading> }

fn DayLog.is_log_of(self, day: Int) -> Bool {
  claim result == is_log_of(@readings, day)

  @readings.all(reading => reading.at / seconds_per_day == day)
    and every i in 1..@readings.size { @readings[i - 1].at < @readings[i].at }
}

pub spec fn is_log_of(readings: [Reading], day: Int) -> Bool {
  is_in_order(readings) and every reading in readings { reading.at / seconds_per_day == day }
}

// What a bottle's stays and logs give, whatever dates its owner has set. `effective_age` is in
// days, at the start of the day `as_of`.
pub data Forecast { window: Window, as_of: time.Date, effective_age: Int }

pub data Bottle {
  producer: Name,
  wine: Wine,
  forecast: Forecast? = none,
  told: Told? = none,

  // This is empty if it has always been in its cellar, as has any from before there were stays.
  recorded_stays: List<Stay> = [],
  own_dates: OwnDates = OwnDates {},
}

// Where it has been, oldest first, given the cellar that it's in.
pub fn Bottle.stays(self, cellar: Str) -> List<Stay> {
  if @recorded_stays.is_empty() {
    [Stay { cellar, from: @wine.bottled_on }]
  } else {
    @recorded_stays
  }
}

// The window that its owner sees, or none until it has a forecast.
pub fn Bottle.window(self) -> Window? { @own_dates.window(@wine, try @forecast?.window) }

pub fn Bottle.mail_due(self) -> time.Date? { notice.next_due(try @window(), @told) }

// Whether the two would get the same forecast in the same cellar.
fn Bottle.ages_like(self, other: Bottle) -> Bool {
  @wine == other.wine and @recorded_stays == other.recorded_stays
}

fn Bottle.has_sound_window(self) -> Bool {
  Window { opens_on, closes_on } = @forecast?.window else return true
  time.days_between(@wine.bottled_on, opens_on) >= @wine.style.min_age and opens_on < closes_on
}

pub type CellarKey = (Text, Text)        // the collector and the cellar
pub type BottleKey = (Text, Text, Text)  // the same, and the bottle
pub type DayKey = (Text, Text, Int)      // the same, and the day
pub type StayKey = (Text, Text, Text)    // the same, and a cellar that bottles have gone on to

pub data BottleIndexes {
  id: store.Index<(Text, Text)>,  // the collector and the bottle, wherever it is
  mail_due: store.Index<(Text, time.Date)>,
  earliest_today: store.Index<(Text, Int)>,
}

pub BottleIndexes is store.Indexes<BottleKey, Private<Bottle>> {
  fn add_keys(edit self, key: BottleKey, stored: Private<Bottle>) {
    @id.add_unique((key.0, key.2))
    if stored.read_for_index(@mail_due).mail_due() is some(date) { @mail_due.add((key.0, date)) }
    if stored.read_for_index(@earliest_today).told is some(told) {
      @earliest_today.add((key.0, told.earliest_today()))
    }
  }
}

pub data MailTimeIndexes { due: store.Due }

pub MailTimeIndexes is store.Indexes<Text, Moment> {
  fn add_keys(edit self, _collector: Text, at: Moment) { @due.add(at) }
}

pub type State {
  pub cellars: store.Table<CellarKey, Private<Cellar>> = store.Table(),
  pub bottles: store.Table<BottleKey, Private<Bottle>, store.InMemory, BottleIndexes> =
    store.Table(),
  pub days: store.Table<DayKey, Private<DayLog>> = store.Table(),

  // How many stays in one cellar the bottles that are now in another have, if it isn't 0. With an
  // index instead, a move would have to edit 40 rows for each bottle.
  pub stay_counts: store.Table<StayKey, Int> = store.Table(),

  // When to look for mail to send to each collector.
  pub mail_times: store.Table<Text, Moment, store.InMemory, MailTimeIndexes> = store.Table(),
}

pub State is store.Tables

pub spec fn State.cellar(self, key: CellarKey) -> Cellar? { contents(@cellars.row(key)) }
pub spec fn State.bottle(self, key: BottleKey) -> Bottle? { contents(@bottles.row(key)) }

// Whether the cellar `holder` now has a bottle with a stay in `cellar`, going by `stay_counts`.
pub spec fn State.is_holder(self, holder: Str, cellar: CellarKey) -> Bool {
  @stay_counts.row((cellar.0, cellar.1, holder)) is not none
    or (holder == cellar.1 and @bottles.count_in(:under(cellar)) > 0)
}

// The ids of the cellars that now hold a bottle with a stay in this one.
pub fn State.holders(self, cellar: CellarKey) -> List<Text> {
  claim every holder: Text { result.has(holder) == @is_holder(holder, cellar) }

  var found = @stay_counts.keys_in(:under(cellar)).map(key => key.2)
  if @bottles.count_under(cellar) > 0 { found.push(cellar.1) }
  found
}

// Amounts to add to a collector's `stay_counts`, by the rest of the key.
type StayChanges = Map<(Text, Text), Int>

// What a change has done to the counts, by adding, editing and removing bottles.
fn stay_changes(before: State, after: State, viewer: Viewer) -> StayChanges {
  var changes = StayChanges()
  _ = after.bottles.all_changes(before.bottles, (key, was, row) => {
    if was?.owner == viewer.collector() and was is some(stored) {
      add_stays(edit changes, key.1, viewer.open(stored), -1)
    }

    if row?.owner == viewer.collector() and row is some(stored) {
      add_stays(edit changes, key.1, viewer.open(stored), 1)
    }

    true
  })

  changes
}

fn add_stays(edit changes: StayChanges, holder: Str, bottle: Bottle, sign: Int) {
  for stay in bottle.recorded_stays {
    if stay.cellar != holder { changes.get_or_insert((stay.cellar, holder), 0) += sign }
  }
}

fn count_stays(edit counts: store.Table<StayKey, Int>, collector: Str, changes: StayChanges) {
  claim every key: StayKey {
    key.0 == collector or counts.row(key) == (old counts).row(key)
  }

  for (cellar, holder), change in changes {
    if change == 0 { continue }
    key = (collector, cellar, holder)
    count = (counts.get(key) else 0) + change
    if count < 0 { panic("each stay that's removed was counted") }
    if count == 0 { counts.remove(key) } else { counts.put(key, count) }
  }
}

// The reading that a cellar's saved log has for a second.
pub spec fn State.logged_at(self, cellar: CellarKey, second: Int) -> Reading? {
  day = try contents(@days.row((cellar.0, cellar.1, second / seconds_per_day)))
  reading_at(day.readings, second)
}

// Whether `readings` is a cellar's whole saved log, in order.
pub spec fn State.has_log(self, cellar: CellarKey, readings: [Reading]) -> Bool {
  is_in_order(readings)
    and every second: Second { reading_at(readings, second) == @logged_at(cellar, second) }
}

// Whether every day's log has only that day's readings, in order.
pub spec fn State.has_sound_logs(self) -> Bool {
  every key: DayKey {
    if contents(@days.row(key)) is some(day) { is_log_of(day.readings, key.2) }
  }
}

// What's in a row. Only a claim can look without a Viewer.
pub spec fn contents<T: Copy>(row: Private<T>?) -> T? {
  stored = try row
  stored.read(private_rows.read_as(stored.owner))
}

pub proof fn new_state_has_sound_logs() { claim State {}.has_sound_logs() }

pub const database = saved_state.Database<State>.new()

// Deletes a batch of the rows of a collector who has left, and returns whether there may be more.
// The library calls it as that collector.
pub fn State.remove_collector(edit self, edit tx: Tx, _id: Str) -> Bool {
  claim logs_reach_holders(old self, self)

  // A new table won't compile until it's listed here.
  State { cellars: _, bottles: _, days: _, stay_counts: _, mail_times: _ } = self

  // A log can't go while any bottle has a stay in its cellar.
  if @bottles.count_under(tx.user_id) > 0 or @stay_counts.count_under(tx.user_id) > 0 {
    if @bottles.remove_range(:under(tx.user_id), limit: 1_000).is_empty() {
      _ = @stay_counts.remove_range(:under(tx.user_id))
    }

    return true
  }

  if not @days.remove_range(:under(tx.user_id), limit: 1_000).is_empty() { return true }
  _ = @cellars.remove_range(:under(tx.user_id))
  @mail_times.remove(tx.user_id)
  false
}

pub State is saved_state.Stored {
  keeps_members = true
  keeps_jobs = true

  fn add_to_change(before: State, edit after: State, edit tx: Tx) {
    changes = stay_changes(before, after, access.writer_for(tx))
    count_stays(edit after.stay_counts, tx.user_id, changes)
  }

  // This runs after every change, whichever route or job made it. If a rule is broken, nothing is
  // saved.
  fn rules(before: State, after: State, edit tx: Tx) {
    // A new table won't compile until it's listed here.
    State { cellars, bottles, days, stay_counts, mail_times } = after

    own_rows = cellars.all_changes(before.cellars, (key, _, row) => is_own(tx, key.0, row?.owner))
      and bottles.all_changes(before.bottles, (key, _, row) => is_own(tx, key.0, row?.owner))
      and days.all_changes(before.days, (key, _, row) => is_own(tx, key.0, row?.owner))
      and stay_counts.all_changes(before.stay_counts, (key, _, _) => key.0 == tx.user_id)
      and mail_times.all_changes(before.mail_times, (collector, _, _) => collector == tx.user_id)
    kept_own_rows = tx.keeps_rule("a collector can change only their own rows", own_rows)
    proved require kept_own_rows
    if not own_rows { return }  // The rules below look inside rows, which only their owner can.

    in_a_cellar = days.all_changes(
      before.days,
      (key, _, row) => row is none or cellars.has((key.0, key.1)),
    )
      and cellars.all_changes(before.cellars, (key, _, row) => {
        row is not none or (bottles.count_under(key) == 0 and days.count_under(key) == 0)
      })

    kept_in_a_cellar =
      tx.keeps_rule("a log is in a cellar, and only an empty cellar is removed", in_a_cellar)
    proved require kept_in_a_cellar

    viewer = access.writer_for(tx)
    sound_logs = days.all_changes(before.days, (key, _, row) => {
      viewer.open(row else return true).is_log_of(key.2)
    })

    tx.guard_rule("a day's log has only that day's readings, in order", sound_logs)
    if not tx.skips_proof {
      proved require if before.has_sound_logs() { after.has_sound_logs() }
    }

    bottles_revise = bottles.all_changes(before.bottles, (key, was, row) => {
      bottle = viewer.open(row else return true)
      (was is some(stored) and viewer.open(stored).ages_like(bottle))
        or (cellars.has((key.0, key.1))
          and revision_of(cellars, viewer, key.1) > revision_of(before.cellars, viewer, key.1))
    })

    kept_bottles_revise =
      tx.keeps_rule("a new bottle is in a cellar, and gives it a new revision", bottles_revise)
    proved require kept_bottles_revise

    tx.guard_rule(
      "a change to the log of any bottle gives its cellar a new revision",
      logs_revise(before, after, viewer),
    )

    if not tx.skips_proof {
      proved require logs_reach_holders(before, after)
    }

    revisions_rise = cellars.all_changes(before.cellars, (key, _, row) => {
      cellar = viewer.open(row else return true)
      earlier = revision_of(before.cellars, viewer, key.1)
      cellar.revision == earlier or (cellar.revision > earlier and not cellar.is_up_to_date())
    })

    kept_revisions_rise = tx.keeps_rule(
      "a new revision is a higher one, and puts its cellar out of date",
      revisions_rise,
    )
    proved require kept_revisions_rise

    // Jobs can only be counted, and only by collector.
    own_cellars = cellars.all().under(tx.user_id).values()
    has_jobs =
      own_cellars.count(it => not viewer.open(it).is_up_to_date()) <= forecasts.job_count(tx)
    tx.guard_rule("a cellar that's out of date has a job", has_jobs)

    // Jobs that were saved before this was a rule have to be able to end.
    has_few_jobs = forecasts.job_count(tx) <= max_waiting_jobs
      or cellars.all_changes(before.cellars, (key, _, _) => {
        revision_of(cellars, viewer, key.1) <= revision_of(before.cellars, viewer, key.1)
      })

    tx.guard_rule("a new revision leaves a collector within the limit on jobs", has_few_jobs)

    are_unused = cellars.all_changes(before.cellars, (key, _, row) => {
      row is not none or after.holders(key).is_empty()
    })

    tx.guard_rule("a cellar is removed only if no bottle has a stay in it", are_unused)

    guard_bottles(before, after, viewer, edit tx)
    quotas.guard(after, edit tx)
  }
}

// An upload can change thousands of days, so this looks for each log's holders just once.
fn logs_revise(before: State, after: State, viewer: Viewer) -> Bool {
  var changed = Set<Text>()
  _ = after.days.all_changes(before.days, (key, _, _) => {
    changed.add(key.1)
    true
  })

  changed.all(cellar => before.holders(viewer.key(cellar)).all(holder => {
    revision_of(after.cellars, viewer, holder) > revision_of(before.cellars, viewer, holder)
  }))
}

// The same rule, for its proof.
spec fn logs_reach_holders(before: State, after: State) -> Bool {
  every day: DayKey {
    every holder: Text {
      if not identical(after.days.row(day), before.days.row(day))
          and before.is_holder(holder, (day.0, day.1)) {
        is_revised(before, after, (day.0, holder))
      }
    }
  }
}

pub spec fn is_revised(before: State, after: State, key: CellarKey) -> Bool {
  before.cellar(key) is some(was)
    and after.cellar(key) is some(cellar)
    and cellar.revision > was.revision
    and not cellar.is_up_to_date()
}

// These rules share one pass over the changed bottles, since each pass slows a recomputation by 6%.
fn guard_bottles(before: State, after: State, viewer: Viewer, edit tx: Tx) {
  mail_time = after.mail_times.get(tx.user_id)
  var are_sound = true, are_settled = true, is_mail_planned = true, are_placed = true
  _ = after.bottles.all_changes(before.bottles, (key, was, row) => {
    bottle = viewer.open(row else return true)
    if not bottle.has_sound_window() { are_sound = false }
    if not is_mailed_in_time(bottle, mail_time, tx.now) { is_mail_planned = false }
    is_unmoved = was is some(saved) and viewer.open(saved).ages_like(bottle)
    if not is_unmoved and not has_sound_stays(after, key, bottle) { are_placed = false }

    // A bottle that has just been moved brings its forecast with it.
    earlier: Forecast? = if was is some(stored) {
      viewer.open(stored).forecast
    } else {
      forecast_of(before, viewer, key.2)
    }

    if bottle.forecast != earlier and viewer.cellar(before, key.1)?.is_up_to_date() != false {
      are_settled = false
    }

    true
  })

  if mail_time != before.mail_times.get(tx.user_id) and not after.plans_mail(viewer, tx.now) {
    is_mail_planned = false
  }

  // The first is proved of `Wine.window`. Here it's checked that a window went to the right bottle.
  tx.guard_rule("a window opens after the minimum age, and closes later", are_sound)
  tx.guard_rule("a forecast changes only while its cellar is out of date", are_settled)
  tx.guard_rule("mail is looked for when it's due, or within a day", is_mail_planned)
  tx.guard_rule(
    "up to 20 stays lead from a bottle's bottling, through cellars, to where it is",
    are_placed,
  )
}

fn forecast_of(state: State, viewer: Viewer, bottle: Str) -> Forecast? {
  viewer.bottle(state, try viewer.cellar_of(state, bottle), bottle)?.forecast
}

fn has_sound_stays(state: State, key: BottleKey, bottle: Bottle) -> Bool {
  stays = bottle.stays(key.1)
  stays.size <= max_stays
    and bottle.wine.bottled_on <= stays[0].from
    and (every i in 1..stays.size { stays[i - 1].from < stays[i].from })
    and stays.all(stay => state.cellars.has((key.0, stay.cellar)))
    and stays.last()?.cellar == key.1
}

// Whether a row that's saved or removed is under the key of the change's collector, and is theirs.
fn is_own(tx: Tx, key_owner: Str, row_owner: Str?) -> Bool {
  key_owner == tx.user_id and (row_owner else key_owner) == key_owner
}

fn revision_of(cellars: store.Table<CellarKey, Private<Cellar>>, viewer: Viewer, id: Str) -> Int {
  viewer.open(cellars.get(viewer.key(id)) else return 0).revision
}

// Whether a collector's next mail will be looked for when it's due, or within a day.
pub fn State.plans_mail(self, viewer: Viewer, now: Moment) -> Bool {
  rows = @bottles.all_by(it => it.mail_due).under(viewer.collector()).limit(1).values()
  first = viewer.open(rows.first() else return true)
  is_mailed_in_time(first, @mail_times.get(viewer.collector()), now)
}

fn is_mailed_in_time(bottle: Bottle, mail_time: Moment?, now: Moment) -> Bool {
  due = bottle.mail_due() else return true
  mail_time is some(at) and at <= max(due.start_of_day(), now + 24h)
}
