// The rules that every change to the tables has to pass, whichever route or job made it.
//
// Each is checked as the change ends, and if one is broken, nothing is saved. They're written in
// three ways, by how much is also proved:
// - `keeps_rule`, with a `proved require`: the very test that runs is proved of every route and
//   job. Prefer this. It suits a rule that looks only at the changed rows and their cellars.
// - `guard_rule`, with a `proved require` of a spec function: it's proved too, but in other words
//   than the test's. state.tests breaks rules on purpose, and `skips_proof` leaves those changes
//   out of the proof, as `keeps_rule` does by itself. package.stet lets no route or job set it.
// - `guard_rule` alone: it isn't proved, and a comment says why. A proof starts from any rows at
//   all, so whatever it needs earlier changes to have kept true would have to be proved too.
part of state

pub State is saved_state.Stored {
  keeps_members = true
  keeps_jobs = true

  fn add_to_change(before: State, edit after: State, edit tx: Tx) {
    changes = stay_changes(before, after, access.writer_for(tx))
    count_stays(edit after.stay_counts, tx.user_id, changes)
  }

  fn rules(before: State, after: State, edit tx: Tx) {
    own_rows = changes_only_own_rows(before, after, tx)
    kept_own_rows = tx.keeps_rule("a collector can change only their own rows", own_rows)
    proved require kept_own_rows
    if not own_rows { return }  // The rules below look inside rows, which only their owner can.

    // These are proved, and checked again.
    viewer = access.writer_for(tx)
    keep_rows_in_cellars(before, after, edit tx)
    keep_logs_in_order(before, after, viewer, edit tx)
    keep_revisions_for_bottles(before, after, viewer, edit tx)
    keep_revisions_for_logs(before, after, viewer, edit tx)
    keep_revisions_rising(before, after, viewer, edit tx)

    // These are only checked.
    guard_jobs(before, after, viewer, edit tx)
    guard_removed_cellars(before, after, edit tx)
    guard_bottles(before, after, viewer, edit tx)
    quotas.guard(after, edit tx)
  }
}

fn changes_only_own_rows(before: State, after: State, tx: Tx) -> Bool {
  // A new table won't compile until it's listed here.
  State { cellars, bottles, days, stay_counts, mail_times } = after

  cellars.all_changes(before.cellars, (key, _, row) => is_own(tx, key.0, row?.owner))
    and bottles.all_changes(before.bottles, (key, _, row) => is_own(tx, key.0, row?.owner))
    and days.all_changes(before.days, (key, _, row) => is_own(tx, key.0, row?.owner))
    and stay_counts.all_changes(before.stay_counts, (key, _, _) => key.0 == tx.user_id)
    and mail_times.all_changes(before.mail_times, (collector, _, _) => collector == tx.user_id)
}

// Whether a row that's saved or removed is under the key of the change's collector, and is theirs.
fn is_own(tx: Tx, key_owner: Str, row_owner: Str?) -> Bool {
  key_owner == tx.user_id and (row_owner else key_owner) == key_owner
}

fn keep_rows_in_cellars(before: State, after: State, edit tx: Tx) {
  State { cellars, bottles, days, .. } = after
  holds = days.all_changes(before.days, (key, _, row) => row is none or cellars.has((key.0, key.1)))
    and cellars.all_changes(before.cellars, (key, _, row) => {
      row is not none or (bottles.count_under(key) == 0 and days.count_under(key) == 0)
    })

  kept = tx.keeps_rule("a log is in a cellar, and only an empty cellar is removed", holds)
  proved require kept
}

// The test reads the changed days. The proof is of all of them, which is what a recomputation's
// needs.
fn keep_logs_in_order(before: State, after: State, viewer: Viewer, edit tx: Tx) {
  holds = after.days.all_changes(before.days, (key, _, row) => {
    viewer.open(row else return true).is_log_of(key.2)
  })

  tx.guard_rule("a day's log has only that day's readings, in order", holds)
  if not tx.skips_proof {
    proved require if before.has_sound_logs() { after.has_sound_logs() }
  }
}

fn DayLog.is_log_of(self, day: Int) -> Bool {
  claim result == is_log_of(@readings, day)

  @readings.all(reading => reading.at / seconds_per_day == day)
    and every i in 1..@readings.size { @readings[i - 1].at < @readings[i].at }
}

fn keep_revisions_for_bottles(before: State, after: State, viewer: Viewer, edit tx: Tx) {
  holds = after.bottles.all_changes(before.bottles, (key, was, row) => {
    bottle = viewer.open(row else return true)
    (was is some(stored) and viewer.open(stored).ages_like(bottle))
      or (after.cellars.has((key.0, key.1)) and has_new_revision(before, after, viewer, key.1))
  })

  kept = tx.keeps_rule("a new bottle is in a cellar, and gives it a new revision", holds)
  proved require kept
}

// Whether the two would get the same forecast in the same cellar.
fn Bottle.ages_like(self, other: Bottle) -> Bool {
  @wine == other.wine and @recorded_stays == other.recorded_stays
}

// An upload can change thousands of days, so the test looks for each log's holders just once. The
// proof goes day by day.
fn keep_revisions_for_logs(before: State, after: State, viewer: Viewer, edit tx: Tx) {
  var changed = Set<Text>()
  _ = after.days.all_changes(before.days, (key, _, _) => {
    changed.add(key.1)
    true
  })

  holds = changed.all(cellar => {
    before.holders(viewer.key(cellar))
      .all(holder => has_new_revision(before, after, viewer, holder))
  })

  tx.guard_rule("a change to the log of any bottle gives its cellar a new revision", holds)
  if not tx.skips_proof {
    proved require logs_reach_holders(before, after)
  }
}

spec fn logs_reach_holders(before: State, after: State) -> Bool {
  every day: DayKey {
    every holder: Text {
      if not identical(after.days.row(day), before.days.row(day))
          and before.is_holder(holder, (day.0, day.1)) {
        is_revised(before, after, (day.0, holder))
      }
    }
  }
}

pub spec fn is_revised(before: State, after: State, key: CellarKey) -> Bool {
  before.cellar(key) is some(was)
    and after.cellar(key) is some(cellar)
    and cellar.revision > was.revision
    and not cellar.is_up_to_date()
}

fn keep_revisions_rising(before: State, after: State, viewer: Viewer, edit tx: Tx) {
  holds = after.cellars.all_changes(before.cellars, (key, _, row) => {
    cellar = viewer.open(row else return true)
    earlier = revision_of(before.cellars, viewer, key.1)
    cellar.revision == earlier or (cellar.revision > earlier and not cellar.is_up_to_date())
  })

  kept = tx.keeps_rule("a new revision is a higher one, and puts its cellar out of date", holds)
  proved require kept
}

fn has_new_revision(before: State, after: State, viewer: Viewer, cellar: Str) -> Bool {
  revision_of(after.cellars, viewer, cellar) > revision_of(before.cellars, viewer, cellar)
}

fn revision_of(cellars: store.Table<CellarKey, Private<Cellar>>, viewer: Viewer, id: Str) -> Int {
  viewer.open(cellars.get(viewer.key(id)) else return 0).revision
}

// These aren't proved, since the jobs are the library's. They can only be counted, and only by
// collector.
fn guard_jobs(before: State, after: State, viewer: Viewer, edit tx: Tx) {
  job_count = forecasts.job_count(tx)
  own_cellars = after.cellars.all().under(tx.user_id).values()
  has_jobs = own_cellars.count(it => not viewer.open(it).is_up_to_date()) <= job_count
  tx.guard_rule("a cellar that's out of date has a job", has_jobs)

  // Jobs that were saved before this was a rule have to be able to end.
  has_few_jobs = job_count <= max_waiting_jobs
    or after.cellars.all_changes(before.cellars, (key, _, _) => {
      not has_new_revision(before, after, viewer, key.1)
    })

  tx.guard_rule("a new revision leaves a collector within the limit on jobs", has_few_jobs)
}

// A proof would add little here, since this goes by `stay_counts`, whose upkeep is only tested.
fn guard_removed_cellars(before: State, after: State, edit tx: Tx) {
  are_unused = after.cellars.all_changes(before.cellars, (key, _, row) => {
    row is not none or after.holders(key).is_empty()
  })

  tx.guard_rule("a cellar is removed only if no bottle has a stay in it", are_unused)
}

// These aren't proved, since a change that edits one part of a bottle relies on the rest being
// sound. They share one pass over the changed bottles, since each pass slows a recomputation by 6%.
fn guard_bottles(before: State, after: State, viewer: Viewer, edit tx: Tx) {
  mail_time = after.mail_times.get(tx.user_id)
  var are_sound = true, are_settled = true, is_mail_planned = true, are_placed = true
  _ = after.bottles.all_changes(before.bottles, (key, was, row) => {
    bottle = viewer.open(row else return true)
    if not bottle.has_sound_window() { are_sound = false }
    if not mail_plan.is_in_time_for(bottle, mail_time, tx.now) { is_mail_planned = false }
    is_unmoved = was is some(saved) and viewer.open(saved).ages_like(bottle)
    if not is_unmoved and not has_sound_stays(after, key, bottle) { are_placed = false }

    // A bottle that has just been moved brings its forecast with it.
    earlier: Forecast? = if was is some(stored) {
      viewer.open(stored).forecast
    } else {
      forecast_of(before, viewer, key.2)
    }

    if bottle.forecast != earlier and viewer.cellar(before, key.1)?.is_up_to_date() != false {
      are_settled = false
    }

    true
  })

  if mail_time != before.mail_times.get(tx.user_id)
      and not mail_plan.is_in_time(after, viewer, tx.now) {
    is_mail_planned = false
  }

  // The first is proved of `Wine.window`. Here it's checked that a window went to the right bottle.
  tx.guard_rule("a window opens after the minimum age, and closes later", are_sound)
  tx.guard_rule("a forecast changes only while its cellar is out of date", are_settled)
  tx.guard_rule("mail is looked for when it's due, or within a day", is_mail_planned)
  tx.guard_rule(
    "up to 20 stays lead from a bottle's bottling, through cellars, to where it is",
    are_placed,
  )
}

fn forecast_of(state: State, viewer: Viewer, bottle: Str) -> Forecast? {
  viewer.bottle(state, try viewer.cellar_of(state, bottle), bottle)?.forecast
}

fn Bottle.has_sound_window(self) -> Bool {
  Window { opens_on, closes_on } = @forecast?.window else return true
  time.days_between(@wine.bottled_on, opens_on) >= @wine.style.min_age and opens_on < closes_on
}

fn has_sound_stays(state: State, key: BottleKey, bottle: Bottle) -> Bool {
  stays = bottle.stays(key.1)
  stays.size <= max_stays
    and bottle.wine.bottled_on <= stays[0].from
    and (every i in 1..stays.size { stays[i - 1].from < stays[i].from })
    and stays.all(stay => state.cellars.has((key.0, stay.cellar)))
    and stays.last()?.cellar == key.1
}
