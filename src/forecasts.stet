// Works out the windows of a cellar's bottles in the background.
//
// A change that calls for new forecasts saves a job, so the work outlasts a crash. The job goes
// through the cellar a batch at a time, and queues for a worker before each batch. A collector has
// one job running at most, so a hobbyist waits for one batch from each busy collector, and never
// for a whole cellar.
part forecast_proofs

import cores
import error
import json { Json }
import tasks
import time { Date }
import server/http
import server/jobs
import server/private_rows { Private }
import server/rules
import server/saved_state { Operator, Tx }
import server/work_queue
import ./access { Viewer }
import ./aging { History, Reading, Second, is_in_order, reading_at, seconds_per_day }
import ./mail_plan
import ./state {
  Bottle, BottleKey, Cellar, CellarKey, DayKey, Forecast, State, contents, database, is_log_of,
  is_revised,
}
import ./storage { Logs, Stay, Storage }
import ./window { Window, Wine, is_window }

const worker_count = 2

pub type BatchSize = Int where 1 <= it <= 500

// Each job has one turn in the work queue at most, so the queue is never full.
pub const max_jobs = 256

data CellarId { collector: Text, cellar: Text }
CellarId is Json { is_saved = true }

type Recomputations {}

Recomputations is jobs.Queue {
  name = "recomputations"
  Value = CellarId
}

// The ids of a cellar's bottles, and the log of each cellar that they've stayed in. A job reads
// these in its first turn.
pub type Survey { logs: Frozen<Logs>, ids: List<Text> }

// The next `size` bottles of a survey, after those that are `done`.
pub type Turn { id: CellarId, size: BatchSize, done: Size = 0, survey: Frozen<Survey>? = none }

// `changed` has the forecasts that differ from the saved ones, by the bottle's id.
pub type Batch { changed: List<(Text, Forecast)>, survey: Frozen<Survey> }

// Returns the turn that follows this one's batch, or none if that was the last.
fn Turn.next(self, batch: Batch) -> Turn? {
  if batch.survey.ids.size - @done <= @size { return none }
  Turn { ..self, done: @done + @size, survey: batch.survey }
}

pub locked port Turns = work_queue.Queue<Turn, Batch>

pub fn add_background_work(edit router: http.Router<Text>, batch_size: BatchSize) {
  database.background(edit router, operator => run_workers(operator))
  database.background(edit router, operator => run_jobs(operator, batch_size))
}

pub fn run_workers(operator: Operator) {
  tasks.each_index(worker_count, _ => work_queue.worker(Turns, turn => take_turn(operator, turn)))
}

pub fn run_jobs(operator: Operator, batch_size: BatchSize) {
  Recomputations {}.run(
    database,
    :exact,
    job => recompute(operator, job.value, batch_size),
    (state, tx, id, revision) => finish(edit state, edit tx, operator, id, revision),
    jobs.Options {
      max_concurrent: max_jobs,
      max_concurrent_per_owner: 1,
      give_up: :not_ever,
      try_timeout: 1h,
      limits: tasks.Limits { cpu: :total(60s) },
    },
  )
}

// Call this in each change that brings a bottle to a cellar. A cellar has a job just when its
// forecasts are out of date, so a burst of uploads leads to few recomputations.
pub fn request(edit state: State, edit tx: Tx, id: Str) {
  claim if succeeds {
    (old state).cellar((tx.user_id, id)) is some(was)
      and state.cellar((tx.user_id, id)) is some(cellar)
      and cellar.revision == was.revision + 1
      and not cellar.is_up_to_date()
      and state.cellars.differs_only_at((old state).cellars, (tx.user_id, id))
  }

  claim if succeeds {
    add_job.calls.size
      == if (old state).cellar((tx.user_id, id))?.is_up_to_date() == true { 1 } else { 0 }
  }

  claim before add_job(_, cellar) { cellar == id }

  viewer = access.writer_for(tx)
  var cellar = error.found(viewer.cellar(state, id))
  if cellar.forecast_revision > cellar.revision { panic("no forecast covers a revision to come") }
  if cellar.is_up_to_date() { add_job(edit tx, id) }
  cellar.revision += 1
  state.cellars.put(viewer.key(id), Private(tx.user_id, cellar))
}

// Call this in each change to a cellar's log. It reaches each bottle that has a stay there.
pub fn request_for_log(edit state: State, edit tx: Tx, id: Str) {
  claim if succeeds {
    every holder: Text {
      if (old state).is_holder(holder, (tx.user_id, id)) {
        is_revised(old state, state, (tx.user_id, holder))
      }
    }
  }

  // Cellars that hold no such bottle are left as they are.
  claim if succeeds {
    every key: CellarKey {
      identical(state.cellars.row(key), (old state).cellars.row(key))
        or (key.0 == tx.user_id
          and (old state).is_holder(key.1, (key.0, id))
          and state.cellars.row(key)?.owner == key.0)
    }
  }

  holders = state.holders((tx.user_id, id))
  for done, holder in holders {
    invariant every earlier in holders[..done] {
      is_revised(old state, state, (tx.user_id, earlier))
    }

    invariant every key: CellarKey {
      identical(state.cellars.row(key), (old state).cellars.row(key))
        or (key.0 == tx.user_id
          and holders[..done].has(key.1)
          and state.cellars.row(key)?.owner == key.0)
    }

    request(edit state, edit tx, holder)
  }
}

fn add_job(edit tx: Tx, cellar: Str) {
  Recomputations {}.add(edit tx, tx.user_id, CellarId { collector: tx.user_id, cellar })
}

// How many recomputations the change's collector has waiting or under way.
pub fn job_count(tx: Tx) -> Int { Recomputations {}.count_for(tx, tx.user_id) }

// Returns the revision that the forecasts now cover, or none if the cellar has been removed.
fn recompute(operator: Operator, id: CellarId, size: BatchSize) -> Int? {
  viewer = access.viewer_for_job(operator, id.collector)
  revision = (try viewer.cellar(database.state(), id.cellar)).revision
  var turn = Turn { id, size }
  loop {
    batch = work_queue.call(Turns, turn)
    if not batch.changed.is_empty() {
      database.change(rules.no_caller(), (state, tx) => {
        tx.act_for(operator, id.collector)
        save_batch(edit state, access.writer_for(tx), id.cellar, batch.changed)
        mail_plan.schedule(edit state, tx)
      })
    }

    turn = turn.next(batch) else return revision
  }
}

fn take_turn(operator: Operator, turn: Turn) -> Batch {
  viewer = access.viewer_for_job(operator, turn.id.collector)
  state = database.state()
  today = time.date(Clock.now())
  cores.compute(() => forecast_batch(state, viewer, turn, today))
    else fail error.unavailable("the server is stopping")
}

fn forecast_batch(state: State, viewer: Viewer, turn: Turn, today: Date) -> Batch {
  spec cellar = viewer.key(turn.id.cellar)
  claim if turn.survey is some(earlier) {
    result.survey.ids == earlier.ids and identical(result.survey.logs, earlier.logs)
  } else if state.has_sound_logs() {
    is_survey_of(result.survey, state, cellar)
  }

  // Each new window is right, and no bottle in the batch that needs one is left out.
  claim are_right(result.changed, state, cellar, result.survey.logs)
  claim every i in turn.done..min(turn.done + turn.size, result.survey.ids.size) {
    is_covered(result.survey.ids[i], result.changed, state, cellar, result.survey.logs)
  }

  survey = turn.survey else Frozen.of(take_survey(state, viewer, turn.id.cellar))
  var changed = List<(Text, Forecast)>()
  for at in turn.done..min(turn.done + turn.size, survey.ids.size) {
    invariant every i in turn.done..at {
      is_covered(survey.ids[i], changed, state, cellar, survey.logs)
    }

    id = survey.ids[at]
    bottle = viewer.bottle(state, turn.id.cellar, id) else continue  // It's been removed.

    // A log is missing only if the bottle has been moved since the survey. Another job follows
    // then.
    kept = Storage.of(bottle.stays(turn.id.cellar), survey.logs) else continue
    latest = forecast(bottle.wine, kept, today)
    if bottle.forecast != latest { changed.push((id, latest)) }
  }

  Batch { changed, survey }
}

fn take_survey(state: State, viewer: Viewer, cellar: Str) -> Survey {
  claim if state.has_sound_logs() { is_survey_of(result, state, viewer.key(cellar)) }

  keys = state.bottles.keys_in(:under(viewer.key(cellar)))
  Survey {
    logs: Frozen.of(read_logs(state, viewer, stayed_in(state, viewer, keys))),
    ids: keys.map(key => key.2),
  }
}

// The cellars in which any of these bottles has a stay.
fn stayed_in(state: State, viewer: Viewer, keys: [BottleKey]) -> Set<Text> {
  claim every key in keys { has_cellars_of(key, state, result) }

  var cellars = Set<Text>()
  for key in keys {
    stored = state.bottles.get(key) else panic("its key was just found")
    for stay in viewer.open(stored).stays(key.1) { cellars.add(stay.cellar) }
  }

  cellars
}

fn read_logs(state: State, viewer: Viewer, cellars: Set<Text>) -> Logs {
  claim if state.has_sound_logs() {
    every cellar in cellars { has_saved_log(result, state, viewer.key(cellar)) }
  }

  var logs = Logs()
  for cellar in cellars { logs[cellar] = History(read_log(state, viewer, cellar)) }
  logs
}

fn read_log(state: State, viewer: Viewer, cellar: Str) -> List<Reading> {
  claim if state.has_sound_logs() { state.has_log(viewer.key(cellar), result) }

  var readings = List<Reading>()
  keys = state.days.keys_in(:under(viewer.key(cellar)))
  for done, key in keys {
    invariant if state.has_sound_logs() {
      is_log_of_days(readings, state, viewer.key(cellar), keys[..done])
    }

    stored = state.days.get(key) else panic("its key was just found")
    more = viewer.open(stored).readings
    proof next_day_extends_log(readings, more, state, viewer.key(cellar), keys, done)
    readings.extend(more)
  }

  readings
}

fn forecast(wine: Wine, kept: Storage, today: Date) -> Forecast {
  claim is_window(result.window, wine, kept)

  as_of = max(today, wine.bottled_on)  // The bottling date may be tomorrow's in UTC.
  Forecast {
    window: wine.window(kept),
    as_of,
    effective_age: wine.effective_age(kept, as_of.day_number()),
  }
}

// Each bottle is read again, since it may have been changed or removed since the batch was made.
fn save_batch(edit state: State, viewer: Viewer, cellar: Str, changed: [(Text, Forecast)]) {
  claim bottles_differ_only_in_forecast(old state, state)
  claim has_saved(changed, old state, state, viewer.key(cellar))

  for done, (id, latest) in changed {
    invariant bottles_differ_only_in_forecast(old state, state)
    invariant has_saved(changed[..done], old state, state, viewer.key(cellar))

    var bottle = viewer.bottle(state, cellar, id) else continue
    bottle.forecast = latest
    state.bottles.put(viewer.bottle_key(cellar, id), Private(viewer.collector(), bottle))
  }
}

fn finish(edit state: State, edit tx: Tx, operator: Operator, id: CellarId, revision: Int?) {
  // A cellar becomes up to date just if nothing has come since the job began. Otherwise it gets
  // another job.
  claim if succeeds and (old state).cellar((id.collector, id.cellar)) is some(was) {
    cellar = state.cellar((id.collector, id.cellar))
    if revision == was.revision {
      cellar == Cellar { ..was, forecast_revision: was.revision } and add_job never called
    } else {
      cellar == was and add_job.calls.size == 1
    }
  }

  claim before add_job(_, cellar) { cellar == id.cellar }

  tx.act_for(operator, id.collector)
  viewer = access.writer_for(tx)
  var cellar = viewer.cellar(state, id.cellar) else return
  if revision != cellar.revision { return add_job(edit tx, id.cellar) }
  cellar.forecast_revision = cellar.revision
  state.cellars.put(viewer.key(id.cellar), Private(tx.user_id, cellar))
}
