// These tests break each rule in `State.rules` on purpose. The routes never do, so nothing else
// would notice if a rule were weakened or removed.

import time

// Returns the rule that `user_id` breaks by this edit, if any. It starts from a State in which Ann
// has an empty cellar 0, and a cellar 1 that has one bottle and is being recomputed.
fn broken_rule(user_id: Str, make_edit: fn(edit State, edit Tx)) -> Text? {
  var before = State {}, tx = saved_state.fake_tx("ann", Moment.epoch())
  for number in 0..2 { add_cellar(edit before, "ann", number) }
  add_bottle(edit before, "ann", 0)
  revise(edit before, edit tx, "1")
  before.mail_times.put("ann", Moment.epoch())
  if user_id != "ann" { tx = saved_state.fake_tx(user_id, Moment.epoch()) }
  var after = copy before
  make_edit(edit after, edit tx)
  saved_state.run_rules(before, after, edit tx)
  tx.broken_rule.map(rule => "{rule.text()}")
}

// Follows the edit by asking for new forecasts, as a route does.
fn refusal(user_id: Str, make_edit: fn(edit State)) -> Text? {
  broken_rule(user_id, (state, tx) => {
    make_edit(edit state)
    for cellar in ["0", "1"] { revise(edit state, edit tx, cellar) }
  })
}

fn is_allowed(user_id: Str, make_edit: fn(edit State)) -> Bool {
  refusal(user_id, make_edit) is none
}

fn revise(edit state: State, edit tx: Tx, cellar: Str) {
  if state.cellars.get((tx.user_id, cellar))?.owner != tx.user_id { return }
  forecasts.request(edit state, edit tx, cellar) catch _ { panic("the cellar is there") }
}

fn add_cellar(edit state: State, owner: Str, number: Int) {
  state.cellars.put((owner, "{number}"), Private(owner, Cellar { name: "Home" }))
}

const wine = Wine {
  vintage: 2020,
  style: :rose,
  bottled_on: time.Date { year: 2021, month: 1, day: 1 },
}

fn add_bottle(edit state: State, owner: Str, number: Int) {
  state.bottles.put((owner, "1", "{number}"), Private(owner, Bottle { producer: "Tempier", wine }))
}

fn add_day(edit state: State, owner: Str, cellar: Str, day: Int) {
  state.days.put((owner, cellar, day), Private(owner, DayLog { readings: [] }))
}

test "a collector can change only their own cellars" {
  expect is_allowed("ann", state => state.cellars.remove(("ann", "0")))
  expect not is_allowed("bo", state => state.cellars.remove(("ann", "0")))
  expect not is_allowed("bo", state => add_cellar(edit state, "ann", 2))

  planted = Private("ann", Cellar { name: "Home" })
  expect not is_allowed("bo", state => state.cellars.insert(("bo", "1"), planted))
}

test "a collector can change only their own bottles" {
  expect is_allowed("ann", state => add_bottle(edit state, "ann", 1))
  expect not is_allowed("bo", state => add_bottle(edit state, "ann", 1))
  expect not is_allowed("bo", state => state.bottles.remove(("ann", "1", "0")))
}

test "a collector can change only their own logs" {
  expect is_allowed("ann", state => add_day(edit state, "ann", "0", 0))
  expect not is_allowed("bo", state => add_day(edit state, "ann", "0", 0))
}

test "a collector can change only their own mail time" {
  expect is_allowed("ann", state => state.mail_times.put("ann", Moment.epoch() + 1h))
  expect not is_allowed("bo", state => state.mail_times.put("ann", Moment.epoch() + 1h))
}

test "a collector can change only their own counts of stays" {
  expect is_allowed("ann", state => state.stay_counts.put(("ann", "0", "1"), 1))
  expect not is_allowed("bo", state => state.stay_counts.put(("ann", "0", "1"), 1))
}

test "a collector has at most 200,000 days of logs" {
  expect is_allowed("ann", state => for i in 0..200_000 { add_day(edit state, "ann", "0", i) })
  expect refusal("ann", state => for i in 0..200_001 { add_day(edit state, "ann", "0", i) })
    == "Your cellars' logs can't cover more than 200,000 days between them."
}

test "every bottle and log is in a cellar" {
  expect not is_allowed("ann", state => add_day(edit state, "ann", "2", 0))
  expect not is_allowed("bo", state => add_bottle(edit state, "bo", 0))
  expect not is_allowed("ann", state => state.cellars.remove(("ann", "1")))
}

test "a day's log has only that day's readings, in order" {
  expect may_save_day(1, [86_400, 86_401, 172_799])
  expect not may_save_day(1, each([86_399, 86_400], [86_400, 172_800]))
  expect not may_save_day(1, each([86_401, 86_400], [86_400, 86_400]))
}

fn may_save_day(day: Int, seconds: [aging.Second]) -> Bool {
  log = DayLog { readings: seconds.map(at => Reading { at, tenths: 130 }) }
  is_allowed("ann", state => state.days.put(("ann", "0", day), Private("ann", log)))
}

test "a window opens after the minimum age, and closes later" {
  expect may_save_window("2021-04-01", "2021-04-02")
  expect not may_save_window("2021-03-31", "2021-04-02")
  expect not may_save_window("2021-04-02", "2021-04-02")
}

fn may_save_window(opens_on: Str, closes_on: Str) -> Bool {
  bottle = bottle_with_window(opens_on, closes_on)
  is_allowed("ann", state => state.bottles.put(("ann", "1", "0"), Private("ann", bottle)))
}

fn bottle_with_window(opens_on: Str, closes_on: Str) -> Bottle {
  dates = [opens_on, closes_on].filter_map(text => time.Date.parse(text))
  window = Window { opens_on: dates[0], closes_on: dates[1] }
  Bottle {
    producer: "Tempier",
    wine,
    forecast: Forecast { window, as_of: dates[0], effective_age: 0 },
  }
}

test "a new bottle or log gives its own cellar a new revision" {
  another = Private("ann", Bottle { producer: "Tempier", wine: Wine { ..wine, style: :sweet } })
  id = each("0", "new")
  expect broken_rule("ann", (state, tx) => {
    state.bottles.put(("ann", "1", id), another)
    revise(edit state, edit tx, "0")
  }) == "a new bottle is in a cellar, and gives it a new revision"

  expect broken_rule("ann", (state, tx) => {
    add_day(edit state, "ann", "1", 0)
    revise(edit state, edit tx, "0")
  }) == "a change to the log of any bottle gives its cellar a new revision"
}

test "a change to a bottle's stays gives its cellar a new revision" {
  expect broken_rule("ann", (state, _) => set_stays(edit state, [("1", "2022-01-01")]))
    == "a new bottle is in a cellar, and gives it a new revision"
  expect is_allowed("ann", state => set_stays(edit state, [("1", "2022-01-01")]))
}

test "up to 20 stays lead from a bottle's bottling, through cellars, to where it is" {
  expect is_allowed("ann", state => set_stays(edit state, [
    ("0", "2021-01-01"),
    ("1", "2021-01-02"),
  ]))
  wrong: List<(Str, Str)> = each(
    [("1", "2020-12-31")],
    [("0", "2021-01-01")],
    [("0", "2021-01-02"), ("1", "2021-01-02")],
    [("2", "2021-01-01"), ("1", "2021-01-02")],
  )
  expect not is_allowed("ann", state => set_stays(edit state, wrong))
}

test "a bottle has at most 20 stays" {
  count = each(20, 21)
  dates = List.filled_by(count, i => "{2021 + i}-01-01")
  expect is_allowed("ann", state => set_stays(edit state, dates.map(date => ("1", date[..]))))
    == (count == 20)
}

// Returns the rule that this edit breaks, if Ann's bottle has come from cellar 0 to cellar 1.
fn broken_after_move(make_edit: fn(edit State, edit Tx)) -> Text? {
  var before = State {}, tx = saved_state.fake_tx("ann", Moment.epoch())
  for number in 0..3 { add_cellar(edit before, "ann", number) }
  set_stays(edit before, [("0", "2021-01-01"), ("1", "2022-01-01")])
  before.stay_counts.put(("ann", "0", "1"), 1)
  var after = copy before
  make_edit(edit after, edit tx)
  saved_state.run_rules(before, after, edit tx)
  tx.broken_rule.map(rule => "{rule.text()}")
}

test "a log gives a new revision to each cellar that holds a bottle with a stay in its own" {
  revised = each("0", "1", "2")
  broken = broken_after_move((state, tx) => {
    add_day(edit state, "ann", "0", 0)
    revise(edit state, edit tx, revised)
  })

  expect (broken is none) == (revised == "1")
  expect broken_after_move((state, _) => add_day(edit state, "ann", "2", 0)) is none
}

test "a cellar is removed only if no bottle has a stay in it" {
  expect broken_after_move((state, _) => state.cellars.remove(("ann", "2"))) is none
  expect broken_after_move((state, _) => state.cellars.remove(("ann", "0")))
    == "a cellar is removed only if no bottle has a stay in it"
}

type Few = Int where 0 <= it < 3

// Each edit saves a bottle that has been through some cellars, or removes it if there are none.
test "a cellar's holders are those that a look at every bottle finds" (
  changes: List<List<(Few, List<Few>)>>,
) {
  var state = State {}
  viewer = access.writer_for(saved_state.fake_tx("ann", Moment.epoch()))
  for edits in changes {
    before = copy state
    for (id, route) in edits {
      for cellar in 0..3 { state.bottles.remove(("ann", "{cellar}", "{id}")) }
      last = route.last() else continue
      recorded_stays = route.map(it => Stay { cellar: "{it}", from: wine.bottled_on })
      bottle = Bottle { producer: "Tempier", wine, recorded_stays }
      state.bottles.put(("ann", "{last}", "{id}"), Private("ann", bottle))
    }

    counted = stay_changes(before, state, viewer)
    count_stays(edit state.stay_counts, "ann", counted)
    for cellar in ["0", "1", "2"] {
      found = state.bottles.all()
        .to_list()
        .filter(((key, stored)) => viewer.open(stored).stays(key.1).any(it => it.cellar == cellar))
      expect state.holders(("ann", cellar)).sorted()
        == Set.of(found.map(it => it.0.1)).keys().sorted()
    }
  }
}

// Gives these stays to the bottle in cellar 1.
fn set_stays(edit state: State, stays: [(Str, Str)]) {
  recorded_stays =
    stays.filter_map(((cellar, from)) => Stay { cellar, from: try time.Date.parse(from) })
  bottle = Bottle { producer: "Tempier", wine, recorded_stays }
  state.bottles.put(("ann", "1", "0"), Private("ann", bottle))
}

fn set_revisions(edit state: State, id: Str, revision: Int, forecast_revision: Int) {
  state.cellars.put(("ann", id), Private("ann", Cellar {
    name: "Home",
    revision,
    forecast_revision,
  }))
}

test "a new revision is a higher one, and puts its cellar out of date" {
  expect broken_rule("ann", (state, _) => set_revisions(edit state, "1", 2, 0)) is none
  expect broken_rule("ann", (state, _) => set_revisions(edit state, "1", 1, 1)) is none
  revision = each(0, 2)
  expect broken_rule("ann", (state, _) => set_revisions(edit state, "1", revision, revision))
    == "a new revision is a higher one, and puts its cellar out of date"
}

test "a cellar that's out of date has a job" {
  expect broken_rule("ann", (state, _) => set_revisions(edit state, "0", 1, 0))
    == "a cellar that's out of date has a job"
}

test "a new revision leaves a collector with at most 200 jobs" {
  count = each(198, 199)
  broken = broken_rule("ann", (state, tx) => {
    leave_jobs(edit state, edit tx, count)
    revise(edit state, edit tx, "0")
  })

  expect (broken == "a new revision leaves a collector within the limit on jobs") == (count == 199)

  // A job can still end, however many there are.
  expect broken_rule("ann", (state, tx) => {
    leave_jobs(edit state, edit tx, 300)
    set_revisions(edit state, "1", 1, 1)
  }) is none
}

// Adds and removes that many cellars, which each leave a job.
fn leave_jobs(edit state: State, edit tx: Tx, count: Int) {
  for _ in 0..count {
    add_cellar(edit state, "ann", 2)
    revise(edit state, edit tx, "2")
    state.cellars.remove(("ann", "2"))
  }
}

test "a forecast changes only while its cellar is out of date" {
  bottle = Private("ann", bottle_with_window("2021-04-01", "2021-04-02"))
  expect broken_rule("ann", (state, _) => state.bottles.put(("ann", "1", "0"), bottle)) is none
  expect broken_rule("ann", (state, tx) => {
    state.bottles.put(("ann", "0", "0"), bottle)
    revise(edit state, edit tx, "0")
  }) == "a forecast changes only while its cellar is out of date"
}

test "mail is looked for when it's due, or within a day" {
  opening = Moment.from_seconds(1_617_235_200)  // 2021-04-01
  (now, due) = each((Moment.epoch(), opening), (opening + 100h, opening + 124h))
  is_new = each(true, false)
  expect may_plan_mail(now, is_new, due)
  expect not may_plan_mail(now, is_new, due + 1s) and not may_plan_mail(now, is_new, none)
}

// The bottle gets its window in this change if `is_new`. Otherwise only the mail's time changes.
fn may_plan_mail(now: Moment, is_new: Bool, at: Moment?) -> Bool {
  var before = State {}, tx = saved_state.fake_tx("ann", now)
  add_cellar(edit before, "ann", 1)
  add_bottle(edit before, "ann", 0)
  revise(edit before, edit tx, "1")
  bottle = Private("ann", bottle_with_window("2021-04-01", "2022-04-01"))
  if not is_new {
    before.bottles.put(("ann", "1", "0"), bottle)
    before.mail_times.put("ann", now)
  } else if at is some(moment) {
    before.mail_times.put("ann", moment)
  }

  var after = copy before
  after.bottles.put(("ann", "1", "0"), bottle)
  if at is some(moment) {
    after.mail_times.put("ann", moment)
  } else {
    after.mail_times.remove("ann")
  }

  saved_state.run_rules(before, after, edit tx)
  tx.broken_rule is none
}

test "a collector has at most 50,000 bottles" {
  expect is_allowed("ann", state => for i in 1..50_000 { add_bottle(edit state, "ann", i) })
  expect refusal("ann", state => for i in 1..50_001 { add_bottle(edit state, "ann", i) })
    == "You can't have more than 50,000 bottles."
}

test "a collector has at most 100 cellars" {
  expect is_allowed("ann", state => for i in 1..100 { add_cellar(edit state, "ann", i) })
  expect refusal("ann", state => for i in 1..101 { add_cellar(edit state, "ann", i) })
    == "You can't have more than 100 cellars."
}

test "a removed collector's rows are deleted, and nobody else's are" {
  var state = State {}, tx = saved_state.fake_tx("ann", Moment.epoch())
  for owner in ["ann", "bo"] {
    add_cellar(edit state, owner, 1)
    state.mail_times.put(owner, Moment.epoch())
    for number in 0..1_500 {
      add_bottle(edit state, owner, number)
      add_day(edit state, owner, "1", number)
    }
  }

  while state.remove_collector(edit tx, "ann") {}
  expect state.cellars.all().keys() == [("bo", "1")] and state.mail_times.all().keys() == ["bo"]
  expect state.bottles.size() == 1_500 and state.bottles.count_under("bo") == 1_500
  expect state.days.size() == 1_500 and state.days.count_under("bo") == 1_500
}
