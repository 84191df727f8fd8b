// Runs the server beside a plain model of README.md, which shares none of its code.
import json
import time { Date }
import server/scenarios { TestClient, kill, power_loss, set_disk_fault, start, wait }
import ./helpers {
  add_bottle, add_cellar, bottle_path, id_of, light_red, post_logs, post_move, post_removal,
  post_thin, put_dates, settle, sign_up, with_small_batches,
}

with scenarios

table Heat | tenths: Int {
  cold     | 30
  mild     | 130
  warm     | 230
}

// The times that a reading may have, in order. Two are on the same day, and three in the same hour.
table When   | date: Str    | second: Int {
  early      | "2020-01-01" | 0
  morning    | "2021-06-01" | 0
  noon       | "2021-06-01" | 43_200
  hour_start | "2022-01-01" | 3_600
  just_after | "2022-01-01" | 3_601
  hour_end   | "2022-01-01" | 7_199
  late       | "2023-01-01" | 43_200
}

fn When.at(self) -> Int { date(@date).day_number() * 86_400 + @second }

// The ends that a removal may have, in order. Each begins or ends a day that may have a reading.
table Midnight | date: Str {
  before_early | "2020-01-01"
  before_noon  | "2021-06-01"
  after_noon   | "2021-06-02"
  before_hour  | "2022-01-01"
  after_hour   | "2022-01-02"
  after_late   | "2023-01-02"
}

// The dates that an owner may set, in order. The first is too soon for most bottles to open. Each
// of the rest may be on either side of a forecast's end, depending on the logs.
table Own  | date: Str {
  too_soon | "2021-12-03"
  soon     | "2022-03-01"
  middle   | "2025-06-01"
  far      | "2030-01-01"
}

type Place = cave | kitchen | attic

type Action =
  | upload(Place, When, Heat, When, Heat)
  | thin(Place, When)
  | remove_readings(Place, Midnight, Midnight)
  | add(Place)
  | remove(Place, u8)
  | move(Place, u8, Place, When)
  | set_dates(Place, u8, Own?, Own?)
  | pause
  | crash
  | power_cut

type Actions = List<Action> where it.size <= 12

// Each stay is a place and the date that it began.
data ModelBottle {
  id: Text,
  bottled_on: Text,
  stays: List<(Place, Text)>,
  drink_from: Own? = none,
  drink_by: Own? = none,
}

data ModelCellar {
  place: Place,
  path: Text,
  bottles: List<ModelBottle> = [],
  log: Map<When, Int> = Map(),
}

fn date(text: Str) -> Date { Date.parse(text) else panic("that's a date") }

// How much a wine ages in a second, from 3 to 23 °C.
fn pace(tenths: Int) -> Int {
  if tenths < 130 { 70 + tenths } else { 2 * tenths - 60 }
}

// Ages a light red, which opens at 365 days and closes at 2,555, from one reading or midnight to
// the next.
fn ModelBottle.forecast(self, cellars: [ModelCellar]) -> (Int, Int) {
  logs = cellars.map(cellar => When.all.filter_map(when => (when.at(), try cellar.log.get(when))))
  starts = @stays.map(((place, from)) => (place, date(from).day_number()))
  (bottled, one_day) = (date(@bottled_on).day_number(), pace(130) * 86_400)
  var day = bottled, now = bottled * 86_400, age = 0, opens: Int? = none
  while opens is none or age < 2_555 * one_day {
    if opens is none and age >= 365 * one_day and day - bottled >= 365 { opens = day }
    changes = logs[Int(starts.last_where(it => it.1 <= day)?.0 else panic("it has arrived"))]
    day += 1
    while now < day * 86_400 {
      next = min(changes.first_where(it => it.0 > now)?.0 else day * 86_400, day * 86_400)
      age += pace(changes.last_where(it => it.0 <= now)?.1 else 130) * (next - now)
      now = next
    }
  }

  (opens else panic("it has opened"), day)
}

fn ModelBottle.window(self, cellars: [ModelCellar]) -> Text {
  var (opens, closes) = @forecast(cellars)
  if @drink_from is some(own) { opens = date(own.date).day_number() }
  if @drink_by is some(own) { closes = date(own.date).day_number() }
  while @drink_from is none and opens >= closes { opens -= 1 }
  while opens - date(@bottled_on).day_number() < 365 { opens += 1 }
  while closes <= opens { closes += 1 }
  "{Date.from_day_number(opens)} to {Date.from_day_number(closes)}"
}

fn ModelCellar.set_dates(edit self, client: TestClient, which: Int, from: Own?, by: Own?) {
  if @bottles.is_empty() { return }
  edit bottle = @bottles[which % @bottles.size]
  reply = put_dates(client, bottle_path(@path, bottle.id), from?.date else "", by?.date else "")
  is_backward = from is some(first) and by is some(last) and last.date <= first.date
  expect reply.status() == if is_backward { 400 } else { 202 }
  if is_backward { return }
  bottle.drink_from = from
  bottle.drink_by = by
}

fn json_of(own: Own?) -> Text { json.quote(own?.date else return "null") }

// Only one hour can have more than two readings. Returns how many were removed.
fn ModelCellar.thin(edit self, before: Str) -> Int {
  if date(before) <= date(When.hour_start.date) or not @log.has(:hour_end) { return 0 }
  (some(first), some(second)) = (@log.get(:hour_start), @log.get(:just_after)) else return 0
  @log[:hour_start] = (first + second).ceil_div(2)
  _ = @log.swap_remove(:just_after)
  1
}

// The log is left as if those readings had never been sent.
fn ModelCellar.remove_readings(edit self, client: TestClient, from: Str, before: Str) {
  reply = post_removal(client, @path, from, before)
  expect reply.status() == if from < before { 202 } else { 400 }
  if before <= from { return }
  had = @log.size
  @log.retain((when, _) => when.date < from or before <= when.date)
  expect reply.int_at("removed") == had - @log.size
}

fn ModelCellar.add(edit self, client: TestClient) {
  bottled_on = "2020-12-{(1 + @bottles.size).zero_pad(2)}"
  id = id_of(add_bottle(client, @path, light_red(bottled_on)))
  @bottles.push(ModelBottle { id, bottled_on, stays: [(@place, bottled_on)] })
}

// Moves one of a cellar's bottles along with the next, if there is one.
fn move(
  edit cellars: List<ModelCellar>,
  client: TestClient,
  from: Place,
  which: Int,
  to: Place,
  on: Str,
) {
  here = cellars[Int(from)]
  if here.bottles.is_empty() { return }
  moving = here.bottles[which % here.bottles.size..].first_items(2)
  status = post_move(
    client,
    moving.map(it => bottle_path(here.path, it.id)),
    cellars[Int(to)].path,
    on,
  ).status()
  is_early = moving.any(bottle => bottle.stays.any(stay => on < stay.1))
  expect status == if from == to { 400 } else if is_early { 409 } else { 202 }
  if status != 202 { return }
  for bottle in copy moving {
    var stays = bottle.stays.filter(stay => stay.1 < on) + [(to, Text(on))]
    stays.dedup_by(stay => stay.0)
    cellars[Int(from)].bottles.retain(it => it.id != bottle.id)
    cellars[Int(to)].bottles.push(ModelBottle { ..bottle, stays })
  }
}

// Whenever the server says that the cellar is up to date, each of its windows has to be right.
fn ModelCellar.check(self, client: TestClient, cellars: [ModelCellar]) {
  shown = client.get(@path)
  expect shown.int_at("readings") == @log.size
  listed = client.get("{@path}/bottles")
  expect listed.int_at("bottles.size") == @bottles.size
  for i, bottle in @bottles.sorted_by(it => it.id[..]) {
    expect listed.text_at("bottles.{i}.id") == bottle.id
    stays = bottle.stays.map(((place, from)) => {
      json.object().put("cellar", id_of(cellars[Int(place)].path)).put("from", from).finish()
    })

    expect listed.json_at("bottles.{i}.stays") == "[{stays.join(",")}]"
    expect listed.json_at("bottles.{i}.drink_from") == json_of(bottle.drink_from)
    expect listed.json_at("bottles.{i}.drink_by") == json_of(bottle.drink_by)
    if shown.json_at("up_to_date") == "false" { continue }
    at = "bottles.{i}.forecast"
    expect "{listed.text_at("{at}.opens_on")} to {listed.text_at("{at}.closes_on")}"
      == bottle.window(cellars)
  }
}

fn line(when: When, heat: Heat) -> Text { "{Moment.from_seconds(when.at())} {heat.tenths}" }

// The disk is slow, so each action lands between two steps of whatever recomputation is under way.
fn play(actions: [Action]) {
  with_small_batches(() => {
    ann = sign_up("ann")
    var cellars = Place.all.map(place => ModelCellar { place, path: add_cellar(ann) })
    for _ in 0..5 { cellars[0].add(ann) }
    cellars[1].add(ann)
    set_disk_fault(:slow(1s))
    for action in actions {
      match action {
        :upload(place, when, heat, next_when, next_heat) => {
          edit cellar = cellars[Int(place)]
          expect post_logs(ann, cellar.path, [line(when, heat), line(next_when, next_heat)])
              .status()
            == 202
          cellar.log[when] = heat.tenths
          cellar.log[next_when] = next_heat.tenths
        }
        :thin(place, before) => {
          edit cellar = cellars[Int(place)]
          expect post_thin(ann, cellar.path, before.date).int_at("removed")
            == cellar.thin(before.date)
        }
        :remove_readings(place, from, before) => {
          cellars[Int(place)].remove_readings(ann, from.date, before.date)
        }
        :add(place) => cellars[Int(place)].add(ann)
        :remove(place, which) => {
          edit cellar = cellars[Int(place)]
          if cellar.bottles.is_empty() { continue }
          gone = cellar.bottles.remove(Int(which) % cellar.bottles.size)
          expect ann.delete(bottle_path(cellar.path, gone.id)).status() == 204
        }
        :move(from, which, to, on) => move(edit cellars, ann, from, which, to, on.date)
        :set_dates(place, which, from, by) => cellars[Int(place)].set_dates(ann, which, from, by)
        :pause => wait(1s)
        :crash | :power_cut => {
          if action is :crash { kill() } else { power_loss() }
          start([])
        }
      }

      for cellar in cellars { cellar.check(ann, cellars) }
    }

    for cellar in cellars {
      settle(ann, cellar.path)
      cellar.check(ann, cellars)
    }
  })
}

test "a cellar that's up to date has the windows of its stays, logs and dates" (actions: Actions) {
  play(actions)
}

test "nothing is missed, at whichever step of a recomputation it comes" {
  interruption: Action =
    each(:upload(:cave, :noon, :cold, :early, :mild), :add(:cave), :remove(:cave, 2), :power_cut)

  first: List<Action> = [:upload(:cave, :early, :warm, :morning, :warm)]
  play(first + List.filled(each(0..5), Action.pause) + [interruption])
}

// That hour is cold but for a second, and thinning makes it mild. So each bottle closes a day
// sooner.
test "a thinning isn't missed, at whichever step of a recomputation it comes, or if the power fails" {
  first: List<Action> = [
    :upload(:cave, :hour_start, :warm, :hour_end, :mild),
    :upload(:cave, :just_after, :cold, :late, :mild),
  ]
  play(
    first + List.filled(each(0..5), Action.pause) + [:thin(:cave, :late), each(:pause, :power_cut)]
  )
}

test "a removal isn't missed, at whichever step of a recomputation it comes, or if the power fails" {
  first: List<Action> = [
    :move(:cave, 4, :attic, :late),
    :upload(:attic, :morning, :cold, :noon, :cold),
    :upload(:cave, :early, :cold, :hour_start, :mild),
    :upload(:cave, :morning, :warm, :noon, :warm),
  ]
  removal = Action.remove_readings(:cave, :before_noon, :before_hour)
  play(first + List.filled(each(0..5), Action.pause) + [removal, each(:pause, :power_cut)])
}

test "a bottle isn't missed, at whichever step of a recomputation it moves or its old cellar's log comes" {
  first: List<Action> = [
    :upload(:attic, :early, :cold, :noon, :mild),
    :move(:kitchen, 0, :cave, :late),
    :upload(:cave, :early, :warm, :morning, :warm),
  ]
  interruption: List<Action> = each(
    [:upload(:kitchen, :early, :cold, :noon, :cold)],
    [:move(:cave, 4, :attic, :late), :upload(:cave, :noon, :cold, :late, :cold)],
    [:move(:cave, 3, :attic, :morning), :move(:attic, 0, :cave, :late)],
    [:move(:cave, 4, :attic, :late), :power_cut],
  )
  play(first + List.filled(each(0..5), Action.pause) + interruption)
}

test "dates that are set or cleared at any step of a recomputation are kept, and so is its forecast" {
  first: List<Action> = [
    :set_dates(:cave, 2, :too_soon, :far),
    :upload(:cave, :early, :warm, :morning, :warm),
  ]
  interruption: List<Action> = each(
    [:set_dates(:cave, 2, none, none)],
    [:set_dates(:cave, 4, :middle, none), :power_cut],
    [:set_dates(:cave, 3, none, :soon), :move(:cave, 3, :attic, :morning)],
  )
  play(first + List.filled(each(0..5), Action.pause) + interruption)
}
