// Runs the server beside a plain model of README.md, which shares none of its code.
import time { Date }
import server/scenarios { TestClient, kill, power_loss, set_disk_fault, start, wait }
import ./helpers { add_bottle, add_cellar, post_logs, settle, sign_up, with_small_batches }

with scenarios

// A wine ages by `quarters` of an effective day in twelve hours.
table Heat | tenths: Int | quarters: Int {
  cold     | 30          | 1
  mild     | 130         | 2
  warm     | 230         | 4
}

// The times that a reading may have, in order. Two are on the same day.
table When | date: Str    | is_noon: Bool {
  early    | "2020-01-01" | false
  morning  | "2021-06-01" | false
  noon     | "2021-06-01" | true
  late     | "2023-01-01" | true
}

type Place = cave | kitchen

type Action =
  | upload(Place, When, Heat, When, Heat)
  | add(Place)
  | remove(Place, u8)
  | pause
  | crash
  | power_cut

type Actions = List<Action> where it.size <= 12

data ModelCellar { path: Text, bottles: List<(Text, Text)> = [], log: Map<When, Heat> = Map() }

fn date(text: Str) -> Date { Date.parse(text) else panic("that's a date") }

// Ages a light red, which opens at 365 days and closes at 2,555, by half a day at a time.
fn ModelCellar.window(self, bottled_on: Str) -> Text {
  changes = When.all.filter_map(when => {
    (2 * date(when.date).day_number() + Int(when.is_noon), try @log.get(when))
  })

  bottled = date(bottled_on).day_number()
  var day = bottled, age = 0, opens: Int? = none
  while opens is none or age < 4 * 2_555 {
    if opens is none and age >= 4 * 365 and day - bottled >= 365 { opens = day }
    for half in 2 * day..2 * day + 2 {
      age += (changes.last_where(it => it.0 <= half)?.1 else Heat.mild).quarters
    }

    day += 1
  }

  "{Date.from_day_number(opens else panic("it has opened"))} to {Date.from_day_number(day)}"
}

fn ModelCellar.add(edit self, client: TestClient) {
  bottled_on = "2020-12-{(1 + @bottles.size).zero_pad(2)}"
  @bottles.push((add_bottle(client, @path, bottled_on), bottled_on))
}

// Whenever the server says that the cellar is up to date, each of its windows has to be right.
fn ModelCellar.check(self, client: TestClient) {
  shown = client.get(@path)
  expect shown.int_at("readings") == @log.size
  if shown.json_at("up_to_date") == "false" { return }
  listed = client.get("{@path}/bottles")
  expect listed.int_at("bottles.size") == @bottles.size
  for i, (_, bottled_on) in @bottles {
    at = "bottles.{i}.forecast"
    expect "{listed.text_at("{at}.opens_on")} to {listed.text_at("{at}.closes_on")}"
      == @window(bottled_on)
  }
}

fn line(when: When, heat: Heat) -> Text {
  "{when.date}T{if when.is_noon { "12" } else { "00" }}:00:00Z {heat.tenths}"
}

// The disk is slow, so each action lands between two steps of whatever recomputation is under way.
fn play(actions: [Action]) {
  with_small_batches(() => {
    ann = sign_up("ann")
    var cellars = Place.all.map(_ => ModelCellar { path: add_cellar(ann) })
    for _ in 0..5 { cellars[0].add(ann) }
    cellars[1].add(ann)
    set_disk_fault(:slow(1s))
    for action in actions {
      match action {
        :upload(place, when, heat, next_when, next_heat) => {
          edit cellar = cellars[Int(place)]
          expect post_logs(ann, cellar.path, [line(when, heat), line(next_when, next_heat)])
              .status()
            == 202
          cellar.log[when] = heat
          cellar.log[next_when] = next_heat
        }
        :add(place) => cellars[Int(place)].add(ann)
        :remove(place, which) => {
          edit bottles = cellars[Int(place)].bottles
          if bottles.is_empty() { continue }
          expect ann.delete(bottles.remove(Int(which) % bottles.size).0).status() == 204
        }
        :pause => wait(1s)
        :crash | :power_cut => {
          if action is :crash { kill() } else { power_loss() }
          start([])
        }
      }

      for cellar in cellars { cellar.check(ann) }
    }

    for cellar in cellars {
      settle(ann, cellar.path)
      cellar.check(ann)
    }
  })
}

test "a cellar that's up to date has the windows of its log" (actions: Actions) { play(actions) }

test "nothing is missed, at whichever step of a recomputation it comes" {
  interruption: Action =
    each(:upload(:cave, :noon, :cold, :early, :mild), :add(:cave), :remove(:cave, 2), :power_cut)

  first: List<Action> = [:upload(:cave, :early, :warm, :morning, :warm)]
  play(first + List.filled(each(0..5), Action.pause) + [interruption])
}
