// A restaurant mustn't hold up a hobbyist. Work takes no time in a scene, so a slow disk stands in
// for it, and a turn of two bottles takes about a second.
import tasks
import server/scenarios { TestClient, becomes_true, checkpoint, set_disk_fault, wait }
import ./helpers {
  add_bottle, add_cellar, bottle_path, id_of, light_red, post_logs, post_move, settle, sign_up,
  with_small_batches,
}

with scenarios

const warm: Str = "2020-01-01T00:00:00Z 230"

// Where these bottles close at the reference, and when they've been kept warm.
const usual_close: Str = "2027-11-30"
const warm_close: Str = "2024-06-01"

// Returns the path of a cellar that's up to date.
fn stocked_cellar(client: TestClient, bottles: Size) -> Text {
  cellar = add_cellar(client)
  _ = tasks.map_index(bottles, _ => add_bottle(client, cellar, light_red("2020-12-01")))
  settle(client, cellar)
  cellar
}

fn count_closing_on(client: TestClient, cellar: Str, date: Str) -> Int {
  client.get("{cellar}/bottles").body.count(`"closes_on":"` + date)
}

// Uploads a warm log, and returns how long it was until it had reached the cellar's one bottle.
fn time_to_forecast(client: TestClient, cellar: Str) -> Duration {
  began = Clock.monotonic()
  expect post_logs(client, cellar, [warm]).status() == 202
  while client.get(cellar).json_at("up_to_date") == "false" { wait(250ms) }
  expect count_closing_on(client, cellar, warm_close) == 1
  Clock.monotonic() - began
}

// The upload, the batch and the job's end each wait for a sync that's under way, and then their
// own.
const hobbyists_wait = 7s

test "a restaurant with many busy cellars gets no more turns than one with a single cellar" {
  (cellar_count, bottles_each) = each((1, 60), (20, 12))
  with_small_batches(() => {
    (bistro, ann) = (sign_up("bistro"), sign_up("ann"))
    cellars = List.filled_by(cellar_count, _ => stocked_cellar(bistro, bottles_each))
    rack = stocked_cellar(ann, 1)
    set_disk_fault(:slow(1s))
    _ = tasks.map(cellars, cellar => post_logs(bistro, cellar, [warm]))

    expect time_to_forecast(ann, rack) <= hobbyists_wait
    expect 0 < cellars.sum(cellar => count_closing_on(bistro, cellar, warm_close)) <= 2 * 8

    set_disk_fault(:ok)
    for cellar in cellars {
      settle(bistro, cellar)
      expect count_closing_on(bistro, cellar, warm_close) == bottles_each
    }
  })
}

// For 45 seconds, each of three sensors sends another log as soon as it has a reply. Each log moves
// every window.
fn while_uploading(client: TestClient, cellar: Str, scene: fn()) {
  end = Clock.monotonic() + 45s
  _ = tasks.all(
    () => {
      scene()
      expect Clock.monotonic() < end
    },
    () => tasks.each_index(3, sensor => {
      var sent = 0
      while Clock.monotonic() < end {
        log = "2020-01-01T00:00:00Z {131 + (3 * sent + sensor) % 90}"
        expect post_logs(client, cellar, [log]).status() == 202
        sent += 1
      }
    }),
  )
}

test "a restaurant that uploads without pause holds up nobody, not even itself" {
  with_small_batches(() => {
    (bistro, ann) = (sign_up("bistro"), sign_up("ann"))
    (cave, bar, rack) =
      (stocked_cellar(bistro, 20), stocked_cellar(bistro, 1), stocked_cellar(ann, 1))
    set_disk_fault(:slow(1s))
    while_uploading(bistro, cave, () => {
      wait(3s)
      expect time_to_forecast(ann, rack) <= hobbyists_wait

      // Its other cellar waits for no more than the job that's under way, which isn't started over.
      expect time_to_forecast(bistro, bar) <= 10 * 2s + hobbyists_wait
      expect count_closing_on(bistro, cave, usual_close) == 0
      expect bistro.get(cave).json_at("up_to_date") == "false"
    })

    // All of those uploads have left one job under way, and one to follow it.
    _ = post_logs(bistro, cave, [warm])
    expect becomes_true(2 * 12s, () => bistro.get(cave).json_at("up_to_date") == "true")
    expect count_closing_on(bistro, cave, warm_close) == 20
  })
}

test "a restaurant that moves bottles and uploads without pause doesn't hold up a hobbyist" {
  with_small_batches(() => {
    (bistro, ann) = (sign_up("bistro"), sign_up("ann"))
    (cellars, rack) = (List.filled_by(6, _ => add_cellar(bistro)), stocked_cellar(ann, 1))
    ids = List.filled_by(
      12,
      _ => Text(id_of(add_bottle(bistro, cellars[0], light_red("2020-12-01")))),
    )
    for i in 1..5 {
      move_all(bistro, ids, cellars[i - 1], cellars[i], "2021-01-0{i}")
    }

    set_disk_fault(:slow(1s))
    while_uploading(bistro, cellars[0], () => {
      _ = tasks.all(
        () => for _ in 0..4 {
          move_all(bistro, ids, cellars[4], cellars[5], "2021-01-04")
          move_all(bistro, ids, cellars[5], cellars[4], "2021-01-04")
        },
        () => {
          wait(3s)
          expect time_to_forecast(ann, rack) <= hobbyists_wait
        },
      )
    })

    set_disk_fault(:ok)
    for cellar in cellars { _ = post_logs(bistro, cellar, [warm]) }
    for cellar in cellars { settle(bistro, cellar) }
    expect count_closing_on(bistro, cellars[4], warm_close) == 12
  })
}

fn move_all(client: TestClient, ids: [Text], from: Str, to: Str, on: Str) {
  expect post_move(client, ids.map(id => bottle_path(from, id)), to, on).status() == 202
}

test "logs that keep coming don't put off a mail" {
  with_small_batches(() => {
    bistro = sign_up("bistro")
    since = checkpoint()
    cave = stocked_cellar(bistro, 1)
    for minute in 0..6 {
      _ = post_logs(bistro, cave, ["2027-01-01T00:00:00Z {140 + 10 * minute}"])
      wait(1m)
    }

    expect since.outgoing_calls("MAIL bistro@example.com").size == 1
  })
}
