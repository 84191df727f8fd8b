// A collector can't keep other writers waiting by having their logs rewritten over and over.
import tasks
import server/rate
import server/scenarios { TestClient, set_disk_fault, wait }
import ./helpers { add_cellar, mail_settings, post_logs, post_removal, post_thin, sign_up }
import ./main as service

with scenarios

const burst = 5_000
const per_second = 10

fn main() {
  allowance = rate.Rate { name: "log rewrites", n: per_second, per: 1s, burst }
  service.serve(batch_size: 500, allowance: allowance)
}

fn with_small_allowance(scene: fn()) { scenarios.run(main, settings: mail_settings(), scene) }

fn allowed_since(began: MonotonicTime) -> Int {
  burst + per_second * (Clock.monotonic() - began).ms() / 1_000
}

// A log with `count` readings on each of the first `days` days of 1970.
fn log_of(days: Size, count: Size) -> Text {
  var log = ""
  for day in 0..days {
    for second in 0..count {
      log.add("{Moment.from_seconds(day * 86_400 + second)} 130\n")
    }
  }

  log
}

// Sends 100 uploads at once, which each correct one reading on each of those days. Returns how many
// were accepted.
fn correct_often(client: TestClient, cellars: [Text], days: Size) -> Int {
  log = log_of(days, 1)
  statuses = tasks.map_index(
    100,
    max_tasks: 100,
    i => post_logs(client, cellars[i % cellars.size], [log]).status(),
  )
  expect statuses.all(it => it == 202 or it == 429)
  statuses.count(it => it == 202)
}

type Few = Int where 1 <= it <= 3
type DaySize = Int where 1 <= it <= 400

test "however logs are spread, they're rewritten as often as the allowance pays for" (
  cellar_count: Few,
  days: Few,
  count: DaySize,
) {
  with_small_allowance(() => {
    (bistro, ann) = (sign_up("bistro"), sign_up("ann"))
    cellars = List.filled_by(cellar_count, _ => add_cellar(bistro))
    began = Clock.monotonic()
    for cellar in cellars {
      expect post_logs(bistro, cellar, [log_of(days, count)]).status() == 202
    }

    correction = days * (50 + count + 1)
    spent = cellar_count * days * (50 + count) + correct_often(bistro, cellars, days) * correction
    expect burst - correction < spent <= allowed_since(began)

    // Nobody else is refused, and nor is the restaurant once it has waited.
    expect post_logs(ann, add_cellar(ann), [log_of(days, count)]).status() == 202
    wait(1s * correction / per_second + 1s)
    expect post_logs(bistro, cellars[0], [log_of(days, 1)]).status() == 202
  })
}

test "small uploads that come just behind a large one are charged for rewriting it" {
  with_small_allowance(() => {
    bistro = sign_up("bistro")
    cellar = add_cellar(bistro)
    set_disk_fault(:slow(1s))
    began = Clock.monotonic()
    (large, accepted) = tasks.all(
      () => post_logs(bistro, cellar, [log_of(1, 1_000)]),
      () => {
        wait(500ms)  // The large one has been merged, but isn't yet saved.
        correct_often(bistro, [cellar], 1)
      },
    )

    expect large.int_at("added") == 1_000
    expect 0 < accepted * 1_000 <= allowed_since(began)
  })
}

test "an upload past the allowance saves nothing, and says when to send it again" {
  with_small_allowance(() => {
    ann = sign_up("ann")
    cellar = add_cellar(ann)
    expect post_logs(ann, cellar, [log_of(1, 2_000)]).status() == 202
    refused = post_logs(ann, cellar, [log_of(1, 2_001)])
    expect refused.status() == 429 and ann.get(cellar).int_at("readings") == 2_000
    wait(1s * (refused.header("retry-after").to_int() else panic("it's in seconds")))
    expect post_logs(ann, cellar, [log_of(1, 2_001)]).int_at("added") == 1
  })
}

test "thinning costs the logged days before its date, even if they're thin already" {
  with_small_allowance(() => {
    (bistro, ann) = (sign_up("bistro"), sign_up("ann"))
    cellar = add_cellar(bistro)
    began = Clock.monotonic()
    expect post_logs(bistro, cellar, [log_of(3, 400)]).status() == 202
    expect post_thin(bistro, cellar, "1970-01-03").int_at("removed") == 2 * 398
    statuses =
      tasks.map_index(50, max_tasks: 50, _ => post_thin(bistro, cellar, "1970-01-03").status())
    expect statuses.all(it => it == 202 or it == 429)

    spent = (3 + 2) * (50 + 400) + statuses.count(it => it == 202) * 2 * (50 + 2)
    expect burst - 2 * (50 + 2) < spent <= allowed_since(began)

    // It's the allowance that their uploads use, and nobody else's.
    expect post_logs(bistro, cellar, [log_of(3, 1)]).status() == 429
    expect post_logs(ann, add_cellar(ann), [log_of(3, 400)]).status() == 202
  })
}

test "a thinning past the allowance removes nothing, even just behind the upload that spent it" {
  with_small_allowance(() => {
    ann = sign_up("ann")
    cellar = add_cellar(ann)
    set_disk_fault(:slow(1s))
    (_, refused) = tasks.all(
      () => post_logs(ann, cellar, [log_of(1, 3_000)]),
      () => {
        wait(500ms)
        post_thin(ann, cellar, "1970-01-02")
      },
    )

    expect refused.status() == 429 and ann.get(cellar).int_at("readings") == 3_000
    wait(1s * (refused.header("retry-after").to_int() else panic("it's in seconds")))
    expect post_thin(ann, cellar, "1970-01-02").int_at("removed") == 2_998
  })
}

test "a thinning or a removal that has waited 20 seconds for an upload gets 429" {
  is_removal = each(false, true)
  with_small_allowance(() => {
    ann = sign_up("ann")
    cellar = add_cellar(ann)
    set_disk_fault(:slow(25s))
    (_, refused) = tasks.all(
      () => post_logs(ann, cellar, [log_of(1, 3)]),
      () => {
        wait(500ms)
        if is_removal { return post_removal(ann, cellar, "1970-01-01", "1970-01-02") }
        post_thin(ann, cellar, "1970-01-02")
      },
    )

    expect refused.status() == 429 and refused.text_at("error") == "busy"
  })
}

test "a removal costs the logged days that it covers, and past the allowance removes nothing" {
  with_small_allowance(() => {
    ann = sign_up("ann")
    cellar = add_cellar(ann)

    // Each day costs a fifth of the allowance, to upload or to remove.
    expect post_logs(ann, cellar, [log_of(4, 950)]).status() == 202
    expect post_removal(ann, cellar, "1970-01-04", "2027-01-01").int_at("removed") == 950
    expect post_logs(ann, cellar, ["2026-01-01T00:00:00Z 130"]).status() == 429

    refused = post_removal(ann, cellar, "1970-01-01", "1970-01-03")
    expect refused.status() == 429 and ann.get(cellar).int_at("readings") == 3 * 950
    wait(1s * (refused.header("retry-after").to_int() else panic("it's in seconds")))
    expect post_removal(ann, cellar, "1970-01-01", "1970-01-03").int_at("removed") == 2 * 950
  })
}
