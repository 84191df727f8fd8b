// POST /cellars/:cellar/logs/thin
import tasks
import server/scenarios { anonymous, stored_rows }
import ./helpers {
  add_bottle, add_cellar, forecast_of, hour_of_three, post_logs, post_thin, red_2020, saved_log,
  settle, sign_up, with_server_on, year_of_spikes,
}

with scenarios

test "only the crowded hours before the date are thinned, in that cellar, and only once" {
  with_server_on("2027-01-07", () => {
    ann = sign_up("ann")
    (cellar, other) = (add_cellar(ann), add_cellar(ann))
    crowded = "2023-07-01T06:05:00Z 120\n2023-07-01T06:20:00Z 125"
    rest = """
      2023-07-01T06:59:59Z 180
      2023-07-01T07:00:00Z 140
      2023-07-01T07:30:00Z 150
      2023-07-02T00:00:00Z 100
      2023-07-02T00:10:00Z 110
      2023-07-02T00:20:00Z 130
      """
    for path in [cellar, other] {
      expect post_logs(ann, path, [crowded, rest]).int_at("added") == 8
    }

    _ = add_bottle(ann, cellar, red_2020)
    untouched = saved_log(other)

    thinned = post_thin(ann, cellar, "2023-07-02")
    expect thinned.status() == 202 and thinned.body == `{"removed":1}`
    expect ann.get(cellar).int_at("readings") == 7 and ann.get(other).int_at("readings") == 8
    expect saved_log(cellar).join("\n") == "2023-07-01T06:05:00Z 123\n{rest}"
    expect saved_log(other) == untouched

    settle(ann, cellar)
    rows = ["cellars", "days", "bottles"].map(table => stored_rows(table))
    again = post_thin(ann, cellar, "2023-07-02")
    expect again.status() == 202 and again.body == `{"removed":0}`
    expect ["cellars", "days", "bottles"].map(table => stored_rows(table)) == rows
  })
}

test "thinning can move a forecast, and sending the log again moves it back" {
  log = year_of_spikes()
  with_server_on("2027-01-07", () => {
    ann = sign_up("ann")
    cellar = add_cellar(ann)
    red = add_bottle(ann, cellar, red_2020)
    expect post_logs(ann, cellar, [log]).int_at("added") == 26_280
    expect forecast_of(ann, red).closes_on == "2043-12-18"

    expect post_thin(ann, cellar, "2024-01-01").int_at("removed") == 8_760
    expect forecast_of(ann, red).closes_on == "2044-12-19"
    expect forecast_of(ann, red).opens_on == "2027-05-31"

    expect post_logs(ann, cellar, [log]).int_at("added") == 8_760
    expect forecast_of(ann, red).closes_on == "2043-12-18"
  })
}

test "a bad date, a stranger or another collector thins nothing" {
  with_server_on("2027-01-07", () => {
    (ann, bo) = (sign_up("ann"), sign_up("bo"))
    cellar = add_cellar(ann)
    _ = post_logs(ann, cellar, [hour_of_three("2023-01-01")])
    saved = saved_log(cellar)
    for before in ["2027-01-08", "2023-02-30", "2026-01-01T00:00:00Z", "2026-1-1", ""] {
      expect post_thin(ann, cellar, before).status() == 400
    }

    for body in ["\{}", `{"before":null}`, `{"before":20260101}`, ""] {
      expect ann.post("{cellar}/logs/thin", body).status() == 400
    }

    (theirs, missing) =
      (post_thin(bo, cellar, "2026-01-01"), post_thin(bo, "/cellars/none", "2026-01-01"))
    expect theirs.status() == 404 and missing.status() == 404 and theirs.body == missing.body
    expect post_thin(anonymous(), cellar, "2026-01-01").status() == 401
    expect saved_log(cellar) == saved and ann.get(cellar).int_at("readings") == 3
  })
}

test "there may be nothing to thin, and today never is" {
  with_server_on("2027-01-07", () => {
    ann = sign_up("ann")
    cellar = add_cellar(ann)
    empty = post_thin(ann, cellar, "2027-01-07")
    expect empty.status() == 202 and empty.int_at("removed") == 0

    _ = post_logs(ann, cellar, [hour_of_three("1970-01-01"), hour_of_three("2027-01-07")])
    for before in ["0001-01-01", "1969-12-31", "1970-01-01"] {
      expect post_thin(ann, cellar, before).int_at("removed") == 0
    }

    expect post_thin(ann, cellar, "2027-01-07").int_at("removed") == 1
    expect saved_log(cellar)[2..].join("\n") == hour_of_three("2027-01-07")
  })
}

test "thinnings and an upload at the same time keep the count true, and lose no new reading" {
  with_server_on("2027-01-07", () => {
    ann = sign_up("ann")
    cellar = add_cellar(ann)
    _ = post_logs(ann, cellar, [hour_of_three("2023-01-01")])
    late = "2023-01-01T06:50:00Z 200"
    (first, second, upload) = simulate(
      only: [],
      () => tasks.all(
        () => post_thin(ann, cellar, "2024-01-01"),
        () => post_thin(ann, cellar, "2024-01-01"),
        () => post_logs(ann, cellar, [late]),
      ),
    )

    saved = saved_log(cellar)
    expect upload.int_at("added") == 1 and saved.has(late)
    expect saved.size == 4 - first.int_at("removed") - second.int_at("removed") and saved.size < 4
    expect ann.get(cellar).int_at("readings") == saved.size
  })
}

test "whatever fails, a thinning is saved whole or not at all" {
  with_server_on("2027-01-07", () => {
    ann = sign_up("ann")
    cellar = add_cellar(ann)
    _ = post_logs(ann, cellar, [hour_of_three("2023-01-01"), hour_of_three("2023-01-02")])
    reply = simulate(() => post_thin(ann, cellar, "2024-01-01"))
    left = ann.get(cellar).int_at("readings")
    expect saved_log(cellar).size == left
    expect left == 4 or (left == 6 and reply.end is not :status(202))
  })
}
