// PUT /cellars/:cellar/bottles/:id/dates
import tasks
import server/scenarios { Reply, anonymous, day, kill, move_clock, start, stored_rows, wait }
import ./helpers {
  Cellars, TestBottle, add_bottle, add_cellar, bottle_path, forecast_of, hour_of_three, id_of, move,
  post_logs, post_thin, put_dates, red_2020, settle, sign_up, with_three_cellars,
}

with scenarios

fn dates_in(reply: Reply) -> Text { "{reply.json_at("drink_from")} {reply.json_at("drink_by")}" }

test "my dates are the bottle's window, and change neither its ages nor another bottle" {
  with_three_cellars((ann, Cellars { room, .. }) => {
    (red, other) = (add_bottle(ann, room, red_2020), add_bottle(ann, room, red_2020))
    settle(ann, room)
    for bottle in [red, other] { expect dates_in(ann.get(bottle)) == "null null" }
    other_before = ann.get(other).body

    reply = put_dates(ann, red, "2029-01-01", "2035-06-01")
    expect reply.status() == 202 and dates_in(reply) == `"2029-01-01" "2035-06-01"`
    expect forecast_of(ann, red).window_and_age() == "2029-01-01 to 2035-06-01, aged 3037"
    expect forecast_of(ann, red).age_days == 2_197 and ann.get(red).body == reply.body
    expect ann.get("{room}/bottles").json_at("bottles") == "[{reply.body},{other_before}]"
  })
}

test "a date that's null or left out is cleared, which leaves the bottle as it was" {
  with_three_cellars((ann, Cellars { room, .. }) => {
    red = add_bottle(ann, room, red_2020)
    settle(ann, room)
    before = ann.get(red).body
    _ = put_dates(ann, red, "2029-01-01", "2035-06-01")
    move_clock(day)
    expect dates_in(put_dates(ann, red, "", "2042-01-01")) == `null "2042-01-01"`
    expect forecast_of(ann, red).window() == "2027-05-31 to 2042-01-01"

    cleared = ann.put("{red}/dates", each(`{}`, `{"drink_from":null,"drink_by":null}`))
    expect cleared.status() == 202 and dates_in(cleared) == "null null"
    expect forecast_of(ann, red).window() == "2027-05-31 to 2038-02-17"
      and ann.get(red).body == before
  })
}

test "a wine that's shown as past its best can be given longer" {
  with_three_cellars((ann, Cellars { rack, .. }) => {
    sparkling = add_bottle(ann, rack, TestBottle(2008, "sparkling", "2019-06-01"))
    expect forecast_of(ann, sparkling).window() == "2020-05-31 to 2020-06-01"
    _ = put_dates(ann, sparkling, "", "2032-01-01")
    expect forecast_of(ann, sparkling).window() == "2020-05-31 to 2032-01-01"
  })
}

test "a cold wine can open sooner than forecast, but not before its minimum age" {
  with_three_cellars((ann, _) => {
    fridge = add_cellar(ann)
    _ = post_logs(ann, fridge, ["2020-01-01T00:00:00Z 50"])
    red = add_bottle(ann, fridge, TestBottle(2024, "medium_red", "2025-03-01"))
    expect forecast_of(ann, red).window() == "2029-11-22 to 2046-07-19"
    _ = put_dates(ann, red, "2028-09-01", "")
    expect forecast_of(ann, red).window() == "2028-09-01 to 2046-07-19"

    expect dates_in(put_dates(ann, red, "2027-01-01", "")) == `"2027-01-01" null`
    expect forecast_of(ann, red).window() == "2028-02-29 to 2046-07-19"
  })
}

test "my dates outlast a kill, a move, an upload and a thinning" {
  with_three_cellars((ann, Cellars { room, cave, .. }) => {
    red = add_bottle(ann, room, red_2020)
    expect put_dates(ann, red, "2030-01-01", "").status() == 202
    kill()
    start([])
    expect forecast_of(ann, red).window() == "2030-01-01 to 2038-02-17"
    moved = move(ann, red, cave, "2025-01-01")
    expect forecast_of(ann, moved).window() == "2030-01-01 to 2046-11-18"
    _ = post_logs(ann, room, ["2024-01-01T00:00:00Z 230"])
    expect forecast_of(ann, moved).window() == "2030-01-01 to 2046-04-29"

    _ = post_logs(ann, cave, [hour_of_three("2019-06-01")])
    expect post_thin(ann, cave, "2026-01-01").int_at("removed") == 1
    expect forecast_of(ann, moved).window() == "2030-01-01 to 2046-04-29"
    expect dates_in(ann.get(moved)) == `"2030-01-01" null`
    _ = put_dates(ann, moved, "", "")
    expect forecast_of(ann, moved).window() == "2027-05-31 to 2046-04-29"
  })
}

test "a log that takes the other end past my date leaves a window of one day" {
  with_three_cellars((ann, Cellars { room, .. }) => {
    (from, by, tenths, squeezed) = each(
      ("2035-01-01", "", 300, "2035-01-01 to 2035-01-02"),
      ("", "2028-01-01", -100, "2027-12-31 to 2028-01-01"),
    )

    red = add_bottle(ann, room, red_2020)
    _ = put_dates(ann, red, from, by)
    before = forecast_of(ann, red).window()
    _ = post_logs(ann, room, ["2007-01-01T00:00:00Z {tenths}"])
    expect forecast_of(ann, red).window() == squeezed
    _ = post_logs(ann, room, ["2007-01-01T00:00:00Z 180"])
    expect forecast_of(ann, red).window() == before
  })
}

test "dates that are refused change nothing" {
  with_three_cellars((ann, Cellars { room, cave, .. }) => {
    (bo, red) = (sign_up("bo"), add_bottle(ann, room, red_2020))
    _ = put_dates(ann, red, "2029-01-01", "2035-06-01")
    settle(ann, room)
    rows = ["cellars", "bottles", "mail_times"].map(table => stored_rows(table))

    for client in [ann, bo] {
      for date in ["2029-02-30", "2500-01-01", "1799-12-31", "2029", "2029-01-01T00:00:00Z"] {
        expect put_dates(client, red, date, "").status() == 400
        expect put_dates(client, red, "", date).status() == 400
      }

      for by in ["2030-01-01", "2029-12-31"] {
        refused = put_dates(client, red, "2030-01-01", by)
        expect refused.status() == 400 and refused.contains("must be after")
      }

      for body in [
        "",
        `null`,
        `[]`,
        `{"drink_by":""}`,
        `{"drink_by":2030}`,
        `{"by":"2030-01-01"}`,
      ] {
        expect client.put("{red}/dates", body).status() == 400
      }
    }

    expect put_dates(ann, bottle_path(cave, id_of(red)), "", "2031-01-01").status() == 404
    expect put_dates(bo, red, "", "2031-01-01").status() == 404
    expect put_dates(anonymous(), red, "", "2031-01-01").status() == 401

    expect ["cellars", "bottles", "mail_times"].map(table => stored_rows(table)) == rows
    expect dates_in(ann.get(red)) == `"2029-01-01" "2035-06-01"`
    expect forecast_of(ann, red).window() == "2029-01-01 to 2035-06-01"
    expect put_dates(ann, red, "1800-01-01", "2499-12-31").status() == 202
  })
}

test "two sets of dates and a log that come at the same time leave one set, and the log's forecast" {
  with_three_cellars((ann, Cellars { room, .. }) => {
    red = add_bottle(ann, room, red_2020)
    statuses = simulate(
      only: [],
      () => tasks.all(
        () => put_dates(ann, red, "2030-01-01", "").status(),
        () => put_dates(ann, red, "", "2042-01-01").status(),
        () => post_logs(ann, room, ["2007-01-01T00:00:00Z 130"]).status(),
      ),
    )

    expect statuses == (202, 202, 202)
    expect "{dates_in(ann.get(red))}: {forecast_of(ann, red).window()}" is `"2030-01-01" null: 2030-01-01 to 2045-12-26`
      | `null "2042-01-01": 2027-05-31 to 2042-01-01`
  })
}

test "dates that race a move go with the bottle, unless they're refused" {
  with_three_cellars((ann, Cellars { room, cave, .. }) => {
    red = add_bottle(ann, room, red_2020)
    (status, moved) = simulate(
      only: [],
      () => tasks.all(
        () => put_dates(ann, red, "2030-01-01", "").status(),
        () => move(ann, red, cave, "2025-01-01"),
      ),
    )

    expect (status, forecast_of(ann, moved).window()) is (202, "2030-01-01 to 2046-11-18")
      | (404, "2027-05-31 to 2046-11-18")
    expect stored_rows("bottles").size == 1
  })
}

test "whatever fails, both dates are saved or neither is" {
  with_three_cellars((ann, Cellars { room, .. }) => {
    red = add_bottle(ann, room, red_2020)
    settle(ann, room)
    reply = simulate(() => {
      sent = put_dates(ann, red, "2029-01-01", "2035-06-01")
      wait(1s)
      sent
    })

    is_saved = dates_in(ann.get(red)) != "null null"
    if reply.end is :status(202) { expect is_saved }
    expect forecast_of(ann, red).window()
      == if is_saved { "2029-01-01 to 2035-06-01" } else { "2027-05-31 to 2038-02-17" }
  })
}
