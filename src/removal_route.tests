// POST /cellars/:cellar/logs/remove
import tasks
import server/scenarios { TestClient, anonymous, kill, start, stored_rows }
import ./helpers {
  add_bottle, add_cellar, forecast_of, hour_of_three, move, post_logs, post_removal, post_thin,
  red_2020, saved_log, settle, sign_up, with_server_on,
}

with scenarios

// Ann's log began in 2026, but for one reading from a sensor whose clock wasn't set.
fn with_stray_reading(scene: fn(TestClient, Str)) {
  with_server_on("2027-01-07", () => {
    ann = sign_up("ann")
    cave = add_cellar(ann)
    _ = post_logs(ann, cave, ["1970-01-01T00:00:05Z 220\n2026-01-01T00:00:00Z 130"])
    scene(ann, cave)
  })
}

test "removing a stray reading mends each bottle that has a stay there, even after a kill" {
  with_stray_reading((ann, cave) => {
    reds = [
      add_bottle(ann, cave, red_2020),
      move(ann, add_bottle(ann, cave, red_2020), add_cellar(ann), "2025-01-01"),
    ]
    expect reds.map(red => forecast_of(ann, red).closes_on) == ["2042-10-04", "2043-08-29"]

    reply = post_removal(ann, cave, "1970-01-01", "2026-01-01")
    expect reply.status() == 202 and reply.body == `{"removed":1}`
    kill()
    start([])
    expect ann.get(cave).int_at("readings") == 1
    expect reds.map(red => forecast_of(ann, red).closes_on) == ["2045-12-26", "2045-12-26"]

    again = post_removal(ann, cave, "1970-01-01", "2026-01-01")
    expect again.status() == 202 and again.body == `{"removed":0}`
  })
}

test "a warm last hour sets the close until it's removed, even once it has been thinned" {
  with_server_on("2027-01-07", () => {
    ann = sign_up("ann")
    cellar = add_cellar(ann)
    red = add_bottle(ann, cellar, red_2020)
    warm_hour = ["00", "20", "40"].map(minute => "2027-01-06T06:{minute}:00Z 220").join("\n")
    _ = post_logs(ann, cellar, ["2026-01-01T00:00:00Z 130", warm_hour])
    expect forecast_of(ann, red).closes_on == "2036-12-31"

    expect post_thin(ann, cellar, "2027-01-07").int_at("removed") == 1
    expect forecast_of(ann, red).closes_on == "2036-12-31"

    expect post_removal(ann, cellar, "2027-01-06", "2027-01-07").int_at("removed") == 2
    expect ann.get(cellar).int_at("readings") == 1
      and forecast_of(ann, red).closes_on == "2045-12-26"
  })
}

test "a removal runs from one midnight up to the other, in that cellar alone" {
  with_server_on("2027-01-07", () => {
    ann = sign_up("ann")
    cellars = List.filled_by(3, _ => add_cellar(ann))
    kept = "2023-06-30T23:59:59Z 110\n2023-07-03T00:00:00Z 140"
    named = "2023-07-01T00:00:00Z 120\n2023-07-02T23:59:59Z 130\n2023-07-03T01:00:00+02:00 130"
    for cellar in cellars { _ = post_logs(ann, cellar, [kept, named]) }

    expect post_removal(ann, cellars[1], "2023-07-01", "2023-07-03").int_at("removed") == 3
    expect saved_log(cellars[1]).join("\n") == kept
    expect cellars.map(it => saved_log(it).size) == [5, 2, 5]
    expect cellars.map(it => ann.get(it).int_at("readings")) == [5, 2, 5]
  })
}

test "a removal may name any real dates, and one that finds nothing changes nothing" {
  with_stray_reading((ann, cave) => {
    red = add_bottle(ann, cave, red_2020)
    settle(ann, cave)
    rows = ["cellars", "days", "bottles"].map(table => stored_rows(table))
    expect post_removal(ann, cave, "0001-01-01", "1970-01-01").int_at("removed") == 0
    expect post_removal(ann, cave, "2026-01-02", "9999-12-31").int_at("removed") == 0
    expect ["cellars", "days", "bottles"].map(table => stored_rows(table)) == rows

    _ = post_logs(ann, cave, ["2027-01-08T00:00:00Z 13"])
    expect post_removal(ann, cave, "0001-01-01", "9999-12-31").int_at("removed") == 3
    expect stored_rows("days").is_empty() and forecast_of(ann, red).closes_on == "2045-12-26"
  })
}

test "bad dates, a stranger or another collector remove nothing" {
  with_stray_reading((ann, cave) => {
    saved = saved_log(cave)
    for body in [
      `{"before":"2026-01-01"}`,
      `{"from":"1970-01-01"}`,
      `{"from":null,"before":"2026-01-01"}`,
      "",
    ] {
      expect ann.post("{cave}/logs/remove", body).status() == 400
    }

    for before in ["2026-02-30", "2026-01-01", "2025-12-31", "2026-01-02T00:00:00Z"] {
      expect post_removal(ann, cave, "2026-01-01", before).status() == 400
    }

    bo = sign_up("bo")
    theirs = post_removal(bo, cave, "1970-01-01", "2026-01-01")
    missing = post_removal(bo, "/cellars/none", "1970-01-01", "2026-01-01")
    expect theirs.status() == 404 and missing.status() == 404 and theirs.body == missing.body
    expect post_removal(anonymous(), cave, "1970-01-01", "2026-01-01").status() == 401
    expect saved_log(cave) == saved and ann.get(cave).int_at("readings") == 2
  })
}

test "a removal, a thinning and an upload at the same time keep the count true" {
  with_stray_reading((ann, cave) => {
    _ = post_logs(ann, cave, [hour_of_three("2023-01-01")])
    outside = "2023-01-02T00:00:00Z 200"
    (removal, thinning, upload) = simulate(
      only: [],
      () => tasks.all(
        () => post_removal(ann, cave, "2023-01-01", "2023-01-02"),
        () => post_thin(ann, cave, "2024-01-01"),
        () => post_logs(ann, cave, ["2023-01-01T12:00:00Z 200", outside]),
      ),
    )

    saved = saved_log(cave)
    expect upload.int_at("added") == 2 and saved.has(outside)
    expect not saved.any(line => line.starts_with("2023-01-01T06"))
    expect saved.size == 7 - removal.int_at("removed") - thinning.int_at("removed")
    expect ann.get(cave).int_at("readings") == saved.size
  })
}

test "whatever fails, a removal is saved whole or not at all" {
  with_stray_reading((ann, cave) => {
    reply = simulate(() => post_removal(ann, cave, "1970-01-01", "2027-01-01"))
    left = ann.get(cave).int_at("readings")
    expect saved_log(cave).size == left
    expect left == 0 or (left == 2 and reply.end is not :status(202))
  })
}
