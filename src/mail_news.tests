// What an owner hears when a log, a move or their own dates shift a window.
import server/scenarios { Checkpoint, Reply, TestClient, checkpoint, stored_rows }
import ./helpers {
  Cellars, TestBottle, add_bottle, add_cellar, bodies, light_red, light_red_2022, log_in, move,
  post_logs, put_dates, rose_2024, rose_mail, sign_up, skip_days, skip_to, subjects, with_server,
  with_server_on, with_three_cellars,
}

with scenarios

// Ann is told on 2026-12-30 that her rose is ready. On 2027-01-07, a log says that it was cold from
// its bottling until `thaw`.
fn after_cold_start(thaw: Str, afterward: fn(Reply, Checkpoint)) {
  with_server_on("2026-12-30", () => {
    ann = sign_up("ann")
    cellar = add_cellar(ann)
    first = checkpoint()
    rose = add_bottle(ann, cellar, TestBottle(2026, "rose", "2026-10-01"))
    skip_days(0)
    expect ann.get(rose).text_at("forecast.opens_on") == "2026-12-30"
    expect subjects(first, "ann") == ["1 bottle ready to drink"]

    since = checkpoint()
    skip_to("2027-01-07")
    _ = post_logs(ann, cellar, ["2026-10-01T00:00:00Z 30\n{thaw}T00:00:00Z 130"])
    skip_days(0)
    afterward(ann.get(rose), since)
  })
}

// It's 2027-03-02, and Ann has just been warned that the rose in her cellar closes on 2027-04-01.
fn after_warning(afterward: fn(TestClient, Str, Str, Checkpoint)) {
  with_server_on("2027-01-07", () => {
    ann = sign_up("ann")
    cellar = add_cellar(ann)
    first = checkpoint()
    rose = add_bottle(ann, cellar, rose_2024)
    for date in ["2027-01-07", "2027-03-02"] { skip_to(date) }
    expect bodies(first, "ann")[1..] == [rose_mail("to drink soon", "2027-04-01")]
    afterward(log_in("ann"), cellar, rose, checkpoint())
  })
}

// Before any mail

test "a bottle is ready on the day that I set, or on the forecast's if I clear that" {
  is_cleared = each(false, true)
  with_three_cellars((ann, Cellars { rack, .. }) => {
    since = checkpoint()
    red = add_bottle(ann, rack, light_red_2022)
    _ = put_dates(ann, red, "2027-03-01", "")
    for date in ["2027-01-07", "2027-02-28"] { skip_to(date) }
    expect subjects(since, "ann") == []

    if is_cleared { expect put_dates(log_in("ann"), red, "", "").status() == 202 }
    skip_days(if is_cleared { 0 } else { 1 })
    opens = if is_cleared { "2024-05-31" } else { "2027-03-01" }
    expect bodies(since, "ann") == [
      "1 bottle ready to drink:|  1 x Domaine ann 2022 (light red) in Rack: opens {opens}, closes 2029-12-30",
    ]
  })
}

// After "ready to drink"

test "a log causes mail only if there's news" {
  with_server(() => {
    ann = sign_up("ann")
    cellar = add_cellar(ann)
    since = checkpoint()
    _ = add_bottle(ann, cellar, light_red("2020-12-01"))
    skip_days(0)
    _ = post_logs(ann, cellar, ["2027-01-01T00:00:00Z 140"])
    skip_days(0)
    expect subjects(since, "ann") == ["1 bottle ready to drink"]

    _ = post_logs(ann, cellar, ["2020-01-01T00:00:00Z 230"])
    skip_days(0)
    expect subjects(since, "ann") == ["1 bottle ready to drink", "1 bottle past the window"]
  })
}

test "a ready mail stands if a late log puts the opening up to 30 days after it" {
  (thaw, opens, closes, eve_of_warning) = each(
    ("2026-11-30", "2027-01-29", "2029-01-28", "2028-12-28"),
    ("2026-10-03", "2026-12-31", "2028-12-30", "2028-11-29"),
  )
  after_cold_start(thaw, (rose, since) => {
    expect rose.text_at("forecast.opens_on") == opens
      and rose.text_at("forecast.closes_on") == closes
    for date in ["2027-01-29", "2027-01-30", eve_of_warning] { skip_to(date) }
    expect subjects(since, "ann") == []
    skip_days(1)
    expect subjects(since, "ann") == ["1 bottle to drink soon"]
  })
}

test "a ready mail comes again if a late log puts the opening 31 days after it" {
  after_cold_start("2026-12-02", (rose, since) => {
    expect rose.text_at("forecast.opens_on") == "2027-01-30"
    skip_to("2027-01-29")
    expect subjects(since, "ann") == []
    skip_days(1)
    expect subjects(since, "ann") == ["1 bottle ready to drink"]
  })
}

test "a move that brings the close near is warned of in the next mail" {
  with_three_cellars((ann, Cellars { room, rack, .. }) => {
    rose = add_bottle(ann, rack, rose_2024)
    skip_days(0)
    since = checkpoint()
    _ = move(ann, rose, room, "2026-08-01")
    skip_days(0)
    expect bodies(since, "ann") == [
      "1 bottle to drink soon:|  1 x Domaine ann 2024 (rose) in Room: opens 2025-05-30, closes 2027-01-10",
    ]
  })
}

test "a date that brings the close near is warned of in the next mail" {
  with_three_cellars((ann, Cellars { rack, .. }) => {
    since = checkpoint()
    rose = add_bottle(ann, rack, rose_2024)
    skip_days(0)
    expect subjects(since, "ann") == ["1 bottle ready to drink"]
    _ = put_dates(ann, rose, "", "2027-01-20")
    skip_days(0)
    expect bodies(since, "ann")[1..] == [
      "1 bottle to drink soon:|  1 x Domaine ann 2024 (rose) in Rack: opens 2025-05-30, closes 2027-01-20",
    ]

    // That's when the forecast's own warning would have been due.
    skip_to("2027-03-02")
    expect subjects(since, "ann").size == 2
  })
}

// After a warning

test "a warning is corrected, once, if a log brings the close much sooner" {
  after_warning((ann, cellar, _, since) => {
    _ = post_logs(ann, cellar, ["2027-02-01T00:00:00Z 220"])
    skip_days(0)
    expect bodies(since, "ann") == [rose_mail("to drink soon", "2027-03-05")]
    for date in ["2027-03-03", "2027-03-05", "2027-04-01", "2028-01-01"] { skip_to(date) }
    expect subjects(since, "ann").size == 1
  })
}

test "a warning stands until the close is over seven days before the date that it gave" {
  after_warning((ann, _, rose, since) => {
    for by in ["2027-03-25", "2027-03-24", "2027-03-17", "2027-03-01"] {
      _ = put_dates(ann, rose, "", by)
      skip_days(0)
    }

    expect bodies(since, "ann")
      == [rose_mail("to drink soon", "2027-03-24"), rose_mail("past the window", "2027-03-01")]
  })
}

test "once a warning's date has come, it isn't corrected, and it's still the last mail" {
  after_warning((_, _, rose, since) => {
    skip_to("2027-04-01")

    // After a "past the window", the second of these would bring a mail.
    for by in ["2027-03-01", "2027-04-20"] {
      expect put_dates(log_in("ann"), rose, "", by).status() == 202
      skip_days(0)
      expect subjects(since, "ann") == [] and stored_rows("mail_times").is_empty()
    }
  })
}

test "a correction isn't lost if a wrong clock made it seem too late" {
  after_warning((ann, _, rose, since) => {
    _ = put_dates(ann, rose, "", "2027-03-10")
    skip_to("2037-03-02")
    expect subjects(since, "ann") == []
    skip_to("2027-03-02")
    expect bodies(since, "ann") == [rose_mail("to drink soon", "2027-03-10")]
  })
}

test "a bottle that a log reopens after its warning is ready again that day" {
  after_warning((_, cellar, _, since) => {
    skip_to("2027-06-01")
    _ = post_logs(log_in("ann"), cellar, ["2025-03-01T00:00:00Z 30"])
    skip_days(0)
    expect bodies(since, "ann") == [rose_mail("ready to drink", "2029-05-01")]
    skip_to("2029-03-31")
    expect subjects(since, "ann").size == 1
    skip_days(1)
    expect bodies(since, "ann")[1..] == [rose_mail("to drink soon", "2029-05-01")]
  })
}

test "a bottle that I give longer is ready 30 days after its warning, if over 30 are then left" {
  by = each("2030-01-01", "2027-05-01")
  after_warning((ann, _, rose, since) => {
    skip_to("2027-03-10")
    expect put_dates(ann, rose, "", by).status() == 202
    for date in ["2027-03-10", "2027-03-31"] { skip_to(date) }
    expect subjects(since, "ann") == []
    for date in ["2027-04-01", "2027-04-30", "2027-06-01"] {
      skip_to(date)
      expect bodies(since, "ann")
        == if by == "2030-01-01" { [rose_mail("ready to drink", by)] } else { [] }
    }
  })
}

// After "past the window"

test "an owner isn't told again that a bottle is past, unless it has reopened" {
  with_server(() => {
    ann = sign_up("ann")
    cellar = add_cellar(ann)
    since = checkpoint()
    bottle = add_bottle(ann, cellar, light_red("2020-02-25"))
    skip_days(0)
    skip_days(10)

    // Twenty days in the cold put the close after that mail, but it's still over.
    _ = post_logs(ann, cellar, ["2026-01-01T00:00:00Z 30\n2026-01-21T00:00:00Z 130"])
    skip_days(0)
    expect ann.get(bottle).text_at("forecast.closes_on") == "2027-03-05"
    expect subjects(since, "ann") == ["1 bottle past the window"]

    _ = post_logs(ann, cellar, ["2026-01-21T00:00:00Z 30"])
    skip_days(0)
    expect subjects(since, "ann") == ["1 bottle past the window", "1 bottle ready to drink"]
  })
}

test "a bottle that was past is ready again once I give it longer, and that's said once" {
  with_three_cellars((ann, Cellars { rack, .. }) => {
    since = checkpoint()
    sparkling = add_bottle(ann, rack, TestBottle(2008, "sparkling", "2019-06-01"))
    skip_days(0)
    for by in ["2026-01-01", "2032-01-01", "2032-01-01", "2033-01-01"] {
      _ = put_dates(ann, sparkling, "", by)
      skip_days(0)
    }

    skip_to("2032-12-01")
    expect subjects(since, "ann") == ["1 bottle past the window", "1 bottle ready to drink"]
    skip_days(1)
    expect subjects(since, "ann")[2..] == ["1 bottle to drink soon"]
  })
}
