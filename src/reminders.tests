import tasks
import server/scenarios {
  Checkpoint, as_user, becomes_true, checkpoint, day, last_as_reply, move_clock, set_peer,
  stored_rows, wait, Reply, TestClient,
}
import ./helpers {
  Cellars, TestBottle, add_bottle, add_cellar, bodies, light_red, light_red_2022, log_in,
  mailed_code, move, post_join, post_logs, put_dates, rose_2024, settle, sign_up, skip_days,
  skip_to, subjects, with_server, with_server_on, with_three_cellars,
}

with scenarios

test "an owner is mailed on the day that a window opens, and 30 days before it closes" {
  with_server(() => {
    (ann, _) = (sign_up("ann"), sign_up("bo"))
    cellar = add_cellar(ann)
    since = checkpoint()
    for _ in 0..3 { _ = add_bottle(ann, cellar, light_red("2026-03-11")) }
    skip_days(9)
    expect subjects(since, "ann") == []

    skip_days(1)
    expect last_as_reply(since.outgoing_calls("MAIL")).body.lines() == [
      "3 bottles ready to drink:",
      "  3 x Domaine ann 2026 (light red) in ann's cellar: opens 2027-03-11, closes 2033-03-09",
    ]

    skip_days(6 * 365 - 31)
    expect subjects(since, "ann") == ["3 bottles ready to drink"]
    skip_days(1)
    expect subjects(since, "ann") == ["3 bottles ready to drink", "3 bottles to drink soon"]
    skip_days(100)
    expect since.outgoing_calls("MAIL").size == 2
  })
}

test "bottles that are added together share one mail" {
  with_server(() => {
    ann = sign_up("ann")
    since = checkpoint()
    for bottled_on in ["2025-01-01", "2020-03-15", "2010-01-01", "2027-01-01"] {
      _ = add_bottle(ann, add_cellar(ann), light_red(bottled_on))
      wait(10s)
    }

    skip_days(0)
    expect subjects(since, "ann")
      == ["1 bottle ready to drink, 1 bottle to drink soon, 1 bottle past the window"]
  })
}

test "a name can't break a mail" {
  with_server(() => {
    ann = sign_up("ann")
    for name in [`a\u0000b`, `a\nb`, " "] {
      expect ann.post("/cellars", "\{\"name\":\"{name}\"}").status() == 400
    }

    since = checkpoint()
    cellar = ann.post("/cellars", `{"name":"Cave à vin 🍷"}`).text_at("id")
    _ = add_bottle(ann, "/cellars/{cellar}", light_red("2025-01-01"))
    skip_days(0)
    expect last_as_reply(since.outgoing_calls("MAIL")).body.contains("in Cave à vin 🍷: opens")
  })
}

test "mail goes to the mailbox that got the sign-up code, however its address was typed" {
  with_server(() => {
    ann = as_user("ann").with_login(post_join(each("Ann", "aNN"), mailed_code("ann")))
    since = checkpoint()
    _ = add_bottle(ann, add_cellar(ann), light_red("2025-01-01"))
    skip_days(0)
    expect since.places_reached("Domaine ann") == [:mail("ann@example.com")]
  })
}

test "a log causes mail only if there's news" {
  with_server(() => {
    ann = sign_up("ann")
    cellar = add_cellar(ann)
    since = checkpoint()
    _ = add_bottle(ann, cellar, light_red("2020-12-01"))
    skip_days(0)
    _ = post_logs(ann, cellar, ["2027-01-01T00:00:00Z 140"])
    skip_days(0)
    expect subjects(since, "ann") == ["1 bottle ready to drink"]

    _ = post_logs(ann, cellar, ["2020-01-01T00:00:00Z 230"])
    skip_days(0)
    expect subjects(since, "ann") == ["1 bottle ready to drink", "1 bottle past the window"]
  })
}

test "an owner isn't told again that a bottle is past, unless it has reopened" {
  with_server(() => {
    ann = sign_up("ann")
    cellar = add_cellar(ann)
    since = checkpoint()
    bottle = add_bottle(ann, cellar, light_red("2020-02-25"))
    skip_days(0)
    skip_days(10)

    // Twenty days in the cold put the close after that mail, but it's still over.
    _ = post_logs(ann, cellar, ["2026-01-01T00:00:00Z 30\n2026-01-21T00:00:00Z 130"])
    skip_days(0)
    expect ann.get(bottle).text_at("forecast.closes_on") == "2027-03-05"
    expect subjects(since, "ann") == ["1 bottle past the window"]

    _ = post_logs(ann, cellar, ["2026-01-21T00:00:00Z 30"])
    skip_days(0)
    expect subjects(since, "ann") == ["1 bottle past the window", "1 bottle ready to drink"]
  })
}

// Ann is told on 2026-12-30 that her rose is ready. On 2027-01-07, a log says that it was cold from
// its bottling until `thaw`.
fn after_cold_start(thaw: Str, afterward: fn(Reply, Checkpoint)) {
  with_server_on("2026-12-30", () => {
    ann = sign_up("ann")
    cellar = add_cellar(ann)
    first = checkpoint()
    rose = add_bottle(ann, cellar, TestBottle(2026, "rose", "2026-10-01"))
    skip_days(0)
    expect ann.get(rose).text_at("forecast.opens_on") == "2026-12-30"
    expect subjects(first, "ann") == ["1 bottle ready to drink"]

    since = checkpoint()
    skip_to("2027-01-07")
    _ = post_logs(ann, cellar, ["2026-10-01T00:00:00Z 30\n{thaw}T00:00:00Z 130"])
    skip_days(0)
    afterward(ann.get(rose), since)
  })
}

test "a ready mail stands if a late log puts the opening up to 30 days after it" {
  (thaw, opens, closes, eve_of_warning) = each(
    ("2026-11-30", "2027-01-29", "2029-01-28", "2028-12-28"),
    ("2026-10-03", "2026-12-31", "2028-12-30", "2028-11-29"),
  )
  after_cold_start(thaw, (rose, since) => {
    expect rose.text_at("forecast.opens_on") == opens
      and rose.text_at("forecast.closes_on") == closes
    for date in ["2027-01-29", "2027-01-30", eve_of_warning] { skip_to(date) }
    expect subjects(since, "ann") == []
    skip_days(1)
    expect subjects(since, "ann") == ["1 bottle to drink soon"]
  })
}

test "a ready mail comes again if a late log puts the opening 31 days after it" {
  after_cold_start("2026-12-02", (rose, since) => {
    expect rose.text_at("forecast.opens_on") == "2027-01-30"
    skip_to("2027-01-29")
    expect subjects(since, "ann") == []
    skip_days(1)
    expect subjects(since, "ann") == ["1 bottle ready to drink"]
  })
}

test "there's no mail about a bottle that's been drunk, or to a collector who has left" {
  with_server(() => {
    clients = ["ann", "bo", "cy"].map(name => sign_up(name))
    bottles = clients.map(client => add_bottle(client, add_cellar(client), light_red("2026-03-11")))
    since = checkpoint()
    wait(1s)
    expect clients[0].delete(bottles[0]).status() == 204
      and clients[1].delete("/me").status() == 204
    skip_days(10)
    expect subjects(since, "cy").size == 1 and since.outgoing_calls("MAIL").size == 1
  })
}

test "mail outlasts an outage of the relay that's longer than a job's tries" {
  with_server(() => {
    ann = sign_up("ann")
    since = checkpoint()
    set_peer("smtp", :down)
    _ = add_bottle(ann, add_cellar(ann), light_red("2025-01-01"))
    for _ in 0..3 { skip_days(2) }
    set_peer("smtp", :ok)
    skip_days(1)
    expect subjects(since, "ann") == ["1 bottle ready to drink"]
  })
}

test "bottles that don't fit in one mail go in the next" {
  with_server(() => {
    ann = sign_up("ann")
    cellar = add_cellar(ann)
    since = checkpoint()
    _ = tasks.map_index(2_001, max_tasks: 50, _ => add_bottle(ann, cellar, light_red("2026-03-02")))
    settle(ann, cellar)
    skip_days(1)
    expect subjects(since, "ann") == ["2,000 bottles ready to drink", "1 bottle ready to drink"]
  })
}

// A crash just after the relay has taken a mail can repeat it, but can't lose it.
test "whatever fails, the owner is mailed" {
  with_server(() => {
    ann = sign_up("ann")
    cellar = add_cellar(ann)
    _ = add_bottle(ann, cellar, light_red("2026-03-02"))
    settle(ann, cellar)
    since = checkpoint()
    simulate(() => {
      move_clock(day)
      wait(5s)
    })

    expect becomes_true(30m, () => not subjects(since, "ann").is_empty())
    expect subjects(since, "ann").all(it => it == "1 bottle ready to drink")
  })
}

test "collectors whose mail is due at once each hear only of their own bottles" {
  with_server(() => {
    names = ["ann", "bo", "cy"]
    for i, name in names {
      client = sign_up(name)
      cellar = add_cellar(client)
      for _ in 0..=i { _ = add_bottle(client, cellar, light_red("2026-03-02")) }
      settle(client, cellar)
    }

    since = checkpoint()
    set_peer("smtp", :slow(2s))
    simulate(only: [], () => {
      move_clock(day)
      wait(10s)
    })

    for i, name in names {
      expect bodies(since, name) == [
        "{(i + 1).with_noun("bottle", "bottles")} ready to drink:|  {i + 1} x Domaine {name} 2026 (light red) in {name}'s cellar: opens 2027-03-02, closes 2033-02-28",
      ]
      expect since.places_reached("Domaine {name}") == [:mail("{name}@example.com")]
    }
  })
}

fn is_sending() -> Bool {
  stored_rows("kit_jobs").any(job => job.key.contains("digests"))
}

// Ann has a bottle that opens on 2027-03-02. `meanwhile` runs while the relay is taking that day's
// mail.
fn during_digest(meanwhile: fn(TestClient, Str, Str), afterward: fn(TestClient, Str, Checkpoint)) {
  with_server(() => {
    ann = sign_up("ann")
    cellar = add_cellar(ann)
    bottle = add_bottle(ann, cellar, light_red("2026-03-02"))
    settle(ann, cellar)
    since = checkpoint()
    set_peer("smtp", :slow(20s))
    move_clock(day)
    wait(5s)
    expect is_sending()
    meanwhile(ann, cellar, bottle)
    wait(1s)
    expect is_sending()
    set_peer("smtp", :ok)
    skip_days(0)
    afterward(ann, bottle, since)
  })
}

test "a window that shuts while its digest is being sent gets another" {
  during_digest(
    (ann, cellar, _) => _ = post_logs(ann, cellar, ["2026-01-01T00:00:00Z 500"]),
    (ann, bottle, since) => {
      expect ann.get(bottle).text_at("forecast.closes_on") == "2027-03-03"
      expect subjects(since, "ann") == ["1 bottle ready to drink", "1 bottle to drink soon"]
    },
  )
}

test "an opening that's put off while its digest is being sent is announced again" {
  during_digest(
    (ann, cellar, _) => _ =
      post_logs(ann, cellar, ["2026-06-01T00:00:00Z 30\n2026-08-02T00:00:00Z 130"]),
    (ann, bottle, since) => {
      expect ann.get(bottle).text_at("forecast.opens_on") == "2027-04-02"
      skip_days(30)
      expect subjects(since, "ann") == ["1 bottle ready to drink"]
      skip_days(1)
      expect subjects(since, "ann") == ["1 bottle ready to drink", "1 bottle ready to drink"]
    },
  )
}

test "a bottle that's added while a digest is being sent is alone in the next" {
  during_digest(
    (ann, cellar, _) => _ = add_bottle(ann, cellar, light_red("2025-01-01")),
    (_, _, since) => {
      expect subjects(since, "ann") == ["1 bottle ready to drink", "1 bottle ready to drink"]
      expect bodies(since, "ann").map(it => it.contains("Domaine ann 2025")) == [false, true]
    },
  )
}

test "a bottle or a collector that goes while a digest is being sent doesn't come back" {
  is_leaving = each(false, true)
  during_digest(
    (ann, _, bottle) => {
      gone = if is_leaving {
        ann.call("DELETE", "/me", `{"password":"ann password"}`)
      } else {
        ann.delete(bottle)
      }

      expect gone.status() == 204
    },
    (_, _, since) => {
      expect subjects(since, "ann") == ["1 bottle ready to drink"]
      expect ["bottles", "mail_times", "kit_jobs"].all(table => stored_rows(table).is_empty())
    },
  )
}

test "a mail that the relay refuses is tried again the next day" {
  with_server(() => {
    ann = sign_up("ann")
    set_peer("smtp", :status(550))
    _ = add_bottle(ann, add_cellar(ann), light_red("2025-01-01"))
    skip_days(0)
    set_peer("smtp", :ok)
    since = checkpoint()
    skip_days(0)
    expect subjects(since, "ann") == []
    skip_days(1)
    expect subjects(since, "ann") == ["1 bottle ready to drink"]
  })
}

test "a bottle's last mail goes with it, even if it's moved while that's being sent" {
  is_during = each(false, true)
  with_three_cellars((ann, Cellars { cave, rack, .. }) => {
    since = checkpoint()
    if is_during { set_peer("smtp", :slow(20s)) }
    rose = add_bottle(ann, rack, rose_2024)
    wait(5m + 5s)
    expect is_sending() == is_during and ann.get(rose).text_at("forecast.closes_on") == "2027-04-01"
    moved = move(ann, rose, cave, "2027-01-07")
    settle(ann, cave)
    expect is_sending() == is_during
      and ann.get(moved).text_at("forecast.closes_on") == "2027-04-11"

    set_peer("smtp", :ok)
    for date in ["2027-01-07", "2027-01-08", "2027-03-11"] { skip_to(date) }
    expect subjects(since, "ann") == ["1 bottle ready to drink"]
    skip_days(1)
    expect bodies(since, "ann")[1..] == [
      "1 bottle to drink soon:|  1 x Domaine ann 2024 (rose) in Cave: opens 2025-05-30, closes 2027-04-11",
    ]
  })
}

test "a move that brings the close near is warned of in the next mail" {
  with_three_cellars((ann, Cellars { room, rack, .. }) => {
    rose = add_bottle(ann, rack, rose_2024)
    skip_days(0)
    since = checkpoint()
    _ = move(ann, rose, room, "2026-08-01")
    skip_days(0)
    expect bodies(since, "ann") == [
      "1 bottle to drink soon:|  1 x Domaine ann 2024 (rose) in Room: opens 2025-05-30, closes 2027-01-10",
    ]
  })
}

test "a date that brings the close near is warned of in the next mail" {
  with_three_cellars((ann, Cellars { rack, .. }) => {
    since = checkpoint()
    rose = add_bottle(ann, rack, rose_2024)
    skip_days(0)
    expect subjects(since, "ann") == ["1 bottle ready to drink"]
    _ = put_dates(ann, rose, "", "2027-01-20")
    skip_days(0)
    expect bodies(since, "ann")[1..] == [
      "1 bottle to drink soon:|  1 x Domaine ann 2024 (rose) in Rack: opens 2025-05-30, closes 2027-01-20",
    ]

    // That's when the forecast's own warning would have been due.
    skip_to("2027-03-02")
    expect subjects(since, "ann").size == 2
  })
}

test "a bottle is ready on the day that I set, or on the forecast's if I clear that" {
  is_cleared = each(false, true)
  with_three_cellars((ann, Cellars { rack, .. }) => {
    since = checkpoint()
    red = add_bottle(ann, rack, light_red_2022)
    _ = put_dates(ann, red, "2027-03-01", "")
    for date in ["2027-01-07", "2027-02-28"] { skip_to(date) }
    expect subjects(since, "ann") == []

    if is_cleared { expect put_dates(log_in("ann"), red, "", "").status() == 202 }
    skip_days(if is_cleared { 0 } else { 1 })
    opens = if is_cleared { "2024-05-31" } else { "2027-03-01" }
    expect bodies(since, "ann") == [
      "1 bottle ready to drink:|  1 x Domaine ann 2022 (light red) in Rack: opens {opens}, closes 2029-12-30",
    ]
  })
}

test "a bottle that was past is ready again once I give it longer, and that's said once" {
  with_three_cellars((ann, Cellars { rack, .. }) => {
    since = checkpoint()
    sparkling = add_bottle(ann, rack, TestBottle(2008, "sparkling", "2019-06-01"))
    skip_days(0)
    for by in ["2026-01-01", "2032-01-01", "2032-01-01", "2033-01-01"] {
      _ = put_dates(ann, sparkling, "", by)
      skip_days(0)
    }

    skip_to("2032-12-01")
    expect subjects(since, "ann") == ["1 bottle past the window", "1 bottle ready to drink"]
    skip_days(1)
    expect subjects(since, "ann")[2..] == ["1 bottle to drink soon"]
  })
}

test "dates that are set while a digest is being sent are kept, and get their own mail" {
  during_digest(
    (ann, _, bottle) => _ = put_dates(ann, bottle, "", "2027-03-20"),
    (ann, bottle, since) => {
      expect ann.get(bottle).text_at("drink_by") == "2027-03-20"
      expect subjects(since, "ann") == ["1 bottle ready to drink", "1 bottle to drink soon"]
    },
  )
}

// It's 2027-03-02, and Ann has just been warned that the rose in her cellar closes on 2027-04-01.
fn after_warning(afterward: fn(TestClient, Str, Str, Checkpoint)) {
  with_server_on("2027-01-07", () => {
    ann = sign_up("ann")
    cellar = add_cellar(ann)
    first = checkpoint()
    rose = add_bottle(ann, cellar, rose_2024)
    for date in ["2027-01-07", "2027-03-02"] { skip_to(date) }
    expect bodies(first, "ann")[1..] == [rose_mail("to drink soon", "2027-04-01")]
    afterward(log_in("ann"), cellar, rose, checkpoint())
  })
}

fn rose_mail(news: Str, closes: Str) -> Text {
  "1 bottle {news}:|  1 x Domaine ann 2024 (rose) in ann's cellar: opens 2025-05-30, closes {closes}"
}

test "a warning is corrected, once, if a log brings the close much sooner" {
  after_warning((ann, cellar, _, since) => {
    _ = post_logs(ann, cellar, ["2027-02-01T00:00:00Z 220"])
    skip_days(0)
    expect bodies(since, "ann") == [rose_mail("to drink soon", "2027-03-05")]
    for date in ["2027-03-03", "2027-03-05", "2027-04-01", "2028-01-01"] { skip_to(date) }
    expect subjects(since, "ann").size == 1
  })
}

test "a warning stands until the close is over seven days before the date that it gave" {
  after_warning((ann, _, rose, since) => {
    for by in ["2027-03-25", "2027-03-24", "2027-03-17", "2027-03-01"] {
      _ = put_dates(ann, rose, "", by)
      skip_days(0)
    }

    expect bodies(since, "ann")
      == [rose_mail("to drink soon", "2027-03-24"), rose_mail("past the window", "2027-03-01")]
  })
}

test "once a warning's date has come, it isn't corrected, and it's still the last mail" {
  after_warning((_, _, rose, since) => {
    skip_to("2027-04-01")

    // After a "past the window", the second of these would bring a mail.
    for by in ["2027-03-01", "2027-04-20"] {
      expect put_dates(log_in("ann"), rose, "", by).status() == 202
      skip_days(0)
      expect subjects(since, "ann") == [] and stored_rows("mail_times").is_empty()
    }
  })
}

test "a correction isn't lost if a wrong clock made it seem too late" {
  after_warning((ann, _, rose, since) => {
    _ = put_dates(ann, rose, "", "2027-03-10")
    skip_to("2037-03-02")
    expect subjects(since, "ann") == []
    skip_to("2027-03-02")
    expect bodies(since, "ann") == [rose_mail("to drink soon", "2027-03-10")]
  })
}

test "a warning is corrected if the close moves while it's being sent" {
  with_server(() => {
    ann = sign_up("ann")
    rose = add_bottle(ann, add_cellar(ann), rose_2024)
    skip_days(0)
    since = checkpoint()
    set_peer("smtp", :slow(20s))
    move_clock(day)
    wait(5s)
    expect put_dates(ann, rose, "", "2027-03-10").status() == 202 and is_sending()
    wait(10m)
    expect bodies(since, "ann")
      == [rose_mail("to drink soon", "2027-04-01"), rose_mail("to drink soon", "2027-03-10")]
  })
}

test "a bottle that a log reopens after its warning is ready again that day" {
  after_warning((_, cellar, _, since) => {
    skip_to("2027-06-01")
    _ = post_logs(log_in("ann"), cellar, ["2025-03-01T00:00:00Z 30"])
    skip_days(0)
    expect bodies(since, "ann") == [rose_mail("ready to drink", "2029-05-01")]
    skip_to("2029-03-31")
    expect subjects(since, "ann").size == 1
    skip_days(1)
    expect bodies(since, "ann")[1..] == [rose_mail("to drink soon", "2029-05-01")]
  })
}

test "a bottle that I give longer is ready 30 days after its warning, if over 30 are then left" {
  by = each("2030-01-01", "2027-05-01")
  after_warning((ann, _, rose, since) => {
    skip_to("2027-03-10")
    expect put_dates(ann, rose, "", by).status() == 202
    for date in ["2027-03-10", "2027-03-31"] { skip_to(date) }
    expect subjects(since, "ann") == []
    for date in ["2027-04-01", "2027-04-30", "2027-06-01"] {
      skip_to(date)
      expect bodies(since, "ann")
        == if by == "2030-01-01" { [rose_mail("ready to drink", by)] } else { [] }
    }
  })
}
