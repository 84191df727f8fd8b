import tasks
import server/scenarios { kill, start, set_disk_fault, stored_rows, wait }
import ./helpers {
  TestBottle, add_bottle, add_cellar, forecast_of, light_red, post_logs, settle, sign_up,
  with_server, with_server_on, with_small_batches,
}

with scenarios

const warm: Str = "2020-01-01T00:00:00Z 230"
const cold: Str = "2020-01-01T00:00:00Z 30"

// These are for a bottle of 2020-12-01.
const reference_window: Str = "2021-12-01 to 2027-11-30"
const warm_window: Str = "2021-12-01 to 2024-06-01"
const cold_window: Str = "2022-12-01 to 2034-11-28"

test "a new bottle gets a forecast, in which its age is its calendar age" {
  with_server(() => {
    ann = sign_up("ann")
    cellar = add_cellar(ann)
    _ = post_logs(ann, cellar, ["2019-01-01T00:00:00Z 130\n2024-05-05T05:05:05Z 130"])
    bottle = add_bottle(ann, cellar, light_red("2020-12-01"))
    shown = forecast_of(ann, bottle)
    expect shown.window() == reference_window
    expect shown.as_of == "2027-03-01"
    expect shown.age_days == 2_281 and shown.effective_age_days == 2_281
  })
}

test "a wine that's bottled tomorrow is forecast as of that day, when it has no age" {
  with_server_on("2027-01-07", () => {
    ann = sign_up("ann")
    cellar = add_cellar(ann)
    _ = post_logs(ann, cellar, ["2026-01-01T00:00:00Z 230"])
    bottle = add_bottle(ann, cellar, TestBottle(2027, "rose", "2027-01-08"))
    shown = forecast_of(ann, bottle)
    expect shown.window() == "2027-04-08 to 2028-02-22"
    expect shown.as_of == "2027-01-08"
    expect shown.age_days == 0 and shown.effective_age_days == 0
  })
}

test "a log moves the windows in its own cellar only, and can be corrected" {
  with_server(() => {
    ann = sign_up("ann")
    (kitchen, cave) = (add_cellar(ann), add_cellar(ann))
    (moved, unmoved) = (
      add_bottle(ann, kitchen, light_red("2020-12-01")),
      add_bottle(ann, cave, light_red("2020-12-01")),
    )
    _ = post_logs(ann, kitchen, [warm])
    expect forecast_of(ann, moved).window() == warm_window
      and forecast_of(ann, unmoved).window() == reference_window
    expect forecast_of(ann, moved).effective_age_days == 2 * 2_281

    _ = post_logs(ann, kitchen, [cold])
    expect forecast_of(ann, moved).window() == cold_window
  })
}

test "a log that reaches no bottle leaves its cellar up to date" {
  with_server(() => {
    ann = sign_up("ann")
    cellar = add_cellar(ann)
    set_disk_fault(:slow(1s))
    expect post_logs(ann, cellar, [warm]).status() == 202
    expect ann.get(cellar).json_at("up_to_date") == "true"
  })
}

test "a log reaches every bottle, wherever the last batch ends" {
  count = each(1..=5)
  with_small_batches(() => {
    ann = sign_up("ann")
    cellar = add_cellar(ann)
    bottles = List.filled_by(count, _ => add_bottle(ann, cellar, light_red("2020-12-01")))
    _ = post_logs(ann, cellar, [warm])
    for bottle in bottles { expect forecast_of(ann, bottle).window() == warm_window }
  })
}

test "readings that come late fill a gap" {
  with_server(() => {
    ann = sign_up("ann")
    cellar = add_cellar(ann)
    bottle = add_bottle(ann, cellar, light_red("2020-12-01"))
    _ = post_logs(ann, cellar, ["2023-01-01T00:00:00Z 230\n2023-01-31T00:00:00Z 130"])
    expect forecast_of(ann, bottle).window() == "2021-12-01 to 2027-10-31"

    _ = post_logs(ann, cellar, ["2023-01-11T00:00:00Z 130"])
    expect forecast_of(ann, bottle).window() == "2021-12-01 to 2027-11-20"
  })
}

test "a log or a bottle that comes during a recomputation isn't missed" {
  with_server(() => {
    ann = sign_up("ann")
    cellar = add_cellar(ann)
    (first, gone) = (
      add_bottle(ann, cellar, light_red("2020-12-01")),
      add_bottle(ann, cellar, light_red("2020-12-01")),
    )
    (_, second, _) = simulate(
      only: [],
      () => tasks.all(
        () => for log in [warm, cold] { _ = post_logs(ann, cellar, [log]) },
        () => add_bottle(ann, cellar, light_red("2020-12-01")),
        () => ann.delete(gone),
      ),
    )

    expect forecast_of(ann, first).window() == cold_window
      and forecast_of(ann, second).window() == cold_window
    expect ann.get(gone).status() == 404
  })
}

test "whatever fails, a log that's kept reaches the cellar's bottles" {
  with_server(() => {
    ann = sign_up("ann")
    cellar = add_cellar(ann)
    bottle = add_bottle(ann, cellar, light_red("2020-12-01"))
    reply = simulate(() => {
      sent = post_logs(ann, cellar, [warm])
      wait(1s)
      sent
    })

    settle(ann, cellar)
    is_kept = ann.get(cellar).int_at("readings") == 1
    if reply.end is :status(202) { expect is_kept }
    expect forecast_of(ann, bottle).window() == if is_kept { warm_window } else { reference_window }
  })
}

test "a collector who leaves during a recomputation leaves no rows and no jobs" {
  delay = 1s * each(0..4)
  with_small_batches(() => {
    ann = sign_up("ann")
    cellar = add_cellar(ann)
    for _ in 0..12 { _ = add_bottle(ann, cellar, light_red("2020-12-01")) }
    set_disk_fault(:slow(1s))
    _ = post_logs(ann, cellar, [warm])
    wait(delay)
    expect ann.delete("/me").status() == 204
    wait(1m)
    expect ["cellars", "bottles", "days", "mail_times", "kit_jobs"].all(
      table => stored_rows(table).is_empty()
    )
  })
}

test "a cellar that's removed before its job has ended doesn't come back" {
  with_small_batches(() => {
    ann = sign_up("ann")
    cellar = add_cellar(ann)
    bottle = add_bottle(ann, cellar, light_red("2020-12-01"))
    settle(ann, cellar)
    set_disk_fault(:slow(1s))
    (uploaded, _, removed) = tasks.all(
      () => post_logs(ann, cellar, [warm]),
      () => {
        wait(250ms)
        ann.delete(bottle)
      },
      () => {
        wait(500ms)
        ann.delete(cellar)
      },
    )
    expect uploaded.status() == 202 and removed.status() == 204
    wait(1m)
    expect ["cellars", "days", "kit_jobs"].all(table => stored_rows(table).is_empty())
  })
}

test "cellars that come and go can't pile up jobs" {
  set_time_limit(120s)
  has_bottle = each(false, true)
  with_server(() => {
    bistro = sign_up("bistro")
    cave = add_cellar(bistro)
    bottle = add_bottle(bistro, cave, light_red("2020-12-01"))
    set_disk_fault(:slow(10ms))
    tasks.each_index(
      50,
      _ => for _ in 0..6 {
        added = bistro.post("/cellars", `{"name":"Pop-up"}`)
        if added.status() == 429 { continue }
        cellar = "/cellars/{added.text_at("id")}"
        if has_bottle {
          expect bistro.delete(add_bottle(bistro, cellar, light_red("2020-12-01"))).status() == 204
        } else {
          expect post_logs(bistro, cellar, [warm]).status() == 202
        }

        expect bistro.delete(cellar).status() == 204
      },
    )

    expect stored_rows("kit_jobs").size <= 200

    // The cellar that stayed still takes logs, and soon there's room for another.
    expect post_logs(bistro, cave, [warm]).status() == 202
    expect forecast_of(bistro, bottle).window() == warm_window
    expect bistro.post("/cellars", `{"name":"Annex"}`).status() == 201
  })
}

test "a collector whose cellars are all busy can still have all 100" {
  with_server(() => {
    bistro = sign_up("bistro")
    cellars = tasks.map_index(99, _ => add_cellar(bistro))
    _ = tasks.map(cellars, it => add_bottle(bistro, it, light_red("2020-12-01")))
    set_disk_fault(:slow(1s))
    expect tasks
      .map(cellars, max_tasks: 99, it => post_logs(bistro, it, [warm]))
      .all(it => it.status() == 202)
    expect post_logs(bistro, add_cellar(bistro), [warm]).status() == 202
    expect bistro.post("/cellars", `{"name":"Annex"}`).status() == 409
  })
}

// Work takes no time in a scene, so a slow disk stands in for it.
test "a hobbyist's forecast is made while restaurants' are still under way" {
  set_time_limit(120s)
  with_server(() => {
    restaurants = ["bistro", "grill", "tavern"].map(name => sign_up(name))
    cellars = restaurants.map(client => add_cellar(client))
    for i, client in restaurants {
      _ = tasks.map_index(
        8 * 500 + 1,
        max_tasks: 50,
        _ => add_bottle(client, cellars[i], light_red("2020-12-01")),
      )
    }

    ann = sign_up("ann")
    rack = add_cellar(ann)
    bottle = add_bottle(ann, rack, light_red("2020-12-01"))
    for i, client in restaurants { settle(client, cellars[i]) }

    set_disk_fault(:slow(1s))
    _ = tasks.map_index(3, i => post_logs(restaurants[i], cellars[i], [warm]))
    _ = post_logs(ann, rack, [warm])
    expect forecast_of(ann, bottle).window() == warm_window
    for i, client in restaurants {
      expect client.get(cellars[i]).json_at("up_to_date") == "false"
    }
  })
}
