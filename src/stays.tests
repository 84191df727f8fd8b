// A bottle's forecast follows it from cellar to cellar.
import server/scenarios { kill, set_disk_fault, start }
import ./helpers {
  Cellars, TestBottle, add_bottle, bottle_path, forecast_of, id_of, move, post_bottle, post_logs,
  post_thin, red_2020, settle, stays_of, with_three_cellars, year_of_spikes,
}

with scenarios

test "the time before a bottle arrived counts at the reference" {
  with_three_cellars((ann, Cellars { room, .. }) => {
    added =
      post_bottle(ann, room, TestBottle(2010, "full_red", "2012-06-01", arrived_on: "2027-01-07"))
    expect added.json_at("stays") == `[{"cellar":"` + id_of(room) + `","from":"2027-01-07"}]`
    bought = bottle_path(room, added.text_at("id"))
    expect stays_of(ann, bought) == ["Room from 2027-01-07"]
    expect forecast_of(ann, bought).window_and_age() == "2017-05-31 to 2032-12-30, aged 5850"
    expect forecast_of(ann, bought).age_days == 5_850

    kept = add_bottle(ann, room, TestBottle(2010, "full_red", "2012-06-01"))
    expect stays_of(ann, kept) == ["Room from 2012-06-01"]
    expect forecast_of(ann, kept).window_and_age() == "2017-05-31 to 2028-02-17, aged 8516"
    expect ann.get("{room}/bottles").json_at("bottles.0.stays") == added.json_at("stays")
  })
}

test "a bottle arrives from its bottling date to tomorrow" {
  with_three_cellars((ann, Cellars { room, .. }) => {
    for date in ["2012-05-31", "2027-01-09", "2020-02-30", ""] {
      expect post_bottle(ann, room, TestBottle(2010, "full_red", "2012-06-01", arrived_on: date))
          .status()
        == 400
    }

    for date in ["2012-06-01", "2027-01-08"] {
      expect post_bottle(ann, room, TestBottle(2010, "full_red", "2012-06-01", arrived_on: date))
          .text_at("stays.0.from")
        == date
    }
  })
}

test "a late log reaches a bottle that has left, even after a crash, but only for its stay" {
  is_killed = each(false, true)
  with_three_cellars((ann, Cellars { room, cave, rack }) => {
    _ = add_bottle(ann, rack, red_2020)
    red = move(ann, add_bottle(ann, room, red_2020), cave, "2025-01-01")
    for cellar in [room, cave, rack] { settle(ann, cellar) }
    set_disk_fault(:slow(1s))
    expect post_logs(ann, room, ["2024-01-01T00:00:00Z 230"]).status() == 202
    expect [room, cave, rack].map(it => ann.get(it).json_at("up_to_date"))
      == ["true", "false", "true"]
    if is_killed {
      kill()
      start([])
    }

    expect forecast_of(ann, red).window_and_age() == "2027-05-31 to 2046-04-29, aged 2778"
    expect post_logs(ann, room, ["2025-01-01T00:00:00Z 850"]).status() == 202
    expect forecast_of(ann, red).window_and_age() == "2027-05-31 to 2046-04-29, aged 2778"
  })
}

test "a thinning reaches a bottle that has left" {
  with_three_cellars((ann, Cellars { cave, rack, .. }) => {
    expect post_logs(ann, rack, [year_of_spikes()]).status() == 202
    red = move(ann, add_bottle(ann, rack, red_2020), cave, "2025-01-01")
    expect forecast_of(ann, red).window() == "2027-05-31 to 2046-01-25"
    expect post_thin(ann, rack, "2024-01-01").status() == 202
    expect forecast_of(ann, red).window() == "2027-05-31 to 2047-03-10"
  })
}
