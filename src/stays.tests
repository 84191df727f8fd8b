// A bottle's forecast follows it from cellar to cellar.
import server/scenarios
import ./helpers {
  id_of, post_arrival, stays_of, with_three_cellars, forecast_of, Cellars, post_bottle,
}

with scenarios

test "the time before a bottle arrived counts at the reference" {
  with_three_cellars((ann, Cellars { room, .. }) => {
    added = post_arrival(ann, room, 2010, "2012-06-01", "2027-01-07")
    expect added.json_at("stays") == `[{"cellar":"` + id_of(room) + `","from":"2027-01-07"}]`
    bought = "{room}/bottles/{added.text_at("id")}"
    expect stays_of(ann, bought) == ["Room from 2027-01-07"]
    expect forecast_of(ann, bought) == "2017-05-31 to 2032-12-30, aged 5850"
    expect ann.get(bought).int_at("forecast.age_days") == 5_850

    kept = "{room}/bottles/{post_bottle(ann, room, 2010, "full_red", "2012-06-01").text_at("id")}"
    expect stays_of(ann, kept) == ["Room from 2012-06-01"]
    expect forecast_of(ann, kept) == "2017-05-31 to 2028-02-17, aged 8516"
    expect ann.get("{room}/bottles").json_at("bottles.0.stays") == added.json_at("stays")
  })
}

test "a bottle arrives from its bottling date to tomorrow" {
  with_three_cellars((ann, Cellars { room, .. }) => {
    for date in ["2012-05-31", "2027-01-09", "2020-02-30", ""] {
      expect post_arrival(ann, room, 2010, "2012-06-01", date).status() == 400
    }

    for date in ["2012-06-01", "2027-01-08"] {
      expect post_arrival(ann, room, 2010, "2012-06-01", date).text_at("stays.0.from") == date
    }
  })
}
