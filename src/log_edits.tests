import server/saved_state

test "a collector's cellars share the quota of readings, and a correction takes none of it" {
  var state = State {}
  for (owner, id, reading_count) in [
    ("ann", "full", 4_999_999),
    ("ann", "new", 0),
    ("bo", "his", 9),
  ] {
    state.cellars.put((owner, id), Private(owner, Cellar { name: "Home", reading_count }))
  }

  ann = access.writer_for(saved_state.fake_tx("ann", Moment.epoch()))
  expect add_readings(edit state, ann, "new", [Reading { at: 0, tenths: 130 }]) == 1
  expect add_readings(edit state, ann, "new", [Reading { at: 0, tenths: 140 }]) == 0
  expect add_readings(edit state, ann, "new", [Reading { at: 1, tenths: 130 }]) fails error.Error {
    status: 409,
    ..,
  }
}

test "a full log points to thinning, which frees the quota for any of the collector's cellars" {
  var state = State {}
  for (id, reading_count) in [("full", 4_999_997), ("new", 0)] {
    state.cellars.put(("ann", id), Private("ann", Cellar { name: "Home", reading_count }))
  }

  ann = access.writer_for(saved_state.fake_tx("ann", Moment.epoch()))
  hour = List.filled_by(3, at => Reading { at, tenths: 130 })
  expect add_readings(edit state, ann, "full", hour) == 3
  var refused = copy state, message = ""
  _ = add_readings(edit refused, ann, "new", hour[..1]) catch e { message = "{e}" }
  expect message.contains("POST /cellars/:cellar/logs/thin")

  expect thin_log(edit state, ann, "full", time.Date { year: 1970, month: 1, day: 2 }) == 1
  expect add_readings(edit state, ann, "new", hour[..1]) == 1
}
