// POST /cellars/:cellar/moves
import tasks
import server/scenarios {
  TestClient, anonymous, day, move_clock, set_disk_fault, set_peer, stored_rows, wait,
}
import ./helpers {
  Cellars, TestBottle, add_bottle, add_cellar, bottle_path, forecast_of, id_of, move, post_move,
  red_2020, settle, sign_up, stays_of, with_three_cellars,
}

with scenarios

test "a bottle that's moved keeps its id and its past, and its old cellar is kept for it" {
  with_three_cellars((ann, Cellars { room, cave, .. }) => {
    red = add_bottle(ann, room, red_2020)
    expect forecast_of(ann, red).window() == "2027-05-31 to 2038-02-17"
    set_disk_fault(:slow(1s))
    moved = move(ann, red, cave, "2025-01-01")
    expect ann.get(red).status() == 404 and ann.get("{room}/bottles").int_at("bottles.size") == 0
    expect stays_of(ann, moved) == ["Room from 2022-06-01", "Cave from 2025-01-01"]
    expect ann.get(moved).text_at("forecast.closes_on") == "2038-02-17"
    expect [room, cave].map(it => ann.get(it).json_at("up_to_date")) == ["true", "false"]
    expect forecast_of(ann, moved).window_and_age() == "2027-05-31 to 2046-11-18, aged 2595"

    refused = ann.delete(room)
    expect refused.status() == 409 and refused.text_at("message").contains("has a stay")
    expect ann.delete(moved).status() == 204 and ann.delete(room).status() == 204
  })
}

test "a move can be undone, corrected or followed by another, but not put before the last" {
  with_three_cellars((ann, Cellars { room, cave, rack }) => {
    red = move(ann, add_bottle(ann, room, red_2020), cave, "2025-01-01")
    for to in [room, rack] {
      expect post_move(ann, [red], to, "2024-12-31").status() == 409
    }

    (to, on, later_stays, closes_on, removal) = each(
      (room, "2025-01-01", "", "2038-02-17", 204),
      (rack, "2025-01-01", "Rack from 2025-01-01", "2044-09-10", 204),
      (room, "2026-01-01", "Cave from 2025-01-01, Room from 2026-01-01", "2038-07-13", 409),
    )

    moved = move(ann, red, to, on)
    stays = stays_of(ann, moved)
    expect stays[0] == "Room from 2022-06-01" and stays[1..].join(", ") == later_stays
    expect forecast_of(ann, moved).window() == "2027-05-31 to {closes_on}"
    expect ann.delete(cave).status() == removal
  })
}

test "a move that's refused moves nothing, and gets the first of 400, 404 and 409" {
  with_three_cellars((ann, Cellars { room, cave, rack }) => {
    bo = sign_up("bo")
    (red, racked, theirs) =
      (add_bottle(ann, room, red_2020), add_bottle(ann, rack, red_2020), add_cellar(bo))
    late =
      add_bottle(ann, room, TestBottle(2020, "full_red", "2022-06-01", arrived_on: "2026-06-01"))
    for cellar in [room, rack] { settle(ann, cellar) }
    rows = ["cellars", "bottles"].map(table => stored_rows(table))

    early = post_move(ann, [red, late], cave, "2026-05-31")
    expect early.status() == 409 and early.text_at("message").contains(id_of(late))
    expect not early.contains(id_of(red))
    expect post_move(ann, [red], cave, "0001-01-01").status() == 409

    expect post_move(ann, [red, racked], cave, "2026-05-31").status() == 404
    expect post_move(ann, [late, racked], cave, "2026-05-31").status() == 404
    missing = post_move(ann, [late], "/cellars/none", "2026-05-31")
    expect missing.status() == 404
      and post_move(ann, [red], theirs, "2026-05-31").body == missing.body
    expect post_move(bo, [red], theirs, "2026-05-31").body == missing.body
    long = "/" + "x".repeat(40_000)
    expect post_move(ann, [red], long, "2026-05-31").status() == 404
    expect post_move(ann, [red, long], cave, "2026-05-31").status() == 404
    expect post_move(anonymous(), [red], cave, "2026-05-31").status() == 401

    for client in [ann, bo] {
      expect post_move(client, [red, red], cave, "2026-05-31").status() == 400
      expect post_move(client, [red], room, "2026-05-31").status() == 400
      for on in ["2027-01-09", "2026-02-30", ""] {
        expect post_move(client, [red], cave, on).status() == 400
      }

      (to, on, bottles) =
        (`"to":"` + id_of(cave) + `"`, `"on":"2026-05-31"`, `"bottles":["` + id_of(red) + `"]`)
      for fields in ["{to},{on},\"bottles\":[]", "{to},{on}", "{to},{bottles}", "{on},{bottles}"] {
        expect client.post("{room}/moves", "\{{fields}}").status() == 400
      }
    }

    expect ["cellars", "bottles"].map(table => stored_rows(table)) == rows
    _ = move(ann, red, cave, "2027-01-08")
  })
}

test "a bottle may have 20 stays" {
  with_three_cellars((ann, Cellars { room, cave, .. }) => {
    var red = add_bottle(ann, room, red_2020)
    for date in 1..=19 {
      red = move(ann, red, if date % 2 == 1 { cave } else { room }, "2026-01-{date.zero_pad(2)}")
    }

    expect stays_of(ann, red).size == 20
    refused = post_move(ann, [red], room, "2026-01-20")
    expect refused.status() == 409 and refused.text_at("message").contains(id_of(red))
    red = move(ann, red, room, "2026-01-19")
    expect stays_of(ann, red).size == 19

    // Its other stays in Cave still count.
    expect ann.delete(cave).status() == 409
  })
}

test "a move takes up to 1,000 bottles" {
  with_three_cellars((ann, Cellars { room, cave, .. }) => {
    reds = tasks.map_index(1_001, max_tasks: 50, _ => add_bottle(ann, room, red_2020))
    expect post_move(ann, reds, cave, "2025-01-01").status() == 400
    expect post_move(ann, reds[..1_000], cave, "2025-01-01").int_at("moved") == 1_000
    settle(ann, cave)
    expect ann.get("{cave}/bottles?limit=1000").body.count("2046-11-18") == 1_000
    expect ann.get("{room}/bottles").int_at("bottles.size") == 1
  })
}

test "a move that lists far too many bottles gets 400, or 413 once its body is over 64 KiB" {
  with_three_cellars((ann, Cellars { room, cave, .. }) => {
    for (count, status) in [(1_500, 400), (2_000, 413)] {
      bottles = List.filled_by(count, i => bottle_path(room, i.zero_pad(32)))
      expect post_move(ann, bottles, cave, "2025-01-01").status() == status
    }
  })
}

test "a bottle whose mail is overdue can be moved after the clock has been set back" {
  with_three_cellars((ann, Cellars { room, cave, .. }) => {
    set_peer("smtp", :down)
    ready =
      add_bottle(ann, room, TestBottle(2010, "full_red", "2012-06-01", arrived_on: "2012-06-01"))
    wait(6m)
    move_clock(-1h)
    _ = move(ann, ready, cave, "2025-01-01")
  })
}

fn count_in(client: TestClient, cellar: Str) -> Int {
  client.get("{cellar}/bottles").int_at("bottles.size")
}

test "of two moves of the same bottle at the same time, one moves all and the other none" {
  with_three_cellars((ann, Cellars { room, cave, rack }) => {
    reds = List.filled_by(3, _ => add_bottle(ann, room, red_2020))
    statuses = simulate(
      only: [],
      () => tasks.all(
        () => post_move(ann, reds[..2], cave, "2025-01-01").status(),
        () => post_move(ann, reds[1..].reversed(), rack, "2025-01-01").status(),
      ),
    )

    counts = [room, cave, rack].map(it => count_in(ann, it))
    expect (statuses == (202, 404) and counts == [1, 2, 0])
      or (statuses == (404, 202) and counts == [1, 0, 2])
  })
}

test "a move and the removal of the cellar that it's to don't both succeed" {
  with_three_cellars((ann, Cellars { room, cave, .. }) => {
    red = add_bottle(ann, room, red_2020)
    statuses = simulate(
      only: [],
      () => tasks.all(
        () => post_move(ann, [red], cave, "2025-01-01").status(),
        () => ann.delete(cave).status(),
      ),
    )

    expect statuses == (202, 409) or statuses == (404, 204)
    expect stored_rows("bottles").size == 1
  })
}

test "whatever fails, a move is saved whole or not at all, and reaches the forecasts" {
  with_three_cellars((ann, Cellars { room, cave, .. }) => {
    reds = List.filled_by(2, _ => add_bottle(ann, room, red_2020))
    settle(ann, room)
    reply = simulate(() => {
      sent = post_move(ann, reds, cave, "2025-01-01")
      wait(1s)
      sent
    })

    is_saved = count_in(ann, cave) > 0
    if reply.end is :status(202) { expect is_saved }
    (cellar, closes_on) = if is_saved { (cave, "2046-11-18") } else { (room, "2038-02-17") }
    for red in reds {
      expect forecast_of(ann, bottle_path(cellar, id_of(red))).closes_on == closes_on
    }

    expect stored_rows("bottles").size == 2
  })
}

test "a collector who leaves takes their moved bottles, and the cellars that those came from" {
  with_three_cellars((ann, Cellars { room, cave, .. }) => {
    _ = move(ann, add_bottle(ann, room, red_2020), cave, "2025-01-01")
    expect ann.delete("/me").status() == 204
    wait(1m)
    expect ["cellars", "bottles", "days", "stay_counts", "kit_jobs"].all(
      table => stored_rows(table).is_empty()
    )
  })
}
