import tasks
import server/scenarios { anonymous, becomes_true, stored_rows }
import ./helpers {
  TestBottle, add_bottle, add_cellar, bottle_path, id_of, light_red, post_bottle, sign_up,
  with_server, with_server_on,
}

with scenarios

test "a bottle is recorded, shown and removed" {
  with_server(() => {
    ann = sign_up("ann")
    cellar = add_cellar(ann)
    added = post_bottle(ann, cellar, TestBottle(2019, "full_red", "2021-06-15"))
    expect added.status() == 201

    bottle = bottle_path(cellar, added.text_at("id"))
    shown = ann.get(bottle)
    expect shown.text_at("producer") == "Domaine ann" and shown.int_at("vintage") == 2019
    expect shown.text_at("style") == "full_red" and shown.text_at("bottled_on") == "2021-06-15"
    expect ann.delete(bottle).status() == 204
    expect ann.get(bottle).status() == 404
  })
}

test "a bottle that can't exist is refused" {
  with_server(() => {
    ann = sign_up("ann")
    cellar = add_cellar(ann)
    expect post_bottle(ann, cellar, TestBottle(2022, "rose", "2021-12-31")).status() == 400
    expect post_bottle(ann, cellar, TestBottle(2026, "rose", "2027-03-03")).status() == 400
    expect post_bottle(ann, cellar, TestBottle(1799, "rose", "1800-01-01")).status() == 400
    expect post_bottle(ann, cellar, TestBottle(2020, "rose", "2021-02-29")).status() == 400
    expect post_bottle(ann, cellar, TestBottle(2020, "cider", "2021-01-01")).status() == 400
    expect post_bottle(ann, "/cellars/none", TestBottle(2020, "rose", "2021-01-01")).status() == 404
    expect post_bottle(ann, cellar, TestBottle(2026, "rose", "2027-03-02")).status() == 201
  })
}

test "a cellar's or a producer's name may have 200 bytes" {
  with_server_on("2027-01-07", () => {
    ann = sign_up("ann")
    cellar = add_cellar(ann)
    longest = "é".repeat(100)
    for (name, status) in [(longest, 201), ("{longest}a", 400)] {
      expect ann.post("/cellars", json.object().put("name", name).finish()).status() == status
      bottle = json.object()
        .put("producer", name)
        .put("vintage", 2020)
        .put("style", "full_red")
        .put("bottled_on", "2022-06-01")
      expect ann.post("{cellar}/bottles", bottle.finish()).status() == status
    }
  })
}

test "a cellar's bottles come in pages, oldest entry first" {
  with_server(() => {
    ann = sign_up("ann")
    (cellar, other) = (add_cellar(ann), add_cellar(ann))
    for year in 2021..=2023 { _ = add_bottle(ann, cellar, light_red("{year}-12-01")) }
    _ = add_bottle(ann, other, light_red("2024-12-01"))

    first = ann.get("{cellar}/bottles?limit=2")
    expect first.int_at("bottles.size") == 2 and first.int_at("bottles.0.vintage") == 2021
    rest = ann.get("{cellar}/bottles?from={first.text_at("next")}")
    expect rest.int_at("bottles.size") == 1 and rest.json_at("next") == "null"
  })
}

test "a page has 100 bottles, unless it's given a limit from 1 to 1,000" {
  with_server_on("2027-01-07", () => {
    ann = sign_up("ann")
    cellar = add_cellar(ann)
    added = List.filled_by(101, _ => add_bottle(ann, cellar, light_red("2024-12-01")))

    first = ann.get("{cellar}/bottles")
    expect first.int_at("bottles.size") == 100
    for i in 0..100 { expect first.text_at("bottles.{i}.id") == id_of(added[i]) }
    rest = ann.get("{cellar}/bottles?from={first.text_at("next")}")
    expect rest.int_at("bottles.size") == 1 and rest.text_at("bottles.0.id") == id_of(added[100])
    expect rest.json_at("next") == "null"
    for limit in [0, 1_001] {
      expect ann.get("{cellar}/bottles?limit={limit}").status() == 400
    }
  })
}

test "when two requests remove the same bottle, only one succeeds" {
  with_server(() => {
    ann = sign_up("ann")
    bottle = add_bottle(ann, add_cellar(ann), light_red("2024-12-01"))
    statuses = simulate(only: [], () => tasks.map_index(2, _ => ann.delete(bottle).status()))
    expect statuses.has(204) and statuses.has(404)
  })
}

test "a collector who leaves takes their bottles with them" {
  with_server(() => {
    (ann, bo) = (sign_up("ann"), sign_up("bo"))
    for client in [ann, bo] {
      _ = add_bottle(client, add_cellar(client), light_red("2024-12-01"))
    }

    expect ann.delete("/me").status() == 204
    expect becomes_true(1m, () => stored_rows("cellars").size == 1)
    expect stored_rows("bottles").size == 1
  })
}

test "anyone can list the styles" {
  with_server(() => {
    expect anonymous().get("/styles").json_at("styles.0")
      == `{"name":"rose","min_age_days":90,"span_days":730}`
  })
}
