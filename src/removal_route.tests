// POST /cellars/:cellar/logs/remove
import server/scenarios { TestClient, kill, start }
import ./helpers {
  add_cellar, add_red, move, post_logs, post_removal, settle, sign_up, with_server_on,
}

with scenarios

// Ann's log began in 2026, but for one reading from a sensor whose clock wasn't set.
fn with_stray_reading(scene: fn(TestClient, Str)) {
  with_server_on("2027-01-07", () => {
    ann = sign_up("ann")
    cave = add_cellar(ann)
    _ = post_logs(ann, cave, ["1970-01-01T00:00:05Z 220\n2026-01-01T00:00:00Z 130"])
    scene(ann, cave)
  })
}

fn closes_on(client: TestClient, bottle: Str) -> Text {
  settle(client, bottle.cut_text("/bottles/").0)
  client.get(bottle).text_at("forecast.closes_on")
}

test "removing a stray reading mends each bottle that has a stay there, even after a kill" {
  with_stray_reading((ann, cave) => {
    reds = [add_red(ann, cave), move(ann, add_red(ann, cave), add_cellar(ann), "2025-01-01")]
    expect reds.map(red => closes_on(ann, red)) == ["2042-10-04", "2043-08-29"]

    reply = post_removal(ann, cave, "1970-01-01", "2026-01-01")
    expect reply.status() == 202 and reply.body == `{"removed":1}`
    kill()
    start([])
    expect ann.get(cave).int_at("readings") == 1
    expect reds.map(red => closes_on(ann, red)) == ["2045-12-26", "2045-12-26"]

    again = post_removal(ann, cave, "1970-01-01", "2026-01-01")
    expect again.status() == 202 and again.body == `{"removed":0}`
  })
}
