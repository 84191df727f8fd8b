import tasks
import server/scenarios { stored_rows }
import ./helpers { add_bottle, add_cellar, light_red, post_logs, sign_up, with_server }

with scenarios

test "logs are merged, in whatever order they come" {
  with_server(() => {
    ann = sign_up("ann")
    cellar = add_cellar(ann)
    first = post_logs(ann, cellar, ["2026-01-02T00:00:00Z 130\n2026-01-01T23:59:59Z 120"])
    expect first.status() == 202 and first.body == `{"received":2,"added":2}`

    second = post_logs(ann, cellar, ["2026-01-02T01:00:00+01:00 135", "2026-01-01T06:00:00Z 110"])
    expect second.body == `{"received":2,"added":1}`
    expect ann.get(cellar).int_at("readings") == 3
  })
}

test "one bad line refuses the whole upload, and says where it is" {
  with_server(() => {
    ann = sign_up("ann")
    cellar = add_cellar(ann)
    good = "2026-01-01T00:00:00Z 130"
    refused = post_logs(ann, cellar, [good, "{good}\n2026-01-02T00:00:00Z 13.5"])
    expect refused.status() == 400 and refused.contains("file 2, line 2: the temperature")
    expect post_logs(ann, cellar, ["# nothing yet"]).status() == 400
    expect ann.post("{cellar}/logs", good, :text).status() == 415
    expect post_logs(sign_up("bo"), cellar, [good]).status() == 404
    expect ann.get(cellar).int_at("readings") == 0
  })
}

test "sensors that upload at the same time lose none of each other's readings" {
  with_server(() => {
    ann = sign_up("ann")
    cellar = add_cellar(ann)
    replies = simulate(only: [], () => {
      tasks.map_index(3, i => post_logs(ann, cellar, [
        "2026-01-01T0{i}:00:00Z 130\n2026-01-01T09:00:00Z 130",
      ]))
    })

    expect replies.sum(reply => reply.int_at("added")) == 4
    expect ann.get(cellar).int_at("readings") == 4
  })
}

test "a cellar is removed with its log, once it has no bottles" {
  with_server(() => {
    ann = sign_up("ann")
    (cellar, other) = (add_cellar(ann), add_cellar(ann))
    for path in [cellar, other] { _ = post_logs(ann, path, ["2026-01-01T00:00:00Z 130"]) }
    bottle = add_bottle(ann, cellar, light_red("2024-12-01"))
    expect ann.delete(cellar).status() == 409
    expect ann.delete(bottle).status() == 204 and ann.delete(cellar).status() == 204
    expect ann.get(cellar).status() == 404 and stored_rows("days").size == 1
  })
}
