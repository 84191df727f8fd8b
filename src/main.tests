// These tests run the real server on a simulated network, disk and clock.
import tasks
import server/access_test { Customer }
import server/request_search
import server/scenarios { Reply, TestClient, anonymous, as_user, day, wait }
import server/two_worlds
import ./helpers {
  add_bottle, add_cellar, hour_of_three, light_red, log_in, mailed_code, post_bottle, post_join,
  post_logs, post_move, post_removal, post_thin, put_dates, rose_2024, sign_up, with_server,
}

with scenarios

fn post_cellar(client: TestClient, key: Int) -> Reply {
  client.with_header("idempotency-key", "key-{key}").post("/cellars", `{"name":"Home"}`)
}

test "whatever fails, an acknowledged cellar is kept and a retry doesn't save it twice" {
  with_server(() => {
    ann = sign_up("ann")
    replies = simulate(() => tasks.map_index(2, i => post_cellar(ann, i)))
    for i, reply in replies {
      retry = post_cellar(ann, i)
      expect retry.status() == 201
      if reply.end is :status(201) { expect retry.text_at("id") == reply.text_at("id") }
    }

    expect ann.get("/cellars").int_at("cellars.size") == 2
  })
}

test "signing up takes a code that was mailed to that address" {
  with_server(() => {
    code = mailed_code("ann")
    expect post_join("bo", code).status() == 403
    expect post_join("ann", "k7qm-2x9d-ht4b").status() == 403
    expect post_join("ann", code).status() == 201
    expect log_in("ann").get("/cellars").status() == 200
  })
}

test "an old session needs the password to delete the account" {
  with_server(() => {
    ann = sign_up("ann")
    wait(day)
    expect ann.delete("/me").status() == 403
    expect ann.call("DELETE", "/me", `{"password":"ann password"}`).status() == 204
  })
}

test "the health check needs no token" {
  with_server(() => { expect anonymous().get("/healthz").status() == 200 })
}

// The next three tests find each route by themselves. If one of them can't make a request work,
// send that route one here.
fn set_up_customer(name: Str) -> Customer {
  (owner, spare) = (sign_up(name), log_in(name))
  cellar = add_cellar(owner)
  _ = put_dates(
    owner,
    add_bottle(owner, cellar, light_red("2024-12-01")),
    "2026-06-01",
    "2030-01-01",
  )
  _ = post_logs(owner, cellar, ["2026-01-01T00:00:00Z 150"])
  _ = post_logs(owner, cellar, [hour_of_three("2025-06-01")])
  _ = post_thin(owner, cellar, "2025-06-02")
  _ = post_logs(owner, cellar, [hour_of_three("2025-06-01")])  // There's more to thin.
  _ = post_removal(owner, cellar, "2026-01-01", "2026-01-02")
  _ = post_logs(owner, cellar, ["2026-01-01T00:00:00Z 150"])  // And more to remove.
  _ = post_move(
    owner,
    [add_bottle(owner, cellar, light_red("2024-12-01"))],
    add_cellar(owner),
    "2025-01-01",
  )
  _ = owner.delete(add_cellar(owner))
  _ = add_cellar(owner)  // Only an empty one can be removed.
  Customer { people: [owner], leavers: [(spare, spare.new_request("POST", "/logout", ""))] }
}

test "each route keeps collectors apart" {
  set_time_limit(5m)
  access_test.run(with_server, set_up_customer)
}

// This fails if a request breaks a rule in state_rules.stet, causes a panic or gets a 500.
test "no sequence of requests breaks a rule" (seed: request_search.Seed) {
  request_search.run(with_server, seed, set_up_customer)
}

test "nobody else can tell that Ann has a cellar, a bottle or a log" {
  set_time_limit(5m)
  two_worlds.run(with_server, worlds => {
    (ann, bo) = (set_up_customer("ann").people[0], set_up_customer("bo").people[0])
    (cellar, other) = (add_cellar(ann), add_cellar(ann))
    bottle = add_bottle(ann, cellar, light_red("2024-12-01"))
    theirs = add_cellar(bo)
    log = "2026-01-01T00:00:00Z 150"
    _ = worlds.secretly(owner: ann, outsiders: [bo, anonymous()], () => {
      _ = post_logs(ann, add_cellar(ann), [log])
      _ = post_logs(ann, cellar, [log, hour_of_three("2025-06-01")])
      _ = post_thin(ann, cellar, "2026-01-02")
      _ = post_removal(ann, cellar, "2026-01-01", "2026-01-02")
      _ = put_dates(ann, bottle, "2026-06-01", "2030-01-01")
      _ = post_move(ann, [bottle], other, "2025-01-01")
      post_bottle(ann, cellar, rose_2024)
    })

    for outsider in [bo, anonymous()] {
      _ = post_logs(outsider, cellar, [log])
      _ = post_thin(outsider, cellar, "2026-01-02")
      _ = post_removal(outsider, cellar, "2025-01-01", "2026-01-02")
      _ = put_dates(outsider, bottle, "", "2031-01-01")
      _ = post_move(outsider, [bottle], theirs, "2025-01-01")
      _ = outsider.delete(cellar)
    }
  })
}
