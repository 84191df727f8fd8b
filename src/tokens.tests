// How long a token lasts.
import server/scenarios { TestClient, day, move_clock, wait }
import ./helpers { add_cellar, log_in, post_logs, sign_up, with_server_on }

with scenarios

fn upload_status(sensor: TestClient, cellar: Str) -> Int {
  post_logs(sensor, cellar, ["2027-01-01T00:00:00Z 130"]).status()
}

fn pass(time: Duration) {
  move_clock(time)
  wait(2s)
}

test "a token that's in use outlasts one that's left unused, and one that logs out" {
  with_server_on("2027-01-07", () => {
    cellar = add_cellar(sign_up("ann"))
    (sensor, unused, leaver) = (log_in("ann"), log_in("ann"), log_in("ann"))
    expect leaver.post("/logout", "").status() == 204 and upload_status(leaver, cellar) == 401
    for days in 1..=400 {
      pass(day)
      if days % 20 == 0 { expect upload_status(sensor, cellar) == 202 }
      if days == 31 { expect upload_status(unused, cellar) == 401 }
    }
  })
}
