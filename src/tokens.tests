// How long a token lasts.
import server/scenarios { TestClient, day, kill, move_clock, start, wait }
import ./helpers { add_cellar, log_in, post_logs, sign_up, skip_to, with_server_on }

with scenarios

fn upload_status(sensor: TestClient, cellar: Str) -> Int {
  post_logs(sensor, cellar, ["2027-01-01T00:00:00Z 130"]).status()
}

fn pass(time: Duration) {
  move_clock(time)
  wait(2s)
}

test "a token that's in use outlasts one that's left unused, and one that logs out" {
  with_server_on("2027-01-07", () => {
    cellar = add_cellar(sign_up("ann"))
    (sensor, unused, leaver) = (log_in("ann"), log_in("ann"), log_in("ann"))
    expect leaver.post("/logout", "").status() == 204 and upload_status(leaver, cellar) == 401
    for days in 1..=400 {
      pass(day)
      if days % 20 == 0 { expect upload_status(sensor, cellar) == 202 }
      if days == 31 { expect upload_status(unused, cellar) == 401 }
    }
  })
}

type Token = first | second | third

table Gap     | time: Duration {
  short       | 24h * 11
  long        | 24h * 20
  nearly_idle | 24h * 30 - 3h
  just_idle   | 24h * 30 + 3h
}

type Event = upload(Token) | all_upload_after(Gap) | pause(Gap) | log_out(Token) | crash
type Events = List<Event> where it.size <= 12

test "a token works until it logs out or has been unused for 30 days" (events: Events) {
  with_server_on("2027-01-07", () => {
    sensors = [sign_up("ann"), log_in("ann"), log_in("ann")]
    cellar = add_cellar(sensors[0])
    var ends = List.filled(sensors.size, Clock.now() + day * 30)
    for event in events + [:all_upload_after(:short)] {
      var uploaders = List<Token>()
      match event {
        :upload(token) => uploaders.push(token)
        :all_upload_after(gap) => {
          pass(gap.time)
          uploaders.extend(Token.all)
        }
        :pause(gap) => pass(gap.time)
        :log_out(token) => {
          _ = sensors[Int(token)].post("/logout", "")
          ends[Int(token)] = Clock.now()
        }
        :crash => {
          wait(61s)  // A token's last use is saved once a minute.
          kill()
          start([])
        }
      }

      for token in uploaders {
        is_live = Clock.now() < ends[Int(token)]
        expect upload_status(sensors[Int(token)], cellar) == if is_live { 202 } else { 401 }
        if is_live { ends[Int(token)] = Clock.now() + day * 30 }
      }
    }
  })
}

test "a token that's always in use ends ten years after its login" {
  with_server_on("2027-01-07", () => {
    sensor = sign_up("ann")
    cellar = add_cellar(sensor)
    for _ in 0..152 {
      pass(day * 24)
      expect upload_status(sensor, cellar) == 202
    }

    pass(47h)  // That's an hour short of 3,650 days.
    expect upload_status(sensor, cellar) == 202
    pass(2h)
    expect upload_status(sensor, cellar) == 401
  })
}

test "a 21st session ends the one that was used longest ago" {
  with_server_on("2027-01-07", () => {
    var sensors: List<TestClient> = [sign_up("ann")]
    cellar = add_cellar(sensors[0])
    for _ in 0..20 {
      pass(day)
      expect upload_status(sensors[0], cellar) == 202
      sensors.push(log_in("ann"))
    }

    for i, sensor in sensors {
      expect upload_status(sensor, cellar) == if i == 1 { 401 } else { 202 }
    }
  })
}

test "a clock that's over 30 days ahead ends a token, even once it's put right" {
  with_server_on("2027-01-07", () => {
    ann = sign_up("ann")
    cellar = add_cellar(ann)
    for date in ["2027-02-07", "2027-01-07"] { skip_to(date) }
    expect ann.get(cellar).status() == 401
    expect log_in("ann").get(cellar).status() == 200
  })
}
