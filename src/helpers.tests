// What the scenario tests share.
import json { Json }
import multipart
import time
import server/scenarios {
  Checkpoint, Reply, TestClient, anonymous, as_user, becomes_true, checkpoint, last_as_reply,
  mail_relay_address, day, move_clock, start, stored_rows, wait,
}
import ./allowance { usual_allowance }
import ./main as service

// The scene begins on 2027-03-01, just after 09:00 UTC.
pub fn with_server(scene: fn()) {
  scenarios.run(service.main, settings: mail_settings(), scene)
}

// The same, on another date.
pub fn with_server_on(date: Str, scene: fn()) {
  scenarios.run(service.main, autostart: false, settings: mail_settings(), () => {
    set_date(date)
    start([])
    scene()
  })
}

// Moves the clock by whole days.
pub fn set_date(date: Str) {
  wanted = time.Date.parse(date) else panic("that's a date")
  move_clock(day * time.days_between(time.date(Clock.now()), wanted))
}

// The same server, but a recomputation takes a turn for every two bottles.
pub fn with_small_batches(scene: fn()) { scenarios.run(main, settings: mail_settings(), scene) }

// Only a function of this name gets fresh providers at each restart.
fn main() { service.serve(batch_size: 2, allowance: usual_allowance) }

pub fn mail_settings() -> List<Text> {
  ["SMTP={mail_relay_address("smtp")}", "MAIL_FROM=cellar@example.com"]
}

// Asks for a sign-up code, and reads it from the mail.
pub fn mailed_code(name: Str) -> Text {
  since = checkpoint()
  _ = anonymous().post("/codes", json.object().put("email", "{name}@example.com").finish())
  expect becomes_true(20s, () => not since.outgoing_calls("MAIL {name}@example.com").is_empty())
  mail = last_as_reply(since.outgoing_calls("MAIL {name}@example.com"))
  mail.body.words().last() else panic("the mail ends with the code")
}

pub fn post_join(name: Str, code: Str) -> Reply {
  form = json.object().put("email", "{name}@example.com").put("password", "{name} password")
  anonymous().post("/join", form.put("code", code).finish())
}

pub fn sign_up(name: Str) -> TestClient {
  as_user(name).with_login(post_join(name, mailed_code(name)))
}

pub fn log_in(name: Str) -> TestClient {
  form = json.object().put("email", "{name}@example.com").put("password", "{name} password")
  as_user(name).with_login(anonymous().post("/login", form.finish()))
}

// Returns the cellar's path.
pub fn add_cellar(client: TestClient) -> Text {
  added = client.post("/cellars", json.object().put("name", "{client.name}'s cellar").finish())
  "/cellars/{added.text_at("id")}"
}

// A bottle to send, which needn't be valid. Its producer is named after whoever sends it.
pub data TestBottle { vintage: Int, style: Text, bottled_on: Text, arrived_on: Text? }

pub fn TestBottle.new(
  vintage: Int,
  style: Str,
  bottled_on: Str,
  arrived_on: Str? = none,
) -> TestBottle {
  TestBottle { vintage, style, bottled_on, arrived_on }
}

// Beside each is its window at the reference.
pub const red_2020 = TestBottle(2020, "full_red", "2022-06-01")         // 2027-05-31 to 2045-12-26
pub const light_red_2022 = TestBottle(2022, "light_red", "2023-06-01")  // 2024-05-31 to 2029-12-30
pub const rose_2024 = TestBottle(2024, "rose", "2025-03-01")            // 2025-05-30 to 2027-04-01

// A light red that's bottled in its vintage year. At the reference, it opens after 365 days and
// closes after 2,555.
pub fn light_red(bottled_on: Str) -> TestBottle {
  vintage = bottled_on[..4].to_int() else panic("a date begins with its year")
  TestBottle(vintage, "light_red", bottled_on)
}

pub fn post_bottle(client: TestClient, cellar: Str, bottle: TestBottle) -> Reply {
  var body = json.object()
    .put("producer", "Domaine {client.name}")
    .put("vintage", bottle.vintage)
    .put("style", bottle.style)
    .put("bottled_on", bottle.bottled_on)
  if bottle.arrived_on is some(date) { body = body.put("arrived_on", date) }
  client.post("{cellar}/bottles", body.finish())
}

// Returns the bottle's path.
pub fn add_bottle(client: TestClient, cellar: Str, bottle: TestBottle) -> Text {
  bottle_path(cellar, post_bottle(client, cellar, bottle).text_at("id"))
}

pub fn bottle_path(cellar: Str, id: Str) -> Text { "{cellar}/bottles/{id}" }

// The path of the cellar that a bottle's path names.
fn cellar_of(bottle: Str) -> Str { bottle.cut_text("/bottles/").0 }

// The id at the end of a cellar's or a bottle's path.
pub fn id_of(path: Str) -> Str { path.cut_last('/').1 else panic("that's a path") }

// Uploads each text as a file of one form.
pub fn post_logs(client: TestClient, cellar: Str, logs: [Str]) -> Reply {
  post_form(client, cellar, logs.map(log => log_file(log)))
}

pub fn log_file(log: Str) -> multipart.Part { :file("log", "sensor.log", "text/plain", log.bytes) }

pub fn post_form(client: TestClient, cellar: Str, parts: [multipart.Part]) -> Reply {
  form = multipart.encode(parts) catch _ { panic("these names are plain") }
  client.with_header("content-type", form.content_type)
    .call_with_bytes("POST", "{cellar}/logs", form.body)
}

// A log that thinning would take one reading from.
pub fn hour_of_three(date: Str) -> Text {
  "{date}T06:00:00Z 120\n{date}T06:20:00Z 140\n{date}T06:40:00Z 130"
}

// A log of 2023 with a hot reading in every hour, so that thinning it moves a forecast.
pub fn year_of_spikes() -> Text {
  var log = ""
  for hour in 0..8_760 {
    for (second, tenths) in [(0, 130), (1_200, 331), (3_599, 130)] {
      log.add("{Moment.from_seconds(1_672_531_200 + hour * 3_600 + second)} {tenths}\n")
    }
  }

  log
}

pub fn post_thin(client: TestClient, cellar: Str, before: Str) -> Reply {
  client.post("{cellar}/logs/thin", json.object().put("before", before).finish())
}

pub fn post_removal(client: TestClient, cellar: Str, from: Str, before: Str) -> Reply {
  client.post(
    "{cellar}/logs/remove",
    json.object().put("from", from).put("before", before).finish(),
  )
}

// A cellar's saved log, a line for each reading.
pub fn saved_log(cellar: Str) -> List<Text> {
  rows = stored_rows("days").filter(row => row.key.contains(cellar.trim_prefix("/cellars/")))
  rows.flat_map(row => {
    json.parse(row.value).at("row").at("readings").items().map(it => {
      "{Moment.from_seconds(it.at("at").int())} {it.at("tenths").int()}".replace(".000", "")
    })
  })
}

// Waits until the cellar's forecasts cover all that it has been sent.
pub fn settle(client: TestClient, cellar: Str) {
  expect becomes_true(15m, () => client.get(cellar).json_at("up_to_date") == "true")
}

// The paths of three cellars. Room has been at 18 °C since 2007, and Cave at 11 °C since 2020. Rack
// has no readings.
pub data Cellars { room: Text, cave: Text, rack: Text }

// They're Ann's, and it's 2027-01-07.
pub fn with_three_cellars(scene: fn(TestClient, Cellars)) {
  with_server_on("2027-01-07", () => {
    ann = sign_up("ann")
    paths = ["Room", "Cave", "Rack"].map(name => {
      "/cellars/{ann.post("/cellars", json.object().put("name", name).finish()).text_at("id")}"
    })

    _ = post_logs(ann, paths[0], ["2007-01-01T00:00:00Z 180"])
    _ = post_logs(ann, paths[1], ["2020-01-01T00:00:00Z 110"])
    scene(ann, Cellars { room: paths[0], cave: paths[1], rack: paths[2] })
  })
}

// A bottle's stays, each as in "Room from 2025-01-01".
pub fn stays_of(client: TestClient, bottle: Str) -> List<Text> {
  shown = client.get(bottle)
  var stays = List<Text>()
  for i in 0..shown.int_at("stays.size") {
    name = client.get("/cellars/{shown.text_at("stays.{i}.cellar")}").text_at("name")
    stays.push("{name} from {shown.text_at("stays.{i}.from")}")
  }

  stays
}

pub data ShownForecast is Json {
  opens_on: Text,
  closes_on: Text,
  as_of: Text,
  age_days: Int,
  effective_age_days: Int,
}

pub fn ShownForecast.window(self) -> Text { "{@opens_on} to {@closes_on}" }

pub fn ShownForecast.window_and_age(self) -> Text { "{@window()}, aged {@effective_age_days}" }

// Waits until a bottle's cellar is up to date, and reads its forecast.
pub fn forecast_of(client: TestClient, bottle: Str) -> ShownForecast {
  settle(client, cellar_of(bottle))
  json.decode<ShownForecast>(client.get(bottle).json_at("forecast"))
}

// Moves bottles out of the cellar that the first of their paths names.
pub fn post_move(client: TestClient, bottles: [Text], to: Str, on: Str) -> Reply {
  ids = bottles.map(it => Text(id_of(it)))
  body = json.object().put("to", id_of(to)).put("on", on).put("bottles", ids)
  client.post("{cellar_of(bottles[0])}/moves", body.finish())
}

// Moves a bottle, and returns its new path.
pub fn move(client: TestClient, bottle: Str, to: Str, on: Str) -> Text {
  reply = post_move(client, [bottle], to, on)
  expect reply.status() == 202 and reply.body == `{"moved":1}`
  bottle_path(to, id_of(bottle))
}

// An empty date is left out.
pub fn put_dates(client: TestClient, bottle: Str, drink_from: Str, drink_by: Str) -> Reply {
  var body = json.object()
  if not drink_from.is_empty() { body = body.put("drink_from", drink_from) }
  if not drink_by.is_empty() { body = body.put("drink_by", drink_by) }
  client.put("{bottle}/dates", body.finish())
}

pub fn subjects(since: Checkpoint, name: Str) -> List<Text> {
  since.outgoing_calls("MAIL {name}@example.com").map(call => Text(call.header("subject")))
}

// Moves the date on, and leaves time for any mail that's then due.
pub fn skip_days(count: Int) {
  move_clock(day * count)
  wait(11m, jumps: 10)
}

pub fn skip_to(date: Str) {
  set_date(date)
  skip_days(0)
}

pub fn bodies(since: Checkpoint, name: Str) -> List<Text> {
  since.outgoing_calls("MAIL {name}@example.com")
    .map(call => Text(call.body.trim().lines().join("|")))
}

// A mail about Ann's `rose_2024`, as `bodies` gives it.
pub fn rose_mail(news: Str, closes: Str) -> Text {
  "1 bottle {news}:|  1 x Domaine ann 2024 (rose) in ann's cellar: opens 2025-05-30, closes {closes}"
}
