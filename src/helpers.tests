// What the scenario tests share.
import json
import multipart
import time
import server/scenarios {
  Reply, TestClient, anonymous, as_user, becomes_true, checkpoint, last_as_reply,
  mail_relay_address, day, move_clock, start,
}
import ./logs
import ./main as service

// The scene begins on 2027-03-01, just after 09:00 UTC.
pub fn with_server(scene: fn()) {
  scenarios.run(service.main, settings: mail_settings(), scene)
}

// The same, on another date.
pub fn with_server_on(date: Str, scene: fn()) {
  scenarios.run(service.main, autostart: false, settings: mail_settings(), () => {
    set_date(date)
    start([])
    scene()
  })
}

// Moves the clock by whole days.
pub fn set_date(date: Str) {
  wanted = time.Date.parse(date) else panic("that's a date")
  move_clock(day * time.days_between(time.date(Clock.now()), wanted))
}

// The same server, but a recomputation takes a turn for every two bottles.
pub fn with_small_batches(scene: fn()) { scenarios.run(main, settings: mail_settings(), scene) }

// Only a function of this name gets fresh providers at each restart.
fn main() {
  service.serve(batch_size: 2, allowance: logs.usual_allowance)
}

pub fn mail_settings() -> List<Text> {
  ["SMTP={mail_relay_address("smtp")}", "MAIL_FROM=cellar@example.com"]
}

// Asks for a sign-up code, and reads it from the mail.
pub fn mailed_code(name: Str) -> Text {
  since = checkpoint()
  _ = anonymous().post("/codes", json.object().put("email", "{name}@example.com").finish())
  expect becomes_true(20s, () => not since.outgoing_calls("MAIL {name}@example.com").is_empty())
  mail = last_as_reply(since.outgoing_calls("MAIL {name}@example.com"))
  mail.body.words().last() else panic("the mail ends with the code")
}

pub fn post_join(name: Str, code: Str) -> Reply {
  form = json.object().put("email", "{name}@example.com").put("password", "{name} password")
  anonymous().post("/join", form.put("code", code).finish())
}

pub fn sign_up(name: Str) -> TestClient {
  as_user(name).with_login(post_join(name, mailed_code(name)))
}

pub fn log_in(name: Str) -> TestClient {
  form = json.object().put("email", "{name}@example.com").put("password", "{name} password")
  as_user(name).with_login(anonymous().post("/login", form.finish()))
}

// Returns the cellar's path.
pub fn add_cellar(client: TestClient) -> Text {
  added = client.post("/cellars", json.object().put("name", "{client.name}'s cellar").finish())
  "/cellars/{added.text_at("id")}"
}

pub fn post_bottle(
  client: TestClient,
  cellar: Str,
  vintage: Int,
  style: Str,
  bottled_on: Str,
) -> Reply {
  body = json.object()
    .put("producer", "Domaine {client.name}")
    .put("vintage", vintage)
    .put("style", style)
    .put("bottled_on", bottled_on)
  client.post("{cellar}/bottles", body.finish())
}

// Adds a light red that's bottled in its vintage year, and returns its path. At the reference, it
// opens after 365 days and closes after 2,555.
pub fn add_bottle(client: TestClient, cellar: Str, bottled_on: Str) -> Text {
  vintage = bottled_on[..4].to_int() else panic("a date begins with its year")
  "{cellar}/bottles/{post_bottle(client, cellar, vintage, "light_red", bottled_on).text_at("id")}"
}

// Adds a 2020 full red that was bottled on 2022-06-01, and returns its path.
pub fn add_red(client: TestClient, cellar: Str) -> Text {
  "{cellar}/bottles/{post_bottle(client, cellar, 2020, "full_red", "2022-06-01").text_at("id")}"
}

// Uploads each text as a file of one form.
pub fn post_logs(client: TestClient, cellar: Str, logs: [Str]) -> Reply {
  post_form(client, cellar, logs.map(log => log_file(log)))
}

pub fn log_file(log: Str) -> multipart.Part { :file("log", "sensor.log", "text/plain", log.bytes) }

pub fn post_form(client: TestClient, cellar: Str, parts: [multipart.Part]) -> Reply {
  form = multipart.encode(parts) catch _ { panic("these names are plain") }
  client.with_header("content-type", form.content_type)
    .call_with_bytes("POST", "{cellar}/logs", form.body)
}

// A log that thinning would take one reading from.
pub fn hour_of_three(date: Str) -> Text {
  "{date}T06:00:00Z 120\n{date}T06:20:00Z 140\n{date}T06:40:00Z 130"
}

pub fn post_thin(client: TestClient, cellar: Str, before: Str) -> Reply {
  client.post("{cellar}/logs/thin", json.object().put("before", before).finish())
}

// Waits until the cellar's forecasts cover all that it has been sent.
pub fn settle(client: TestClient, cellar: Str) {
  expect becomes_true(15m, () => client.get(cellar).json_at("up_to_date") == "true")
}
