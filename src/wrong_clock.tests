// Mail recovers from whatever the server's clock has read.
import tasks
import server/scenarios { checkpoint, day, kill, move_clock, set_disk_fault, set_peer, start, wait }
import ./helpers {
  add_bottle, add_cellar, bodies, light_red, light_red_2022, post_bottle, red_2020, set_date,
  settle, sign_up, skip_days, skip_to, subjects, with_server_on,
}

with scenarios

const red_line =
  "1 x Domaine ann 2020 (full red) in ann's cellar: opens 2027-05-31, closes 2045-12-26"

const light_red_line =
  "1 x Domaine ann 2022 (light red) in ann's cellar: opens 2024-05-31, closes 2029-12-30"

test "a mail from a clock that was years ahead counts as never sent" {
  with_server_on("2027-01-07", () => {
    ann = sign_up("ann")
    cellar = add_cellar(ann)
    first = checkpoint()
    _ = add_bottle(ann, cellar, red_2020)
    _ = post_bottle(ann, cellar, light_red_2022)
    for date in ["2027-01-07", "2037-01-07"] { skip_to(date) }
    expect subjects(first, "ann")
      == ["1 bottle ready to drink", "1 bottle ready to drink, 1 bottle past the window"]

    since = checkpoint()
    set_date("2027-01-07")
    wait(day)
    expect bodies(since, "ann") == ["1 bottle ready to drink:|  {light_red_line}"]

    for (eve, mail) in [
      ("2027-05-30", "1 bottle ready to drink:|  {red_line}"),
      ("2029-11-29", "1 bottle to drink soon:|  {light_red_line}"),
    ] {
      next = checkpoint()
      skip_to(eve)
      expect bodies(next, "ann") == []
      skip_days(1)
      expect bodies(next, "ann") == [mail]
    }
  })
}

test "a mail isn't sent again if the clock is only put back across midnight" {
  with_server_on("2027-05-30", () => {
    ann = sign_up("ann")
    cellar = add_cellar(ann)
    _ = add_bottle(ann, cellar, red_2020)
    settle(ann, cellar)
    since = checkpoint()
    move_clock(15h)
    wait(20m)
    expect subjects(since, "ann") == ["1 bottle ready to drink"]
    move_clock(-30m)  // It's 23:50.
    wait(10m)
    wait(day * 2)
    expect subjects(since, "ann").size == 1
  })
}

test "a clock that's days behind repeats a mail, and the next still comes on its day" {
  with_server_on("2027-01-07", () => {
    ann = sign_up("ann")
    since = checkpoint()
    _ = post_bottle(ann, add_cellar(ann), light_red_2022)
    ready = "1 bottle ready to drink:|  {light_red_line}"
    skip_days(0)
    expect bodies(since, "ann") == [ready]
    skip_to("2026-12-01")
    expect bodies(since, "ann") == [ready, ready]

    for date in ["2027-01-07", "2029-11-29"] { skip_to(date) }
    expect bodies(since, "ann").size == 2
    skip_days(1)
    expect bodies(since, "ann")[2..] == ["1 bottle to drink soon:|  {light_red_line}"]
  })
}

test "a mail that didn't count still doesn't when its date really comes" {
  with_server_on("2027-01-07", () => {
    ann = sign_up("ann")
    _ = add_bottle(ann, add_cellar(ann), red_2020)
    since = checkpoint()
    for date in ["2027-05-31", "2027-01-07", "2027-05-30"] { skip_to(date) }
    expect subjects(since, "ann").size == 1
    skip_days(1)
    expect bodies(since, "ann")[1..] == ["1 bottle ready to drink:|  {red_line}"]
  })
}

table Stage   | reached_after: Duration {
  forecasting | 0s
  gathering   | 5s
  retrying    | 310s
  sending     | 310s
}

test "a mail that's on its way when the clock is put right still comes" {
  (stage, is_restarted) = (each(Stage.all), each(false, true))
  with_server_on("2037-01-07", () => {
    ann = sign_up("ann")
    cellar = add_cellar(ann)
    match stage {
      :forecasting => set_disk_fault(:slow(1s))
      :gathering => {}
      :retrying => set_peer("smtp", :down)
      :sending => set_peer("smtp", :slow(20s))
    }

    _ = post_bottle(ann, cellar, light_red_2022)
    wait(stage.reached_after)
    since = checkpoint()
    if is_restarted { kill() }
    set_date("2027-01-07")
    if is_restarted { start([]) }
    set_peer("smtp", :ok)
    set_disk_fault(:ok)
    wait(30m, jumps: 30)
    expect bodies(since, "ann").count(it => it == "1 bottle ready to drink:|  {light_red_line}")
      == 1
  })
}

test "every collector's mail recovers, whatever fails meanwhile" {
  with_server_on("2037-01-07", () => {
    names = ["ann", "bo"]
    for name in names {
      client = sign_up(name)
      _ = add_bottle(client, add_cellar(client), light_red("2025-01-01"))
    }

    skip_days(0)
    since = checkpoint()
    kill()
    set_date("2027-01-07")
    start([])
    simulate(() => wait(65s))
    wait(30m, jumps: 10)
    for name in names { expect subjects(since, name) == ["1 bottle ready to drink"] }
  })
}

test "more bottles than one change takes all recover, in one mail" {
  with_server_on("2037-01-07", () => {
    ann = sign_up("ann")
    cellar = add_cellar(ann)
    since = checkpoint()
    _ = tasks.map_index(501, max_tasks: 50, _ => add_bottle(ann, cellar, light_red("2025-01-01")))
    for date in ["2037-01-07", "2027-01-07"] { skip_to(date) }
    expect subjects(since, "ann") == ["501 bottles past the window", "501 bottles ready to drink"]
  })
}
