// Bottles change, come and go while the relay is taking a mail about them.
import server/scenarios {
  Checkpoint, TestClient, checkpoint, day, move_clock, set_peer, stored_rows, wait,
}
import ./helpers {
  Cellars, add_bottle, add_cellar, bodies, light_red, move, post_logs, put_dates, rose_2024,
  rose_mail, settle, sign_up, skip_days, skip_to, subjects, with_server, with_three_cellars,
}

with scenarios

fn is_sending() -> Bool {
  stored_rows("kit_jobs").any(job => job.key.contains("digests"))
}

// Ann has a bottle that opens on 2027-03-02. `meanwhile` runs while the relay is taking that day's
// mail.
fn during_digest(meanwhile: fn(TestClient, Str, Str), afterward: fn(TestClient, Str, Checkpoint)) {
  with_server(() => {
    ann = sign_up("ann")
    cellar = add_cellar(ann)
    bottle = add_bottle(ann, cellar, light_red("2026-03-02"))
    settle(ann, cellar)
    since = checkpoint()
    set_peer("smtp", :slow(20s))
    move_clock(day)
    wait(5s)
    expect is_sending()
    meanwhile(ann, cellar, bottle)
    wait(1s)
    expect is_sending()
    set_peer("smtp", :ok)
    skip_days(0)
    afterward(ann, bottle, since)
  })
}

test "a window that shuts while its digest is being sent gets another" {
  during_digest(
    (ann, cellar, _) => _ = post_logs(ann, cellar, ["2026-01-01T00:00:00Z 500"]),
    (ann, bottle, since) => {
      expect ann.get(bottle).text_at("forecast.closes_on") == "2027-03-03"
      expect subjects(since, "ann") == ["1 bottle ready to drink", "1 bottle to drink soon"]
    },
  )
}

test "an opening that's put off while its digest is being sent is announced again" {
  during_digest(
    (ann, cellar, _) => _ =
      post_logs(ann, cellar, ["2026-06-01T00:00:00Z 30\n2026-08-02T00:00:00Z 130"]),
    (ann, bottle, since) => {
      expect ann.get(bottle).text_at("forecast.opens_on") == "2027-04-02"
      skip_days(30)
      expect subjects(since, "ann") == ["1 bottle ready to drink"]
      skip_days(1)
      expect subjects(since, "ann") == ["1 bottle ready to drink", "1 bottle ready to drink"]
    },
  )
}

test "dates that are set while a digest is being sent are kept, and get their own mail" {
  during_digest(
    (ann, _, bottle) => _ = put_dates(ann, bottle, "", "2027-03-20"),
    (ann, bottle, since) => {
      expect ann.get(bottle).text_at("drink_by") == "2027-03-20"
      expect subjects(since, "ann") == ["1 bottle ready to drink", "1 bottle to drink soon"]
    },
  )
}

test "a warning is corrected if the close moves while it's being sent" {
  with_server(() => {
    ann = sign_up("ann")
    rose = add_bottle(ann, add_cellar(ann), rose_2024)
    skip_days(0)
    since = checkpoint()
    set_peer("smtp", :slow(20s))
    move_clock(day)
    wait(5s)
    expect put_dates(ann, rose, "", "2027-03-10").status() == 202 and is_sending()
    wait(10m)
    expect bodies(since, "ann")
      == [rose_mail("to drink soon", "2027-04-01"), rose_mail("to drink soon", "2027-03-10")]
  })
}

test "a bottle that's added while a digest is being sent is alone in the next" {
  during_digest(
    (ann, cellar, _) => _ = add_bottle(ann, cellar, light_red("2025-01-01")),
    (_, _, since) => {
      expect subjects(since, "ann") == ["1 bottle ready to drink", "1 bottle ready to drink"]
      expect bodies(since, "ann").map(it => it.contains("Domaine ann 2025")) == [false, true]
    },
  )
}

test "a bottle's last mail goes with it, even if it's moved while that's being sent" {
  is_during = each(false, true)
  with_three_cellars((ann, Cellars { cave, rack, .. }) => {
    since = checkpoint()
    if is_during { set_peer("smtp", :slow(20s)) }
    rose = add_bottle(ann, rack, rose_2024)
    wait(5m + 5s)
    expect is_sending() == is_during and ann.get(rose).text_at("forecast.closes_on") == "2027-04-01"
    moved = move(ann, rose, cave, "2027-01-07")
    settle(ann, cave)
    expect is_sending() == is_during
      and ann.get(moved).text_at("forecast.closes_on") == "2027-04-11"

    set_peer("smtp", :ok)
    for date in ["2027-01-07", "2027-01-08", "2027-03-11"] { skip_to(date) }
    expect subjects(since, "ann") == ["1 bottle ready to drink"]
    skip_days(1)
    expect bodies(since, "ann")[1..] == [
      "1 bottle to drink soon:|  1 x Domaine ann 2024 (rose) in Cave: opens 2025-05-30, closes 2027-04-11",
    ]
  })
}

test "a bottle or a collector that goes while a digest is being sent doesn't come back" {
  is_leaving = each(false, true)
  during_digest(
    (ann, _, bottle) => {
      gone = if is_leaving {
        ann.call("DELETE", "/me", `{"password":"ann password"}`)
      } else {
        ann.delete(bottle)
      }

      expect gone.status() == 204
    },
    (_, _, since) => {
      expect subjects(since, "ann") == ["1 bottle ready to drink"]
      expect ["bottles", "mail_times", "kit_jobs"].all(table => stored_rows(table).is_empty())
    },
  )
}
