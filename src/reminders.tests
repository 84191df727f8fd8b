// Digests are sent. mail_news.tests has windows that move, and mail_races.tests has changes during
// a mail.
import tasks
import server/scenarios {
  as_user, becomes_true, checkpoint, day, last_as_reply, move_clock, set_peer, wait,
}
import ./helpers {
  add_bottle, add_cellar, bodies, light_red, mailed_code, post_join, settle, sign_up, skip_days,
  subjects, with_server,
}

with scenarios

// What's in a digest

test "an owner is mailed on the day that a window opens, and 30 days before it closes" {
  with_server(() => {
    (ann, _) = (sign_up("ann"), sign_up("bo"))
    cellar = add_cellar(ann)
    since = checkpoint()
    for _ in 0..3 { _ = add_bottle(ann, cellar, light_red("2026-03-11")) }
    skip_days(9)
    expect subjects(since, "ann") == []

    skip_days(1)
    expect last_as_reply(since.outgoing_calls("MAIL")).body.lines() == [
      "3 bottles ready to drink:",
      "  3 x Domaine ann 2026 (light red) in ann's cellar: opens 2027-03-11, closes 2033-03-09",
    ]

    skip_days(6 * 365 - 31)
    expect subjects(since, "ann") == ["3 bottles ready to drink"]
    skip_days(1)
    expect subjects(since, "ann") == ["3 bottles ready to drink", "3 bottles to drink soon"]
    skip_days(100)
    expect since.outgoing_calls("MAIL").size == 2
  })
}

test "bottles that are added together share one mail" {
  with_server(() => {
    ann = sign_up("ann")
    since = checkpoint()
    for bottled_on in ["2025-01-01", "2020-03-15", "2010-01-01", "2027-01-01"] {
      _ = add_bottle(ann, add_cellar(ann), light_red(bottled_on))
      wait(10s)
    }

    skip_days(0)
    expect subjects(since, "ann")
      == ["1 bottle ready to drink, 1 bottle to drink soon, 1 bottle past the window"]
  })
}

test "bottles that don't fit in one mail go in the next" {
  with_server(() => {
    ann = sign_up("ann")
    cellar = add_cellar(ann)
    since = checkpoint()
    _ = tasks.map_index(2_001, max_tasks: 50, _ => add_bottle(ann, cellar, light_red("2026-03-02")))
    settle(ann, cellar)
    skip_days(1)
    expect subjects(since, "ann") == ["2,000 bottles ready to drink", "1 bottle ready to drink"]
  })
}

test "a name can't break a mail" {
  with_server(() => {
    ann = sign_up("ann")
    for name in [`a\u0000b`, `a\nb`, " "] {
      expect ann.post("/cellars", "\{\"name\":\"{name}\"}").status() == 400
    }

    since = checkpoint()
    cellar = ann.post("/cellars", `{"name":"Cave à vin 🍷"}`).text_at("id")
    _ = add_bottle(ann, "/cellars/{cellar}", light_red("2025-01-01"))
    skip_days(0)
    expect last_as_reply(since.outgoing_calls("MAIL")).body.contains("in Cave à vin 🍷: opens")
  })
}

// Who gets it

test "mail goes to the mailbox that got the sign-up code, however its address was typed" {
  with_server(() => {
    ann = as_user("ann").with_login(post_join(each("Ann", "aNN"), mailed_code("ann")))
    since = checkpoint()
    _ = add_bottle(ann, add_cellar(ann), light_red("2025-01-01"))
    skip_days(0)
    expect since.places_reached("Domaine ann") == [:mail("ann@example.com")]
  })
}

test "collectors whose mail is due at once each hear only of their own bottles" {
  with_server(() => {
    names = ["ann", "bo", "cy"]
    for i, name in names {
      client = sign_up(name)
      cellar = add_cellar(client)
      for _ in 0..=i { _ = add_bottle(client, cellar, light_red("2026-03-02")) }
      settle(client, cellar)
    }

    since = checkpoint()
    set_peer("smtp", :slow(2s))
    simulate(only: [], () => {
      move_clock(day)
      wait(10s)
    })

    for i, name in names {
      expect bodies(since, name) == [
        "{(i + 1).with_noun("bottle", "bottles")} ready to drink:|  {i + 1} x Domaine {name} 2026 (light red) in {name}'s cellar: opens 2027-03-02, closes 2033-02-28",
      ]
      expect since.places_reached("Domaine {name}") == [:mail("{name}@example.com")]
    }
  })
}

test "there's no mail about a bottle that's been drunk, or to a collector who has left" {
  with_server(() => {
    clients = ["ann", "bo", "cy"].map(name => sign_up(name))
    bottles = clients.map(client => add_bottle(client, add_cellar(client), light_red("2026-03-11")))
    since = checkpoint()
    wait(1s)
    expect clients[0].delete(bottles[0]).status() == 204
      and clients[1].delete("/me").status() == 204
    skip_days(10)
    expect subjects(since, "cy").size == 1 and since.outgoing_calls("MAIL").size == 1
  })
}

// When sending fails

test "a mail that the relay refuses is tried again the next day" {
  with_server(() => {
    ann = sign_up("ann")
    set_peer("smtp", :status(550))
    _ = add_bottle(ann, add_cellar(ann), light_red("2025-01-01"))
    skip_days(0)
    set_peer("smtp", :ok)
    since = checkpoint()
    skip_days(0)
    expect subjects(since, "ann") == []
    skip_days(1)
    expect subjects(since, "ann") == ["1 bottle ready to drink"]
  })
}

test "mail outlasts an outage of the relay that's longer than a job's tries" {
  with_server(() => {
    ann = sign_up("ann")
    since = checkpoint()
    set_peer("smtp", :down)
    _ = add_bottle(ann, add_cellar(ann), light_red("2025-01-01"))
    for _ in 0..3 { skip_days(2) }
    set_peer("smtp", :ok)
    skip_days(1)
    expect subjects(since, "ann") == ["1 bottle ready to drink"]
  })
}

// A crash just after the relay has taken a mail can repeat it, but can't lose it.
test "whatever fails, the owner is mailed" {
  with_server(() => {
    ann = sign_up("ann")
    cellar = add_cellar(ann)
    _ = add_bottle(ann, cellar, light_red("2026-03-02"))
    settle(ann, cellar)
    since = checkpoint()
    simulate(() => {
      move_clock(day)
      wait(5s)
    })

    expect becomes_true(30m, () => not subjects(since, "ann").is_empty())
    expect subjects(since, "ann").all(it => it == "1 bottle ready to drink")
  })
}
