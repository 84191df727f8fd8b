// Mails owners about their bottles.
//
// Each collector has one time for their next mail. When it comes, a job sends a digest of the
// bottles that are due, so a case of wine is one mail and not twelve.
import cores
import error
import smtp
import tasks
import time { Date }
import server/http
import server/jobs
import server/private_rows { Private }
import server/rules
import server/saved_state { Operator, Tx }
import ./access { Viewer }
import ./mail_plan
import ./mailer { Mailer }
import ./notice { Notice, Told }
import ./state { Bottle, BottleKey, State, database }
import ./window { Window }

const max_bottles_per_mail = 2_000

const clock_check_interval = 1m
const max_bottles_per_replan = 500

// A job holds the collector's id, and reads their bottles afresh on each try.
type Digests {}
Digests is jobs.Queue { name = "digests" }

pub fn add_background_work(edit router: http.Router<Text>, mailer: Mailer) {
  from mailer

  database.background(edit router, operator => {
    jobs.when_due(
      database,
      state => state.mail_times.times(it => it.due),
      (state, tx, collector) => {
        tx.act_for(operator, collector)
        queue_digest(edit state, edit tx)
      },
    )
  })

  database.background(edit router, operator => {
    Digests {}.run(
      database,
      :one_peer,
      job => send_digest(access.viewer_for_job(operator, job.value), mailer),
      (state, tx, collector, sent) => {
        tx.act_for(operator, collector)
        record_digest(edit state, tx, sent)
      },
      jobs.Options { max_concurrent_per_owner: 1 },
    )
  })

  database.background(edit router, operator => watch_clock(operator))
}

fn queue_digest(edit state: State, edit tx: Tx) {
  if Digests {}.count_for(tx, tx.user_id) == 0 { Digests {}.add(edit tx, tx.user_id, tx.user_id) }

  // The job replaces this time when it's done. If it's given up, there's another try tomorrow.
  state.mail_times.put(tx.user_id, tx.now + 24h)
}

// A bottle that's due. If it isn't news, it's left out of the digest but recorded with the rest.
data Item { id: Text, told: Told, is_news: Bool, line: Text }

fn send_digest(viewer: Viewer, mailer: Mailer) -> List<Item> {
  member = database.members().get(viewer.collector()) else return []
  items = due_items(database.state(), viewer, time.date(Clock.now()))
  news = items.filter(item => item.is_news)
  if news.is_empty() { return items }

  // The sign-up code went to the address in lower case, so only that is known to be theirs.
  address = smtp.Address.parse_international(member.name.lower_ascii())
    else panic("a code was mailed to this address")
  mailer.send(address, subject(news), body(news))
  items
}

fn due_items(state: State, viewer: Viewer, today: Date) -> List<Item> {
  collector = viewer.collector()
  due = state.bottles.all_by(it => it.mail_due).under(collector).through((collector, today))
  due.limit(max_bottles_per_mail).to_list().map(((key, stored)) => {
    bottle = viewer.open(stored)
    window = bottle.window() else panic("a bottle that's due has a forecast")
    cellar = viewer.cellar(state, key.1) else panic("every bottle is in a cellar")
    Item {
      id: key.2,
      told: notice.told_after(window, bottle.told, today)
        else panic("no mail is due before a window opens"),
      is_news: notice.mail_on(window, bottle.told, today) is not none,
      line: describe(bottle, window, cellar.name),
    }
  })
}

fn describe(bottle: Bottle, window: Window, cellar: Str) -> Text {
  wine = "{bottle.producer} {bottle.wine.vintage} ({bottle.wine.style.name.replace("_", " ")})"
  "{wine} in {cellar}: opens {window.opens_on}, closes {window.closes_on}"
}

table phrase(news: Notice) -> Str {
  :ready   => "ready to drink"
  :closing => "to drink soon"
  :past    => "past the window"
}

// As in "12 bottles ready to drink", or none if there aren't any.
fn heading(items: [Item], news: Notice) -> Text? {
  count = items.count(item => item.told.notice == news)
  if count == 0 { none } else { "{count.with_noun("bottle", "bottles")} {phrase(news)}" }
}

fn subject(items: [Item]) -> Text {
  Notice.all.filter_map(news => heading(items, news)).join(", ")
}

fn body(items: [Item]) -> Text {
  sections = Notice.all.filter_map(news => {
    var section = "{try heading(items, news)}:\n", counts = Map<Text, Int>()
    for item in items {
      if item.told.notice == news { counts.increment(item.line) }
    }

    for line, count in counts { section.add("  {count} x {line}\n") }
    section
  })

  sections.join("\n")
}

fn record_digest(edit state: State, tx: Tx, sent: [Item]) {
  // A forecast, a move or a date that was saved while the mail was on its way isn't undone.
  claim keeps_bottles(old state, state)

  viewer = access.writer_for(tx)
  for item in sent {
    invariant keeps_bottles(old state, state)

    // It may have been moved or removed meanwhile.
    cellar = viewer.cellar_of(state, item.id) else continue
    var bottle = viewer.bottle(state, cellar, item.id) else panic("it was just found")
    bottle.told = item.told
    state.bottles.put(viewer.bottle_key(cellar, item.id), Private(tx.user_id, bottle))
  }

  state.mail_times.remove(tx.user_id)
  mail_plan.schedule(edit state, tx)
}

// Undoes what a clock that was ahead has done to mail. This sleeps by the steady clock, since a job
// would wait for a date that the wrong one had given it.
fn watch_clock(operator: Operator) {
  while tasks.sleep(clock_check_interval) is :woke {
    for collector in collectors_ahead(operator) {
      var has_more = true
      while has_more {
        has_more = database.change(rules.no_caller(), (state, tx) => {
          tx.act_for(operator, collector)
          replan(edit state, tx)
        })
      }
    }
  }
}

// The collectors whose last mails, or time for the next, are too late for what the clock now reads.
fn collectors_ahead(operator: Operator) -> List<Text> {
  state = database.state()
  now = Clock.now()
  found = cores.compute(() => {
    var collectors = state.cellars.all().keys().map(key => key.0)
    collectors.dedup()
    collectors.filter(collector => {
      viewer = access.viewer_for_job(operator, collector)
      not mail_plan.is_in_time(state, viewer, now)
        or not bottles_ahead(state, collector, now).is_empty()
    })
  })

  found else fail error.unavailable("the server is stopping")
}

fn bottles_ahead(state: State, collector: Str, now: Moment) -> List<BottleKey> {
  own = state.bottles.all_by(it => it.earliest_today).under(collector)
  own.after((collector, time.date(now).day_number())).limit(max_bottles_per_replan).keys()
}

// Brings a batch of a collector's last mails back to today. Returns whether there may be more.
fn replan(edit state: State, tx: Tx) -> Bool {
  claim keeps_bottles(old state, state)

  viewer = access.writer_for(tx)
  keys = bottles_ahead(state, tx.user_id, tx.now)
  for (_, cellar, id) in keys {
    invariant keeps_bottles(old state, state)

    var bottle = viewer.bottle(state, cellar, id) else panic("it was just found")
    bottle.told = bottle.told?.as_of(time.date(tx.now))
    state.bottles.put(viewer.bottle_key(cellar, id), Private(tx.user_id, bottle))
  }

  mail_plan.schedule(edit state, tx)
  keys.size == max_bottles_per_replan
}

spec fn keeps_bottles(before: State, after: State) -> Bool {
  every key: BottleKey {
    after.bottle(key)?.wine == before.bottle(key)?.wine
      and after.bottle(key)?.recorded_stays == before.bottle(key)?.recorded_stays
      and after.bottle(key)?.own_dates == before.bottle(key)?.own_dates
      and after.bottle(key)?.forecast == before.bottle(key)?.forecast
  }
}
