// Undoes what a wrong clock has done to mail.
//
// A clock that was ahead leaves dates that haven't come yet, on bottles' last mails and on the time
// to look for the next. No mail would go until then, so this keeps watching for them.
import cores
import error
import tasks
import time
import server/http
import server/private_rows { Private }
import server/rules
import server/saved_state { Operator, Tx }
import ./access
import ./mail_plan
import ./reminders { bottles_differ_only_in_mail }
import ./state { BottleKey, State, database }

const clock_check_interval = 1m
const max_bottles_per_replan = 500

pub fn add_background_work(edit router: http.Router<Text>) {
  database.background(edit router, operator => watch_clock(operator))
}

// This sleeps by the steady clock, since a job would wait for a date that the wrong one gave it.
fn watch_clock(operator: Operator) {
  while tasks.sleep(clock_check_interval) is :woke {
    for collector in collectors_ahead(operator) {
      var has_more = true
      while has_more {
        has_more = database.change(rules.no_caller(), (state, tx) => {
          tx.act_for(operator, collector)
          replan(edit state, tx)
        })
      }
    }
  }
}

// The collectors whose last mails, or time for the next, are too late for what the clock now reads.
fn collectors_ahead(operator: Operator) -> List<Text> {
  state = database.state()
  now = Clock.now()
  found = cores.compute(() => {
    var collectors = state.cellars.all().keys().map(key => key.0)
    collectors.dedup()
    collectors.filter(collector => {
      viewer = access.viewer_for_job(operator, collector)
      not mail_plan.is_in_time(state, viewer, now)
        or not bottles_ahead(state, collector, now).is_empty()
    })
  })

  found else fail error.unavailable("the server is stopping")
}

fn bottles_ahead(state: State, collector: Str, now: Moment) -> List<BottleKey> {
  own = state.bottles.all_by(it => it.trusted_from).under(collector)
  own.after((collector, time.date(now).day_number())).limit(max_bottles_per_replan).keys()
}

// Brings a batch of a collector's last mails back to today. Returns whether there may be more.
fn replan(edit state: State, tx: Tx) -> Bool {
  claim bottles_differ_only_in_mail(old state, state)

  viewer = access.writer_for(tx)
  keys = bottles_ahead(state, tx.user_id, tx.now)
  for (_, cellar, id) in keys {
    invariant bottles_differ_only_in_mail(old state, state)

    var bottle = viewer.bottle(state, cellar, id) else panic("it was just found")
    bottle.told = bottle.told?.stamp_or_forget(time.date(tx.now))
    state.bottles.put(viewer.bottle_key(cellar, id), Private(tx.user_id, bottle))
  }

  mail_plan.schedule(edit state, tx)
  keys.size == max_bottles_per_replan
}
