// Mails owners about their bottles.
//
// mail_plan.stet gives each collector one time for their next mail. When it comes, a job sends a
// digest of the bottles that are due, so a case of wine is one mail and not twelve.
import smtp
import time { Date }
import server/http
import server/jobs
import server/private_rows { Private }
import server/saved_state { Operator, Tx }
import ./access { Viewer }
import ./digest
import ./mail_plan
import ./mailer { Mailer }
import ./notice { Told }
import ./state { BottleKey, State, database }

const max_bottles_per_mail = 2_000

// A job holds the collector's id, and reads their bottles afresh on each try.
type Digests {}
Digests is jobs.Queue { name = "digests" }

pub fn add_background_work(edit router: http.Router<Text>, mailer: Mailer) {
  from mailer

  database.background(edit router, operator => {
    jobs.when_due(
      database,
      state => state.mail_times.times(it => it.due),
      (state, tx, collector) => {
        tx.act_for(operator, collector)
        queue_digest(edit state, edit tx)
      },
    )
  })

  database.background(edit router, operator => {
    Digests {}.run(
      database,
      :one_peer,
      job => send_digest(access.viewer_for_job(operator, job.value), mailer),
      (state, tx, collector, sent) => {
        tx.act_for(operator, collector)
        record_digest(edit state, tx, sent)
      },
      jobs.Options { max_concurrent_per_owner: 1 },
    )
  })
}

fn queue_digest(edit state: State, edit tx: Tx) {
  if Digests {}.count_for(tx, tx.user_id) == 0 { Digests {}.add(edit tx, tx.user_id, tx.user_id) }

  // The job replaces this time when it's done. If it's given up, there's another try tomorrow.
  state.mail_times.put(tx.user_id, tx.now + 24h)
}

// A bottle that's due. If it isn't news, it's left out of the digest but recorded with the rest.
data Item { id: Text, told: Told, news: digest.Entry? }

fn send_digest(viewer: Viewer, mailer: Mailer) -> List<Item> {
  member = database.members().get(viewer.collector()) else return []
  items = due_items(database.state(), viewer, time.date(Clock.now()))
  news = items.filter_map(item => item.news)
  if news.is_empty() { return items }

  // The sign-up code went to the address in lower case, so only that is known to be theirs.
  address = smtp.Address.parse_international(member.name.lower_ascii())
    else panic("a code was mailed to this address")
  mailer.send(address, digest.subject(news), digest.body(news))
  items
}

fn due_items(state: State, viewer: Viewer, today: Date) -> List<Item> {
  collector = viewer.collector()
  due = state.bottles.all_by(it => it.mail_due).under(collector).through((collector, today))
  due.limit(max_bottles_per_mail).to_list().map(((key, stored)) => {
    bottle = viewer.open(stored)
    window = bottle.window() else panic("a bottle that's due has a forecast")
    cellar = viewer.cellar(state, key.1) else panic("every bottle is in a cellar")
    Item {
      id: key.2,
      told: notice.told_after(window, bottle.told, today)
        else panic("no mail is due before a window opens"),
      news: notice.mail_on(window, bottle.told, today)
        .map(it => digest.Entry { notice: it, line: digest.describe(bottle, window, cellar.name) }),
    }
  })
}

fn record_digest(edit state: State, tx: Tx, sent: [Item]) {
  // A forecast, a move or a date that was saved while the mail was on its way isn't undone.
  claim bottles_differ_only_in_mail(old state, state)

  viewer = access.writer_for(tx)
  for item in sent {
    invariant bottles_differ_only_in_mail(old state, state)

    // It may have been moved or removed meanwhile.
    cellar = viewer.cellar_of(state, item.id) else continue
    var bottle = viewer.bottle(state, cellar, item.id) else panic("it was just found")
    bottle.told = item.told
    state.bottles.put(viewer.bottle_key(cellar, item.id), Private(tx.user_id, bottle))
  }

  state.mail_times.remove(tx.user_id)
  mail_plan.schedule(edit state, tx)
}

// Whether no bottle has come or gone, and each has kept all but its last mail.
pub spec fn bottles_differ_only_in_mail(before: State, after: State) -> Bool {
  every key: BottleKey {
    after.bottle(key)?.producer == before.bottle(key)?.producer
      and after.bottle(key)?.wine == before.bottle(key)?.wine
      and after.bottle(key)?.recorded_stays == before.bottle(key)?.recorded_stays
      and after.bottle(key)?.own_dates == before.bottle(key)?.own_dates
      and after.bottle(key)?.forecast == before.bottle(key)?.forecast
  }
}
