// Runs the server's mail beside a plain model of README.md and NOTES.md, which shares none of its
// code.
import time { Date }
import server/scenarios { checkpoint }
import ./helpers {
  add_bottle, add_cellar, light_red, log_in, put_dates, sign_up, skip_days, subjects, with_server,
}

with scenarios

// These fall on both sides of each rule's limit, alone or added together.
table Days    | count: Int {
  year_back   | -400
  eight_back  | -8
  week_back   | -7
  one_back    | -1
  one         | 1
  three_weeks | 22
  month       | 30
  over_month  | 31
  year        | 400
}

// To the server, a clock that's wrong is no different from one that's right.
type Event = move_clock(Days) | move_opening(Days) | move_close(Days)
type Events = List<Event> where it.size <= 10

table News | words: Str {
  ready    | "ready to drink"
  warning  | "to drink soon"
  past     | "past the window"
}

// Each Int is the number of a day.
data Mail { news: News, on: Int, closes: Int }
data ModelBottle { opens: Int, closes: Int, last: Mail? = none }

fn ModelBottle.mail(edit self, today: Int) -> News? {
  if @last is some(last) and last.on > today + 1 { @last = none }
  if today < @opens { return none }
  news: News = if today >= @closes {
    :past
  } else if today >= @closes - 30 {
    :warning
  } else {
    :ready
  }

  if @last is some(last) and @is_covered_by(last, news, today) { return none }
  @last = Mail { news, on: today, closes: @closes }
  news
}

fn ModelBottle.is_covered_by(self, last: Mail, news: News, today: Int) -> Bool {
  match last.news {
    :ready => news is :ready and @opens <= last.on + 30
    :past => news is :past or @closes <= last.on
    :warning => {
      if @opens > last.on or (today < last.closes and @closes < last.closes - 7) { return false }
      if news is :ready { today < last.on + 30 } else { @closes <= last.on + 60 }
    }
  }
}

fn today() -> Int { time.date(Clock.now()).day_number() }

fn date(number: Int) -> Text { "{Date.from_day_number(number)}" }

// The first event brings a warning.
test "each mail is the one that's due, however the window and the clock move" (events: Events) {
  with_server(() => {
    ann = sign_up("ann")
    path = add_bottle(ann, add_cellar(ann), light_red("2000-01-01"))
    var bottle = ModelBottle { opens: today() - 8, closes: today() }
    for event in [Event.move_close(:month)] + events {
      since = checkpoint()
      match event {
        :move_clock(days) => skip_days(days.count)
        :move_opening(days) => bottle.opens = min(bottle.opens + days.count, bottle.closes - 1)
        :move_close(days) => bottle.closes = max(bottle.closes + days.count, bottle.opens + 1)
      }

      if event is not :move_clock(_) {
        expect put_dates(log_in("ann"), path, date(bottle.opens), date(bottle.closes)).status()
          == 202
        skip_days(0)
      }

      due = bottle.mail(today())
      expect subjects(since, "ann")
        == if due is some(news) { ["1 bottle {news.words}"] } else { [] }
    }
  })
}
