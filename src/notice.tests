fn day(number: Int) -> Date { Date.from_day_number(number) }

fn open_between(opens: Int, closes: Int) -> Window {
  Window { opens_on: day(opens), closes_on: day(closes) }
}

// Lists the mail that 400 days bring, if `window_on` gives each day's forecast.
fn mails(window_on: fn(Int) -> Window) -> List<(Int, Notice)> {
  var sent = List<(Int, Notice)>(), told: Told? = none
  for today in 0..400 {
    window = window_on(today)
    if next_due(window, told) is some(due) and due <= day(today) {
      if mail_on(window, told, day(today)) is some(news) { sent.push((today, news)) }
      told = told_after(window, told, day(today))
    }
  }

  sent
}

test "an owner hears when a window opens, and 30 days before it closes" {
  expect mails(_ => open_between(10, 200)) == [(10, :ready), (170, :closing)]
}

test "a short window, or one that's already over, gets one mail" {
  expect mails(_ => open_between(10, 11)) == [(10, :closing)]
  expect mails(_ => open_between(-100, 0)) == [(0, :past)]
}

test "a close that wobbles from day to day is warned of once" {
  expect mails(today => open_between(10, 200 + today % 2 * 25)) == [(10, :ready), (170, :closing)]
}

test "a false alarm doesn't use up the real warning" {
  expect mails(today => open_between(10, if today == 50 { 60 } else { 300 }))
    == [(10, :ready), (50, :closing), (80, :ready), (270, :closing)]
}

test "an owner hears if a late log shuts a window, and if a correction reopens it" {
  expect mails(today => open_between(10, if 50 <= today < 55 { 40 } else { 300 }))
    == [(10, :ready), (50, :past), (55, :ready), (270, :closing)]
}

test "an opening that's put off is announced again when it comes" {
  expect mails(today => open_between(if today < 20 { 10 } else { 100 }, 900))
    == [(10, :ready), (100, :ready)]
}

test "a ready mail stands if the opening is put off by 30 days, but not by 31" {
  expect mails(today => open_between(if today < 20 { 10 } else { 40 }, 200))
    == [(10, :ready), (170, :closing)]
  expect mails(today => open_between(if today < 20 { 10 } else { 41 }, 200))
    == [(10, :ready), (41, :ready), (170, :closing)]
}

test "those 30 days count from the mail, however the opening creeps" {
  expect mails(today => open_between(10 + min(today / 50, 2) * 20, 900))
    == [(10, :ready), (100, :ready)]
}

test "a short window gets its warning, even if the ready mail stands" {
  expect mails(today => if today < 20 { open_between(10, 900) } else { open_between(30, 40) })
    == [(10, :ready), (30, :closing)]
}

test "a warning doesn't stand if the opening is put off at all" {
  expect mails(today => open_between(if today < 11 { 10 } else { 11 }, 30))
    == [(10, :closing), (11, :closing)]
}

test "a close that's put off, but is still over, isn't announced again" {
  expect mails(today => open_between(-100, if today < 50 { -10 } else { 20 })) == [(0, :past)]
}

test "a warning is corrected until the date that it gave, and not from then on" {
  expect mails(today => open_between(10, if today < 199 { 200 } else { 192 }))
    == [(10, :ready), (170, :closing), (199, :past)]
  expect mails(today => open_between(10, if today < 200 { 200 } else { 192 }))
    == [(10, :ready), (170, :closing)]
}

test "those seven days count from the date that the last warning gave, however the close creeps" {
  expect mails(today => open_between(10, 200 - (today - 170).clamp(0, 15)))
    == [(10, :ready), (170, :closing), (178, :closing)]
}

test "a warning whose date wasn't saved isn't corrected" {
  expect next_due(open_between(10, 175), Told { notice: :closing, on: day(170) }) is none
}

test "a bottle that comes back after its warning is ready, unless it has 30 days or fewer left" {
  for (closes, afterward) in [(331, Notice.ready), (330, Notice.closing)] {
    expect mails(today => open_between(10, if today < 300 { 200 } else { closes }))[2]
      == (300, afterward)
  }
}

test "a warning stands if the close is put off to 60 days after it, but not to 61" {
  expect mails(today => open_between(10, if today < 175 { 200 } else { 230 }))
    == [(10, :ready), (170, :closing)]
  expect mails(today => open_between(10, if today < 175 { 200 } else { 231 }))
    == [(10, :ready), (170, :closing), (200, :ready), (201, :closing)]
}
