# Cellar Drinking Window Forecaster

An HTTP service that forecasts when each stored bottle will be ready to drink, from its vintage, its
style and the temperature logs of the cellars that it has been in. It mails the owner when a bottle
enters its window, and 30 days before it leaves, and again if the close then moves a long way.

## Running it

    stet build
    SMTP=log MAIL_FROM=cellar@example.com tmp/main

| Setting | |
|-|-|
| `SMTP` | The mail relay's HOST:PORT, or `log` to print mail instead of sending it |
| `SMTP_LOGIN` | user:password@HOST, if the relay needs a login |
| `MAIL_FROM` | The sender's address |
| `HOST`, `PORT`, `HOSTS` | Where it listens (127.0.0.1:8080), and the names that it answers to |
| `DATA` | The folder for its data (data) |

Sign up with the code that's mailed to you, which here is in the server's log. Set `CODE`, `TOKEN`
and `CELLAR` from the step before each.

    curl 127.0.0.1:8080/codes --json '{"email": "ann@example.com"}'
    curl 127.0.0.1:8080/join --json '{"email": "ann@example.com", "password": "a long password", "code": "'$CODE'"}'
    curl 127.0.0.1:8080/cellars -H "Authorization: Bearer $TOKEN" --json '{"name": "Basement"}'
    curl 127.0.0.1:8080/cellars/$CELLAR/bottles -H "Authorization: Bearer $TOKEN" \
      --json '{"producer": "Tempier", "vintage": 2020, "style": "full_red", "bottled_on": "2022-06-01"}'
    printf '2023-07-01T06:00:00Z 182\n2023-10-01T06:00:00Z 128\n' |
      curl 127.0.0.1:8080/cellars/$CELLAR/logs -H "Authorization: Bearer $TOKEN" -F 'log=@-;filename=sensor.log'
    curl 127.0.0.1:8080/cellars/$CELLAR/bottles -H "Authorization: Bearer $TOKEN"

| Route | |
|-|-|
| `POST /codes`, `/join`, `/login`, `/logout` | Accounts. `/login` takes `email` and `password` |
| `DELETE /me` | Deletes the account and its data. It takes `password`, unless you've just logged in |
| `GET /styles` | Each style's minimum age and span |
| `GET`, `POST /cellars` | Your cellars |
| `GET`, `DELETE /cellars/:cellar` | `up_to_date` is false while its forecasts are being recomputed. It can't be removed while any bottle has a stay in it |
| `GET`, `POST /cellars/:cellar/bottles` | A new bottle may have `arrived_on`. For the next page, pass `next` as `?from=`. `limit` is 100, and may be up to 1,000 |
| `GET`, `DELETE /cellars/:cellar/bottles/:id` | `forecast` is null for a moment after a bottle is added |
| `PUT /cellars/:cellar/bottles/:id/dates` | Replaces the bottle's own `drink_from` and `drink_by` |
| `POST /cellars/:cellar/moves` | Moves 1 to 1,000 `bottles` to the cellar `to`, from the date `on` |
| `POST /cellars/:cellar/logs` | A multipart form of up to 16 MiB, with one or more log files. After a 429, send it again later |
| `POST /cellars/:cellar/logs/thin` | Makes room in a full log. It takes `before`, a date no later than today in UTC |
| `POST /cellars/:cellar/logs/remove` | Removes the readings between the dates `from` and `before` |

A token ends at logout, after 30 days unused, or ten years (3,650 days) after its login. A collector
may have 20 at once, and a further login ends the one that was used longest ago. Sensors can share
one.

Each line of a log is an RFC 3339 time, a space, and the temperature in tenths of a degree Celsius,
from -400 to 850. Blank lines and lines that begin with `#` are skipped. A log needs a file
name: if a part without one has a reading in it, the whole upload gets 400 and `bad_log`.

**A file that's cut short is still accepted,** if its last line is still a reading. When `130` has
become `13`, it can't be told from a whole file, and counts as 1.3 °C until the next reading. Send
the whole file again to correct it.

A collector may keep 5,000,000 readings. To make room, thin a cellar's old ones:

    curl 127.0.0.1:8080/cellars/$CELLAR/logs/thin -H "Authorization: Bearer $TOKEN" --json '{"before": "2026-01-01"}'

In each UTC hour before that day that has over two readings, the last one stays. The others become
one, at the time of the earliest, with their mean temperature to the nearest tenth, and a half goes
to the warmer. The answer is 202, and its `removed` is how much of the quota was freed. **Thinning
can't be undone, and can move a forecast.** Later uploads may still add to or correct any hour, so
keep your sensors' files if you may want the detail back.

To get rid of wrong readings, such as those from a sensor whose clock wasn't set, remove their days:

    curl 127.0.0.1:8080/cellars/$CELLAR/logs/remove -H "Authorization: Bearer $TOKEN" \
      --json '{"from": "1970-01-01", "before": "2023-01-01"}'

That takes the cellar's readings from midnight UTC on `from` up to, but not including, midnight on
`before`, and frees them and their days from your quotas. The answer is 202, with how many were
`removed`. You get 400 unless both are real dates and `from` is earlier, 404 if the cellar isn't
yours, and 429 if you should try again later. **A removal can't be undone,** except by sending those
readings again.

## Stays and moves

Each bottle shows its `stays`, oldest first, as in `{"cellar": ID, "from": "2025-01-01"}`. A stay
runs from midnight UTC until the next begins, and the last is where the bottle is now. The first
begins on `arrived_on`, or on the bottling date if you leave that out.

    curl 127.0.0.1:8080/cellars/$CELLAR/moves -H "Authorization: Bearer $TOKEN" \
      --json '{"to": "'$OTHER_CELLAR'", "on": "2025-01-01", "bottles": ["'$BOTTLE'"]}'

The answer is 202, with how many were `moved`. Each keeps its id, its own dates and its last
mail, and shows its old forecast until its new cellar is up to date. To correct or undo a move, move
the bottle again with the same `on`, which replaces its last stay. All of the bottles move, or none
does:

| Status | If |
|-|-|
| 400 | A field is missing, `on` isn't a date up to tomorrow in UTC, `to` is the same cellar, or the list doesn't have 1 to 1,000 different ids |
| 404 | Either cellar isn't yours, or a bottle isn't in the first |
| 409 | `on` is before a bottle's last stay began, or it would have over 20 stays. The message has its id |

An upload, a thinning or a removal reaches every bottle that has a stay in its cellar, wherever it
is now.

## The forecast

A day at 13.0 °C is one effective day. The pace doubles for every 10 °C warmer and halves for every
10 °C colder, changing evenly in between. A reading holds until the next one, and the last holds
from then on. A wine's age counts from the end of its vintage year, or from bottling if that's
earlier. The time before its first stay counts at 13.0 °C. A stay counts at its cellar's last
reading, even one from before the bottle came, or at 13.0 °C until there is one.

`opens_on` is the first day when the effective age has reached the style's minimum, and the wine has
also spent that long in the bottle. `closes_on` is the first later day when it has reached the
minimum plus the span. Days are in UTC, and a year here is 365 of them.

| Style | Minimum age | Span, in years |
|-|-|-|
| `rose` | 90 days | 2 |
| `light_white` | 180 days | 4 |
| `sparkling` | 1 year | 8 |
| `full_white` | 2 years | 8 |
| `light_red` | 1 year | 6 |
| `medium_red` | 3 years | 10 |
| `full_red` | 5 years | 20 |
| `sweet` | 5 years | 25 |
| `fortified` | 10 years | 40 |

## Your own dates

If you know better than the forecast, set either end of a bottle's window, or both. Each bottle
shows its `drink_from` and `drink_by`, which are null until you do.

    curl -X PUT 127.0.0.1:8080/cellars/$CELLAR/bottles/$BOTTLE/dates -H "Authorization: Bearer $TOKEN" \
      --json '{"drink_from": "2029-01-01", "drink_by": "2035-06-01"}'

The answer is 202, with the bottle. It replaces both dates, so one that's null or left out is
cleared. You get 400 for a date that isn't real or isn't in the years 1800 to 2499, or a `drink_by`
that isn't after `drink_from`, and 404 if the bottle isn't in that cellar of yours.

`opens_on` is then `drink_from`, and `closes_on` is `drink_by`, even if they're in the past. An end
that you haven't set is forecast as above, and mail follows the window that's shown. There are two
exceptions:

- A window never opens before the bottling date plus the style's minimum age. With an earlier
  `drink_from`, it opens on that day. If `drink_by` isn't after that day, it closes a day later.
- A window closes after it opens. If you set one end and the forecast for the other would leave no
  window, that end gives way, and leaves a window of one day.

## Limits

- The future counts at the last reading, so one unusual reading can move a close by years until the
  next comes.
- The mail relay needs TLS. One that takes a mail without confirming it may be sent several copies.
- Nothing limits the number of collectors, so the operator has to size the memory.
- A forgotten password can't be reset.
- If the server's clock is days behind for a while, a mail can be repeated. If it's over 30 days
  ahead, every token ends, so sensors must log in again.

## What's proved, and what's tested

The proofs say nothing of a call that crashes or never ends, and they trust the store to save what
it's given. Reading and checking a request, and choosing the status of a refusal, are only tested.

### Proved

Of the forecast, for any wine, stays and logs, before any dates of your own are applied:

- No window opens before the bottling date plus the style's minimum age, and every window closes
  after it opens.
- `opens_on` and `closes_on` are the days that "The forecast" describes, when aging is added up
  second by second, in the cellar where the bottle was then.
- A gap counts at the last reading. If every reading is at the reference, effective age equals
  calendar age.
- A warmer temperature always has a faster pace. If a bottle is kept at least as warm at every
  moment, by warmer logs or by other stays, its window opens no later and closes no later.
- That a bottle shows the right `age_days` and `effective_age_days` for its `as_of` day is only
  tested. The proofs under `up_to_date` cover just its window.

Of your own dates, whatever they are:

- The window still opens no sooner than the minimum age, and closes after it opens. Warmer storage
  still never makes it open or close later.
- The window that's shown has each date that you've set, and the forecast's for an end that you
  haven't, with just the two exceptions under "Your own dates".
- Saving them changes nothing else about the bottle, and no other bottle. Its ages don't depend on
  them, and once they're cleared its window is the forecast's again.
- The steps that save an upload, thinning, removal, move, forecast or mail leave them as they are.
- That nothing else changes them, that they outlast a crash, and that mail goes by them, are only
  tested.

Of a move:

- Up to the start of `on`, a bottle's effective age is what it was without the move. If the two
  cellars have the same log, its window stays as it was.
- If the move succeeds, each bottle that's listed has left the one cellar, and is in the other from
  `on`, with its id, wine, forecast, own dates and last mail. No other bottle changes.
- That a refused move saves nothing is only tested.

Of the saved log:

- When readings are merged into a log, each second gets the last reading that was sent for it, or
  keeps the one that it had, and no other cellar's log changes. Reading the uploaded files, and
  counting how many readings were new, are only tested.
- A saved log is always in order of time, and a recomputation reads all of it.
- An upload, thinning or removal passes a rate limit before it changes a log. That the right
  collector is charged, and the right amount, is only tested.

Of thinning a saved log:

- Each hour before the date ends up as "Running it" describes, and so keeps its last reading. The
  log from that date on stays as it was, and so does every other cellar's.
- Thinning it again removes nothing and changes no log.
- Only the thinning route's handler thins. That it runs only when you ask, for the cellar and the
  date that you gave, and that `removed` is right, are only tested.

Of removing readings:

- No reading is left from the one midnight up to the other, and those days are freed. The rest of
  that log stays as it was, and so does every other cellar's. Windows then follow the log that's
  left, as under `up_to_date`.
- Only the removal route's handler calls that step. That it does so for the cellar and the dates
  that you gave, and that `removed` and the cellar's count are right, are only tested.

Of `up_to_date`:

- A cellar goes out of date when a bottle is added or moved to it, or its log changes while it has a
  bottle. So does each cellar that's on record as holding a bottle with a stay in that log's cellar.
  Keeping that record is only tested.
- A recomputation makes a cellar up to date only if no such change has come since it began.
  Otherwise another one follows.
- A recomputation that no such change disturbs leaves each bottle with the window that its stays and
  the saved logs give. This is proved of a copy of its loop, which calls the real steps.
- It's only tested that the real loop matches that copy, that it notes when it began before it reads
  anything, and that nothing else writes a forecast or calls a cellar up to date.

Of when mail is due, however a window has moved since the last mail:

- None is due before a window opens, and the first is due on the day that it does.
- A last mail that's dated after tomorrow doesn't count in any of the rules below.
- While a bottle is in its window with over 30 days left, "ready" is due unless you've had one from
  30 days before the opening or later, or a warning since it opened that's under 30 days old.
- In its last 30 days, a warning is due unless you've had one from 60 days before the close or
  later. On the very last, a "past the window" that's dated tomorrow also stands.
- Before the date that the last warning gave, a close that's over 7 days sooner makes another due,
  or "past the window" if it has closed. That's once the window has opened, and not for a warning
  from a build that didn't save its date.
- If only the close moves, and stays within 7 days of the warning's date, no mail is due.
- Once a window is over, a mail is due unless the last one was a warning or said "past the window".
- A mail is due again only as NOTES.md says. Two "ready" mails in a row are over 30 days apart, and
  so are two warnings, unless the opening has moved or the second is such a correction. "Past the
  window" is never due twice in a row.
- Finding the bottles that are due, and sending and recording their mail, are only tested. So is
  recovering from a wrong clock. A crash just as a mail is sent can send it twice, and so can a
  clock that's days behind for a while.

Of privacy:

- No request or background job changes another collector's data, and every bottle and log is in one
  of its owner's cellars. That a cellar, a bottle or a log is read only for its owner is checked on
  every read.
- This trusts sign-in, and that each background job names the right collector. It's only tested that
  nobody can learn of another's cellars from a count or a refusal.

### Checked as it runs

Before a change is saved, it's checked again that logs are in order, that data stays with its owner
and in a cellar, and that cellars go out of date. It's also refused if it breaks one of these rules,
which aren't proved of every route:

- A saved forecast's window opens after the bottle's minimum age, and closes later.
- A saved forecast changes only while its cellar is out of date.
- A bottle has up to 20 stays, in order from its bottling, each in one of its owner's cellars, and
  the last where it is. No two of a collector's bottles have the same id.
- A cellar is removed only if no bottle is on record as having a stay in it.
- A collector has at least as many recomputations waiting as cellars that are out of date, and no
  bottle, move or log leaves them with over 200.
- The service will look for a bottle's next mail by the day that it's due, or within a day.
- The quotas on cellars, bottles and logged days hold. The upload route checks that on readings.

### Only tested

- The numbers in the pace and the styles, the day that age counts from, and a bottle's JSON.
- That an upload that's accepted has had none of its logs left out. src/forms.tests tries every
  small form.
- That a thinning, removal, move or pair of dates is saved whole or not at all, whatever fails.
- That valid requests are accepted, and that a recomputation always ends. src/model.tests compares
  the server with a plain model, with writes and crashes during recomputations, and src/races.tests
  tries about 1,000 orders of tasks.
- That collectors take turns, even if a restaurant has many busy cellars, or uploads and moves
  bottles without pause, and that the allowance stops one from having a long log rewritten over and
  over.
- That mail that's due is sent, to its owner alone, even if bottles change or move while it's on
  its way. The relay is a fake. src/mail_model.tests compares it with a plain model, while the
  window and the clock move both ways.
- That mail goes by itself once a wrong clock is put right, with or without a restart.
- When a token ends.
- Size: test/largest.py runs the built server with 50,000 bottles and 5,000,000 readings, sets
  some of their dates, thins one full log and removes another. slow/restaurant.py has those bottles
  go through 20 of 100 cellars each, and times a hobbyist meanwhile. It takes a few minutes, so run
  it by hand.
