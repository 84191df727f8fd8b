# Cellar Drinking Window Forecaster

This HTTP service tells wine collectors when to drink each of their bottles. You record your bottles
and upload your cellars' temperature logs. It forecasts each bottle's drinking window from its
vintage, its style and how warm it has been kept, and mails you when that window opens and before it
closes.

## Running it

Paste this into a shell at the top of the project. It needs `stet`, `curl` and `jq`. It starts a
server that prints its mail, signs up with the mailed code, adds a bottle and a log, and shows the
forecast.

```sh
stet build
DATA=$(mktemp -d) SMTP=log MAIL_FROM=cellar@example.com tmp/main > server.log 2>&1 &
SERVER=$!
until curl -sf -o /dev/null 127.0.0.1:8080/healthz; do sleep 1; done

curl -s 127.0.0.1:8080/codes --json '{"email": "ann@example.com"}'
until grep -q 'to sign up' server.log; do sleep 1; done
CODE=$(sed -n 's/.*to sign up: \(.*\)"/\1/p' server.log)
TOKEN=$(curl -s 127.0.0.1:8080/join \
  --json '{"email": "ann@example.com", "password": "a long password", "code": "'$CODE'"}' |
  jq -r .token)
api() { curl -s -H "Authorization: Bearer $TOKEN" 127.0.0.1:8080"$@"; }

CELLAR=$(api /cellars --json '{"name": "Basement"}' | jq -r .id)
BOTTLE=$(api /cellars/$CELLAR/bottles \
  --json '{"producer": "Tempier", "vintage": 2020, "style": "full_red", "bottled_on": "2022-06-01"}' |
  jq -r .id)
printf '2023-07-01T06:00:00Z 182\n2023-10-01T06:00:00Z 128\n' |
  api /cellars/$CELLAR/logs -F 'log=@-;filename=sensor.log' | jq -c .
until api /cellars/$CELLAR | jq -e .up_to_date > /dev/null; do sleep 1; done
api /cellars/$CELLAR/bottles/$BOTTLE | jq .forecast
```

It ends by printing the upload's receipt and the forecast. The last three values depend on the day.

```json
{"received":2,"added":2}
{
  "opens_on": "2027-05-31",
  "closes_on": "2046-01-29",
  "as_of": "2027-01-07",
  "age_days": 2197,
  "effective_age_days": 2232
}
```

The later examples go on in the same shell. When you're done, `kill $SERVER` stops the server. For
real use, give it a mail relay and a lasting folder, with these environment variables:

| Setting | |
|-|-|
| `SMTP` | The mail relay's HOST:PORT, or `log` to print mail instead of sending it |
| `SMTP_LOGIN` | user:password@HOST, if the relay needs a login |
| `MAIL_FROM` | The sender's address |
| `HOST`, `PORT`, `HOSTS` | Where it listens (127.0.0.1:8080), and the names that it answers to |
| `DATA` | The folder for its data (data) |

## Routes

| Route | |
|-|-|
| `POST /codes`, `/join`, `/login`, `/logout` | Accounts. `/login` takes `email` and `password` |
| `DELETE /me` | Deletes the account and its data. It takes `password`, unless you've just logged in |
| `GET /healthz` | Answers 200 while the server is up, and needs no token |
| `GET /styles` | Each style's minimum age and span |
| `GET`, `POST /cellars` | Your cellars |
| `GET`, `DELETE /cellars/:cellar` | `up_to_date` is false while its forecasts are being recomputed. It can't be removed while any bottle has a stay in it |
| `GET`, `POST /cellars/:cellar/bottles` | A new bottle may have `arrived_on`. For the next page, pass `next` as `?from=`. `limit` is 100, and may be up to 1,000 |
| `GET`, `DELETE /cellars/:cellar/bottles/:id` | `forecast` is null for a moment after a bottle is added |
| `PUT /cellars/:cellar/bottles/:id/dates` | Replaces the bottle's own `drink_from` and `drink_by` |
| `POST /cellars/:cellar/moves` | Moves 1 to 1,000 `bottles` to the cellar `to`, from the date `on` |
| `POST /cellars/:cellar/logs` | A multipart form of up to 16 MiB, with one or more log files. After a 429, send it again later |
| `POST /cellars/:cellar/logs/thin` | Makes room in a full log. It takes `before`, a date no later than today in UTC |
| `POST /cellars/:cellar/logs/remove` | Removes the readings between the dates `from` and `before` |

A token ends at logout, after 30 days unused, or ten years (3,650 days) after its login. A collector
may have 20 at once, and a further login ends the one that was used longest ago. Sensors can share
one.

## Temperature logs

Each line of a log is an RFC 3339 time, a space, and the temperature in tenths of a degree Celsius,
from -400 to 850. Blank lines and lines that begin with `#` are skipped. A log needs a file
name: if a part without one has a reading in it, the whole upload gets 400 and `bad_log`. Of two
readings for the same second, the one that was sent later stands.

**A file that's cut short is still accepted,** if its last line is still a reading. When `130` has
become `13`, it can't be told from a whole file, and counts as 1.3 °C until the next reading. Send
the whole file again to correct it.

A collector may keep 5,000,000 readings. To make room, thin a cellar's old ones:

    api /cellars/$CELLAR/logs/thin --json '{"before": "2026-01-01"}'

In each UTC hour before that day that has over two readings, the last one stays. The others become
one, at the time of the earliest, with their mean temperature to the nearest tenth, and a half goes
to the warmer. The answer is 202, and its `removed` is how much of the quota was freed. **Thinning
can't be undone, and can move a forecast.** Later uploads may still add to or correct any hour, so
keep your sensors' files if you may want the detail back.

To get rid of wrong readings, such as those from a sensor whose clock wasn't set, remove their days:

    api /cellars/$CELLAR/logs/remove --json '{"from": "1970-01-01", "before": "2023-01-01"}'

That takes the cellar's readings from midnight UTC on `from` up to, but not including, midnight on
`before`, and frees them and their days from your quotas. The answer is 202, with how many were
`removed`. You get 400 unless both are real dates and `from` is earlier, 404 if the cellar isn't
yours, and 429 if you should try again later. **A removal can't be undone,** except by sending those
readings again.

## The forecast

A day at 13.0 °C is one effective day. The pace doubles for every 10 °C warmer and halves for every
10 °C colder, changing evenly in between. A reading holds until the next one, and the last holds
from then on. A wine's age counts from the end of its vintage year, or from bottling if that's
earlier. The time before it came to you counts at 13.0 °C. Its stay in each cellar counts at that
cellar's last reading, even one from before the bottle came, or at 13.0 °C until there is one.

`opens_on` is the first day when the effective age has reached the style's minimum, and the wine has
also spent that long in the bottle. `closes_on` is the first later day when it has reached the
minimum plus the span. Days are in UTC, and a year here is 365 of them.

| Style | Minimum age | Span, in years |
|-|-|-|
| `rose` | 90 days | 2 |
| `light_white` | 180 days | 4 |
| `sparkling` | 1 year | 8 |
| `full_white` | 2 years | 8 |
| `light_red` | 1 year | 6 |
| `medium_red` | 3 years | 10 |
| `full_red` | 5 years | 20 |
| `sweet` | 5 years | 25 |
| `fortified` | 10 years | 40 |

## Your own dates

If you know better than the forecast, set either end of a bottle's window, or both. Each bottle
shows its `drink_from` and `drink_by`, which are null until you do.

    api /cellars/$CELLAR/bottles/$BOTTLE/dates -X PUT \
      --json '{"drink_from": "2029-01-01", "drink_by": "2035-06-01"}'

The answer is 202, with the bottle. It replaces both dates, so one that's null or left out is
cleared. You get 400 for a date that isn't real or isn't in the years 1800 to 2499, or a `drink_by`
that isn't after `drink_from`, and 404 if the bottle isn't in that cellar of yours.

`opens_on` is then `drink_from`, and `closes_on` is `drink_by`, even if they're in the past. An end
that you haven't set is forecast as above, and mail follows the window that's shown. There are two
exceptions:

- A window never opens before the bottling date plus the style's minimum age. With an earlier
  `drink_from`, it opens on that day. If `drink_by` isn't after that day, it closes a day later.
- A window closes after it opens. If you set one end and the forecast for the other would leave no
  window, that end gives way, and leaves a window of one day.

## Stays and moves

Each bottle shows its `stays`, oldest first, as in `{"cellar": ID, "from": "2025-01-01"}`. A stay
runs from midnight UTC until the next begins, and the last is where the bottle is now. The first
begins on `arrived_on`, or on the bottling date if you leave that out.

    OTHER_CELLAR=$(api /cellars --json '{"name": "Cave"}' | jq -r .id)
    api /cellars/$CELLAR/moves \
      --json '{"to": "'$OTHER_CELLAR'", "on": "2025-01-01", "bottles": ["'$BOTTLE'"]}'

The answer is 202, with how many were `moved`. Each keeps its id, its own dates and its last
mail, and shows its old forecast until its new cellar is up to date. To correct or undo a move, move
the bottle again with the same `on`, which replaces its last stay. All of the bottles move, or none
does:

| Status | If |
|-|-|
| 400 | A field is missing, `on` isn't a date up to tomorrow in UTC, `to` is the same cellar, or the list doesn't have 1 to 1,000 different ids |
| 404 | Either cellar isn't yours, or a bottle isn't in the first |
| 409 | `on` is before a bottle's last stay began, or it would have over 20 stays. The message has its id |

An upload, a thinning or a removal reaches every bottle that has a stay in its cellar, wherever it
is now.

## When mail comes

A mail is a digest of all your bottles that have news. It gives each one's window and the cellar
where it is now, under one of three headings:

| Heading | When you get it |
|-|-|
| "ready to drink" | The window has opened, and has over 30 days left |
| "to drink soon" | The window is open, and has 30 days or fewer left. This is the warning |
| "past the window" | The window has closed, and you got no warning, or one that was wrong |

The mail goes from midnight UTC on the day that there's news. If a new bottle, a move, a log or your
own dates make news, it goes five minutes later.

Forecasts shift a little with every log, and that doesn't repeat a mail. You hear of a bottle again
if its last mail has become wrong: its opening has been put off, it has much longer left than you
were told, or it closes over a week sooner than its warning said. NOTES.md has the exact rule.

If the relay refuses a mail, it's tried again by the next day. A crash just as a mail is sent can
send it twice.

## Limits

- The future counts at the last reading, so one unusual reading can move a close by years until the
  next comes.
- The mail relay needs TLS. One that takes a mail without confirming it may be sent several copies.
- Nothing limits the number of collectors, so the operator has to size the memory.
- A forgotten password can't be reset.
- If the server's clock is days behind for a while, a mail can be repeated. If it's over 30 days
  ahead, every token ends, so sensors must log in again.

## What's proved, and what's tested

The proofs say nothing of a call that crashes or never ends, and they trust the store to save what
it's given. Reading and checking a request, and choosing the status of a refusal, are only tested.

### Proved

- **Every window** opens no sooner than the bottling date plus the style's minimum age, and closes
  after it opens. Warmer storage never makes it open or close later. Those hold whatever dates you
  set.
- **The forecast** opens and closes on the days that "The forecast" describes. A gap counts at the
  last reading, and at a steady 13.0 °C, effective age equals calendar age.
- **Your own dates** give the window that "Your own dates" describes, and saving them changes
  nothing else about any bottle. Saving a log, a move, a forecast or a mail leaves them alone.
- **A move** that succeeds takes just the listed bottles, and changes only their stays. It doesn't
  change their effective age up to its day, or their windows if both cellars have the same log.
- **A saved log** is always in order. Merging an upload gives each second the last reading that was
  sent for it. Thinning and removal do what "Temperature logs" describes, only their own routes run
  them, and thinning again changes nothing. All three pass a rate limit first, and leave every other
  cellar's log alone.
- **A cellar goes out of date** when a bottle comes to it, or a log changes where one of its bottles
  is on record as having stayed. A recomputation makes it up to date only if no such change has come
  since it began, and each bottle then has the window that its stays and logs give. That last part
  is proved of a copy of the job's loop, which calls the real steps.
- **Mail is due** first on the day that a window opens, and never sooner. With the clock right, a
  warning is due in its last 30 days, unless you've had one from 60 days before the close or later.
  Mail is due again only for a reason that NOTES.md gives, and never because the close alone moves
  within a week of its warning's date. Until that date, a close that's over a week sooner is
  announced, if the window has opened and the date was saved.
- **No request or job changes another collector's data,** provided that sign-in is right and each
  job names the right collector.

### Checked on every call

A cellar, a bottle or a log is read only for its owner. A change is refused unless it keeps the
quotas and the other rules in src/state_rules.stet. Those that aren't proved include that a bottle's
stays are in order, that a cellar isn't removed while a bottle has a stay in it, and that
recomputations and mail are planned when they're needed.

### Only tested

- Requests are read and refused correctly, and the proved steps get the cellar and the dates that
  you gave. No log in an accepted upload is left out.
- The numbers in the pace and the styles are right, and so are the ages and counts in the answers
  and what's charged against the rate limit.
- A change is saved whole or not at all, and outlasts a crash. Nothing else alters your own dates.
- The record of which cellars a log reaches is kept right. The real recomputation notes when it
  began, matches its proved copy and always ends, and nothing else writes a forecast.
  src/model.tests compares the server with a plain model, and src/races.tests tries many orders of
  tasks.
- A restaurant doesn't hold up a hobbyist.
- Mail that's due is found, sent to its owner alone and recorded, even after a wrong clock.
  src/mail_model.tests compares it with a plain model. The relay is a fake.
- Tokens end when they should, and nobody can learn of your cellars from a count or a refusal.
- The server works at its limits. test/largest.py runs it with 50,000 bottles and 5,000,000
  readings, and slow/restaurant.py moves each of those bottles through 20 of 100 cellars.

To check all this, run `stet prove --thorough` and `stet test --thorough --scripts`. They leave out
slow/restaurant.py, which takes a few minutes, and whose top says how to run it.
