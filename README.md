# Cellar Drinking Window Forecaster

An HTTP service that forecasts when each stored bottle will be ready to drink, from its vintage, its
style and its cellar's temperature logs. It mails the owner when a bottle enters its window, and 30
days before it leaves.

## Running it

    stet build
    SMTP=log MAIL_FROM=cellar@example.com tmp/main

| Setting | |
|-|-|
| `SMTP` | The mail relay's HOST:PORT, or `log` to print mail instead of sending it |
| `SMTP_LOGIN` | user:password@HOST, if the relay needs a login |
| `MAIL_FROM` | The sender's address |
| `HOST`, `PORT`, `HOSTS` | Where it listens (127.0.0.1:8080), and the names that it answers to |
| `DATA` | The folder for its data (data) |

Sign up with the code that's mailed to you, which here is in the server's log. Set `CODE`, `TOKEN`
and `CELLAR` from the step before each.

    curl 127.0.0.1:8080/codes --json '{"email": "ann@example.com"}'
    curl 127.0.0.1:8080/join --json '{"email": "ann@example.com", "password": "a long password", "code": "'$CODE'"}'
    curl 127.0.0.1:8080/cellars -H "Authorization: Bearer $TOKEN" --json '{"name": "Basement"}'
    curl 127.0.0.1:8080/cellars/$CELLAR/bottles -H "Authorization: Bearer $TOKEN" \
      --json '{"producer": "Tempier", "vintage": 2020, "style": "full_red", "bottled_on": "2022-06-01"}'
    printf '2023-07-01T06:00:00Z 182\n2023-10-01T06:00:00Z 128\n' |
      curl 127.0.0.1:8080/cellars/$CELLAR/logs -H "Authorization: Bearer $TOKEN" -F 'log=@-;filename=sensor.log'
    curl 127.0.0.1:8080/cellars/$CELLAR/bottles -H "Authorization: Bearer $TOKEN"

| Route | |
|-|-|
| `POST /codes`, `/join`, `/login`, `/logout` | Accounts. `/login` takes `email` and `password` |
| `DELETE /me` | Deletes the account and its data. It takes `password`, unless you've just logged in |
| `GET /styles` | Each style's minimum age and span |
| `GET`, `POST /cellars` | Your cellars |
| `GET`, `DELETE /cellars/:cellar` | `up_to_date` is false while its forecasts are being recomputed |
| `GET`, `POST /cellars/:cellar/bottles` | For the next page, pass `next` as `?from=`. `limit` is 100, and may be up to 1,000 |
| `GET`, `DELETE /cellars/:cellar/bottles/:id` | `forecast` is null for a moment after a bottle is added |
| `POST /cellars/:cellar/logs` | A multipart form of up to 16 MiB, with one or more log files |

Each line of a log is an RFC 3339 time, a space, and the temperature in tenths of a degree Celsius,
from -400 to 850. Blank lines and lines that begin with `#` are skipped.

## The forecast

A day at 13.0 °C is one effective day. The pace doubles for every 10 °C warmer and halves for every
10 °C colder, changing evenly in between. A reading holds until the next one, and the last holds
from then on. A wine's age counts from the end of its vintage year, or from bottling if that's
earlier. The time before bottling, or before the cellar's first reading, counts at 13.0 °C.

`opens_on` is the first day when the effective age has reached the style's minimum, and the wine has
also spent that long in the bottle. `closes_on` is the first later day when it has reached the
minimum plus the span. Days are in UTC, and a year here is 365 of them.

| Style | Minimum age | Span, in years |
|-|-|-|
| `rose` | 90 days | 2 |
| `light_white` | 180 days | 4 |
| `sparkling` | 1 year | 8 |
| `full_white` | 2 years | 8 |
| `light_red` | 1 year | 6 |
| `medium_red` | 3 years | 10 |
| `full_red` | 5 years | 20 |
| `sweet` | 5 years | 25 |
| `fortified` | 10 years | 40 |

## What's proved, and what's tested

Proved of the forecast, for every wine and every list of readings in order of time:

- No window opens before the bottling date plus the style's minimum age, and every window closes
  after it opens. Both are also checked whenever a bottle is saved.
- The two dates are the first days that reach those ages, when aging is added up second by second.
- A gap counts at the last reading. If every reading is at the reference, effective age equals
  calendar age.
- A warmer temperature always has a faster pace. If one log is at least as warm as another at every
  moment, its window opens no later and closes no later.

Proved of when mail is due: never before a window opens, first on the day that it opens, and after a
"ready" mail, again by 30 days before it closes. While a window stays put, only that warning can
follow another mail.

Checked as it runs: a row is read or changed only for its own collector, every bottle and log is in
a cellar, and the quotas hold.

Only tested: the numbers in the pace and the styles, the day that age counts from, reading and
merging logs, that a log reaches every bottle through crashes and races, that collectors take turns,
and that mail that's due is sent, to its owner. test/largest.py runs the built server with 50,000
bottles and 5,000,000 readings.
