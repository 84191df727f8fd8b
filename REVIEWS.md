# Reviews

## 2027-01-07, of ff33fbd

**No bug was found.** Some rules can still hurt a user, and they're listed below for the owner.

### What was tried

On the built server, except for mail over months, which ran in scenes that aren't committed:

- 9,600 random steps by four callers at once, on two accounts, with 20 kills between rounds: bottles
  from the 1800s to tomorrow, uploads, thinnings, moves, own dates and removals. Every stay, count,
  age and window matched a separate model that was written for this review.
- Odd dates and bodies, odd log lines, and forms that were cut short, doubled, nested or encoded.
  Also odd names and addresses, repeated requests, another collector on a cellar's routes, and a
  second server on the same data.
- 50,000 bottles in one cellar with 20 stays each, on 5,000,000 readings and 200,000 days. After a
  new log and six kills, it was up to date in under 3 s, with every bottle there.
- A hobbyist beside a restaurant that sent 100 uploads of 16 MiB at once, and kept retrying. They
  were up to date in under a second at worst.
- Mail across a kill, for own dates, and for windows that move after a warning.

A real mail relay, a damaged data folder and data from an older build weren't tried.

### For the owner to decide

Each of these was seen, and the ones that matter most come first. "The red" is a 2020 `full_red`,
bottled on 2022-06-01, which at 13.0 °C runs from 2027-05-31 to 2045-12-26.

1. **Should a bottle that comes back into its window be announced, if its last mail was the
   warning?** A 2024 `rose`, bottled on 2025-03-01, is warned of on 2027-03-02 and closes on
   2027-04-01. On 2027-06-01 its cellar gets `2025-03-01T00:00:00Z 30`, and it's open again until
   2029-05-01. No mail comes, and none does if a `drink_by` of 2030-01-01 reopens it. If the last
   mail was "past the window", that same date brings a "ready". README.md allows this, but rule 6 in
   NOTES.md reads as if it didn't, and most bottles leave their windows with just the warning.
2. **Should a warning be corrected when the close comes sooner?** That rose's warning says that it
   closes on 2027-04-01. The same day, its cellar gets `2027-02-01T00:00:00Z 220`, and it closes on
   2027-03-05. No mail says so, before or after, so its owner goes by a date that's 27 days late.
3. **Is one day the right window when only one date is set?** This is the second open question in
   NOTES.md, and the ticket's own wine meets it. The 2008 `sparkling`, bottled on 2019-06-01 and
   given only `drink_from` 2029-01-01, closes on 2029-01-02. Its mail is "to drink soon" on
   2029-01-01, with no "ready" and one day's notice.
4. **Should a `drink_by` before the minimum age be refused?** This is the first open question. The
   red, given 2025-01-01 to 2027-03-01, gets 202 and shows 2027-05-31 to 2027-06-01. So it's never
   in its window during its owner's dates, and mail waits until three months after `drink_by`.
5. **Should one stray reading be able to move every window?** Both of these get 202:
   - A file that's cut short in its last line, so `2027-01-07T07:00:00Z 130` ends in `13`. That
     1.3 °C holds until the next reading, and the red closes on 2068-06-23.
   - `1970-01-01T00:00:05Z 220`, from a sensor whose clock isn't set, in a log that began in 2026 at
     13.0 °C. It counts for all the years before, and the red closes on 2042-10-04. No route lists
     or removes readings, so mending it takes knowing that very second.
6. **Should there be a way to free logged days?** At 200,000, which is 100 cellars for five and a
   half years, a reading on any new day gets 409. Thinning frees none, and a cellar can't be removed
   while a bottle has a stay in it. So that collector's forecasts get no more days of readings.
7. **Should a sensor's token last longer, and a password be reset?** A token ends 30 days after
   login, which neither README.md nor NOTES.md says. A sensor then gets 401, and its last reading
   holds. An owner who has forgotten the password is then shut out, and can't sign up again with
   that address or stop the mail.
8. **Should a part with no file name be refused, even if it can't be read as a log?** Beside a good
   file, one in UTF-16, in gzip or with `23.0` for `230` is dropped, and the upload gets 202. So is
   a valid reading before the form's first boundary or after its last. Only `received` shows it.
9. **Should a bottle's ages keep up with the calendar?** With no new log, one that was added on
   2027-01-07 still shows that day's `age_days` and `as_of` in 2029. Its window is right.

## 2027-01-07, second review, of 7bc5956

The code is still that of ff33fbd, so this looked where the first review didn't. **No bug was
found.** The nine questions above stand, and five more follow.

### What was tried

On the built server, except for the wrong clock, which ran in a scene that isn't committed:

- **Mail over SMTP,** to a relay written for this review, with STARTTLS and a login. Accents, emoji
  and dots in names came through whole, and 2,500 bottles came as mails of 2,000 and 500. Digests
  went to the mailbox that got the code, even for addresses that look like others. Behind 80
  addresses that were deferred, refused or left hanging, a good one's mail was 84 s late. A relay
  that took 90 s to confirm got one copy.
- **Data from four older builds** (7fcda85, f0daf37, e8fb6dd and 8c9079c), each alone and all in
  turn, killed just after an upload. Every bottle kept its window, and none was mailed twice. A
  build that would have dropped stays or own dates refused to start.
- **A damaged data folder,** in 166 ways: each file removed, emptied, cut short, zeroed or with a
  bit changed. The server had all its data or refused to start, but for one case. If the journal
  loses its end after a kill, it starts without those writes, and its log says that it was torn.
- **Writes to disk that fail,** before and during a mail. The mail went once.
- **400 collectors busy at once,** with 208,000 bottles and a kill. All had the right window within
  3 s, and a hobbyist waited under a second. The wait was as short beside 3,000 connections of
  queued uploads, 600 stalled ones, and a full account that was being deleted, with a kill.
- A collector at both quotas in 512 MB, cursors from another cellar or collector, repeated
  idempotency keys, dates sent with no body or as a form, and signing up again after leaving.

A hosted mail provider and restoring a backup weren't tried.

### For the owner to decide

Each of these was seen, and the ones that matter most come first.

10. **Should a collector be able to have over 20 sensors signed in?** They may have 100 cellars, but
    only 20 sessions, which neither README.md nor NOTES.md says. After 25 sensors had each logged in
    and uploaded, the first five got 401, and so did the owner's own token. A sensor that doesn't
    log in again leaves its last reading to hold, and its cellar still shows `up_to_date`. Sharing
    one token avoids it.
11. **Should mail recover from a clock that was wrong?** README.md names this gap. A 2020 `full_red`
    (bottled 2022-06-01) and a 2022 `light_red` (2023-06-01) are in a cellar with no log. The clock
    reads 2037-01-07 for 11 minutes, and a mail calls them ready and past. It's then put right. No
    "ready" comes when the first opens on 2027-05-31, and no mail at all before or after the second
    closes on 2029-12-30.
12. **Should there be a limit on copies of a mail that the relay doesn't confirm?** README.md and
    NOTES.md say only that a crash can send one twice. A relay that took each mail, and hung up
    before it answered, got nine copies of one digest in under five minutes. Each had to be retried,
    since it might have been lost, but rule 6 says "I'm not mailed over and over".
13. **Should there be a limit on collectors?** Quotas are for each one, and anyone may sign up. With
    `STET_MEMORY=100M`, three new accounts filled the server with 116,000 bottles in 35 s. Their
    forecasts then stopped, and another collector's digest of 1,900 bottles ran out of memory on all
    nine tries in five minutes, which only the log showed. With the same limit and no such accounts,
    that digest went on time.
14. **Should a relay with no TLS be allowed on the same machine?** README.md asks just for its
    HOST:PORT. With one that has no STARTTLS, the server starts and `POST /codes` gets 202, but no
    code is sent, so nobody can sign up. Only the log says why.
