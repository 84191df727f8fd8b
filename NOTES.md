# Notes

## Rules that must always hold

1. No window opens before the bottling date plus the style's minimum age.
2. Every window closes after it opens.
3. At the reference temperature, a wine's effective age is its calendar age, and a gap in a log
   counts at the last reading.
4. Warmer storage, in any stay, never makes a window open later or close later.
5. An upload, thinning or removal that was accepted reaches every bottle that has a stay in its
   cellar, wherever that bottle is now, even after a crash. When a cellar is `up_to_date`, each of
   its bottles has the window that its stays, the saved logs and my own dates give. A restaurant
   doesn't hold up a hobbyist, however often it moves its bottles, and however many cellars they've
   been through.
6. With the clock right, I'm mailed when my bottle enters its window and before it leaves, unless a
   recent mail still stands under the rules below. That's so whatever the clock read before. I'm not
   mailed over and over.
7. Nobody else can see or change my cellars, or is mailed about them.
8. An upload that's accepted has had none of its logs left out.
9. Thinning keeps the last reading of every hour and everything from its date on, touches no other
   cellar's log, and changes nothing if I do it again. Nothing is thinned unless I ask.
10. A move never changes the past: up to the start of its day, a bottle's effective age is what it
    was without the move. A move between two cellars with the same log never changes a window.
11. No move loses or copies a bottle, or touches another collector's. All of its bottles move, or
    none does.
12. My own dates for a bottle stay until I change them, through uploads, thinnings, removals, moves
    and crashes. They're the ends of its window, as far as rules 1 and 2 allow.
13. Once I clear my dates, the bottle has the window that it would have had if I'd never set them.
14. My dates never change a bottle's age or effective age, or any other bottle's window.
15. A token ends only at logout, after 30 days unused, ten years after login, or to keep me within
    20 sessions.
16. A removal takes every reading on the days that I named, and no other, in any cellar. Each window
    is then what it would be had they never been sent.
17. A close that only wobbles within one week never brings a second warning.

## Other rules

### Cellars and bottles

- A cellar's or a producer's name is one line of up to 200 bytes, and isn't blank.
- A vintage is from 1800 on. A bottling date can't be before its vintage year, and `arrived_on`
  can't be before the bottling date. Neither can be after tomorrow in UTC.
- If `arrived_on` is null, or a bottle was saved before there were stays, its first stay begins on
  its bottling date.
- A bottle can't be edited, but for moving it and setting its dates. Remove it and add it again.
- A cellar that's removed takes its log with it.
- A move that replaces a bottle's last stay does so even if that's its only one. If the stay before
  it is in the same cellar as the new one, that one runs on.
- A move is refused with the first of 400, 404 and 409 that applies to any of its bottles. A 409
  names the first such bottle in the list.
- Wrong dates, for a bottle or a removal, get 400 even if the bottle or the cellar isn't there. So
  does a body with any other field, so a misspelled name can't clear a date.

### Logs

- A cellar has one log, which all of its sensors share. Lines and uploads may come in any order.
- Only a form's files are read as logs, and an empty file name counts as none. Another part is
  ignored unless it has a line that would be a valid reading.
- A line ends in LF or CR LF. A comment or a label with a reading behind a lone CR gets `bad_log`.
- One bad line refuses a whole upload, and so does an upload with no readings.
- A reading can't be from before 1970, or more than a day ahead. Fractions of a second are dropped.
- A removal's dates may be before 1970 or in the future.

### Forecasts

- A wine that's past its best before it may open gets a window of one day, on the first day allowed.
- A forecast's `age_days` and `effective_age_days` are for its `as_of` day, when it was last made.
- A bottle's own dates show in its window at once, if it has a forecast yet, and don't change its
  `as_of`.
- Only a bottle that comes, or a change to the log of one of its bottles' stays, puts a cellar out
  of date. A bottle that leaves doesn't, and nor do own dates, or a thinning or a removal that takes
  no readings.
- Busy collectors take turns of 500 bottles. With over 256 busy at once, the rest wait for a place.

### Mail

- Mail goes to a collector's address with its ASCII letters in lower case, as their code did.
- A digest has up to 2,000 bottles, and the rest go in the next.
- Only the last mail about a bottle counts. Once the window has opened, the day's news is due again
  only in these cases:

  | After | Mail is due if |
  |-|-|
  | "ready" | The opening is now over 30 days after that mail, or the window's last 30 days have begun or are over |
  | A warning | The opening is now after that mail |
  | A warning | The close is now over 60 days after that mail, and 30 days have passed, even if the bottle never left its window |
  | A warning | The close is now over 7 days before the date that it gave, and that date is still to come. A warning from a build that didn't save its date isn't corrected |
  | "past" | The window is open again, and closes after the day of that mail. So "past" never comes twice running |

- A bottle's last mail is forgotten within a minute if it's dated after tomorrow. The bottle then
  counts as never mailed, even once that date comes. A mail that's dated tomorrow stands.
- A mail that the relay refuses waits for the next day, unless a move, a change of dates or a new
  forecast comes sooner.

### Quotas and waits

- A collector may have 100 cellars and 50,000 bottles, and their cellars' logs may cover 200,000
  days between them. Past any quota, a write gets 409, which for readings points to thinning.
  Thinning frees no days.
- Any body but an upload's gets 413 if it's over 64 KiB, as a move of some 1,900 ids is.
- A new cellar gets 429 while over 100 of its collector's recomputations are waiting, which takes
  removing cellars that were out of date.
- A cellar takes one upload, thinning or removal at a time. One that has waited 20 seconds gets 429.
  Other writes wait while it's saved, so a hobbyist may wait half a second for a very large one.
- Each of those three costs the readings that it sends, those already saved on the days that it
  touches, and 50 for each of those days. Thinning touches every logged day before its date, even if
  it's thin already. A collector may spend 16,000,000 at once, and gets back 100,000 a second. Past
  that, nothing is saved, and the answer is 429 with `Retry-After`.
- A token from a build whose tokens lasted 30 days keeps that end, and isn't counted among the 20.
