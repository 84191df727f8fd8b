# Notes

## Rules that must always hold

1. No window opens before the bottling date plus the style's minimum age.
2. Every window closes after it opens.
3. At the reference temperature, a wine's effective age is its calendar age, and a gap in a log
   counts at the last reading.
4. Warmer storage, in any stay, never makes a window open later or close later.
5. An upload, thinning or removal that was accepted reaches every bottle that has a stay in its
   cellar, wherever that bottle is now, even after a crash. When a cellar is `up_to_date`, each of
   its bottles has the window that its stays, the saved logs and my own dates give. A restaurant
   doesn't hold up a hobbyist, however often it moves its bottles, and however many cellars they've
   been through.
6. With the clock right, I'm mailed when my bottle enters its window and before it leaves, unless a
   recent mail still stands under the rules below. That's so whatever the clock read before. I'm not
   mailed over and over.
7. Nobody else can see or change my cellars, or is mailed about them.
8. An upload that's accepted has had none of its logs left out.
9. Thinning keeps the last reading of every hour and everything from its date on, touches no other
   cellar's log, and changes nothing if I do it again. Nothing is thinned unless I ask.
10. A move never changes the past: up to the start of its day, a bottle's effective age is what it
    was without the move. A move between two cellars with the same log never changes a window.
11. No move loses or copies a bottle, or touches another collector's. All of its bottles move, or
    none does.
12. My own dates for a bottle stay until I change them, through uploads, thinnings, removals, moves
    and crashes. They're the ends of its window, as far as rules 1 and 2 allow.
13. Once I clear my dates, the bottle has the window that it would have had if I'd never set them.
14. My dates never change a bottle's age or effective age, or any other bottle's window.
15. A token ends only at logout, after 30 days unused, ten years after login, or to keep me within
    20 sessions.
16. A removal takes every reading on the days that I named, and no other, in any cellar. Each window
    is then what it would be had they never been sent.
17. A close that only wobbles within one week never brings a second warning.

## Other rules

- How the vintage counts, the pace, the styles, and the future's counting at the last reading are
  settled, as README.md gives them.
- So is how your own dates count: the minimum age outranks them, and a lone date stands while the
  other end gives way.
- A wine that's past its best before it may open gets a window of one day, on the first day allowed.
- A bottle's first stay begins on `arrived_on`, which is from its bottling date to tomorrow in UTC.
  If that's left out or null, or the bottle was saved before there were stays, it's the bottling
  date.
- A vintage is from 1800 on. A bottling date can't be before its vintage year, or after tomorrow.
- A cellar's or a producer's name is one line of up to 200 bytes, and isn't blank.
- A bottle can't be edited, but for moving it and setting its dates. Remove it and add it again.
- A bottle's own dates show in its window at once, if it has a forecast yet. They don't put its
  cellar out of date, or change the forecast's `as_of`.
- Dates that are wrong get 400 even if the bottle isn't there. So does a body with any other field,
  so a misspelled name can't clear a date.
- A move on the day that a bottle's last stay began replaces that stay, even if it's the only one.
  If the stay before it is in the same cellar as the new one, that one runs on.
- A move is refused with the first of 400, 404 and 409 that applies to any of its bottles. A 409
  names the first such bottle in the list.
- A body of over 64 KiB gets 413, so a move that lists some 1,900 ids gets that and not 400.
- A move puts only the cellar that it's to out of date. A change to a log does that only to
  cellars that hold a bottle with a stay in the log's, so an empty cellar stays up to date.
- A cellar can be removed only once no bottle has a stay in it, and its log goes with it.
- Only a form's files are read as logs. If a part with no file name, or an empty one, has a line
  that would be a valid reading, the upload gets 400 and `bad_log`. Other such parts are ignored.
- A line ends in LF or CR LF. A comment or a label with a reading behind a lone CR gets `bad_log`.
- One bad line refuses a whole upload, and so does an upload with no readings.
- A reading can't be from before 1970, or more than a day ahead. Fractions of a second are dropped.
- A cellar has one log, which all of its sensors share. Lines and uploads may come in any order. Of
  two readings for the same second, the one sent later stands, which is how to correct one.
- A forecast's `age_days` and `effective_age_days` are for its `as_of` day, when it was last made.
- Busy collectors take turns of 500 bottles. With over 256 busy at once, the rest wait for a place.
- Mail goes to a collector's address with its ASCII letters in lower case, as their code did.
- Mail is a digest of up to 2,000 bottles. It goes from midnight UTC, or five minutes after a new
  bottle, a move, a log or a change of dates makes one due. It names the cellar where each bottle is
  now.
- A bottle that's already in or past its window when it's added is in the next mail. So is one that
  a late log or its own dates put past its window, unless its owner has had the warning.
- Only the last mail about a bottle counts, and it goes with the bottle when that's moved. A "ready"
  stands unless the opening moves to more than 30 days after the day of that mail, and is then due
  again from the new opening.
- After a warning or a "past", mail is due again only if that has become wrong: the opening has
  moved to after that mail, the close to more than 60 days after the warning, or a window that was
  past has reopened. Nobody is told twice running that a bottle is past its window.
- From 30 days after a warning, "ready" is due whenever the bottle is in its window with over 30
  days left, even if it never left.
- A warning is also wrong if the close is over 7 days before the date that it gave. That brings
  another, or a "past", up to the day before that date. A warning from a build that didn't save its
  date isn't corrected.
- A bottle's last mail is forgotten within a minute if it's dated after tomorrow. The bottle then
  counts as never mailed, even once that date comes. A mail that's dated tomorrow stands.
- A mail that the relay refuses is tried again the next day, or sooner after a move, a change of
  dates or a new forecast. A crash just as a mail is sent can send it twice.
- A collector may have 100 cellars, 50,000 bottles and 5,000,000 readings, on 200,000 days between
  their cellars. Past that, a write gets 409, which for readings points to thinning.
- Thinning frees readings at once, but no days. If a thinning or a removal takes no readings,
  nothing is recomputed.
- A removal's dates may be before 1970 or in the future. Wrong ones get 400 even if the cellar isn't
  there.
- An upload, thinning or removal is saved whole or not at all. Other writes wait for it, so a
  hobbyist may wait half a second for a very large one.
- A new cellar gets 429 while over 100 of its collector's recomputations are waiting, which takes
  removing cellars that were out of date.
- An upload costs the readings that it sends, those already saved on the days that it touches, and
  50 for each of those days. A collector may spend 16,000,000 at once, and gets back 100,000 a
  second. Past that, an upload saves nothing and gets 429, with `Retry-After`.
- Thinning costs the same allowance 50 for each logged day before its date, and the readings saved
  on those days, even if they're thin already. A removal costs the same for the logged days that it
  covers. Both get the same 429.
- A cellar takes one upload, thinning or removal at a time. One that has waited 20 seconds gets 429.
- A token from a build whose tokens lasted 30 days keeps that end, and isn't counted among the 20.
