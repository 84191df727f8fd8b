# Notes

## Open questions

- **What does the vintage do?** The spec forecasts from it, but doesn't say how. Here a wine's age
  counts from the end of its vintage year, or from bottling if that's earlier, and its time before
  bottling counts at the reference temperature. So of two wines bottled on one day, the older
  closes sooner. If age should count from bottling alone, the vintage would be just a label.
- **What if a wine is past its best before it may open?** Heat, or many years in cask, can use up
  the whole span before bottling plus the minimum age. The spec's two rules win, so that bottle
  gets a window of one day, on the first day allowed.
- **How fast is warmer, and is colder slower?** The spec gives no numbers. Here the reference is
  13.0 °C, and the pace doubles for each 10 °C above it and halves for each 10 °C below it.
- **What are the styles?** The spec names none. Those in README.md, with their minimum ages and
  spans, are rules of thumb that someone who knows wine should look over.
- **What temperature is the future?** Here it's a gap like any other, so it counts at the last
  reading. A log that ends on a hot afternoon shortens the forecast until the next log comes.
- **May a hobbyist wait half a second for a restaurant's upload?** An upload is saved whole or not
  at all, and other writes wait for it. The largest take about 0.6 s, and the allowance below lets a
  collector have three in a row, and then one a minute. Saving in parts would end that wait, but a
  crash or a refusal could then leave half an upload.
- **What should happen when a log is full?** Ten sensors that report each minute reach the quota in
  a year. New readings then get 409, so forecasts go on from the last one. The only way to make room
  is to remove a cellar, and so its bottles. Old days could be thinned out instead.
- **Is it news that a window opened later than was said?** Here it is. If a late log moves the
  opening to after the "ready" mail, even by a day, that mail is sent again, though the bottle is
  ready by then. It could be left out once the new opening has passed.

## Rules that must always hold

1. No window opens before the bottling date plus the style's minimum age.
2. Every window closes after it opens.
3. At the reference temperature, a wine's effective age is its calendar age, and a gap in a log
   counts at the last reading.
4. Warmer storage never makes a window open later or close later.
5. A log that was accepted reaches every bottle in its cellar, even after a crash, and a
   restaurant's cellar doesn't hold up a hobbyist's. When a cellar is `up_to_date`, each of its
   bottles has the window that its saved log gives.
6. I'm mailed when my bottle enters its window and before it leaves, and not over and over.
7. Nobody else can see or change my cellars, or is mailed about them.
8. An upload that's accepted has had none of its logs left out.

## Other rules

- A cellar's log applies to each of its bottles from the bottling date, whenever it was bought.
- A vintage is from 1800 on. A bottling date can't be before its vintage year, or after tomorrow.
- A cellar's or a producer's name is one line of up to 200 bytes, and isn't blank.
- A bottle can't be edited or moved. Remove it and add it again.
- A cellar can be removed only once it has no bottles, and its log goes with it.
- Only a form's files are read as logs. If a part with no file name, or an empty one, has a line that
  would be a valid reading, the upload gets 400 and `bad_log`. Other such parts are ignored.
- A line ends in LF or CR LF. A comment or a label with a reading behind a lone CR gets `bad_log`.
- One bad line refuses a whole upload, and so does an upload with no readings.
- A reading can't be from before 1970, or more than a day ahead. Fractions of a second are dropped.
- A cellar has one log, which all of its sensors share. Lines and uploads may come in any order. Of
  two readings for the same second, the one sent later stands, which is how to correct one.
- A forecast's `age_days` and `effective_age_days` are for its `as_of` day, when it was last made.
- Busy collectors take turns of 500 bottles. With over 256 busy at once, the rest wait for a place.
- Mail goes to a collector's address with its ASCII letters in lower case, as their code did.
- Mail is a digest of up to 2,000 bottles. It goes from midnight UTC, or five minutes after a new
  bottle or log makes one due.
- A bottle that's already in or past its window when it's added is in the next mail. So is one that
  a late log puts past its window, unless its owner has had the warning.
- A mail about a bottle is repeated only if it has become wrong: the opening has moved to after that
  mail, the close to more than 60 days after the warning, or a window that was past has reopened.
  Nobody is told twice running that a bottle is past its window.
- A mail that the relay refuses is tried again the next day, or sooner if a forecast changes. A
  crash just as a mail is sent can send it twice.
- A collector may have 100 cellars, 50,000 bottles and 5,000,000 readings, on 200,000 days between
  their cellars. Past that, a write gets 409.
- A new cellar gets 429 while over 100 of its collector's recomputations are waiting, which takes
  removing cellars that were out of date.
- An upload costs the readings that it sends, those already saved on the days that it touches, and
  50 for each of those days. A collector may spend 16,000,000 at once, and gets back 100,000 a
  second. Past that, an upload saves nothing and gets 429, with `Retry-After`.
- A cellar takes one upload at a time. One that has waited 20 seconds for its turn gets 429.
- A forgotten password can't be reset.
