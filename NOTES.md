# Notes

## Open questions

- **What does the vintage do?** The spec forecasts from it, but doesn't say how. Here a wine's age
  counts from the end of its vintage year, or from bottling if that's earlier, and its time before
  bottling counts at the reference temperature. So of two wines bottled on one day, the older
  closes sooner. If age should count from bottling alone, the vintage would be just a label.
- **What if a wine is past its best before it may open?** Heat, or many years in cask, can use up
  the whole span before bottling plus the minimum age. The spec's two rules win, so that bottle
  gets a window of one day, on the first day allowed.
- **How fast is warmer, and is colder slower?** The spec gives no numbers. Here the reference is
  13.0 °C, and the pace doubles for each 10 °C above it and halves for each 10 °C below it.
- **What are the styles?** The spec names none. Those in README.md, with their minimum ages and
  spans, are rules of thumb that someone who knows wine should look over.
- **What temperature is the future?** Here it's a gap like any other, so it counts at the last
  reading. A log that ends on a hot afternoon shortens the forecast until the next log comes.

## Rules that must always hold

1. No window opens before the bottling date plus the style's minimum age.
2. Every window closes after it opens.
3. At the reference temperature, a wine's effective age is its calendar age, and a gap in a log
   counts at the last reading.
4. Warmer storage never makes a window open later or close later.
5. A log that was accepted reaches every bottle in its cellar, even after a crash, and a
   restaurant's cellar doesn't hold up a hobbyist's.
6. I'm mailed when my bottle enters its window and before it leaves, and not over and over.
7. Nobody else can see or change my cellars, or is mailed about them.
