# Notes

## Open questions
SPEC.md is a brief, so these were decided here. The owner may want them otherwise.
- **Which log format?** None is given. The program reads a plain text one, which README.md describes.
- **What is "thinnest"?** It's taken as the least quantity waiting, over both sides and all prices.
  The widest spread, or the thinner side alone, would sometimes pick another moment.
- **What if a message contradicts the book,** as a fill for more than waits does? Such moments are
  what the engineers look for, so it's marked and reported, and the replay goes on.
- **What if a sequence number repeats, or a number or a time goes back?** The log is refused.
  Skipping the line could hide a trade, and applying it could count one twice.

## Rules that must always hold
1. The quantity shown at a price is what my orders there add up to, and is never negative.
2. Prices are whole ticks. None is ever rounded or averaged.
3. From a gap in the sequence numbers until the next full snapshot the chart is hatched, and
   nowhere else.
4. Circles that are merged keep their exact combined volume: no trade is lost or counted twice.
5. A cell's shade comes from how much waited there and for how long, and nothing that waited is
   invisible.
6. The enlarged view shows the thinnest moment, and not one that lost messages made look thin.
