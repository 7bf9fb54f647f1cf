# Notes
README.md explains the terms that these rules use.

## Open questions
None.

## Rules that must always hold
1. The quantity shown at a price is what the orders there add up to, and is never negative.
2. Prices are whole ticks. None is ever rounded or averaged.
3. From a gap in the sequence numbers until the next full snapshot the chart is hatched, and
   nowhere else.
4. In a log that's accepted, every fill counts exactly once in the volume, and circles that are merged
   keep their exact combined volume.
5. A cell's shade comes from how much waited there and for how long, and a cell in which anything
   waited never looks empty.
6. Without `--at`, the enlarged view shows the thinnest moment, and not one that lost messages made
   look thin.
7. Neither the opening nor the close reaches across any gap, however short, or takes in a collapse that
   falls from at least half the usual total and later rises to at least half.
8. The bars at the dashed line and the two "more" lines add up to exactly the caption's total.
9. A log whose last message may be cut short is never drawn or listed without a warning.
10. Every odd moment is listed exactly once, and nothing that lost messages could have caused is
    listed, except the gap.
11. Each chart's marks account for exactly its lines of that list, other than gaps and conflicts.
12. At a period's listed time, `--at` shows a book in that state.
13. Only a copy of a message that was kept is ever skipped, and the warning counts exactly those that
    were. Copies of a log's earlier messages, put in between its messages or at its end, change neither
    its picture nor its list, and never get it refused.

## Other rules
### Reading the log
- A log is refused if it has no messages, or if a new message's time is before that of the last one that
  was kept. It's also refused if a line or a snapshot is badly formed, whatever its number, as when a
  snapshot has fewer orders than it announces.
- A snapshot that's refused for its time, number or total is reported on the line that says
  `snapshot`. A badly formed line or snapshot is reported on the line where that shows. A refused log
  prints only its error.
- Resent messages get one warning for the whole log, `skipped 1,200 resent messages, starting at line 7`.
  Each copy counts. A snapshot and its orders count as one message, on the line that says `snapshot`,
  and a resent snapshot ends no gap. A copy's IDs have to be spelled the same: `007` isn't order `7`.
- A log that ends in a message or an order with no line feed after it is still read. Its warning is
  `line 2 has no line break, so the log may have been cut off`, with that line's number. A final comment
  or blank line gets no warning.
- The warnings come in this order: gaps, conflicts, resent messages, and the cut log's. They cover the
  whole log, whatever part is shown, and don't change the exit code.

### The replay
- A log whose first number is above 1 starts in a gap, unless it begins with a snapshot.
- An add or a change always leaves the order as the message gives it. A fill is always drawn with
  its full volume at its own price, even if its order is unknown or smaller. A fill on the wrong side
  still takes from its order. A snapshot replaces the book.
- Orders are never matched, so a crossed book is drawn crossed.
- Messages with the same time act as one: the states between them aren't drawn or chosen as thinnest.
  The book after the last message lasts one nanosecond, which counts toward the usual total.
- The usual total, the opening and the close come from the whole log, whatever `--from` and `--to` are.
  With no fall to end the opening, or no rise to start the close, it takes in the whole log. But the
  opening has only times before the first gap, and the close only times from the last gap's end on, even
  if that gap took no time. So a log that starts or ends in a gap has no opening or no close, and after
  a loss during the real opening or close, the thin book next to that gap can be the thinnest moment.

### The list
- A fill is judged against the book just before that message, and not in a gap. It may be both
  off-price and out-of-turn, but one that's a conflict is only that. Its turn goes by its order's price.
- An odd period is a longest unbroken run of time outside gaps, so a gap that took no time doesn't break
  one. Its SEQ is that of the last message at its start. One that's only partly in the opening or the
  close is listed whole.
- A line touches its own time, and all up to but not including its `until`. `--from` and `--to` don't
  change the lines that they keep. Both commands refuse times that miss the log altogether.
- An ID is printed just as the log has it.

### The picture
- Hatching is at least 3 pixels wide. A gap's label is at the top of its hatching, unless it would
  overlap a circle, a price or the label to its left. Then it moves down to the first clear line. It's
  left out if there's none, or if the gap is narrow.
- The prices shown take in every trade, the usual best prices and the orders near them. A caption
  says when orders or trades are out of view. The main chart doesn't widen for the enlarged moment, so
  that one brief moment can't flatten the session. The enlarged view stays within the main chart's
  prices, and of those it also takes in that moment's best prices and the orders near them.
- The book at the dashed line has `1,300 more above` at its top and `700 more below` at its bottom, also
  with `--low` and `--high`. Each adds up both sides, is left out when it's zero, and covers no bar,
  figure or heading.
- If there are too many ticks for rows of 4 pixels, a row adds up several, and the caption says so.
  The top row has what's left over, and stands out above the chart if it would be under 4 pixels.
- Both charts share one scale of shades, whose top is the 99th percentile of the cells that aren't
  empty, or four times their 75th if that's less. A cell that had both sides has the color of the
  larger, and the shade of their sum.
- Each chart sizes its circles by its own largest, and none is under 3 pixels in radius. A merged circle
  sits at the time and price of one of its trades, and is divided by the side filled.
- The marks have a lane above the conflicts' triangles. A mark covers its lines' times and hides no
  text. Marks that would overlap become one, which shows the first five lines and how many more. The
  first caption counts the main chart's marked lines, even if there are none.
- `--at` frames its moment as the thinnest would be, under the heading `Chosen moment`. In a gap the
  caption says that it's uncertain. A time outside the log, or outside `--from` and `--to`, exits with
  2, names `--at` and saves nothing.
- `-o` is refused if it's the log's own file, under any name, even one redirected to standard input.
