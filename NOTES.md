# Notes

## Open questions
None.

## Rules that must always hold
1. The quantity shown at a price is what the orders there add up to, and is never negative.
2. Prices are whole ticks. None is ever rounded or averaged.
3. From a gap in the sequence numbers until the next full snapshot the chart is hatched, and
   nowhere else.
4. Circles that are merged keep their exact combined volume: no trade is lost or counted twice.
5. A cell's shade comes from how much waited there and for how long, and a cell in which anything
   waited never looks empty.
6. Without `--at`, the enlarged view shows the thinnest moment, and not one that lost messages made
   look thin.
7. A collapse that falls from at least half the usual total, and later rises to at least half, is
   never skipped as the opening or the close.
8. The bars at the dashed line and the two "more" lines add up to exactly the caption's total.
9. A log whose last message may be cut short is never drawn or listed without a warning.
10. Every odd moment is listed exactly once, and nothing that lost messages could have caused is
    listed, except the gap.
11. Each chart's marks account for exactly its lines of that list, other than gaps and conflicts.
12. At a period's listed time, `--at` shows a book in that state.
13. Copies of a log's earlier messages, put in between its messages or at its end, change neither its
    picture nor its list, and never get it refused.
14. The warning of resent messages counts exactly the messages that were skipped.
15. In a log that's accepted, every fill counts exactly once in the volume, and every skipped message
    is a copy of one that was kept.
16. Neither the opening nor the close reaches across any gap, however short.

## Other rules
- The log is the plain text format that README.md describes.
- A resent message gets no line in the list and no mark, and a resent snapshot ends no gap. In a copy,
  numbers and times may be spelled another way, but IDs may not: `007` isn't order `7`.
- A log is refused if a new message's time is before that of the last one that was kept, or if a line
  or a snapshot is badly formed, whatever its number.
- A snapshot that's refused for its time, number or total is reported on the line that says
  `snapshot`. A badly formed line or snapshot is reported on the line where that shows.
- Both commands give one warning for the whole log, `skipped 1,200 resent messages, starting at line 7`,
  after any of gaps and conflicts and before the cut log's. Each copy counts. A snapshot and its orders
  count as one message, on the line that says `snapshot`.
- Hatching starts at the last message before the loss, and is at least 3 pixels wide.
- A gap's label is at the top of its hatching, unless it would overlap a circle, a price or the label
  to its left. Then it moves down to the first clear line. It's left out if there's none, or if the
  gap is narrow.
- A log whose first number is above 1 starts in a gap, unless it begins with a snapshot.
- A snapshot with fewer orders than it announces is an error, and so is a log with no messages.
- A conflict is an add of an order that's waiting, a message for an unknown order or the wrong side,
  a fill for more than waits, or a snapshot that differs from the book. None is reported in a gap.
  Any other is marked and reported, and the replay goes on.
- An add or a change always leaves the order as the message gives it. A fill is always drawn with
  its full volume at its own price, even if its order is unknown or smaller. A fill on the wrong side
  still takes from its order. A snapshot replaces the book.
- Orders are never matched, so a crossed book is drawn crossed. A cell that had both sides has the
  color of the larger, and the shade of their sum.
- Messages with the same time act as one: the states between them aren't drawn or chosen as thinnest.
  The book after the last message lasts one nanosecond.
- The thinnest moment has the least quantity waiting, over both sides and all prices. It's looked for
  between `--from` and `--to`, and the first of a tie wins. It skips gaps, the opening and the close,
  unless there's nothing else.
- The usual total is the least total that the book is at or below for at least half of the log's time
  outside gaps, which includes that last nanosecond. `--from` and `--to` don't affect it.
- Only a book that starts empty has an opening, which ends at the first fall from a total that's at
  least half of the usual total. Only one that ends empty has a close, which starts at the last rise
  to such a total. With no such fall or rise, they take in the whole log.
- The opening has only times before the first gap, and the close only times from the last gap's end
  on, even if that gap took no time. So a log that starts or ends in a gap has no opening or no close,
  and after a loss during the real opening or close, the thin book next to that gap can be the
  thinnest moment.
- The prices shown take in every trade, the usual best prices and the orders near them. A caption
  says when orders or trades are out of view. The enlarged view stays within the main chart's prices,
  and of those it also takes in the enlarged moment's best prices and the orders near them.
- The main chart doesn't widen for the enlarged moment, so that one brief moment can't flatten the
  session. The book at the dashed line has `1,300 more above` at its top and `700 more below` at its
  bottom, for what waits at that moment beyond the prices shown, also with `--low` and `--high`. Each
  adds up both sides, is left out when it's zero, and covers no bar, figure or heading.
- If there are too many ticks for rows of 4 pixels, a row adds up several, and the caption says so.
  The top row has what's left over, and stands out above the chart if it would be under 4 pixels.
- Both charts share one scale of shades, whose top is the 99th percentile of the cells that aren't
  empty, or four times their 75th if that's less. Each chart sizes its circles by its own largest, and
  none is under 3 pixels in radius.
- A merged circle sits at the time and price of one of its trades, and is divided by the side filled.
- `-o` is refused if it's the log's own file, under any name, even one redirected to standard input.
  A log that comes through a pipe can't be recognized, so `cat log | depth draw - -o log` replaces it.
- `draw`'s warnings cover the whole log, whatever part is drawn, and don't change the exit code.
- A log that ends in a message or an order with no line feed after it is still drawn. After the other
  warnings comes `line 2 has no line break, so the log may have been cut off`, with that line's
  number. A final comment or blank line gets no warning, and a refused log prints only its error.
- A fill is judged against the book just before that message, and not in a gap. It may be both
  off-price and out-of-turn, but one that's a conflict is only that. Its turn goes by its order's price.
- A crossed, wide, no-buy or no-sell period is a longest unbroken run of time outside gaps, so a gap
  that took no time doesn't break one. Its SEQ is that of the last message at its start.
- A wide, no-buy or no-sell period is left out if all of it is in the opening or the close. Otherwise
  it's listed whole.
- `odd` keeps, unchanged, each line that touches the times from `--from` to `--to`. A line touches its
  own time, and all up to but not including its `until`. As in `draw`, times that miss the log
  altogether are refused. It only warns of resent messages and a cut log, and it prints an ID just as
  the log has it.
- Each chart marks the lines that touch its times, other than gaps and conflicts, in a lane above the
  conflicts' markers. A mark covers its lines' times, is at least 3 pixels wide and hides no text.
  Marks that would overlap become one, which shows the first five lines and how many more.
- The first caption counts the main chart's marked lines, even if there are none.
- `--at` enlarges its moment, framed as the thinnest would be, under the heading `Chosen moment`. In a
  gap the caption says that it's uncertain. A time outside the log, or outside `--from` and `--to`,
  exits with 2, names `--at` and saves nothing.
