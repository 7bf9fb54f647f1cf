# Order Book Depth Picture

`depth` replays an exchange's event log and draws the order book as one SVG: a heat map of what
waited at each price and for how long, the best prices as steps, and the trades as circles. Gaps in
the sequence numbers are hatched until the next snapshot. Below is an enlarged view of the thinnest
moment, with the book at that instant and how much more waits above and below the prices shown. In a
browser, point at a circle, a bar, a gap or a mark along a chart's top for its exact figures. It also
lists the session's odd moments, and can enlarge any of them.

    stet build -o tmp/depth
    tmp/depth draw examples/small.log -o tmp/small.svg
    tmp/depth sample > tmp/session.log
    tmp/depth draw tmp/session.log -o tmp/session.svg
    tmp/depth draw - --from 09:36:00 --to 09:37:00 --low 9970 --high 10010 < tmp/session.log > tmp/part.svg
    tmp/depth odd tmp/session.log --spread 5
    tmp/depth draw tmp/session.log --spread 5 --at 09:38:30 -o tmp/conflict.svg

`sample` makes up a ten-minute session. `draw` prints the picture unless it's given `-o`. On standard
error it warns of gaps, conflicts, resent messages, and a last message that has no line break and so
may be cut off. It exits with 1 for a bad log, 2 for a bad option or a file that it can't read, 3 if it
can't write, and 141 if its reader closes the pipe. Ten million messages take 4 to 10 seconds and
1.2 to 1.4 GB. Each odd moment, and each order that waits at once, takes about 100 bytes more.

The thinnest moment skips the opening of a book that starts empty, and the close of one that ends
empty, as NOTES.md describes. So a collapse in a book that stays under half its usual size from the
start, or to the end, counts as opening or close.

A few large orders don't set the top of the shades, but large orders in a quarter of the shaded cells
still dim the rest. One fill at a wild price flattens the main chart, which takes in every trade. Use
`--low` and `--high` to get round that.

## The log
It's text for one instrument, with a message on each line. Blank lines, and lines that begin with
`#`, are skipped. [examples/small.log](examples/small.log) has every kind of message.

| Line | Meaning |
|-|-|
| `SEQ TIME add ID SIDE PRICE QUANTITY` | A new order waits. |
| `SEQ TIME change ID SIDE PRICE QUANTITY` | The order now has this price, and this much left. |
| `SEQ TIME cancel ID` | The order is gone. |
| `SEQ TIME fill ID SIDE PRICE QUANTITY` | This much of the waiting order traded, at this price. Log each trade once. |
| `SEQ TIME snapshot N` | The whole book is the N lines that follow, each `order ID SIDE PRICE QUANTITY`. |

SEQ counts up by one. TIME is `HH:MM:SS` with up to nine decimal places, and its hours may pass 23.
ID is any word, and SIDE is `buy` or `sell`. PRICE is a whole number of ticks, of up to 18 digits,
and may be negative. QUANTITY is a whole number from 1 up. The total that waits, and the total that
trades, each have to be below 2^63.

A message counts as resent if it's a copy of an earlier one in the log: it has the same number, time,
kind and values, and a snapshot's orders in the same order. Spacing and spelling, such as
`09:30:01.000` for `09:30:01`, don't matter. `draw` and `odd` skip it, with a snapshot's orders, and
warn once: `skipped 3 resent messages, starting at line 7`.

Any other message whose SEQ isn't above the highest so far refuses the log:
`line 5: the sequence number is old, but the message isn't a copy`. So a log can't be read if its
numbers start again, a lost message comes late, a message is numbered below the log's first, or a
copy's value is cut short.

## Odd moments
`odd` reads a log as `draw` does, with the same exit codes, and prints `TIME SEQ KIND DETAILS` lines.
They're sorted by time, then SEQ, then this table's order. `--from` and `--to` keep those that touch
their times. NOTES.md has the finer rules.

| KIND DETAILS | When |
|-|-|
| `gap until 09:30:09, 3 lost` | A gap. SEQ is its first lost number. |
| `conflict order a, fills more than is waiting` | A conflict. A snapshot's names no order. |
| `off-price order a at 100, filled at 101` | A fill's price isn't its order's. |
| `out-of-turn order a at 99, best was 100` | A filled order wasn't at its side's best price. |
| `crossed until 09:30:09, by up to 2` | The best buy is at or above the best sell. |
| `wide until 09:30:09, by up to 40` | Only with `--spread N`: the best sell is N or more above the best buy. |
| `no-buy until 09:30:09` | No buy order waits. |
| `no-sell until 09:30:09` | No sell order waits. |

The last four kinds are periods, and "by up to" is the greatest difference between the best prices. A
period or a gap that the log never ends says `until the end`.

`draw` takes `--spread` too. It marks the last six kinds in purple along the top of each chart, and
counts them in its first caption. `draw --at TIME` enlarges that moment in place of the thinnest.

## What's proved
The proofs start from the messages, once they've been read from the log's lines, and stop at the
figures that are handed to the code that draws or prints them.
- **Resent messages.** A message is skipped just when it has the fingerprint of one that was kept, and
  any other with an old number is refused. Skipping never refuses the log, changes nothing in the
  replay, and adds one to the warning's count. A fingerprint is a message's number and a SHA-256 digest
  of its values. That just copies share one is only tested, and relies on SHA-256 not colliding. The
  line numbers and words of the warning and the refusal are only tested too, as is the warning's place.
  The rest of this list is about the messages with new numbers, which all go to the replay.
- **The book.** Each message changes the orders as the table above and NOTES.md say, and no others.
  The quantity at each price is the sum of its orders, and is never negative. The best prices are
  the highest at which a buy order waits, and the lowest at which a sell order does.
- **The history.** From each message's time until the next, the recorded quantity at each price, the
  total and the best prices are the book's. A later message changes nothing that's earlier. The
  recorded trades are just the fills.
- **Refusals.** The replay refuses a message just when its time goes back, or the total that waits or
  trades would pass 2^63 - 1.
- **Gaps.** The times that count as a gap are just those from the last message before a loss to the
  next snapshot, or to the end if there's none. A log that joins late without a snapshot starts in
  one. The rules below go by these same times. A gap that took no time is still recorded, but
  that it's listed and hatched is only tested.
- **The thinnest moment.** It's the one that NOTES.md describes, between `--from` and `--to`,
  including the usual total, which moments are the opening and the close, and that the first of a tie
  wins. Neither the opening nor the close reaches across a gap, even one that took no time. A collapse
  that falls from at least half the usual total, and later rises to at least half, is never the
  opening or the close. The moment is in a gap only if every time shown is.
- **The chosen moment.** With `--at`, the total and the best prices are those of just that time, and
  it counts as uncertain just when it's in a gap. A time outside the log is refused.
- **The enlarged view.** It includes the thinnest or chosen moment. It also includes each of that
  moment's best prices, if the main chart does.
- **Odd fills.** Outside gaps, a fill is recorded as odd just when its order is waiting on that side,
  has enough left, and is filled off-price or out of turn. It's recorded once, with the prices from
  just before it, and isn't also a conflict. No odd fill or conflict is recorded between a loss and the
  next snapshot. Which other messages are conflicts is only tested.
- **Odd periods.** The search for a crossed, wide, no-buy or no-sell book finds each unbroken period
  in that state outside gaps, whole and once, and finds nothing else. It leaves out just those that
  NOTES.md excuses as the opening or the close. The book is in that state from a period's listed time
  to its end.
- **The list.** It keeps just the lines that touch `--from` to `--to`, in order of time and SEQ. That
  every gap, conflict, odd fill and period gets a line of the right kind is only tested. So are a
  line's words, its "by up to", and the order of ties.
- **Marks.** Each chart's marks stand for just the list's lines that touch its times, other than gaps
  and conflicts, each once. A mark has the count of its lines and the first five, is at least 3 pixels
  wide, and overlaps no other. That it's at its lines' times is only tested.
- **The book at the dashed line.** The quantities for its bars and its two "more" lines add up to
  exactly the enlarged moment's total. The lines' quantities are just what waits above and below the
  enlarged prices, on both sides. Which bar has which order, and writing them out, are only tested.
- **Circles.** Merging two adds their volumes exactly. In each chart they add up to exactly the
  volume, on each side, and the number of the trades in view. For any log that's accepted, merging
  finishes and no sum in it overflows.
- **Shades, in part.** A quantity that waited for a period adds to each time slice just that quantity
  multiplied by its time in the slice. A cell whose average is above zero is never given the empty
  shade. That every quantity is added in its own row, the averaging, and how bright a cell is, are only
  tested.

Prices are whole numbers by their type. Apart from the merging, the proofs are about calls that
return: other arithmetic and indexes are checked at run time, and a failure there stops the program.

## What's only tested
Reading the lines and options, warning of a cut log, passing on each message that's read, refusing to
replace the log, finding conflicts, counting lost messages, choosing which other prices are in view and
how long the enlarged period is, the top of the shades, placing circles and keeping them apart, and all
the drawing, including the hatching, placing its labels and the captions' figures.
- src/drawn.tests reads the SVG back, and measures it against a plain model of the log: the axes,
  cells, legend, best prices, total, hatching, circles, marks, dashed line, frame, bars, "more" lines
  and captions. It uses generated logs of up to 25 messages, at several scales of time, price and
  quantity. It takes each chart's range and the list of conflicts from the program. It doesn't render
  the picture, so it estimates the width of text. It also tries books with large orders, and charts
  that are crowded with gaps and trades.
- src/odd.tests compares the list with a plain model's, and with what was sent before any loss.
- src/log_reader.tests puts copies into generated logs, and compares the picture, list and count. It
  also tries messages that are nearly copies, and checks the line that each kind of refusal names.
- test/ten_million.sh sends a session of ten million messages twice. Memory is measured by hand.
- test/odd_moments.py checks the list and the main chart's marks against a second replay of random
  logs, of up to half a million messages, and that resending some of them only adds the warning.
- test/large.py checks the SVG's volumes, hatching and thinnest moment against a second replay of a
  million messages.
- test/cut_logs.py cuts a log at every byte, and checks the warning, from a file and from a pipe.
