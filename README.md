# Order Book Depth Picture

`depth` replays an exchange's event log and draws the order book as one SVG: a heat map of what
waited at each price and for how long, the best prices as steps, and the trades as circles. Gaps in
the sequence numbers are hatched until the next snapshot. Below is an enlarged view of the thinnest
moment, with the book at that instant. In a browser, point at a circle, a bar, a gap or a conflict's
marker for its exact figures.

    stet build -o tmp/depth
    tmp/depth draw examples/small.log -o tmp/small.svg
    tmp/depth sample > tmp/session.log
    tmp/depth draw tmp/session.log -o tmp/session.svg
    tmp/depth draw - --from 09:36:00 --to 09:37:00 --low 9970 --high 10010 < tmp/session.log > tmp/part.svg

`sample` makes up a ten-minute session. `draw` prints the picture unless it's given `-o`, and lists
gaps and conflicts on standard error. It exits with 1 for a bad log, 2 for a bad option or a file
that it can't read, and 3 if it can't write. Ten million messages take about 5 seconds and 800 MB.

## The log
It's text for one instrument, with a message on each line. Blank lines, and lines that begin with
`#`, are skipped. [examples/small.log](examples/small.log) has every kind of message.

| Line | Meaning |
|-|-|
| `SEQ TIME add ID SIDE PRICE QUANTITY` | A new order waits. |
| `SEQ TIME change ID SIDE PRICE QUANTITY` | The order now has this price, and this much left. |
| `SEQ TIME cancel ID` | The order is gone. |
| `SEQ TIME fill ID SIDE PRICE QUANTITY` | This much of the waiting order traded, at this price. Log each trade once. |
| `SEQ TIME snapshot N` | The whole book is the N lines that follow, each `order ID SIDE PRICE QUANTITY`. |

SEQ counts up by one. TIME is `HH:MM:SS` with up to nine decimal places, and its hours may pass 23.
ID is any word, and SIDE is `buy` or `sell`. PRICE is a whole number of ticks, of up to 18 digits,
and may be negative. QUANTITY is a whole number from 1 up. The total that waits, and the total that
trades, each have to be below 2^63.

## What's proved
- The book's quantity at each price is the sum of its orders there, and is never negative. A fill
  takes its quantity from its own order, or all that's left, and changes no other order.
- Merging two circles adds their volumes exactly. A chart's circles add up to exactly the volume, on
  each side, and the number of the trades that they were made from.
- The times that count as a gap are just those from the last message before a loss to the next
  snapshot, or to the end if there's none.
- A quantity that waited for a period adds to each time slice just that quantity multiplied by its
  time in the slice. A cell whose average is above zero is never given the empty shade.
- The moment that's chosen is in a gap only if all are. Among the moments that aren't marked as a
  gap, the opening or the close, none has less waiting. The enlarged period includes it.

Prices are whole numbers by their type. The rest is only tested: reading the log, recording the
book's history and marking its moments, the best prices, adding up and averaging the cells, choosing
what's in view, keeping circles apart, and all the drawing. The history and the cells are compared
with a plain model, and test/large.py checks the SVG's volumes, hatching and thinnest moment against
a second replay of a million messages.
