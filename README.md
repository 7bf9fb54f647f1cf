# Order Book Depth Picture

`depth` helps an exchange's engineers to inspect a test trading session. It replays the session's
event log, and lists the odd moments in it, such as lost messages, or a time when nobody was selling.
It also draws the session as one SVG, which shows how much waited at each price and what traded, with
one moment enlarged.

## An example
Run these commands from the project's top. They build the program, write a short log and list its odd
moments.

```sh
stet build -o tmp/depth
cat > tmp/short.log <<'END'
1 09:30:00 snapshot 2
order a buy 100 500
order b sell 102 500
2 09:30:05 fill b sell 102 500
3 09:30:08 add c sell 103 400
4 09:30:12 cancel x
7 09:30:15 snapshot 2
order a buy 100 500
order c sell 103 300
8 09:30:20 change a buy 101 500
END
tmp/depth odd tmp/short.log
```

Each line that's printed has a time, a message's number, and what happened.

```text
09:30:05 2 no-sell until 09:30:08
09:30:12 4 conflict order x, names an order that isn't waiting
09:30:12 5 gap until 09:30:15, 2 lost
```

Message 2 filled the only sell order, so none waited for three seconds. Message 4 canceled an order
that was never added. Messages 5 and 6 are missing. To draw the first of those moments, pass its time
to `--at`:

```sh
tmp/depth draw tmp/short.log --at 09:30:05 -o tmp/short.svg
```

That warns of the missing messages and the bad cancel, and saves the picture. Open tmp/short.svg in a
browser. Its lower half enlarges that moment, under the caption
`09:30:05 · 500 waiting · best buy 100 · no sell orders`.

## Terms
- The **book** is all the orders that are waiting to trade, and its **total** is their quantity, over
  both sides and all prices. Prices are in **ticks**, which are the smallest steps that they can take.
- The **best prices** are the highest at which a buy order waits, and the lowest at which a sell order
  does.
- A **fill** is a trade against a waiting order. A **snapshot** is a message that lists the whole book.
- A **gap** is a time when the book is uncertain, because messages were lost. It runs from the last
  message before the loss to the next snapshot, or to the log's end if there's none.
- A **conflict** is a message that contradicts the book. It adds an order that's already waiting, names
  an unknown order or the wrong side, fills more than waits, or is a snapshot that differs from the
  book. It's reported, and the replay goes on. Nothing counts as a conflict in a gap.
- The **usual total** is the median of the total. It's the least total that the book is at or below for
  at least half of the log's time outside gaps.
- The **opening** is the time when a book that starts empty is still filling. It ends when the total
  first falls from at least half the usual total.
- The **close** is the time when a book that ends empty is emptying. It starts at the total's last rise
  to at least half the usual total.
- The **thinnest moment** is the first time with the least total, among the times shown. Gaps, the
  opening and the close are left out, unless there's nothing else.

## The log
A log is text for one instrument, with a message on each line. Blank lines, and lines that begin with
`#`, are ignored. [examples/small.log](examples/small.log) has every kind of message.

| Line | Meaning |
|-|-|
| `SEQ TIME add ID SIDE PRICE QUANTITY` | A new order waits. |
| `SEQ TIME change ID SIDE PRICE QUANTITY` | The order now has this price, and this much left. |
| `SEQ TIME cancel ID` | The order is gone. |
| `SEQ TIME fill ID SIDE PRICE QUANTITY` | This much of the waiting order traded, at this price. Log each trade once. |
| `SEQ TIME snapshot N` | The whole book is the N lines that follow, each `order ID SIDE PRICE QUANTITY`. |

SEQ is the message's number, which counts up by one. TIME is `HH:MM:SS` with up to nine decimal places,
and its hours may pass 23. ID is any word, and SIDE is `buy` or `sell`. PRICE is a whole number of
ticks, and may be negative. QUANTITY is a whole number from 1 up.

A message is **resent** if it's a copy of an earlier one in the log: it has the same number, time, kind
and values, and a snapshot's orders in the same order. Its spacing may differ, and so may the spelling
of its numbers and its time, as in `09:30:01.000` for `09:30:01`. A resent message is skipped. Any other
message whose SEQ isn't above the highest so far refuses the log, with an error such as
`line 5: the sequence number is old, but the message isn't a copy`.

## The commands
`odd` and `draw` each take the log's file, or `-` for standard input. `sample` prints the log of a
made-up session of ten minutes, for you to try them on. Each command describes its options under
`--help`.

### Listing the odd moments
`depth odd LOG` prints `TIME SEQ KIND DETAILS` lines. They're sorted by time, then by SEQ, and then in
this table's order. `--from TIME` and `--to TIME` keep the lines that touch those times.

| KIND DETAILS | When it's listed |
|-|-|
| `gap until 09:30:09, 3 lost` | There's a gap. SEQ is its first lost number. |
| `conflict order a, fills more than is waiting` | A message is a conflict. A snapshot's line names no order. |
| `off-price order a at 100, filled at 101` | A fill's price isn't its order's. |
| `out-of-turn order a at 99, best was 100` | A filled order wasn't at its side's best price. |
| `crossed until 09:30:09, by up to 2` | The best buy is at or above the best sell. |
| `wide until 09:30:09, by up to 40` | You gave `--spread N`, and the best sell is N or more above the best buy. |
| `no-buy until 09:30:09` | No buy order waits. |
| `no-sell until 09:30:09` | No sell order waits. |

Off-price and out-of-turn fills are called **odd fills**. The last four kinds are **odd periods**, and
"by up to" is the greatest difference between the best prices in one. A wide, no-buy or no-sell period
is left out if all of it is in the opening or the close. A period or a gap that the log never ends says
`until the end`.

### Drawing the picture
`depth draw LOG` prints the picture, or saves it with `-o FILE`. The picture has two charts of price
against time. The **main chart** shows the whole session, or the part that you choose with `--from`,
`--to`, `--low` and `--high`. The **enlarged view** below it shows the thinnest moment, or the one that
you choose with `--at TIME`, at a dashed line.

- Each cell is shaded by how much waited at its price, and for how long.
- The best prices are drawn as steps, and the trades as circles. Circles that would overlap are merged.
- Gaps are hatched, and each conflict has a triangle above the chart.
- Odd fills and odd periods have purple **marks** above the chart, and the first caption counts them.
  `draw` takes `--spread` too.
- Beside the enlarged view, bars show the book at the dashed line. Two "more" lines say how much waits
  above and below the prices shown.

In a browser, point at a circle, a bar, a gap, a triangle or a mark to see its exact figures.

### Warnings and exit codes
On standard error, both commands warn of resent messages, and of a last message that has no line break
and so may be cut off. `draw` also warns of each gap and conflict. The program exits with 1 for a bad
log, 2 for a bad option or a file that it can't read, 3 if it can't write, and 141 if its reader closes
the pipe.

[NOTES.md](NOTES.md) has the finer rules.

## Limits
- A price has at most 18 digits, and a time's hours go up to 99. The total that waits, and the total
  that trades, each have to be below 2^63.
- Ten million messages take 4 to 10 seconds and 1.2 to 1.4 GB. Each odd moment, and each order that
  waits at once, takes about 100 bytes more.
- A log can't be read if its numbers start again, a lost message comes late, a message is numbered below
  the log's first, or a copy's value is cut short. Nor can one that ends inside a snapshot.
- If a book starts empty, a collapse counts as the opening so long as the total has stayed under half
  the usual total. Likewise, if it ends empty, a collapse that never recovers to half counts as the
  close.
- A few large orders don't set the top of the shades, but large orders in a quarter of the shaded cells
  dim the rest. One fill at a wild price flattens the main chart, which takes in every trade. Use
  `--low` and `--high` to get round that.
- `-o` won't replace the log's own file, but a log that comes through a pipe can't be recognized. So
  `cat log | depth draw - -o log` replaces it.

## What is proved
`stet prove` proves everything in this section, for every input. The proofs start from the messages,
once they've been read from the log's lines, and stop at the figures that are handed to the code that
draws or prints them. Except for the merging of circles, they're about calls that return. Other
arithmetic and indexes are checked as the program runs, and a failure there stops it. Prices are whole
numbers by their type.

### Resent messages
A message's **fingerprint** is its number and a SHA-256 digest of its values.
- A message is skipped just when it has the fingerprint of one that was kept. Any other message with an
  old number is refused, and every message with a new number goes to the replay.
- Skipping never refuses the log, changes nothing in the replay, and adds one to the warning's count.

### The replay
- **Refusals.** The replay refuses a message just when its time goes back, or the total that waits or
  trades would pass 2^63 - 1.
- **The book.** Each message changes the orders as this page and NOTES.md say, and no others. The
  quantity at each price is the sum of its orders, and is never negative. The best prices are right.
- **The history.** From each message's time until the next, the recorded quantity at each price, the
  total and the best prices are the book's. A later message changes nothing that's earlier. The
  recorded trades are just the fills.
- **Gaps.** The times that count as a gap are just those defined above, and a log that joins late
  without a snapshot starts in one. A gap that took no time is still recorded.
- **Odd fills and conflicts.** Outside gaps, a fill is recorded as odd just when its order is waiting on
  that side, has enough left, and is filled off-price or out of turn. It's recorded once, with the
  prices from just before it, and isn't also a conflict. No odd fill or conflict is recorded between a
  loss and the next snapshot.
- **The opening and the close.** They and the usual total are as this page and NOTES.md define them.
  Neither reaches across a gap, even one that took no time. Neither takes in a collapse that falls from
  at least half the usual total, and later rises to at least half.

### The list
- **Odd periods.** The search finds each unbroken crossed, wide, no-buy or no-sell period outside gaps,
  whole and once, and finds nothing else. It leaves out just those that the opening or the close
  excuses. The book is in that state from a period's listed time to its end.
- **The lines.** The list keeps just the lines that touch `--from` to `--to`, in order of time and SEQ.

### The picture
- **The thinnest moment.** It's the one defined above. It's in a gap only if every time shown is.
- **The chosen moment.** With `--at`, the total and the best prices are those of just that time, and
  it counts as uncertain just when it's in a gap. A time outside the log is refused.
- **The enlarged view.** It includes the thinnest or chosen moment. It also includes each of that
  moment's best prices, if the main chart does.
- **The book at the dashed line.** The quantities for its bars and its two "more" lines add up to
  exactly that moment's total. The lines' quantities are just what waits above and below the enlarged
  prices, on both sides.
- **Marks.** Each chart's marks stand for just the list's lines that touch its times, other than gaps
  and conflicts, each once. A mark has the count of its lines and the first five, is at least 3 pixels
  wide, and overlaps no other.
- **Circles.** Merging two adds their volumes exactly. In each chart they add up to exactly the
  volume, on each side, and the number of the trades in view. For any log that's accepted, merging
  finishes and no sum in it overflows.
- **Shades.** A quantity that waited for a period adds to each time slice just that quantity multiplied
  by its time in the slice. A cell whose average is above zero is never given the empty shade.

## What is only tested
Nothing in this section is proved. `stet test --scripts` runs the tests.

| Subject | What is only tested |
|-|-|
| The commands | Reading the options, and refusing to replace the log. |
| The log | Reading its lines, passing on each message that's read, and warning of a cut log. |
| Resent messages | That just copies share a fingerprint, which also relies on SHA-256 not colliding. The words and line numbers of the warning and the refusal, and the warning's place among the others. |
| Gaps | Counting the lost messages, and listing and hatching each gap, even one that took no time. |
| Conflicts | Which messages are conflicts. |
| The list | That every gap, conflict, odd fill and odd period gets a line of the right kind. A line's words, its "by up to", and the order of ties. |
| The charts | Which other prices are in view, and how long the enlarged period is. |
| The book at the dashed line | Which bar has which order. |
| Marks | That a mark is at its lines' times. |
| Circles | Placing them, and keeping them apart. |
| Shades | That each quantity is added in its own row, the averaging, the top of the shades, and how bright a cell is. |
| The SVG | All the drawing and writing, including the hatching, the places of its labels, and the figures in the captions and beside the bars. |

These are the widest of the tests:
- src/drawn.tests reads the SVG back, and measures it against a plain model of the log, by the checks in
  src/drawn/. It uses generated logs of up to 25 messages, at several scales of time, price and
  quantity. It takes each chart's range and the list of conflicts from the program. It doesn't render
  the picture, so it estimates the width of text. The tests in src/drawn/ also try books with large
  orders, and charts that are crowded with gaps and trades.
- src/odd.tests compares the list with a plain model's, and with what was sent before any loss.
- src/resent.tests puts copies into generated logs, and compares the picture, the list and the count. It
  also tries messages that are nearly copies.
- src/log_reader.tests checks the line that each kind of refusal names.
- test/odd_moments.py checks the list and the main chart's marks against a second replay of random
  logs, of up to half a million messages, and that resending some of them only adds the warning.
- test/large.py checks the SVG's volumes, hatching and thinnest moment against a second replay of a
  million messages.
- test/cut_logs.py cuts a log at every byte, and checks the warning, from a file and from a pipe.
- test/ten_million.sh sends a session of ten million messages twice. Memory is measured by hand.

## Where the code is
src/main.stet is the command line. src/log_reader.stet turns a log's lines into messages, and
src/replay.stet turns those into the history that src/session.stet describes. From that history,
src/odd.stet makes the list and src/picture.stet makes the picture. Each module's first comment says
what it's for. Most tests are beside the module whose rule they check, and the files named
src/test_*.tests hold their shared helpers and plain models.
