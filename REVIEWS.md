# Reviews
The three bugs below are fixed, and the owner has settled the questions. Each review's first question
led to a change, and the others stay as built. README.md and NOTES.md say what holds today.

## 2027-01-07, at 0aa452f
Two small bugs, and five questions for the owner. Nothing panicked or was slow.

### What was tried
- 12,000 random logs, against a separate model written for this review. They had losses, conflicts,
  resent copies, tied times, 18-digit prices and times up to 99:59:59.999999999, with random `--from`,
  `--to`, `--at`, `--low`, `--high` and `--spread`. The list, the resent count, the first caption, the
  enlarged moment and the sums of the circles and bars all agreed. Like the program, the model
  overlooked the gap in bug 1, which was found by reading.
- IDs with markup, control characters and odd Unicode, which always gave well-formed SVG. Odd
  numbers, CRLF, the same log twice, two sessions in one file, and `odd` piped into itself.
- `-o` as the log through links and `/dev/stdin`, as a link to another file, and after a refused log.
  A full disk on standard output.
- A million messages in each of nine shapes, such as all gaps, all conflicts, one time and a million
  prices: each took 1.1 s or less. The ten-million sample took 2.7 s and 870 MB.
- Two pictures, looked at in a browser.

### Bugs
**1. The opening and the close reach across a gap that took no time.**

    1 09:30:00 snapshot 2
    order a buy 100 500
    order b sell 102 500
    2 09:36:00 fill b sell 102 500
    3 09:38:00 change a buy 99 500
    5 09:38:00 snapshot 1
    order a buy 99 500
    6 09:40:00 cancel a

- Right: NOTES.md says "Neither reaches across a gap: the opening ends at the first, and the close
  starts after the last", and makes an exception for such a gap only for periods. So the close starts
  at 09:38:00. `odd` should list `09:36:00 2 no-sell until the end`, and `draw` should enlarge
  `09:36:00 · 500 waiting`.
- Seen: `odd` lists only `09:38:00 4 gap until 09:38:00, 1 lost`, and `draw` enlarges
  `09:40:00 · 0 waiting`. With the second snapshot one nanosecond later, a no-sell period is listed
  at 09:36:00, and that moment is enlarged.
- The opening does the same. After `1 09:30:00 add a buy 100 10` and a snapshot of that order numbered 3
  at the same time, a minute with no sell orders is still excused as the opening.
- It needs a snapshot with the same time as the last message before the loss, so it's rare unless
  times are coarse. If the owner prefers today's answer, it's NOTES.md that should change.

**2. A snapshot whose time goes back is reported on the wrong line.**

    depth sample | sed 's/^3721 09:33:06/3721 09:33:00/' | depth odd -

- Right: `line 3901: the time is before the last message's`. That line says `snapshot` and has the bad
  time, and it's the one that the resent warning would name.
- Seen: `line 4200: the time is before the last message's`. Line 4200 is `order 1968 buy 9998 100`,
  which has no time and nothing wrong with it. `draw` reads a log in the same way.

### For the owner to decide
Each of these follows the written rules, and could still hurt a user.

1. **Should a message be skipped as resent when it can't be a copy?** This is the open question in
   NOTES.md. In each case below the exit code is 0, and only the warning tells of the skipping. The
   saved picture doesn't.
   - One number that's too high drops the rest of the log. In the sample, with 5201 changed to 52010,
     6,799 messages are skipped. The picture ends at 09:34:20, without the collapse at 09:36:27, and
     `--from 09:36:00` prints just `the log only covers 09:30:00 to 09:34:20`, with no warning.
   - If the numbers start again, the new session's snapshot is skipped. Once they pass the old highest,
     its messages are applied to the old book, unhatched, and a good fill is listed as a conflict.
   - A fill that comes one message late (1, 3, 2, 4) is left out of the volume.
   - A snapshot that carries the number of the last message before it ends no gap.
2. **Should a collapse that never recovers count as the close?** A book of 1,010 is swept down to 10 at
   09:36:00, and the last order is canceled at 09:40:00. `odd` lists nothing, though no sell order
   waits for four of the ten minutes, and `draw` enlarges `09:30:00 · 1,000 waiting`. Likewise, a book
   that starts empty and has no sell order for its first 20 minutes gets no line.
3. **Should `-o` replace a file that looks like a log?** `cat log | depth draw - -o log` replaces the
   log with its picture, and exits with 0.
4. **Should a loss during the opening end it?** With one message lost in the first second,
   `09:30:01 · 10 waiting` is enlarged, and not the real fall from 510 to 110 at 09:32:00.
5. **Should `--at` show the order that made the moment odd?** A buy at 9000 crosses a book near 100 for
   0.1 s. At that time the caption has its price, but the book shows it only as `10 more above`.

## 2027-01-07, second review, at e577c3d
One cosmetic bug, and five more questions for the owner. This review looked mostly at the drawing.
The code hasn't changed since the review above, so its bugs and questions still stand.

### What was tried
- 300 random logs of up to 4,000 messages, against a separate model of the main chart, with given
  times and prices. Every cell's side and shade, both best prices in every column of pixels, the
  hatching and the circles' places agreed. The model took the top of the shades from the legend.
- Fourteen pictures, measured in a browser for text that overlaps or leaves the page, and for circles,
  bars, gaps and marks that can't be pointed at. Seven were also looked at.
- Negative and extreme options, 15 kinds of odd space and control character, a snapshot in another
  order, and `sample` at 132 sizes.
- A log replaced while it's read, closed standard streams, and `-o` as a pipe, a folder or a private
  file. A write that fails partway keeps the old picture.
- Seven more shapes of log with one or two million lines, such as scattered trades and large or resent
  snapshots, and a 100 MB line. Each took 2.2 s or less, and nothing panicked.

### Bugs
**1. A gap's label can be covered by the next gap's, or by a circle.**

    1 09:30:00 snapshot 0
    3 09:30:30 snapshot 0
    5 09:31:00 snapshot 0
    6 09:40:00 snapshot 0

- Right: each label that `draw` shows can be read, or is left out, as a narrow gap's is.
- Seen: in Chromium, the main chart's two labels overlap by 18 pixels, and read
  `1 message 1 message lost`. It also came up in a random session with a snapshot every half minute.

With this log, the trade's circle covers most of the number in `1,200 messages lost`:

    1 09:30:00 snapshot 2
    order a buy 100 500
    order b sell 130 500
    2 09:32:00 change a buy 100 400
    1203 09:32:11 fill b sell 130 100
    1204 09:33:00 snapshot 2
    order a buy 100 400
    order b sell 130 400
    1205 09:40:00 change a buy 100 500

### For the owner to decide
None of these breaks a written rule, and each could still hurt a user.

1. **Should one large order that waits all session wipe out the shading?** With the log below, the top
   of the shades goes from 1,340 to 100,050. The picture has 3 colors in place of 48, so a cell of 10
   looks like one of 1,300. The 99th percentile doesn't help, since one full row is over 1% of the cells.

       depth sample | awk '$3=="snapshot" {$4++; print; print "order w buy 9975 100000"; next} 1'

2. **Should an empty book before trading starts count toward the usual total?** If it's half the log's
   time, the usual total is 0, and any cancel ends the opening. The first case in examples.jsonl enlarges
   its collapse, `09:35:00 · 280 waiting`. With `0 09:19:00 snapshot 0` put before it, `draw` enlarges
   `09:30:02 · 80 waiting`, and `odd` lists a no-buy period there. With 09:21:00, neither happens.
3. **Should one fill at a wild price flatten both charts?** After
   `depth sample | sed 's/fill 56 buy 10000/fill 56 buy 1000/'`, the main chart has 91 ticks to a row,
   and the session is a line along its top. The enlarged view, six minutes later, loses nearly all its
   shading too, since its rows of one tick share a scale with those sums of 91.
4. **Should a log that ends inside a snapshot be refused whole?** `depth sample | head -4000` exits
   with 1, and gives none of its three good minutes. A copy of a log that's still being written can end
   so. It's the same if that snapshot was resent and would be skipped, as in
   `(depth sample; depth sample | head -100)`.
5. **Should a fill on the wrong side take from the order?** If `a` is a buy of 500 at 100, then
   `fill a sell 102 500` is listed as a conflict, but also removes `a`. With no other buy, that starts a
   no-buy period, while the circle says `500 filled sell orders`. NOTES.md doesn't say what such a fill
   does to the book.
