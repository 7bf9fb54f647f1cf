# Reviews

## 2027-01-07, at 0aa452f
Two small bugs, and five questions for the owner. Nothing panicked or was slow.

### What was tried
- 12,000 random logs, against a separate model written for this review. They had losses, conflicts,
  resent copies, tied times, 18-digit prices and times up to 99:59:59.999999999, with random `--from`,
  `--to`, `--at`, `--low`, `--high` and `--spread`. The list, the resent count, the first caption, the
  enlarged moment and the sums of the circles and bars all agreed. Like the program, the model
  overlooked the gap in bug 1, which was found by reading.
- IDs with markup, control characters and odd Unicode, which always gave well-formed SVG. Odd
  numbers, CRLF, the same log twice, two sessions in one file, and `odd` piped into itself.
- `-o` as the log through links and `/dev/stdin`, as a link to another file, and after a refused log.
  A full disk on standard output.
- A million messages in each of nine shapes, such as all gaps, all conflicts, one time and a million
  prices: each took 1.1 s or less. The ten-million sample took 2.7 s and 870 MB.
- Two pictures, looked at in a browser.

### Bugs
**1. The opening and the close reach across a gap that took no time.**

    1 09:30:00 snapshot 2
    order a buy 100 500
    order b sell 102 500
    2 09:36:00 fill b sell 102 500
    3 09:38:00 change a buy 99 500
    5 09:38:00 snapshot 1
    order a buy 99 500
    6 09:40:00 cancel a

- Right: NOTES.md says "Neither reaches across a gap: the opening ends at the first, and the close
  starts after the last", and makes an exception for such a gap only for periods. So the close starts
  at 09:38:00. `odd` should list `09:36:00 2 no-sell until the end`, and `draw` should enlarge
  `09:36:00 · 500 waiting`.
- Seen: `odd` lists only `09:38:00 4 gap until 09:38:00, 1 lost`, and `draw` enlarges
  `09:40:00 · 0 waiting`. With the second snapshot one nanosecond later, a no-sell period is listed
  at 09:36:00, and that moment is enlarged.
- The opening does the same. After `1 09:30:00 add a buy 100 10` and a snapshot of that order numbered 3
  at the same time, a minute with no sell orders is still excused as the opening.
- It needs a snapshot with the same time as the last message before the loss, so it's rare unless
  times are coarse. If the owner prefers today's answer, it's NOTES.md that should change.

**2. A snapshot whose time goes back is reported on the wrong line.**

    depth sample | sed 's/^3721 09:33:06/3721 09:33:00/' | depth odd -

- Right: `line 3901: the time is before the last message's`. That line says `snapshot` and has the bad
  time, and it's the one that the resent warning would name.
- Seen: `line 4200: the time is before the last message's`. Line 4200 is `order 1968 buy 9998 100`,
  which has no time and nothing wrong with it. `draw` reads a log in the same way.

### For the owner to decide
Each of these follows the written rules, and could still hurt a user.

1. **Should a message be skipped as resent when it can't be a copy?** This is the open question in
   NOTES.md. In each case below the exit code is 0, and only the warning tells of the skipping. The
   saved picture doesn't.
   - One number that's too high drops the rest of the log. In the sample, with 5201 changed to 52010,
     6,799 messages are skipped. The picture ends at 09:34:20, without the collapse at 09:36:27, and
     `--from 09:36:00` prints just `the log only covers 09:30:00 to 09:34:20`, with no warning.
   - If the numbers start again, the new session's snapshot is skipped. Once they pass the old highest,
     its messages are applied to the old book, unhatched, and a good fill is listed as a conflict.
   - A fill that comes one message late (1, 3, 2, 4) is left out of the volume.
   - A snapshot that carries the number of the last message before it ends no gap.
2. **Should a collapse that never recovers count as the close?** A book of 1,010 is swept down to 10 at
   09:36:00, and the last order is canceled at 09:40:00. `odd` lists nothing, though no sell order
   waits for four of the ten minutes, and `draw` enlarges `09:30:00 · 1,000 waiting`. Likewise, a book
   that starts empty and has no sell order for its first 20 minutes gets no line.
3. **Should `-o` replace a file that looks like a log?** `cat log | depth draw - -o log` replaces the
   log with its picture, and exits with 0.
4. **Should a loss during the opening end it?** With one message lost in the first second,
   `09:30:01 · 10 waiting` is enlarged, and not the real fall from 510 to 110 at 09:32:00.
5. **Should `--at` show the order that made the moment odd?** A buy at 9000 crosses a book near 100 for
   0.1 s. At that time the caption has its price, but the book shows it only as `10 more above`.
