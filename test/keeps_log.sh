#!/bin/sh
# However the log reaches $PROGRAM, and whatever name --out has for it, the log is left alone.
set -eu

by_name() { "$PROGRAM" draw log -o "$1"; }
by_link() { "$PROGRAM" draw link -o "$1"; }
by_device() { "$PROGRAM" draw /dev/stdin -o "$1" < log; }
redirected() { "$PROGRAM" draw - -o "$1" < log; }
redirected_by_link() { "$PROGRAM" draw - -o "$1" < link; }
open_for_writing() { "$PROGRAM" draw - -o "$1" <> log; }
partly_read() { { read -r _comment; "$PROGRAM" draw - -o "$1"; } < log; }

printf '# A session\n1 09:30:00 add a buy 100 50\n' > original
"$PROGRAM" draw original > expected.svg
mkdir folder
ln -s log link

failures=0
complain() { echo "$draw -o $out: $1"; failures=$((failures + 1)); }

for draw in by_name by_link by_device redirected redirected_by_link open_for_writing partly_read; do
  for out in log folder/../log "$PWD/log" link hard_link; do
    cp original log
    ln -f log hard_link
    code=0
    $draw "$out" 2> err || code=$?
    cmp -s log original || complain "the log was replaced"
    test "$code $(cat err)" = "2 depth: --out is the log itself" || complain "it wasn't refused"
  done

  # Any other file is replaced, even one with the same bytes.
  out=copy
  cp original log
  cp original copy
  $draw copy && cmp -s copy expected.svg || complain "the picture wasn't saved"
done

test "$failures" = 0
