#!/bin/sh
# Tests the output and exit codes of the built program, $PROGRAM. It runs in an empty folder.
set -eu

printf '1 09:30:00 add a buy 100 50\n2 09:30:01 fill a buy 100 20\n' > log
"$PROGRAM" draw log -o saved.svg
"$PROGRAM" draw - < log | cmp - saved.svg
cat log | "$PROGRAM" draw - -o piped.svg
cmp piped.svg saved.svg
grep -q '^<svg ' saved.svg

expect_exit() {
  wanted=$1 code=0
  shift
  "$PROGRAM" "$@" < log 2> err || code=$?
  test "$code" = "$wanted" || { echo "$*: exited with $code, and not $wanted"; exit 1; }
}

# Whatever is wrong with a path, the exit code says whether it was the log's or the picture's.
ln -s loop loop
for bad in missing/file log/file . loop loop/file "$(printf '%0300d' 0)"; do
  expect_exit 2 draw "$bad"
  expect_exit 2 odd "$bad"
  expect_exit 2 draw "$bad" -o saved.svg
  expect_exit 3 draw log -o "$bad"
  expect_exit 3 draw - -o "$bad"
done
