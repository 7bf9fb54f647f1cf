#!/bin/sh
# Tests the output and exit codes of the built program, $PROGRAM. It runs in an empty folder.
set -eu

printf '1 09:30:00 add a buy 100 50\n2 09:30:01 fill a buy 100 20\n' > log
"$PROGRAM" draw log -o saved.svg
"$PROGRAM" draw - < log | cmp - saved.svg
cat log | "$PROGRAM" draw - -o piped.svg
cmp piped.svg saved.svg
grep -q '^<svg ' saved.svg

code=0
"$PROGRAM" draw log -o log 2> err || code=$?
test "$code" = 2
grep -q 'the log itself' err

cp log kept
code=0
"$PROGRAM" draw - -o log < log 2> err || code=$?
cmp log kept
test "$code" = 2

ln -s loop loop
code=0
"$PROGRAM" draw log -o loop 2> err || code=$?
test "$code" = 3
