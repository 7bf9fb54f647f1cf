#!/bin/sh
# Sends a session of ten million messages twice. Each copy is recognized, however late it comes.
set -eu

session() { "$PROGRAM" sample --messages 10000000; }

# The sample loses one message in a hundred.
{ session; session; } | "$PROGRAM" draw - -o out.svg 2> err
grep -q 'skipped 9,900,000 resent messages' err
