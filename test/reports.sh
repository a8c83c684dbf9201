#!/bin/sh
# A damage report costs only its own lines. Here 50,000 of them follow one tow, on a ship with
# 50,000 consignments of as many owners. That takes under a second, where a pass over the cargo for
# each report would take minutes.
set -eu
. "$(dirname "$0")/writer.sh"

write_voyage '
  port("A"); port("B")
  owners(50000)
  vessel(1000000)
  incident("tow", "A")
  expense("tug", 50000, 50000)
  for (i = 0; i < 50000; i++) {
    box(i, i, 100, "B")
    report(i, "A", 20)
  }
' > reports.json

# The limit is on processor time, so a busy machine doesn't reach it.
ulimit -t 10
"$PROGRAM" reports.json > out

# Each report has its row, and only the tow has values and shares.
[ "$(grep -c '^box [0-9]* (accident)' out)" = 50000 ]
[ "$(grep -c 'Contributes on' out)" = 2 ]

# The reported damage counts in the tow, which takes 1% of the 80 that's left of each box.
[ "$(grep -c '^owner [0-9]*  *80.00  *0.80  *-$' out)" = 50000 ]

"$PROGRAM" --json reports.json > out
[ "$(grep -c '"shares": \[\]' out)" = 50000 ]
