#!/bin/sh
# Adjusts a voyage that's larger than any real one: 50,000 consignments of 10,000 owners, 20 ports,
# and 10 incidents that each sacrifice 2,000 consignments in part.
set -eu
. "$(dirname "$0")/writer.sh"

write_voyage '
  for (i = 0; i < 20; i++) port("port " i)
  owners(10000)
  vessel(200000000)
  for (i = 0; i < 50000; i++) {
    box(i, i % 10000, sprintf("%d.%02d", 5000 + i, i % 100), "port " (19 - int(i / 2700)))
  }
  for (k = 0; k < 10; k++) {
    incident("storm " k, "port " k)
    for (i = 0; i < 2000; i++) sacrifice(k * 2000 + i, 2000, "1000.01")
  }
' > large.json

"$PROGRAM" large.json > out

# The contributions and the allowed losses both come to 20,000 times 1,000.01, and with no deposits,
# what's paid is what's received.
tail -n 1 out | awk '{ exit !($2 == "20,000,200.00" && $3 == $2 && $4 == "-" && $5 == $6) }'

# No table is cut short. Each sacrifice has a row, and so does each box for each incident before its
# unloading port, and the shares of each incident add up on both sides.
[ "$(grep -c '^box [0-9]* (sacrifice)' out)" = 20000 ]
aboard=$(awk 'BEGIN {
  for (k = 0; k < 10; k++) for (i = 0; i < 50000; i++) count += (k < 19 - int(i / 2700))
  print count
}')
[ "$(grep -c '^box [0-9]*  *owner' out)" = "$aboard" ]
[ "$(grep -c '^Total .* 2,000,020.00  *2,000,020.00$' out)" = 10 ]

"$PROGRAM" --json large.json > out
[ "$(grep -c '"pays"' out)" = 10001 ]
